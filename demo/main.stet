// Studies some sales by branch and month. One figure was mistyped, and one was never sent in.

import oddities { Fit, Table }

const months: List<Text> = ["Jan", "Feb", "Mar", "Apr", "May", "Jun"]

const figures = """
  Airport  402  447  606  795  1010 1190
  Harbor   99   111  1520 198  251  303
  Market   203  218  297  404  497  598
  Station  805  884  1195 1610 -    2390
  Village  50   56   74   101  124  151
  """

fn read_sales() -> Table<Int> {
  var sales = Table<Int>.new(["branch", "month"])
  for line in figures.lines() {
    words = line.words().list()
    for at, month in months {
      word = words[at + 1]
      if word == "-" { continue }
      sales.add([words[0], month], word.to_int() else panic("{word} isn't a number"))
    }
  }

  sales
}

fn print_sums(fit: Fit<Int>) {
  Console.print("As a sum, sales are {fit.overall()} plus:")
  for axis in fit.table.axes {
    effects = fit.effects(axis).map(effect => "{effect.label} {effect.amount}")
    Console.print("  {axis}: {effects.join(", ")}")
  }
}

fn main() {
  sales = read_sales()
  sums = oddities.polish(sales)
  print_sums(sums)

  advice = sums.advice() else return
  Console.print(
    "The {advice.scale.name} cuts the typical error from {advice.error_before} to {advice.error_after.to_fixed(1)}."
  )

  // Leftovers and fitted values are now on the new scale, and `undo` brings them back.
  fit = oddities.polish(oddities.rescale(sales, advice.scale))
  for cell in fit.outliers() {
    expected = advice.scale.undo(cell.value - cell.leftover) else continue
    Console.print("{cell.labels.join(" in ")} is odd: about {expected.round()} was expected.")
  }

  for hole in fit.holes() {
    if hole.estimate is :fitted(scaled) and advice.scale.undo(scaled) is some(value) {
      Console.print("{hole.labels.join(" in ")} is missing: it was probably about {value.round()}.")
    } else {
      Console.print("{hole.labels.join(" in ")} is missing, and can't be estimated.")
    }
  }
}
