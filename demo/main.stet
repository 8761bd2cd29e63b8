// Studies some sales by branch and month. One figure was mistyped, and one was never sent in.

import oddities { Expected, Range, Report, Table }

const months: List<Text> = ["Jan", "Feb", "Mar", "Apr", "May", "Jun"]

const figures = """
  Airport  402  447  606  795  1010 1190
  Harbor   99   111  1520 198  251  303
  Market   203  218  297  404  497  598
  Station  805  884  1195 1610 -    2390
  Village  50   56   74   101  124  151
  """

fn read_sales() -> Table<Int> {
  var sales = Table<Int>.new(["branch", "month"])
  for line in figures.lines() {
    words = line.words().list()
    for at, month in months {
      word = words[at + 1]
      if word == "-" { continue }
      sales.add([words[0], month], word.to_int() else panic("{word} isn't a number"))
    }
  }

  sales
}

fn describe(expected: Expected<Int>, range: Range<Int>?) -> Text {
  figure = match expected {
    :value(value) => value
    :disconnected | :undetermined => return "the other figures don't say what to expect"
    :no_way_back => return "no figure would fit there"
    :overflow => return "the expected figure is too large to hold"
  }

  Range { low, high } = range else return "about {figure} was expected"
  "about {figure} was expected, and {describe_end(low)} to {describe_end(high)} would be ordinary"
}

fn describe_end(end: Int?) -> Text { "{end else return "any figure"}" }

fn print_labels(report: Report<Int>) {
  if report.overall() is some(overall) { Console.print("Sales are typically {overall}.") }
  for axis in report.table().axes {
    for label in report.labels(axis) {
      typical = label.typical else continue
      times = if label.factor is some(factor) { ", or {factor.to_fixed(2)} times that" } else { "" }
      Console.print("  {label.label}: {typical}{times}")
    }
  }
}

fn main() {
  report = oddities.report(read_sales())
  if report.scale is some(scale) { Console.print("The table was fitted on the {scale.name}.") }
  if report.stop is :sweep_limit { Console.print("The fit was still changing.") }
  print_labels(report)

  for cell in report.outliers() {
    place = cell.labels.join(" in ")
    Console.print("{place} is odd at {cell.value}: {describe(cell.expected, cell.range)}.")
  }

  for hole in report.holes() {
    Console.print("{hole.labels.join(" in ")} is missing: {describe(hole.expected, hole.range)}.")
  }
}
