// Fits a million rents with no holes and one mistake, as whole numbers and as prices in cents.

import oddities { Table }
import ./helpers/common { check }

const side = 100
const wild: List<Text> = ["17", "42", "99"]

fn main() {
  var rents = Table<Int>.new(["a", "b", "c"]), taxed = Table<F64>.new(["a", "b", "c"])
  for at in 0..side * side * side {
    (a, b, c) = (at / side / side, at / side % side, at % side)
    labels: List<Text> = ["{a}", "{b}", "{c}"]
    rent = 10_000 + 2 * a + 5 * b + 15 * c + if labels == wild { 900 } else { 0 }
    rents.add(labels, rent)
    taxed.add(labels, (1.0725 * F64(rent)).round() / 100.0)
  }

  whole = oddities.polish(rents)
  left_over = whole.cells().filter(cell => cell.leftover != 0)
  check(left_over.map(cell => cell.labels) == [wild], "a sound rent has a leftover")
  check(whole.advice() is none, "rents that add up got advice")

  odd = oddities.polish(taxed).outliers()
  check(odd.map(cell => cell.labels) == [wild], "the wild price isn't the only outlier")
}
