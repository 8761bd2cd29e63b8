// Runs a table of a million places, a tenth of them holes, through every part of the package.

import oddities { Table }
import random
import ./helpers/common { Wrong, check, product }

const side = 100
const wild: List<Text> = ["17", "42", "99"]

fn main() {
  var rng = random.new(1), table = Table<Int>.new(["a", "b", "c"])
  for at in 0..side * side * side {
    labels: List<Text> = ["{at / side / side}", "{at / side % side}", "{at % side}"]
    if labels == wild {
      table.add(labels, 1_000_000_000_000)
    } else if not rng.chance(0.1) {
      table.add(labels, product(labels))
    }
  }

  sums = oddities.polish(table)
  check(sums.stop is :settled, "the sweeps didn't settle")
  adds_up =
    sums.cells().all(cell => cell.value == sums.overall() + cell.effects.sum() + cell.leftover)
  check(adds_up, "a cell doesn't add up")
  check(sums.advice()?.scale == :logarithm, "logarithms weren't advised")

  logs = oddities.polish(oddities.rescale(table, :logarithm))
  check(logs.outliers().map(cell => cell.labels) == [wild], "the wild cell isn't the only outlier")
  var holes = 0
  for hole in logs.holes() {
    :fitted(log) = hole.estimate else fail Wrong { what: "a hole wasn't filled" }
    check((log.exp() - F64(product(hole.labels))).abs() < 0.001, "a hole has the wrong value")
    holes += 1
  }

  check(holes + table.values.size == side * side * side, "a hole was missed")
}
