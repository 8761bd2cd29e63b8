// Follows the advice on a million rounded losses, with a tenth of them missing and one mistake.

import oddities { Table }
import random
import ./helpers/common { check }

const side = 100
const wild: List<Text> = ["17", "42", "99"]

fn main() {
  var rng = random.new(1), table = Table<Int>.new(["a", "b", "c"])
  factors = List.filled_by(3, _ => List.filled_by(side, _ => 1.5 + 12.0 * rng.float()))
  for at in 0..side * side * side {
    (a, b, c) = (at / side / side, at / side % side, at % side)
    labels: List<Text> = ["{a}", "{b}", "{c}"]
    cost = (factors[0][a] * factors[1][b] * factors[2][c]).round().to_int() else panic("it's small")
    if labels == wild {
      table.add(labels, -10 * cost)
    } else if not rng.chance(0.1) {
      table.add(labels, -cost)
    }
  }

  losses = oddities.polish(table)
  scale = losses.advice()?.scale
  check(scale == :logarithm_for_negatives, "the logarithm for negatives wasn't advised")

  logs = oddities.polish(oddities.rescale(losses.table, :logarithm_for_negatives))
  check(logs.outliers().map(cell => cell.labels) == [wild], "the wild cell isn't the only outlier")
}
