// Fits a long staircase with one wild cell: the slowest kind of layout, as each branch is only
// linked to its neighbors.

import oddities { Table }
import ./helpers/common { check }

const branches = 2000
const open_months = 4

fn sales(branch: Int, month: Int) -> Int { branch * branch % 10_007 + 31 * month }

fn main() {
  var table = Table<Int>.new(["branch", "month"])
  for branch in 0..branches {
    for month in branch..branch + open_months {
      error = if (branch, month) == (700, 701) { 1_000_000 } else { 0 }
      table.add(["{branch}", "{month}"], sales(branch, month) + error)
    }
  }

  fit = oddities.polish(table)
  check(fit.stop is :settled, "the sweeps didn't settle")
  left_over = fit.cells().filter(cell => cell.leftover != 0).map(cell => cell.labels)
  check(left_over == [["700", "701"]], "the wild cell isn't the only one with a leftover")

  furthest = fit.estimator().estimate(["0", "{branches}"])
  check(furthest == :fitted(sales(0, branches)), "the furthest hole has the wrong value")
}
