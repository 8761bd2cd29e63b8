// Fits a long staircase with one wild cell: the slowest kind of layout, as each branch is only
// linked to its neighbors.

import oddities { Table }

const branches = 2000
const open_months = 4

data Wrong { what: Text }

fn sales(branch: Int, month: Int) -> Int { branch * branch % 10_007 + 31 * month }

fn main() {
  var table = Table<Int>.new(["branch", "month"])
  for branch in 0..branches {
    for month in branch..branch + open_months {
      error = if (branch, month) == (700, 701) { 1_000_000 } else { 0 }
      table.add(["{branch}", "{month}"], sales(branch, month) + error)
    }
  }

  fit = oddities.polish(table)
  if fit.stop is not :settled { fail Wrong { what: "the sweeps didn't settle" } }
  if fit.cells().filter_map(cell => if cell.leftover == 0 { none } else { cell.labels })
      != [["700", "701"]] {
    fail Wrong { what: "the wild cell isn't the only one with a leftover" }
  }

  if fit.estimator().estimate(["0", "{branches}"]) != :fitted(sales(0, branches)) {
    fail Wrong { what: "the furthest hole has the wrong value" }
  }
}
