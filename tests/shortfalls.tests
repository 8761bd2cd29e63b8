// Where README.md says that the package falls short. These answers aren't the best that there could
// be, but users are told to expect them.

import ../oddities { Range, Table, report }
import ./helpers/answers { cell_at, forecast_at, odd_places }
import ./helpers/examples
import ./helpers/tables { of_products, of_rows, with_holes }

fn with_closed_branches(count: Size) -> Table<Int> {
  of_products([[10, 20, 50, 200] + List.filled(count, 0), examples.months], [([3, 4], none)])
}

test "one branch of zeros leaves the logarithm, and isn't judged on it" {
  found = report(with_closed_branches(1))
  expect found.scale == :logarithm and found.outliers().is_empty()
  expect forecast_at(found, 3, 4).expected == :value(1600)
  expect cell_at(found, 4, 0).expected is :disconnected
}

test "many zeros rule out the logarithm, unless it's named" {
  found = report(with_closed_branches(2))
  expect found.scale is none and odd_places(found) == [[3, 3], [3, 0]]
  hole = forecast_at(found, 3, 4)
  expect hole.expected == :value(553) and hole.range == Range { low: 330, high: 776 }

  named = report(with_closed_branches(2), scaling: :named(:logarithm))
  expect named.outliers().is_empty() and forecast_at(named, 3, 4).expected == :value(1600)
}

test "a label that's mostly off the scale goes by the cells that are left" {
  found = report(of_products([[10, 20, 50, 200, 0], examples.months], [([4, 2], 500)]))
  expect found.scale == :logarithm and odd_places(found) == [[4, 4], [4, 3], [4, 1], [4, 0]]
  expect cell_at(found, 4, 4).expected == :value(1333)
  expect cell_at(found, 4, 2).range == Range { low: 499, high: 501 }
}

test "products of both signs get no scale" {
  found = report(of_products([[10, -20, 50, -70, 200], examples.months], [([4, 4], none)]))
  expect found.scale is none and found.outliers().is_empty()
  hole = forecast_at(found, 4, 4)
  expect hole.expected == :value(479) and hole.range == Range { low: -55, high: 1013 }
}

// The cell that's given should be 10,000.
fn squares_with(typed: Int) -> Table<Int> {
  var rows = [50, 55, 70, 90].map(row => [0, 10, 30, 50].map(column => (row + column).pow(2)))
  rows[2][2] = typed
  of_rows(rows)
}

test "figures that come out round on the scale are taken to be rounded there" {
  ragged = report(squares_with(10_005))
  expect ragged.scale == :square_root and odd_places(ragged) == [[2, 2]]
  cell = cell_at(ragged, 2, 2)
  expect cell.expected == :value(10_000) and cell.range == Range { low: 9999, high: 10_001 }

  round = report(squares_with(101 * 101))
  expect round.scale == :square_root and round.outliers().is_empty()
  expect cell_at(round, 2, 2).range == Range { low: 9654, high: 10_353 }
}

test "typical values mix blocks that nothing connects" {
  found = report(with_holes<Int>([
    [10, 11, 12, none, none, none],
    [12, 13, 14, none, none, none],
    [none, none, none, 1000, 1001, 1002],
    [none, none, none, 1002, 1003, 1004],
  ]))

  expect found.scale is none and found.outliers().is_empty()
  expect found.holes().count() == 12 and found.holes().all(hole => hole.expected is :disconnected)
  expect found.labels("0").map(row => row.typical) == [11, 13, 1001, 1003]
  expect found.labels("1").map(column => column.typical) == [506, 507, 508, 506, 507, 508]
}
