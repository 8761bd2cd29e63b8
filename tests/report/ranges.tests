// The values that a report says would be ordinary.

import ../../oddities { Report, Scale, Scaling, report, rescale }
import ../../src/value { Value }
import ../helpers/answers { cell_at, forecast_at }
import ../helpers/examples
import ../helpers/tables { as_floats, names, of_rows, with_holes }

fn ends<N: Value>(found: Report<N>, row: Int, column: Int) -> (N?, N?) {
  range = forecast_at(found, row, column).range else panic("there's no range")
  (range.low, range.high)
}

fn in_cents(found: Report<F64>, row: Int, column: Int) -> Text {
  (low, high) = ends(found, row, column)
  "{low?.to_fixed(2) else "open"} to {high?.to_fixed(2) else "open"}"
}

test "on the logarithm, cells and holes have ranges in my units" {
  found = report(examples.sales())
  expect ends(found, 1, 2) == (143, 157) and ends(found, 3, 4) == (1901, 2102)
  expect cell_at(found, 1, 2).range == forecast_at(found, 1, 2).range
  expect found.holes().list() == [forecast_at(found, 3, 4)]
  expect ends(report(examples.sales_with_bad_tills()), 2, 3) == (377, 414)
}

test "with no scale, a range reaches as far each way" {
  found = report(examples.sums())
  expect ends(found, 1, 2) == (26, 28) and ends(found, 3, 3) == (44, 46)
  expect in_cents(report(as_floats(examples.sums())), 1, 2) == "25.25 to 28.75"
}

test "rounding may take a range off the scale" {
  table = examples.counts_with_a_zero()
  expect ends(report(table), 0, 0) == (0, 2)
  expect ends(report(table, cutoff: 1.0), 0, 0) == (1, 1)

  // These ends are whole, and the fitted value's last digits mustn't lose them.
  expect ends(report(table, cutoff: 2.0), 0, 0) == (0, 2)
  expect ends(report(table, cutoff: 4.0), 3, 4) == (1598, 1602)
}

test "losses have ranges too, which aren't rounded for floats" {
  found = report(examples.losses_with_a_gain())
  expect ends(found, 0, 0) == (-11, -9) and ends(found, 3, 4) == (-1601, -1599)
  expect in_cents(report(as_floats(examples.losses_with_a_gain())), 3, 4) == "-1601.75 to -1598.25"
}

test "a range on the reciprocal may have no limit" {
  rows: List<List<Int>> = [[10, 12, 21], [13, 15, 28], [19, 32, 400]]
  gains = report(of_rows(rows), scaling: :named(:reciprocal))
  expect ends(gains, 1, 2) == (19, 59) and ends(gains, 2, 2) == (47, none)

  flipped = of_rows(rows.map(row => row.map(gain => -gain)))
  losses = report(flipped, scaling: :named(:reciprocal_for_negatives))
  expect ends(losses, 1, 2) == (-59, -19) and ends(losses, 2, 2) == (none, -47)
}

test "however wide it is on the logarithm, a range stops short of 0" {
  table = of_rows<Int>([[1, 10.pow(9), 7], [10.pow(9), 10.pow(7), 5], [9, 10.pow(4), 10.pow(9)]])
  found = report(table, cutoff: 200.0, scaling: :named(:logarithm))
  expect ends(found, 1, 1) == (1, none)
}

test "at an infinite cutoff, everything is ordinary" {
  scaling: Scaling = each(:unscaled, :named(each(Scale.all[..5])))
  expect ends(report(examples.sales(), cutoff: F64.infinity(), scaling: scaling), 1, 2)
    == (none, none)
}

test "a range of whole numbers may be empty" {
  table = with_holes<Int>([[2, 4, 5], [4, 8, 10], [8, 16, 20], [1, 2, none]])
  found = report(table, cutoff: 0.5, scaling: :named(:logarithm))
  expect forecast_at(found, 3, 2).expected == :value(3) and ends(found, 3, 2) == (3, 2)
}

test "large whole numbers with no scale have exact ends" {
  top = Int.max_value()
  found = report(of_rows([20, 10, 0].map(row => [4, 1, 0].map(less => top - row - less))))
  expect ends(found, 0, 0) == (top - 25, top - 23)
  expect ends(found, 2, 1) == (top - 2, top) and ends(found, 2, 2) == (top - 1, none)
}

test "there's no range without a spread" {
  table = with_holes<Int>([[2, 6], [10, each(none, 0)]])
  found = report(table, scaling: :named(:logarithm))
  expect found.cells().all(cell => cell.range is none) and forecast_at(found, 1, 1).range is none
}

test "there's no range without an expected value" {
  found = report(examples.blocks_and_zeros(), scaling: :named(:logarithm))
  expect found.cells().all(cell => (cell.range is none) == (cell.value == 0))
  expect found.holes().all(hole => hole.range is none)
  expect forecast_at(report(examples.squares(), scaling: :named(:square_root)), 0, 0).range is none
}

test "a table that I've rescaled keeps the rounding of the first" {
  counts = with_holes<Int>([[1, 2, 5], [3, 6, 15], [7, 14, none]])
  var roots = rescale(counts, :square_root)
  for column, count in [10.0, 20.0, 50.0] { roots.add(names([3, column]), count.sqrt()) }
  found = report(roots, scaling: :named(:logarithm))
  expect in_cents(found, 2, 2) == "5.77 to 6.06"  // The roots of 35 - 1.75 and 35 + 1.75.
  expect in_cents(found, 0, 0) == "0.00 to 1.66"
  expect in_cents(found, 3, 0) == "3.16 to 3.16"  // I converted this one myself.

  logs = report(rescale(counts, :logarithm), scaling: :unscaled)
  expect in_cents(logs, 2, 2) == "3.50 to 3.60" and in_cents(logs, 0, 0) == "open to 1.01"
}
