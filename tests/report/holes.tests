// The holes that a report lists, and what it expects of them.

import ../../oddities { Expected, Overflow, Report, polish, report, rescale_lossy }
import ../helpers/answers { forecast_at }
import ../helpers/examples
import ../helpers/tables { empty_table, names, of_cells, with_holes }

fn holes(found: Report<Int>) -> List<(List<Text>, Expected<Int>)> {
  found.holes().map(hole => (hole.labels, hole.expected))
}

test "a hole is expected in my own units" {
  expect holes(report(examples.sales())) == [(names([3, 4]), :value(1999))]
  expect holes(report(examples.sales(), scaling: :unscaled)) == [(names([3, 4]), :value(1309))]
  expect holes(report(examples.losses_with_a_gain())) == [(names([3, 4]), :value(-1600))]
  expect holes(report(examples.sums())) == [(names([3, 3]), :value(45))]
  expect holes(report(with_holes<Int>([[2, 6], [10, none]]), scaling: :named(:logarithm)))
    == [(names([1, 1]), :value(30))]
}

test "a cell that's off the scale isn't a hole, as it is by hand" {
  table = examples.sales_with_bad_tills()
  expect holes(report(table)) == [(names([3, 4]), :value(2011))]
  expect polish(rescale_lossy(table, :logarithm)).holes().count() == 3
  expect holes(report(examples.counts_with_a_zero())).is_empty()
}

test "holes that only cells off the scale would link are disconnected" {
  table = examples.blocks_and_zeros()
  listed = holes(report(table, scaling: :named(:logarithm)))
  expect listed.size == 8 and listed.all(hole => hole.1 is :disconnected)
  expect listed.map(hole => hole.0) == polish(table).holes().map(hole => hole.labels)
}

test "a hole may have no way back" {
  found = report(examples.squares(), scaling: :named(:square_root))
  expect holes(found) == [(names([0, 0]), :no_way_back)]
}

test "a hole may be undetermined, on any scale" {
  table = of_cells<Int>([([0, 0, 0], 2), ([0, 1, 1], 4), ([1, 0, 0], 3), ([2, 0, 0], each(0, 5))])
  found = report(table, scaling: each(:unscaled, :named(:logarithm)))
  forecaster = found.forecaster()
  expect forecaster.forecast(names([0, 0, 1])).expected is :undetermined
  expect forecaster.forecast(names([1, 1, 1])).expected is :value(_)
}

test "one cell or hole is asked about by its labels" {
  found = report(examples.sales_with_bad_tills())
  expect forecast_at(found, 3, 4).expected == :value(2011)
  expect forecast_at(found, 2, 3).expected == :value(395)
  expect forecast_at(found, 1, 2).expected == :value(150)
  expect forecast_at(found, 0, 6) fails :unknown_label("1", "6")
  expect found.forecaster().forecast(["1"]) fails :wrong_label_count(_)
}

test "asking for a hole that's too large fails" {
  expect forecast_at(
    report(examples.far_apart(), scaling: :named(:logarithm)),
    1,
    1,
  ) fails Overflow {}
  floats = with_holes<F64>([[1.0, 1e200], [1e200, none]])
  expect forecast_at(report(floats, scaling: :named(:logarithm)), 1, 1) fails Overflow {}
}

test "a hole's overflow doesn't spoil the holes after it" {
  table = with_holes<Int>([[1, 10.pow(10)], [10.pow(10), none], [2, none]])
  expect holes(report(table, scaling: :named(:logarithm)))
    == [(names([1, 1]), :overflow), (names([2, 1]), :value(2 * 10.pow(10)))]
}

test "holes that I don't list cost nothing" {
  var table = empty_table<Int>(30)
  for label in 0..2 { table.add(names([label; 30]), label + 1) }
  expect report(table).holes().first()?.expected == :disconnected
}
