// A fit's parts add up to each cell, and are found by their labels. src/textbook.tests checks that
// they come from medians.

import ../../oddities { EmptyTable, Options, Overflow, Table, polish }
import ../helpers/draws { Drawn, FewAxes, FewLabels, of_drawn }
import ../helpers/tables { empty_table, of_rows }

// The example in R's help for medpolish: deaths of sport parachutists, by jumps made and by year.
test "the parachutists' table splits as it does in R" {
  fit = polish(of_rows<Int>([[14, 15, 14], [7, 4, 7], [8, 2, 10], [15, 9, 10], [0, 2, 0]]))
  expect fit.stop == :settled
  expect fit.overall() == 8
  expect fit.effects("0").map(effect => effect.amount) == [6, -1, 0, 2, -8]
  expect fit.effects("1").map(effect => effect.amount) == [0, -1, 0]
  expect fit.cells().map(cell => cell.leftover) == [0, 2, 0, 0, -2, 0, 0, -5, 2, 5, 0, 0, 0, 3, 0]
}

test "parts are found by their labels" {
  var table = Table<F64>.new(["branch", "month"])
  table.add(["north", "jan"], 10.0)
  table.add(["north", "feb"], 13.0)
  table.add(["south", "feb"], 23.0)
  fit = polish(table)

  expect fit.effects("branch").map(effect => effect.label) == ["north", "south"]
  expect (fit.effect("month", "feb") - 1.5).abs() < 1e-9
  expect fit.cell(["south", "feb"])?.value == 23.0
  expect fit.cell(["south", "jan"]) is none
  expect fit.cell(["east", "jan"]) fails :unknown_label("branch", "east")
  expect fit.effect("month", "north") fails :unknown_label("month", "north")
  expect fit.effects("year") fails :unknown_axis("year")
}

expect polish(empty_table<Int>(2)) fails EmptyTable {}
expect polish(of_rows<Int>([[-5, -5, Int.max_value()]])) fails Overflow {}
expect polish(of_rows<F64>([[-1e308, -1e308, 1e308]])) fails Overflow {}
expect polish(of_rows<Int>([[Int.max_value(), Int.max_value()]])).overall() == Int.max_value()

test "any whole numbers add up exactly, or are reported as too large" (
  axis_count: FewAxes,
  cells: List<Drawn<Int>>,
) {
  if cells.is_empty() { return }
  fit = polish(of_drawn(axis_count, cells)) catch Overflow {} {
    expect cells.any(cell => i128(cell.value).abs() > 1 << 56)
    return
  }

  for cell in fit.cells() {
    expect i128(fit.overall()) + cell.effects.sum(effect => i128(effect)) + cell.leftover
      == cell.value
  }
}

test "floats add up to within rounding, wherever the sweeps stop" (
  axis_count: FewAxes,
  cells: List<([FewLabels; 4], i16)>,
  max_sweeps: u8,
) {
  drawn = cells.map(((place, value)) => Drawn { place, value: F64(value) / 7.0 })
  table = of_drawn(axis_count, drawn)
  if table.values.is_empty() { return }
  fit = polish(table, Options { max_sweeps })
  largest = table.values.map(value => value.abs()).max() else panic("the table has cells")
  for cell in fit.cells() {
    var total = fit.overall() + cell.leftover
    for effect in cell.effects { total += effect }
    expect (total - cell.value).abs() <= 1e-12 * largest
  }
}
