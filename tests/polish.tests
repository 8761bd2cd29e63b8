import ../oddities { EmptyTable, Options, Overflow, Table, polish }
import ./helpers/draws { Drawn, FewAxes, FewLabels, of_drawn }
import ./helpers/tables { empty_table, names, of_rows }

// The example in R's help for medpolish: deaths of sport parachutists, by jumps made and by year.
test "the parachutists' table splits as it does in R" {
  fit = polish(of_rows<Int>([[14, 15, 14], [7, 4, 7], [8, 2, 10], [15, 9, 10], [0, 2, 0]]))
  expect fit.stop == :settled
  expect fit.overall() == 8
  expect fit.effects("0").map(effect => effect.amount) == [6, -1, 0, 2, -8]
  expect fit.effects("1").map(effect => effect.amount) == [0, -1, 0]
  expect fit.cells().map(cell => cell.leftover) == [0, 2, 0, 0, -2, 0, 0, -5, 2, 5, 0, 0, 0, 3, 0]
}

test "parts are found by their labels" {
  var table = Table<F64>.new(["branch", "month"])
  table.add(["north", "jan"], 10.0)
  table.add(["north", "feb"], 13.0)
  table.add(["south", "feb"], 23.0)
  fit = polish(table)

  expect fit.effects("branch").map(effect => effect.label) == ["north", "south"]
  expect (fit.effect("month", "feb") - 1.5).abs() < 1e-9
  expect fit.cell(["south", "feb"])?.value == 23.0
  expect fit.cell(["south", "jan"]) is none
  expect fit.cell(["east", "jan"]) fails :unknown_label("branch", "east")
  expect fit.effect("month", "north") fails :unknown_label("month", "north")
  expect fit.effects("year") fails :unknown_axis("year")
}

test "a wild cell in three dimensions changes only its own leftover" {
  wild = each(0..27)
  var table = empty_table<Int>(3)
  for at in 0..27 {
    (a, b, c) = (at / 9, at / 3 % 3, at % 3)
    table.add(names([a, b, c]), 100 * a + 10 * b + c + if at == wild { 1_000_000 } else { 0 })
  }

  fit = polish(table)
  expect fit.overall() == 111
  expect fit.effects("0").map(effect => effect.amount) == [-100, 0, 100]
  for at, cell in fit.cells() {
    expect cell.leftover == if at == wild { 1_000_000 } else { 0 }
  }
}

fn uneven_table(wild: F64) -> Table<F64> {
  of_rows<F64>([
    [1.0, 6.5, 3.25, 9.0],
    [5.5, 9.0, 2.0, wild],
    [6.0, 4.75, 7.0, 1.5],
    [3.0, 8.0, 8.5, 2.0],
  ])
}

test "a huge float neither ends the sweeps early nor costs the other cells their digits" {
  mild = polish(uneven_table(1e3))
  huge = polish(uneven_table(1e300))
  expect mild.sweeps > 4 and huge.sweeps == mild.sweeps
  expect huge.effects("0") == mild.effects("0") and huge.effects("1") == mild.effects("1")
}

expect polish(empty_table<Int>(2)) fails EmptyTable {}
expect polish(of_rows<Int>([[-5, -5, Int.max_value()]])) fails Overflow {}
expect polish(of_rows<F64>([[-1e308, -1e308, 1e308]])) fails Overflow {}
expect polish(of_rows<Int>([[Int.max_value(), Int.max_value()]])).overall() == Int.max_value()

test "any whole numbers add up exactly, or are reported as too large" (
  axis_count: FewAxes,
  cells: List<Drawn<Int>>,
) {
  if cells.is_empty() { return }
  fit = polish(of_drawn(axis_count, cells)) catch Overflow {} {
    expect cells.any(cell => i128(cell.value).abs() > 1 << 56)
    return
  }

  for cell in fit.cells() {
    expect i128(fit.overall()) + cell.effects.sum(effect => i128(effect)) + cell.leftover
      == cell.value
  }
}

test "floats add up to within rounding, wherever the sweeps stop" (
  axis_count: FewAxes,
  cells: List<([FewLabels; 4], i16)>,
  max_sweeps: u8,
) {
  drawn = cells.map(((place, value)) => Drawn { place, value: F64(value) / 7.0 })
  table = of_drawn(axis_count, drawn)
  if table.values.is_empty() { return }
  fit = polish(table, Options { max_sweeps })
  largest = table.values.map(value => value.abs()).max() else panic("the table has cells")
  for cell in fit.cells() {
    var total = fit.overall() + cell.leftover
    for effect in cell.effects { total += effect }
    expect (total - cell.value).abs() <= 1e-12 * largest
  }
}

test "a limit of one round leaves out the exact finish, even if that round settles" {
  table = of_rows<Int>([[0, 1], [-1, 0]])
  fit = polish(table, Options { max_sweeps: 2 })
  expect fit.stop == :settled and fit.cells().map(cell => cell.leftover) == table.values
  expect polish(table, Options { max_sweeps: 3 }).cells().all(cell => cell.leftover == 0)
}
