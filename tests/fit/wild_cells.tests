// One wild cell among well-observed labels is exposed, and doesn't distort the rest.

import random
import ../../oddities { Fit, Table, polish }
import ../../src/value { Value }
import ../helpers/answers { fills_exactly, hole_error }
import ../helpers/draws { FewAxes, any_amounts, any_sign, any_truth }
import ../helpers/examples
import ../helpers/layouts { full_layout, handover, with_derived_axes }
import ../helpers/tables {
  Place, Truth, as_floats, empty_table, filled, grid, names, of_cells, of_rows, of_sums,
}

test "one wild cell in a table that otherwise adds up is the only outlier" (seed: u64) {
  var rng = random.new(seed)
  rows = List.filled_by(rng.between(3, 8), _ => rng.between(-1000, 1000))
  columns = List.filled_by(rng.between(3, 8), _ => rng.between(-1000, 1000))
  var values = rows.map(row => columns.map(column => row + column))
  (row, column) = (rng.below(rows.size), rng.below(columns.size))
  error = rng.between(10, 1_000_000_000) * any_sign(edit rng)
  values[row][column] += error

  expect polish(of_rows(values)).outliers().map(cell => (cell.labels, cell.leftover))
    == [(names([row, column]), error)]
  found = polish(of_rows(values.map(line => line.map(value => F64(value))))).outliers()
  expect found.map(cell => cell.labels) == [names([row, column])]
  expect (found[0].leftover - F64(error)).abs() < 1e-6
}

test "a wild cell in three dimensions changes only its own leftover" {
  wild = each(0..27)
  var table = empty_table<Int>(3)
  for at in 0..27 {
    (a, b, c) = (at / 9, at / 3 % 3, at % 3)
    table.add(names([a, b, c]), 100 * a + 10 * b + c + if at == wild { 1_000_000 } else { 0 })
  }

  fit = polish(table)
  expect fit.overall() == 111
  expect fit.effects("0").map(effect => effect.amount) == [-100, 0, 100]
  for at, cell in fit.cells() {
    expect cell.leftover == if at == wild { 1_000_000 } else { 0 }
  }
}

// A rent is a building's amount, plus a floor's, plus a view's.
const rents: List<List<Int>> = [[1000, 1020, 1040], [0, 5, 10, 15], [0, 15]]

test "a mistyped rent is the only outlier, and needs no other scale" {
  fit = polish(of_sums(rents, [([1, 2, 0], 10_300)]))
  expect fit.advice() is none
  expect fit.outliers().map(cell => (cell.labels, cell.leftover)) == [(names([1, 2, 0]), 9270)]
}

test "two mistyped rents are the only outliers, and need no other scale" {
  fit = polish(of_sums(rents, [([1, 2, 0], 10_300), ([0, 0, 0], 100)]))
  expect fit.outliers().map(cell => cell.value) == [10_300, 100]
  expect fit.advice() is none
}

test "a cell that's as large as a whole number can be is found like any other" {
  amounts = Truth { effects: [[0, 20, 40], [0, 5, 10, 15], [0, 15]] }
  wild = grid([3, 4, 2])[each(0..24)]
  fit = polish(of_sums(amounts.effects, [(wild, Int.max_value())]))
  expect fit.outliers().map(cell => cell.leftover) == [Int.max_value() - amounts.sum(wild)]
  expect fit.advice() is none
}

test "a mistyped price in a cube is the only outlier, and needs no other scale" {
  prices = Truth { effects: [[70, 230, 250], [10, 30, 120], [160, 180, 290]] }
  typed = each(66.0, 460.0)  // In place of 660.
  fit = polish(filled(grid([3, 3, 3]), place => {
    if place == [2, 2, 2] { typed } else { F64(prices.sum(place)) }
  }))

  expect fit.outliers().map(cell => cell.labels) == [names([2, 2, 2])]
  expect fit.outliers()[0].leftover.is_near(typed - 660.0, 1e-9)
  expect fit.advice() is none
}

test "one wild cell among well-observed labels is the only outlier, with no advice" (seed: u64) {
  var rng = random.new(seed)
  places = full_layout(edit rng, 3)
  truth = any_amounts(edit rng, places)
  wild = places[rng.below(if rng.chance(0.5) { 3 } else { places.size })]
  error = any_sign(edit rng) * (1 + 10.pow(if rng.chance(0.3) { 0 } else { rng.between(1, 18) }))
  fit = polish(filled(places, place => truth.sum(place) + if place == wild { error } else { 0 }))
  expect fit.stop == :settled and fit.advice() is none
  expect fit.outliers().map(cell => (cell.labels, cell.leftover)) == [(names(wild), error)]
  expect fit.cells().count(cell => cell.leftover != 0) == 1
}

// Whether the wild cell is the first outlier, and every other leftover is within this margin.
fn sets_apart<N: Value>(fit: Fit<N>, wild: Place, margin: F64) -> Bool {
  fit.outliers().first()?.labels == names(wild)
    and fit.cells()
      .all(cell => cell.labels == names(wild) or cell.leftover.to_float().abs() <= margin)
}

test "one wild cell distorts nothing in any small shape, in floats or rounded figures" {
  set_time_limit(120s)
  sides = [each(2..=4), each(2..=4), each(1..=4), each(1..=2)].list()
  places = grid(sides)
  if sides.any(side => places.size / side < 3) { return }

  var rng = random.new(1)
  for _ in 0..min(100, 3000 / places.size) {
    wild = places[rng.below(places.size)]
    truth = any_truth(edit rng, sides.size, 100_000, 1_000_000)
    error = any_sign(edit rng) * 10.pow(rng.between(4, 7))
    cells =
      Map.of(places, place => (place, truth.sum(place) + if place == wild { error } else { 0 }))
    figures = cells.map((place, value) => (place, F64(value) / 7.0))

    floats = polish(of_cells(figures))
    expect sets_apart(floats, wild, 1e-6) and floats.outliers().size == 1
    expect floats.advice() is none

    // Rounding can cost a unit for each of the four axes, and one for the cell itself.
    cents = figures.map(((place, value)) => (place, value.round_to(2)))
    expect sets_apart(polish(of_cells(cents)), wild, 0.05)
    whole = figures.map(((place, value)) => (place, Int.nearest(value)))
    expect sets_apart(polish(of_cells(whole)), wild, 5.0)
  }
}

test "most branches open late, and one figure is mistyped" {
  (whole, floats) =
    (polish(examples.late_openings(2070)), polish(as_floats(examples.late_openings(2070))))
  expect whole.outliers().map(cell => (cell.value, cell.leftover)) == [(2300, 2070)]
  expect floats.outliers().map(cell => cell.value) == [2300.0]
  expect (floats.outliers()[0].leftover - 2070.0).abs() < 1e-9
  expect fills_exactly(whole, 63, examples.sum_of) and fills_exactly(floats, 63, examples.sum_of)
}

test "one wild cell is the only outlier, and doesn't move the holes" (
  seed: u64,
  axis_count: FewAxes,
) {
  var rng = random.new(seed)
  truth = any_truth(edit rng, axis_count, 0, 1000)
  places = handover(edit rng, axis_count)
  wild = places[rng.below(places.size)]
  error = rng.between(10, 10.pow(rng.between(1, 18))) * any_sign(edit rng)

  whole = polish(filled(places, place => truth.sum(place) + if place == wild { error } else { 0 }))
  expect whole.outliers().map(cell => (cell.labels, cell.leftover)) == [(names(wild), error)]
  expect hole_error(whole, place => F64(truth.sum(place))) == 0.0 and whole.advice() is none

  float_error = F64(error) * if rng.chance(0.3) { 1e280 } else { 1.0 }
  floats = polish(
    filled(places, place => F64(truth.sum(place)) + if place == wild { float_error } else { 0.0 })
  )
  expect floats.outliers().map(cell => cell.labels) == [names(wild)]
  expect hole_error(floats, place => F64(truth.sum(place))) < 1e-9 and floats.advice() is none
}

test "naming each branch's manager and town doesn't hide a mistyped figure" {
  table = filled(examples.quarter_of_sales(), place => {
    100 * place[0] + 10 * place[1] + if place == [1, 1, 1, 1] { 5000 } else { 0 }
  })

  expect polish(table).outliers().map(cell => cell.labels) == [names([1, 1, 1, 1])]
  expect polish(as_floats(table)).outliers().map(cell => cell.labels) == [names([1, 1, 1, 1])]
}

test "axes that follow from others don't hide a wild cell" (seed: u64, axis_count: FewAxes) {
  var rng = random.new(seed)
  truth = any_truth(edit rng, axis_count, 0, 1000)
  places = with_derived_axes(edit rng, handover(edit rng, axis_count))
  wild = places[rng.below(places.size)]
  error = F64(rng.between(10, 1_000_000)) * F64(any_sign(edit rng))
  fit = polish(filled(places, place => {
    F64(truth.sum(place[..axis_count])) + if place == wild { error } else { 0.0 }
  }))

  expect fit.outliers().map(cell => cell.labels) == [names(wild)] and fit.advice() is none
}

test "a separate block doesn't hide a wild cell" {
  var table = of_rows<Int>([[1, 2, 3], [11, 12, 13], [21, 22, 99]])
  for label in 3..20 { table.add(names([label, label]), 1000 * label) }
  expect polish(table).outliers().map(cell => cell.value) == [99]
}

test "a huge outlier doesn't hide a small one" {
  fit = polish(of_rows<F64>([
    [1e300, 2.0, 3.0, 4.0, 5.0],
    [2.0, 3.0, 4.0, 5.0, 6.0],
    [3.0, 4.0, 5.002, 6.0, 7.0],
    [4.0, 5.0, 6.0, 7.0, 8.0],
    [5.0, 6.0, 7.0, 8.0, 9.0],
  ]))

  expect fit.outliers().map(cell => cell.value) == [1e300, 5.002]
}

test "a row of huge cells doesn't hide a small outlier in a table with a hole" {
  fit = polish(of_rows<F64>([
    List.filled(5, 1e300),
    [2.0, 3.0, 4.0, 5.0, 6.0],
    [3.0, 4.0, 5.2, 6.0, 7.0],
    [4.0, 5.0, 6.0, 7.0, 8.0],
    [5.0, 6.0, 7.0, 8.0, 9.0],
    [6.0, 7.0, 8.0, 9.0],
  ]))

  expect fit.outliers().map(cell => cell.value) == [5.2]
}

fn uneven_table(wild: F64) -> Table<F64> {
  of_rows<F64>([
    [1.0, 6.5, 3.25, 9.0],
    [5.5, 9.0, 2.0, wild],
    [6.0, 4.75, 7.0, 1.5],
    [3.0, 8.0, 8.5, 2.0],
  ])
}

test "a huge float neither ends the sweeps early nor costs the other cells their digits" {
  mild = polish(uneven_table(1e3))
  huge = polish(uneven_table(1e300))
  expect mild.sweeps > 4 and huge.sweeps == mild.sweeps
  expect huge.effects("0") == mild.effects("0") and huge.effects("1") == mild.effects("1")
}
