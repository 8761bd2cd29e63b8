// Tables with no holes, made from known effects. They're whole numbers, unless a test says not.

import random
import ../oddities { Fit, Options, polish }
import ../src/value { Value }
import ./helpers/answers { is_ordinary, largest_leftover }
import ./helpers/draws { any_amounts, any_sign, any_truth }
import ./helpers/layouts { full_layout }
import ./helpers/tables { Place, filled, grid, names, of_cells }

test "a table that adds up has nothing left over, no outliers and no advice" (seed: u64) {
  var rng = random.new(seed)
  places = full_layout(edit rng, 1)
  truth = any_amounts(edit rng, places)
  fit = polish(filled(places, place => truth.sum(place)))
  expect fit.stop == :settled and is_ordinary(fit)
  expect largest_leftover(fit) == 0.0
}

test "one wild cell among well-observed labels is the only outlier, with no advice" (seed: u64) {
  var rng = random.new(seed)
  places = full_layout(edit rng, 3)
  truth = any_amounts(edit rng, places)
  wild = places[rng.below(if rng.chance(0.5) { 3 } else { places.size })]
  error = any_sign(edit rng) * (1 + 10.pow(if rng.chance(0.3) { 0 } else { rng.between(1, 18) }))
  fit = polish(filled(places, place => truth.sum(place) + if place == wild { error } else { 0 }))
  expect fit.stop == :settled and fit.advice() is none
  expect fit.outliers().map(cell => (cell.labels, cell.leftover)) == [(names(wild), error)]
  expect fit.cells().count(cell => cell.leftover != 0) == 1
}

// Whether the wild cell is the first outlier, and every other leftover is within this margin.
fn sets_apart<N: Value>(fit: Fit<N>, wild: Place, margin: F64) -> Bool {
  fit.outliers().first()?.labels == names(wild)
    and fit.cells()
      .all(cell => cell.labels == names(wild) or cell.leftover.to_float().abs() <= margin)
}

test "one wild cell distorts nothing in any small shape, in floats or rounded figures" {
  set_time_limit(120s)
  sides = [each(2..=4), each(2..=4), each(1..=4), each(1..=2)].list()
  places = grid(sides)
  if sides.any(side => places.size / side < 3) { return }

  var rng = random.new(1)
  for _ in 0..min(100, 3000 / places.size) {
    wild = places[rng.below(places.size)]
    truth = any_truth(edit rng, sides.size, 100_000, 1_000_000)
    error = any_sign(edit rng) * 10.pow(rng.between(4, 7))
    cells =
      Map.of(places, place => (place, truth.sum(place) + if place == wild { error } else { 0 }))
    figures = cells.map((place, value) => (place, F64(value) / 7.0))

    floats = polish(of_cells(figures))
    expect sets_apart(floats, wild, 1e-6) and floats.outliers().size == 1
    expect floats.advice() is none

    // Rounding can cost a unit for each of the four axes, and one for the cell itself.
    cents = figures.map(((place, value)) => (place, value.round_to(2)))
    expect sets_apart(polish(of_cells(cents)), wild, 0.05)
    whole = figures.map(((place, value)) => (place, Int.nearest(value)))
    expect sets_apart(polish(of_cells(whole)), wild, 5.0)
  }
}

test "the parts add up wherever the sweeps stop, and the reason for stopping is true" (seed: u64) {
  var rng = random.new(seed)
  places = full_layout(edit rng, 1)
  truth = any_amounts(edit rng, places)
  table = filled(places, place => truth.sum(place))
  max_sweeps = rng.between(0, 4 * table.axes.size)
  (fit, unlimited) = (polish(table, Options { max_sweeps }), polish(table))
  expect fit.cells().all(cell => cell.value == fit.overall() + cell.effects.sum() + cell.leftover)
  expect fit.sweeps == min(max_sweeps, unlimited.sweeps)
  expect fit.stop == if max_sweeps < unlimited.sweeps { :sweep_limit } else { :settled }

  // The overall value has what the effects have in common, so each axis's median rounds to zero.
  for axis in table.axes {
    effects = unlimited.effects(axis).map(effect => effect.amount).sorted()
    expect (effects[(effects.size - 1) / 2] + effects[effects.size / 2]).abs() <= 1
  }
}
