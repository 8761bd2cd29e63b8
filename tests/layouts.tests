// Tables that are made from known effects, with holes of every shape. The fit has to find them.

import random
import ../oddities { polish }
import ./helpers/answers { hole_error, is_ordinary, largest_leftover }
import ./helpers/draws { FewAxes, any_sign, any_truth, longest_side }
import ./helpers/layouts { any_layout, handover, with_derived_axes }
import ./helpers/rank { exact_rank }
import ./helpers/tables { as_floats, filled, names, place_of, staircase }

test "whole numbers that add up on two axes are fitted exactly, however large" (seed: u64) {
  var rng = random.new(seed)
  size = 10.pow(rng.between(0, 17))
  truth = any_truth(edit rng, 2, -size, size)
  fit = polish(filled(any_layout(edit rng, 2), place => truth.sum(place)))
  expect fit.stop == :settled and is_ordinary(fit)
  expect fit.cells().all(cell => cell.leftover == 0)
  for hole in fit.holes() {
    if hole.estimate is :fitted(value) { expect value == truth.sum(place_of(hole.labels)) }
  }
}

test "whole numbers that add up on more axes are only off by rounding" (seed: u64) {
  var rng = random.new(seed)
  axis_count = rng.between(3, 4)
  truth = any_truth(edit rng, axis_count, 1000, 1000 + 10.pow(rng.between(1, 9)))
  fit = polish(filled(any_layout(edit rng, axis_count), place => truth.sum(place)))
  expect fit.stop == :settled and is_ordinary(fit)
  expect largest_leftover(fit) <= 2.0
  expect hole_error(fit, place => F64(truth.sum(place))) <= F64(axis_count)
}

test "floats that add up are only off by rounding" (seed: u64, axis_count: FewAxes) {
  var rng = random.new(seed)
  truth = any_truth(edit rng, axis_count, rng.between(-1000, 0), 1000)
  unit = 10.0.powi(rng.between(-200, 200))
  fit = polish(filled(any_layout(edit rng, axis_count), place => unit * F64(truth.sum(place))))
  expect fit.stop == :settled and is_ordinary(fit)
  expect largest_leftover(fit) < 1e-10 * unit
  expect hole_error(fit, place => unit * F64(truth.sum(place))) < 1e-9 * unit
}

test "a table that nearly adds up gets nearly the true values" (seed: u64, axis_count: FewAxes) {
  var rng = random.new(seed)
  truth = any_truth(edit rng, axis_count, 0, 1_000_000)
  table = filled(any_layout(edit rng, axis_count), place => truth.sum(place) + rng.between(-1, 1))
  (whole, floats) = (polish(table), polish(as_floats(table)))

  // A hole may be worked out from a chain of cells, each of which adds its own error.
  expect largest_leftover(whole) <= 10.0 and largest_leftover(floats) <= 10.0
  expect hole_error(whole, place => F64(truth.sum(place))) <= 100.0
  expect hole_error(floats, place => F64(truth.sum(place))) <= 100.0
  expect whole.advice() is none and floats.advice() is none
}

test "one wild cell is the only outlier, and doesn't move the holes" (
  seed: u64,
  axis_count: FewAxes,
) {
  var rng = random.new(seed)
  truth = any_truth(edit rng, axis_count, 0, 1000)
  places = handover(edit rng, axis_count)
  wild = places[rng.below(places.size)]
  error = rng.between(10, 10.pow(rng.between(1, 18))) * any_sign(edit rng)

  whole = polish(filled(places, place => truth.sum(place) + if place == wild { error } else { 0 }))
  expect whole.outliers().map(cell => (cell.labels, cell.leftover)) == [(names(wild), error)]
  expect hole_error(whole, place => F64(truth.sum(place))) == 0.0 and whole.advice() is none

  float_error = F64(error) * if rng.chance(0.3) { 1e280 } else { 1.0 }
  floats = polish(
    filled(places, place => F64(truth.sum(place)) + if place == wild { float_error } else { 0.0 })
  )
  expect floats.outliers().map(cell => cell.labels) == [names(wild)]
  expect hole_error(floats, place => F64(truth.sum(place))) < 1e-9 and floats.advice() is none
}

test "the spread sets aside just as many leftovers as the effects could absorb" (
  seed: u64,
  axis_count: FewAxes,
) {
  var rng = random.new(seed)
  var places = any_layout(edit rng, axis_count)
  if rng.chance(0.5) { places = with_derived_axes(edit rng, places) }
  fit = polish(filled(places, _ => rng.between(0, 1_000_000)))

  numbered =
    places.map(place => List.filled_by(place.size, axis => Size(axis * longest_side + place[axis])))
  absorbed = exact_rank(numbered, places[0].size * longest_side)
  spare = fit.cells().map(cell => F64(cell.leftover.abs())).sorted()[absorbed..]
  if spare.is_empty() {
    expect fit.spread() is none
  } else {
    expect fit.spread() == 1.4826 * ((spare[(spare.size - 1) / 2] + spare[spare.size / 2]) / 2.0)
  }
}

test "axes that follow from others don't hide a wild cell" (seed: u64, axis_count: FewAxes) {
  var rng = random.new(seed)
  truth = any_truth(edit rng, axis_count, 0, 1000)
  places = with_derived_axes(edit rng, handover(edit rng, axis_count))
  wild = places[rng.below(places.size)]
  error = F64(rng.between(10, 1_000_000)) * F64(any_sign(edit rng))
  fit = polish(filled(places, place => {
    F64(truth.sum(place[..axis_count])) + if place == wild { error } else { 0.0 }
  }))

  expect fit.outliers().map(cell => cell.labels) == [names(wild)] and fit.advice() is none
}

test "a long staircase, in which each branch is open for three months, is fitted exactly" {
  places = staircase(300, 3)
  fit = polish(filled(places, place => place[0] * place[0] % 1009 + 7 * place[1]))
  expect fit.stop == :settled and largest_leftover(fit) == 0.0
  expect fit.estimator().estimate(["0", "301"]) == :fitted(7 * 301)
}
