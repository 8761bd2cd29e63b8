// Tables that are made from known effects, with holes of every shape. The fit has to find them.

import random
import ../oddities { Advice, Scale, polish, rescale }
import ../src/value { Value }
import ./helpers/answers { hole_error, is_ordinary, largest_leftover }
import ./helpers/draws { FewAxes, any_sign, any_truth, longest_side, one_of }
import ./helpers/layouts { any_layout, handover, with_derived_axes }
import ./helpers/rank { exact_rank }
import ./helpers/tables { Truth, as_floats, filled, grid, names, of_cells, place_of, staircase }

test "whole numbers that add up on two axes are fitted exactly, however large" (seed: u64) {
  var rng = random.new(seed)
  size = 10.pow(rng.between(0, 17))
  truth = any_truth(edit rng, 2, -size, size)
  fit = polish(filled(any_layout(edit rng, 2), place => truth.sum(place)))
  expect fit.stop == :settled and is_ordinary(fit)
  expect fit.cells().all(cell => cell.leftover == 0)
  for hole in fit.holes() {
    if hole.estimate is :fitted(value) { expect value == truth.sum(place_of(hole.labels)) }
  }
}

test "whole numbers that add up on more axes are only off by rounding" (seed: u64) {
  var rng = random.new(seed)
  axis_count = rng.between(3, 4)
  truth = any_truth(edit rng, axis_count, 1000, 1000 + 10.pow(rng.between(1, 9)))
  fit = polish(filled(any_layout(edit rng, axis_count), place => truth.sum(place)))
  expect fit.stop == :settled and is_ordinary(fit)
  expect largest_leftover(fit) <= 2.0
  expect hole_error(fit, place => F64(truth.sum(place))) <= F64(axis_count)
}

test "floats that add up are only off by rounding" (seed: u64, axis_count: FewAxes) {
  var rng = random.new(seed)
  truth = any_truth(edit rng, axis_count, rng.between(-1000, 0), 1000)
  unit = 10.0.powi(rng.between(-200, 200))
  fit = polish(filled(any_layout(edit rng, axis_count), place => unit * F64(truth.sum(place))))
  expect fit.stop == :settled and is_ordinary(fit)
  expect largest_leftover(fit) < 1e-10 * unit
  expect hole_error(fit, place => unit * F64(truth.sum(place))) < 1e-9 * unit
}

test "a far larger label's last digits don't make its neighbors odd" (
  seed: u64,
  axis_count: FewAxes,
) {
  var rng = random.new(seed)
  var truth = any_truth(edit rng, axis_count, 100, 1000)
  truth.effects[rng.below(axis_count)][rng.below(3)] *= 10.pow(rng.between(1, 10))
  expect is_ordinary(
    polish(filled(any_layout(edit rng, axis_count), place => 0.1 * F64(truth.sum(place))))
  )
}

test "a table that nearly adds up gets nearly the true values" (seed: u64, axis_count: FewAxes) {
  var rng = random.new(seed)
  truth = any_truth(edit rng, axis_count, 0, 1_000_000)
  table = filled(any_layout(edit rng, axis_count), place => truth.sum(place) + rng.between(-1, 1))
  (whole, floats) = (polish(table), polish(as_floats(table)))

  // A hole may be worked out from a chain of cells, each of which adds its own error.
  expect largest_leftover(whole) <= 10.0 and largest_leftover(floats) <= 10.0
  expect hole_error(whole, place => F64(truth.sum(place))) <= 100.0
  expect hole_error(floats, place => F64(truth.sum(place))) <= 100.0
  expect whole.advice() is none and floats.advice() is none
}

test "one wild cell is the only outlier, and doesn't move the holes" (
  seed: u64,
  axis_count: FewAxes,
) {
  var rng = random.new(seed)
  truth = any_truth(edit rng, axis_count, 0, 1000)
  places = handover(edit rng, axis_count)
  wild = places[rng.below(places.size)]
  error = rng.between(10, 10.pow(rng.between(1, 18))) * any_sign(edit rng)

  whole = polish(filled(places, place => truth.sum(place) + if place == wild { error } else { 0 }))
  expect whole.outliers().map(cell => (cell.labels, cell.leftover)) == [(names(wild), error)]
  expect hole_error(whole, place => F64(truth.sum(place))) == 0.0 and whole.advice() is none

  float_error = F64(error) * if rng.chance(0.3) { 1e280 } else { 1.0 }
  floats = polish(
    filled(places, place => F64(truth.sum(place)) + if place == wild { float_error } else { 0.0 })
  )
  expect floats.outliers().map(cell => cell.labels) == [names(wild)]
  expect hole_error(floats, place => F64(truth.sum(place))) < 1e-9 and floats.advice() is none
}

test "the spread sets aside just as many leftovers as the effects could absorb" (
  seed: u64,
  axis_count: FewAxes,
) {
  var rng = random.new(seed)
  var places = any_layout(edit rng, axis_count)
  if rng.chance(0.5) { places = with_derived_axes(edit rng, places) }
  fit = polish(filled(places, _ => rng.between(0, 1_000_000)))

  numbered =
    places.map(place => List.filled_by(place.size, axis => Size(axis * longest_side + place[axis])))
  absorbed = exact_rank(numbered, places[0].size * longest_side)
  spare = fit.cells().map(cell => F64(cell.leftover.abs())).sorted()[absorbed..]
  if spare.is_empty() {
    expect fit.spread() is none
  } else {
    expect fit.spread() == 1.4826 * ((spare[(spare.size - 1) / 2] + spare[spare.size / 2]) / 2.0)
  }
}

test "axes that follow from others don't hide a wild cell" (seed: u64, axis_count: FewAxes) {
  var rng = random.new(seed)
  truth = any_truth(edit rng, axis_count, 0, 1000)
  places = with_derived_axes(edit rng, handover(edit rng, axis_count))
  wild = places[rng.below(places.size)]
  error = F64(rng.between(10, 1_000_000)) * F64(any_sign(edit rng))
  fit = polish(filled(places, place => {
    F64(truth.sum(place[..axis_count])) + if place == wild { error } else { 0.0 }
  }))

  expect fit.outliers().map(cell => cell.labels) == [names(wild)] and fit.advice() is none
}

test "effects that multiply call for logarithms, which fill the holes" (
  seed: u64,
  axis_count: FewAxes,
) {
  var rng = random.new(seed)
  truth = Truth {
    effects: List.filled_by(
      axis_count,
      _ => rng.sample(List.filled_by(2000, at => 7 * at + 1000), longest_side),
    ),
  }

  table = filled(any_layout(edit rng, axis_count), place => truth.product(place))

  // With no cells to spare, any scale fits.
  expected: Scale? = if polish(table).spread() is none { none } else { :logarithm }
  expect polish(table).advice()?.scale == expected
  expect polish(as_floats(table)).advice()?.scale == expected
  logs = polish(rescale(table, :logarithm))
  expect hole_error(logs, place => F64(truth.product(place)).ln()) < 1e-9
}

test "products are never left with three odd cells and no advice, however many factors are alike" (
  seed: u64,
  axis_count: FewAxes,
) {
  var rng = random.new(seed)
  shares = List.filled_by(axis_count, _ => rng.float())
  truth = Truth {
    effects: shares.map(alike => List.filled_by(longest_side, _ => if rng.chance(alike) {
      100
    } else {
      rng.between(20, 500)
    })),
  }

  places = if rng.chance(0.5) {
    any_layout(edit rng, axis_count)
  } else {
    grid(
      List.filled_by(axis_count, axis => rng.between(2, if axis < 2 { longest_side } else { 3 }))
    )
  }

  fit = polish(filled(places, place => F64(truth.product(place))))
  expect fit.outliers().size < 3 or fit.advice()?.scale == :logarithm
}

// The slope is an approximation, which is close when the effects are small.
test "effects that multiply have a slope of about 1" (seed: u64) {
  var rng = random.new(seed)
  truth = any_truth(edit rng, 2, 1_000_000, 1_010_000)
  fit = polish(filled(handover(edit rng, 2), place => F64(truth.product(place))))
  expect fit.diagnostic_slope() is some(slope) and 0.75 < slope < 1.25
}

test "a long staircase, in which each branch is open for three months, is fitted exactly" {
  places = staircase(300, 3)
  fit = polish(filled(places, place => place[0] * place[0] % 1009 + 7 * place[1]))
  expect fit.stop == :settled and largest_leftover(fit) == 0.0
  expect fit.estimator().estimate(["0", "301"]) == :fitted(7 * 301)
}

// Whether one piece of advice is just like another, but for negative figures.
fn mirrors(on_losses: Advice?, on_gains: Advice?) -> Bool {
  gains = on_gains else return on_losses is none
  losses = on_losses else return false
  gains.scale.apply(3.0) is some(scaled)
    and losses.scale.apply(-3.0) == -scaled
    and losses.scale.apply(3.0) is none
    and losses == Advice { ..gains, scale: losses.scale }
}

test "a table that's mostly below zero is advised as it would be with every sign flipped" (
  seed: u64,
  axis_count: FewAxes,
) {
  var rng = random.new(seed)
  places = if rng.chance(0.5) {
    any_layout(edit rng, axis_count)
  } else {
    grid(List.filled_by(axis_count, axis => rng.between(3, if axis < 2 { 6 } else { 3 })))
  }

  // Sums or products, raised to a power, with scatter and some cells of the wrong sign or none.
  truth = any_truth(edit rng, axis_count, rng.between(0, 1), rng.between(1, 30))
  (multiplies, scatter, strays) = (rng.chance(0.5), rng.between(0, 3), rng.float().powi(4))
  power = one_of(edit rng, [-1.0, 0.5, 1.0, 2.0])
  cells = places.map(place => {
    figure = F64(if multiplies { truth.product(place) } else { truth.sum(place) })
    sound = Int.nearest(if power < 0.0 { 1e4 / (figure + 1.0) } else { 10.0 * figure.pow(power) })
    sign = if rng.chance(strays) { rng.between(-1, 0) } else { 1 }
    (place, sign * (sound + rng.between(0, scatter)))
  })

  (table, flipped) = (of_cells(cells), of_cells(cells.map(((place, value)) => (place, -value))))
  balance = cells.sum(cell => cell.1.sign())
  if balance == 0 { return }
  (gains, losses) = if balance > 0 { (table, flipped) } else { (flipped, table) }
  expect mirrors(polish(losses).advice(), polish(gains).advice())
  expect mirrors(polish(as_floats(losses)).advice(), polish(as_floats(gains)).advice())
}
