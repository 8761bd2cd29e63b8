// A table that adds up is fitted exactly, wherever its holes are.

import random
import ../../oddities { Options, polish }
import ../helpers/answers { fills_exactly, hole_error, is_ordinary, largest_leftover }
import ../helpers/draws { FewAxes, any_amounts, any_truth }
import ../helpers/examples
import ../helpers/layouts { any_layout, full_layout }
import ../helpers/tables {
  as_floats, filled, grid, of_rows, of_sums, place_of, staircase, with_holes,
}

test "rents that add up have nothing left over, and need no other scale" {
  fit = polish(of_sums([[1000, 1010, 1020], [0, 5], [0, 15]]))
  expect fit.cells().map(cell => cell.leftover) == List.filled(12, 0)
  expect is_ordinary(fit)
}

test "a table in which every median is a half has nothing left over" {
  expect largest_leftover(polish(of_rows<Int>([[-1, 0], [0, 1]]))) == 0.0
}

test "a table that adds up has nothing left over, no outliers and no advice" (seed: u64) {
  var rng = random.new(seed)
  places = full_layout(edit rng, 1)
  truth = any_amounts(edit rng, places)
  fit = polish(filled(places, place => truth.sum(place)))
  expect fit.stop == :settled and is_ordinary(fit)
  expect largest_leftover(fit) == 0.0
}

test "a limit of one round leaves out the exact finish, even if that round settles" {
  table = of_rows<Int>([[0, 1], [-1, 0]])
  fit = polish(table, Options { max_sweeps: 2 })
  expect fit.stop == :settled and fit.cells().map(cell => cell.leftover) == table.values
  expect polish(table, Options { max_sweeps: 3 }).cells().all(cell => cell.leftover == 0)
}

test "three branches close and three open" {
  table = filled(examples.three_close_and_three_open(), place => examples.sum_of(place))
  (whole, floats) = (polish(table), polish(as_floats(table)))
  expect whole.estimator().estimate(["0", "5"]) == :fitted(160)
  expect fills_exactly(whole, 18, examples.sum_of) and is_ordinary(whole)
  expect fills_exactly(floats, 18, examples.sum_of) and is_ordinary(floats)
}

test "most branches open late" {
  (whole, floats) =
    (polish(examples.late_openings(0)), polish(as_floats(examples.late_openings(0))))
  expect whole.estimator().estimate(["5", "0"]) == :fitted(610)
  expect fills_exactly(whole, 63, examples.sum_of) and is_ordinary(whole)
  expect fills_exactly(floats, 63, examples.sum_of) and is_ordinary(floats)
}

test "branches close and open, and the figures only nearly add up" {
  places = grid([8, 12]).filter(place => if place[0] < 4 { place[1] < 7 } else { place[1] >= 5 })
  fit = polish(filled(places, place => examples.sum_of(place) + examples.product_of(place) % 3 - 1))
  expect fit.holes().filter(hole => hole.estimate is :fitted(_)).size == 40
  expect hole_error(fit, place => F64(examples.sum_of(place))) <= 5.0
  expect fit.advice() is none
}

test "a small table has scattered holes" {
  table = with_holes<Int>([
    [302, none, none, 327],
    [615, 677, 685, none],
    [none, 1015, 1023, 978],
    [861, 923, none, 886],
  ])

  holes = Map.of_pairs([((0, 1), 364), ((0, 2), 372), ((1, 3), 640), ((2, 0), 953), ((3, 2), 931)])
  (whole, floats) = (polish(table), polish(as_floats(table)))
  expect fills_exactly(whole, 5, place => holes.get((place[0], place[1])) else panic("it's a hole"))
  expect fills_exactly(
    floats,
    5,
    place => holes.get((place[0], place[1])) else panic("it's a hole"),
  )
  expect is_ordinary(whole) and is_ordinary(floats)
}

test "three branches close and three open, each with three products" {
  places = examples.three_close_and_three_open()
    .flat_map(place => List.filled_by(3, product => place + [product]))
  table = filled(places, place => examples.sum_of(place) + 1000 * (place[2] + 1))
  (whole, floats) = (polish(table), polish(as_floats(table)))
  expect fills_exactly(whole, 54, place => examples.sum_of(place) + 1000 * (place[2] + 1))
    and is_ordinary(whole)
  expect fills_exactly(floats, 54, place => examples.sum_of(place) + 1000 * (place[2] + 1))
    and is_ordinary(floats)
}

test "whole numbers that add up on two axes are fitted exactly, however large" (seed: u64) {
  var rng = random.new(seed)
  size = 10.pow(rng.between(0, 17))
  truth = any_truth(edit rng, 2, -size, size)
  fit = polish(filled(any_layout(edit rng, 2), place => truth.sum(place)))
  expect fit.stop == :settled and is_ordinary(fit)
  expect fit.cells().all(cell => cell.leftover == 0)
  for hole in fit.holes() {
    if hole.estimate is :fitted(value) { expect value == truth.sum(place_of(hole.labels)) }
  }
}

test "whole numbers that add up on more axes are only off by rounding" (seed: u64) {
  var rng = random.new(seed)
  axis_count = rng.between(3, 4)
  truth = any_truth(edit rng, axis_count, 1000, 1000 + 10.pow(rng.between(1, 9)))
  fit = polish(filled(any_layout(edit rng, axis_count), place => truth.sum(place)))
  expect fit.stop == :settled and is_ordinary(fit)
  expect largest_leftover(fit) <= 2.0
  expect hole_error(fit, place => F64(truth.sum(place))) <= F64(axis_count)
}

test "floats that add up are only off by rounding" (seed: u64, axis_count: FewAxes) {
  var rng = random.new(seed)
  truth = any_truth(edit rng, axis_count, rng.between(-1000, 0), 1000)
  unit = 10.0.powi(rng.between(-200, 200))
  fit = polish(filled(any_layout(edit rng, axis_count), place => unit * F64(truth.sum(place))))
  expect fit.stop == :settled and is_ordinary(fit)
  expect largest_leftover(fit) < 1e-10 * unit
  expect hole_error(fit, place => unit * F64(truth.sum(place))) < 1e-9 * unit
}

test "a table that nearly adds up gets nearly the true values" (seed: u64, axis_count: FewAxes) {
  var rng = random.new(seed)
  truth = any_truth(edit rng, axis_count, 0, 1_000_000)
  table = filled(any_layout(edit rng, axis_count), place => truth.sum(place) + rng.between(-1, 1))
  (whole, floats) = (polish(table), polish(as_floats(table)))

  // A hole may be worked out from a chain of cells, each of which adds its own error.
  expect largest_leftover(whole) <= 10.0 and largest_leftover(floats) <= 10.0
  expect hole_error(whole, place => F64(truth.sum(place))) <= 100.0
  expect hole_error(floats, place => F64(truth.sum(place))) <= 100.0
  expect whole.advice() is none and floats.advice() is none
}

test "a long staircase, in which each branch is open for three months, is fitted exactly" {
  places = staircase(300, 3)
  fit = polish(filled(places, place => place[0] * place[0] % 1009 + 7 * place[1]))
  expect fit.stop == :settled and largest_leftover(fit) == 0.0
  expect fit.estimator().estimate(["0", "301"]) == :fitted(7 * 301)
}
