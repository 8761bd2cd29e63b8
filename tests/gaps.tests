// Sales tables in which branches open or close during the year.

import ../oddities { Fit, Scale, Table, polish, rescale }
import ../src/value { Value }
import ./helpers/answers { hole_error, is_ordinary }
import ./helpers/tables { Place, as_floats, filled, grid, sign_of, staircase, with_holes }

fn sum_of(place: [Int]) -> Int { 100 * (place[0] + 1) + 10 * (place[1] + 1) }

fn product_of(place: [Int]) -> Int { (place[0] + 1) * (place[1] + 1) }

// Three branches closed after May, and three opened in April.
fn three_close_and_three_open() -> List<Place> {
  grid([6, 8]).filter(place => if place[0] < 3 { place[1] < 5 } else { place[1] >= 3 })
}

// Seven of twelve branches opened in October.
fn late_openings(error: Int) -> Table<Int> {
  places = grid([12, 12]).filter(place => place[0] < 5 or place[1] >= 9)
  filled(places, place => sum_of(place) + if place == [1, 2] { error } else { 0 })
}

fn is_exact<N: Value>(fit: Fit<N>, hole_count: Int, truth: fn([Int]) -> Int) -> Bool {
  fit.stop == :settled
    and fit.holes().filter(hole => hole.estimate is :fitted(_)).size == hole_count
    and hole_error(fit, place => F64(truth(place))) < 1e-9
}

test "three branches close and three open" {
  table = filled(three_close_and_three_open(), place => sum_of(place))
  (whole, floats) = (polish(table), polish(as_floats(table)))
  expect whole.estimator().estimate(["0", "5"]) == :fitted(160)
  expect is_exact(whole, 18, sum_of) and is_ordinary(whole)
  expect is_exact(floats, 18, sum_of) and is_ordinary(floats)
}

test "most branches open late" {
  (whole, floats) = (polish(late_openings(0)), polish(as_floats(late_openings(0))))
  expect whole.estimator().estimate(["5", "0"]) == :fitted(610)
  expect is_exact(whole, 63, sum_of) and is_ordinary(whole)
  expect is_exact(floats, 63, sum_of) and is_ordinary(floats)
}

test "most branches open late, and one figure is mistyped" {
  (whole, floats) = (polish(late_openings(2070)), polish(as_floats(late_openings(2070))))
  expect whole.outliers().map(cell => (cell.value, cell.leftover)) == [(2300, 2070)]
  expect floats.outliers().map(cell => cell.value) == [2300.0]
  expect (floats.outliers()[0].leftover - 2070.0).abs() < 1e-9
  expect is_exact(whole, 63, sum_of) and is_exact(floats, 63, sum_of)
}

test "branches close and open, and the figures only nearly add up" {
  places = grid([8, 12]).filter(place => if place[0] < 4 { place[1] < 7 } else { place[1] >= 5 })
  fit = polish(filled(places, place => sum_of(place) + product_of(place) % 3 - 1))
  expect fit.holes().filter(hole => hole.estimate is :fitted(_)).size == 40
  expect hole_error(fit, place => F64(sum_of(place))) <= 5.0
  expect fit.advice() is none
}

test "a small table has scattered holes" {
  table = with_holes<Int>([
    [302, none, none, 327],
    [615, 677, 685, none],
    [none, 1015, 1023, 978],
    [861, 923, none, 886],
  ])

  holes = Map.of_pairs([((0, 1), 364), ((0, 2), 372), ((1, 3), 640), ((2, 0), 953), ((3, 2), 931)])
  (whole, floats) = (polish(table), polish(as_floats(table)))
  expect is_exact(whole, 5, place => holes.get((place[0], place[1])) else panic("it's a hole"))
  expect is_exact(floats, 5, place => holes.get((place[0], place[1])) else panic("it's a hole"))
  expect is_ordinary(whole) and is_ordinary(floats)
}

test "three branches close and three open, each with three products" {
  places =
    three_close_and_three_open().flat_map(place => List.filled_by(3, product => place + [product]))
  table = filled(places, place => sum_of(place) + 1000 * (place[2] + 1))
  (whole, floats) = (polish(table), polish(as_floats(table)))
  expect is_exact(whole, 54, place => sum_of(place) + 1000 * (place[2] + 1)) and is_ordinary(whole)
  expect is_exact(floats, 54, place => sum_of(place) + 1000 * (place[2] + 1))
    and is_ordinary(floats)
}

test "three branches close and three open, and the effects multiply" {
  table = filled(three_close_and_three_open(), place => 100 * product_of(place))
  expect polish(table).advice()?.scale == :logarithm
  expect polish(as_floats(table)).advice()?.scale == :logarithm
  logs = polish(rescale(table, :logarithm))
  expect logs.holes().filter(hole => hole.estimate is :fitted(_)).size == 18
  expect hole_error(logs, place => F64(100 * product_of(place)).ln()) < 1e-12
}

test "three branches close and three open, and the effects add up on another scale" {
  scale = each(Scale.all)
  sign = sign_of(scale) * if scale.power < 0.0 { -1.0 } else { 1.0 }
  table = filled(three_close_and_three_open(), place => {
    scale.undo(sign * F64(sum_of(place))) else panic("it's on the scale")
  })

  expect polish(table).advice()?.scale == scale
}

test "small products get logarithms, even if square roots would fit to within rounding" {
  (branches, open_months) = (each(4..=16), each(4, 5))
  table = filled(staircase(branches, open_months), place => product_of(place))
  expect polish(table).advice()?.scale == :logarithm
}

test "a chain of cells that any effects would fit has no slope" {
  table = filled(staircase(9, 2), place => 100 + 7 * product_of(place))
  expect polish(table).diagnostic_slope() is none
  expect polish(as_floats(table)).diagnostic_slope() is none
}

// Reciprocal roots happen to fit this table a little better.
test "a scale that's only slightly better doesn't displace the logarithm" {
  table = filled(grid([6, 6]).filter(place => place != [0, 0]), place => {
    (place[0] + 2) * (place[1] + 2) + product_of(place) % 5
  })

  expect polish(table).advice()?.scale == :logarithm
}
