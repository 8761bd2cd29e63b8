// Sales tables in which branches open or close during the year.

import ../oddities { polish }
import ./helpers/answers { fills_exactly, hole_error, is_ordinary }
import ./helpers/examples
import ./helpers/tables { as_floats, filled, grid, with_holes }

test "three branches close and three open" {
  table = filled(examples.three_close_and_three_open(), place => examples.sum_of(place))
  (whole, floats) = (polish(table), polish(as_floats(table)))
  expect whole.estimator().estimate(["0", "5"]) == :fitted(160)
  expect fills_exactly(whole, 18, examples.sum_of) and is_ordinary(whole)
  expect fills_exactly(floats, 18, examples.sum_of) and is_ordinary(floats)
}

test "most branches open late" {
  (whole, floats) =
    (polish(examples.late_openings(0)), polish(as_floats(examples.late_openings(0))))
  expect whole.estimator().estimate(["5", "0"]) == :fitted(610)
  expect fills_exactly(whole, 63, examples.sum_of) and is_ordinary(whole)
  expect fills_exactly(floats, 63, examples.sum_of) and is_ordinary(floats)
}

test "most branches open late, and one figure is mistyped" {
  (whole, floats) =
    (polish(examples.late_openings(2070)), polish(as_floats(examples.late_openings(2070))))
  expect whole.outliers().map(cell => (cell.value, cell.leftover)) == [(2300, 2070)]
  expect floats.outliers().map(cell => cell.value) == [2300.0]
  expect (floats.outliers()[0].leftover - 2070.0).abs() < 1e-9
  expect fills_exactly(whole, 63, examples.sum_of) and fills_exactly(floats, 63, examples.sum_of)
}

test "branches close and open, and the figures only nearly add up" {
  places = grid([8, 12]).filter(place => if place[0] < 4 { place[1] < 7 } else { place[1] >= 5 })
  fit = polish(filled(places, place => examples.sum_of(place) + examples.product_of(place) % 3 - 1))
  expect fit.holes().filter(hole => hole.estimate is :fitted(_)).size == 40
  expect hole_error(fit, place => F64(examples.sum_of(place))) <= 5.0
  expect fit.advice() is none
}

test "a small table has scattered holes" {
  table = with_holes<Int>([
    [302, none, none, 327],
    [615, 677, 685, none],
    [none, 1015, 1023, 978],
    [861, 923, none, 886],
  ])

  holes = Map.of_pairs([((0, 1), 364), ((0, 2), 372), ((1, 3), 640), ((2, 0), 953), ((3, 2), 931)])
  (whole, floats) = (polish(table), polish(as_floats(table)))
  expect fills_exactly(whole, 5, place => holes.get((place[0], place[1])) else panic("it's a hole"))
  expect fills_exactly(
    floats,
    5,
    place => holes.get((place[0], place[1])) else panic("it's a hole"),
  )
  expect is_ordinary(whole) and is_ordinary(floats)
}

test "three branches close and three open, each with three products" {
  places = examples.three_close_and_three_open()
    .flat_map(place => List.filled_by(3, product => place + [product]))
  table = filled(places, place => examples.sum_of(place) + 1000 * (place[2] + 1))
  (whole, floats) = (polish(table), polish(as_floats(table)))
  expect fills_exactly(whole, 54, place => examples.sum_of(place) + 1000 * (place[2] + 1))
    and is_ordinary(whole)
  expect fills_exactly(floats, 54, place => examples.sum_of(place) + 1000 * (place[2] + 1))
    and is_ordinary(floats)
}
