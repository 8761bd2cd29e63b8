// Sales tables in which branches open or close during the year. Branches and months count from 1.

import ../oddities { Fit, Scale, Table, polish, rescale }
import ../src/value { Value }
import ./helpers/answers { hole_error, is_ordinary }
import ./helpers/tables { as_floats, empty_table, names, sign_of }

fn sales(branches: Int, months: Int, figure: fn(Int, Int) -> Int?) -> Table<Int> {
  var table = empty_table<Int>(2)
  for branch in 1..=branches {
    for month in 1..=months {
      if figure(branch, month) is some(value) { table.add(names([branch, month]), value) }
    }
  }

  table
}

fn sum_of(place: [Int]) -> Int { 100 * place[0] + 10 * place[1] }

// Three branches closed after May, and three opened in April.
fn is_open_in_handover(branch: Int, month: Int) -> Bool {
  if branch <= 3 { month <= 5 } else { month >= 4 }
}

// Seven of twelve branches opened in October.
fn late_openings(error: Int) -> Table<Int> {
  sales(12, 12, (branch, month) => {
    if branch > 5 and month < 10 { return none }
    sum_of([branch, month]) + if (branch, month) == (2, 3) { error } else { 0 }
  })
}

fn is_exact<N: Value>(fit: Fit<N>, hole_count: Int, truth: fn([Int]) -> Int) -> Bool {
  fit.stop == :settled
    and fit.holes().filter(hole => hole.estimate is :fitted(_)).size == hole_count
    and hole_error(fit, place => F64(truth(place))) < 1e-9
}

test "three branches close and three open" {
  table = sales(6, 8, (branch, month) => {
    if is_open_in_handover(branch, month) { sum_of([branch, month]) } else { none }
  })

  (whole, floats) = (polish(table), polish(as_floats(table)))
  expect whole.estimator().estimate(["1", "6"]) == :fitted(160)
  expect is_exact(whole, 18, sum_of) and is_ordinary(whole)
  expect is_exact(floats, 18, sum_of) and is_ordinary(floats)
}

test "most branches open late" {
  (whole, floats) = (polish(late_openings(0)), polish(as_floats(late_openings(0))))
  expect whole.estimator().estimate(["6", "1"]) == :fitted(610)
  expect is_exact(whole, 63, sum_of) and is_ordinary(whole)
  expect is_exact(floats, 63, sum_of) and is_ordinary(floats)
}

test "most branches open late, and one figure is mistyped" {
  (whole, floats) = (polish(late_openings(2070)), polish(as_floats(late_openings(2070))))
  expect whole.outliers().map(cell => (cell.value, cell.leftover)) == [(2300, 2070)]
  expect floats.outliers().map(cell => cell.value) == [2300.0]
  expect (floats.outliers()[0].leftover - 2070.0).abs() < 1e-9
  expect is_exact(whole, 63, sum_of) and is_exact(floats, 63, sum_of)
}

test "branches close and open, and the figures only nearly add up" {
  fit = polish(sales(8, 12, (branch, month) => {
    is_open = if branch <= 4 { month <= 7 } else { month >= 6 }
    if is_open { sum_of([branch, month]) + branch * month % 3 - 1 } else { none }
  }))

  expect fit.holes().filter(hole => hole.estimate is :fitted(_)).size == 40
  expect hole_error(fit, place => F64(sum_of(place))) <= 5.0
  expect fit.advice() is none
}

test "a small table has scattered holes" {
  rows: List<List<Int?>> = [
    [302, none, none, 327],
    [615, 677, 685, none],
    [none, 1015, 1023, 978],
    [861, 923, none, 886],
  ]
  holes = Map.of_pairs([((1, 2), 364), ((1, 3), 372), ((2, 4), 640), ((3, 1), 953), ((4, 3), 931)])

  table = sales(4, 4, (branch, month) => rows[branch - 1][month - 1])
  (whole, floats) = (polish(table), polish(as_floats(table)))
  expect is_exact(whole, 5, place => holes.get((place[0], place[1])) else panic("it's a hole"))
  expect is_exact(floats, 5, place => holes.get((place[0], place[1])) else panic("it's a hole"))
  expect is_ordinary(whole) and is_ordinary(floats)
}

test "three branches close and three open, each with three products" {
  var table = empty_table<Int>(3)
  for branch in 1..=6 {
    for month in 1..=8 {
      if not is_open_in_handover(branch, month) { continue }
      for product in 1..=3 {
        table.add(names([branch, month, product]), sum_of([branch, month]) + 1000 * product)
      }
    }
  }

  (whole, floats) = (polish(table), polish(as_floats(table)))
  expect is_exact(whole, 54, place => sum_of(place) + 1000 * place[2]) and is_ordinary(whole)
  expect is_exact(floats, 54, place => sum_of(place) + 1000 * place[2]) and is_ordinary(floats)
}

test "three branches close and three open, and the effects multiply" {
  table = sales(6, 8, (branch, month) => {
    if is_open_in_handover(branch, month) { 100 * branch * month } else { none }
  })

  expect polish(table).advice()?.scale == :logarithm
  expect polish(as_floats(table)).advice()?.scale == :logarithm
  logs = polish(rescale(table, :logarithm))
  expect logs.holes().filter(hole => hole.estimate is :fitted(_)).size == 18
  expect hole_error(logs, place => F64(100 * place[0] * place[1]).ln()) < 1e-12
}

test "three branches close and three open, and the effects add up on another scale" {
  scale = each(Scale.all)
  sign = sign_of(scale) * if scale.power < 0.0 { -1.0 } else { 1.0 }
  var table = empty_table<F64>(2)
  for branch in 1..=6 {
    for month in 1..=8 {
      if not is_open_in_handover(branch, month) { continue }
      value = scale.undo(sign * F64(sum_of([branch, month]))) else panic("it's on the scale")
      table.add(names([branch, month]), value)
    }
  }

  expect polish(table).advice()?.scale == scale
}

test "small products get logarithms, even if square roots would fit to within rounding" {
  (branches, open_months) = (each(4..=16), each(4, 5))
  table = sales(branches, branches + open_months, (branch, month) => {
    if branch <= month < branch + open_months { branch * month } else { none }
  })

  expect polish(table).advice()?.scale == :logarithm
}

test "a chain of cells that any effects would fit has no slope" {
  table = sales(9, 10, (branch, month) => {
    if branch <= month <= branch + 1 { 100 + 7 * branch * month } else { none }
  })

  expect polish(table).diagnostic_slope() is none
  expect polish(as_floats(table)).diagnostic_slope() is none
}

// Reciprocal roots happen to fit this table a little better.
test "a scale that's only slightly better doesn't displace the logarithm" {
  table = sales(6, 6, (branch, month) => {
    if branch + month > 2 { (branch + 1) * (month + 1) + branch * month % 5 } else { none }
  })

  expect polish(table).advice()?.scale == :logarithm
}
