// A scale is advised if it clearly cuts the typical error, wherever the holes are.

import random
import ../../oddities { Overflow, Scale, polish, rescale }
import ../../src/value { largest_size }
import ../helpers/answers { hole_error }
import ../helpers/draws { Drawn, FewAxes, any_truth, longest_side, of_drawn }
import ../helpers/examples
import ../helpers/layouts { any_layout, full_layout }
import ../helpers/tables {
  Truth, as_floats, filled, grid, of_products, of_rows, sign_of, staircase,
}

test "each scale is advised for a table that adds up on it" {
  scale = each(Scale.all)
  sign = sign_of(scale) * if scale.power < 0.0 { -1.0 } else { 1.0 }
  values = examples.rows.map(
    row => examples.columns.map(
      column => scale.undo(sign * (F64(row) / 10.0 + F64(column) / 100.0))
        else panic("it's on the scale")
    )
  )

  expect polish(of_rows(values)).advice()?.scale == scale
}

test "three branches close and three open, and the effects add up on another scale" {
  scale = each(Scale.all)
  sign = sign_of(scale) * if scale.power < 0.0 { -1.0 } else { 1.0 }
  table = filled(examples.three_close_and_three_open(), place => {
    scale.undo(sign * F64(examples.sum_of(place))) else panic("it's on the scale")
  })

  expect polish(table).advice()?.scale == scale
}

test "three branches close and three open, and the effects multiply" {
  table = filled(examples.three_close_and_three_open(), place => 100 * examples.product_of(place))
  expect polish(table).advice()?.scale == :logarithm
  expect polish(as_floats(table)).advice()?.scale == :logarithm
  logs = polish(rescale(table, :logarithm))
  expect logs.holes().filter(hole => hole.estimate is :fitted(_)).size == 18
  expect hole_error(logs, place => F64(100 * examples.product_of(place)).ln()) < 1e-12
}

test "small products on three axes call for logarithms" {
  fit = polish(of_products([[2, 3, 5], [1, 2, 4], [1, 3]]))
  expect fit.advice()?.scale == :logarithm
}

test "following the advice fills a hole in three dimensions with the product" {
  table = of_products([[2, 3, 5, 8], [10, 20, 30, 50], [1, 2, 3, 4]], [([3, 3, 3], none)])
  scale = polish(table).advice()?.scale else panic("there's no advice")
  :fitted(log) = polish(rescale(table, scale)).estimator().estimate(["3", "3", "3"]) else {
    panic("the hole wasn't filled")
  }

  expect scale.undo(log) is some(value) and (value - 8.0 * 50.0 * 4.0).abs() < 1e-6
}

test "naming each branch's manager and town doesn't hide that the effects multiply" {
  table = filled(examples.quarter_of_sales(), place => 100 * (place[0] + 1) * (place[1] + 1))
  expect polish(table).advice()?.scale == :logarithm
}

test "effects that multiply call for logarithms, which fill the holes" (
  seed: u64,
  axis_count: FewAxes,
) {
  var rng = random.new(seed)
  truth = Truth {
    effects: List.filled_by(
      axis_count,
      _ => rng.sample(List.filled_by(2000, at => 7 * at + 1000), longest_side),
    ),
  }

  table = filled(any_layout(edit rng, axis_count), place => truth.product(place))

  // With no cells to spare, any scale fits.
  expected: Scale? = if polish(table).spread() is none { none } else { :logarithm }
  expect polish(table).advice()?.scale == expected
  expect polish(as_floats(table)).advice()?.scale == expected
  logs = polish(rescale(table, :logarithm))
  expect hole_error(logs, place => F64(truth.product(place)).ln()) < 1e-9
}

test "effects that multiply get advice whenever the typical leftover is 1 or more" (seed: u64) {
  var rng = random.new(seed)
  places = full_layout(edit rng, 1)
  low = rng.between(1, 10.pow(rng.between(0, 2)))
  truth = any_truth(edit rng, places[0].size, low, low + rng.between(1, 4))
  fit = polish(filled(places, place => truth.product(place)))
  if (fit.spread() else 0.0) >= 1.4826 {
    expect fit.advice() is not none
  } else if fit.outliers().size < 3 {
    expect fit.advice() is none
  } else {
    // Odd cells that any label could outvote may be mistakes in a table that adds up.
    fewest_cells =
      places.size / (fit.table.axes.map(axis => fit.table.labels(axis).size).max() else 1)
    expect fit.advice() is not none or 2 * fit.outliers().size < fewest_cells
  }
}

test "a table with no holes is judged by sweeps alone, even if its zeros have no logarithm" {
  fit = polish(of_rows<Int>([
    [21, 39, 62, 0, 178],
    [29, 63, 88, 152, 275],
    [52, 97, 154, 247, 0],
    [0, 164, 236, 405, 716],
    [133, 255, 395, 644, 1180],
  ]))

  advice = fit.advice() else panic("there's no advice")
  expect advice.scale == :logarithm and advice.error_before == 92.5
  expect (advice.error_after - 3.987613896).abs() < 1e-9
}

test "small products get logarithms, even if square roots would fit to within rounding" {
  (branches, open_months) = (each(4..=16), each(4, 5))
  table = filled(staircase(branches, open_months), place => examples.product_of(place))
  expect polish(table).advice()?.scale == :logarithm
}

// Reciprocal roots happen to fit this table a little better.
test "a scale that's only slightly better doesn't displace the logarithm" {
  table = filled(grid([6, 6]).filter(place => place != [0, 0]), place => {
    (place[0] + 2) * (place[1] + 2) + examples.product_of(place) % 5
  })

  expect polish(table).advice()?.scale == :logarithm
}

// Counts how many of 100 tables of noisy whole numbers are advised to use each scale.
fn advice_counts(cell: fn(Int, Int, F64) -> F64) -> Map<Scale, Int> {
  var rng = random.new(1), counts = Map<Scale, Int>()
  for _ in 0..100 {
    values = List.filled_by(
      5,
      row => List.filled_by(
        12,
        column => cell(row, column, rng.normal()).round().to_int() else panic("it's small"),
      ),
    )

    if polish(of_rows(values)).advice() is some(advice) { counts.increment(advice.scale) }
  }

  counts
}

test "noise seldom leads to the wrong advice" {
  scatter = each(0.6, 1.0, 20.0)
  sums = advice_counts((row, column, noise) => F64(900 + 9 * row + 4 * column) + scatter * noise)
  expect sums.values().sum() <= 2

  products =
    advice_counts((row, column, noise) => F64(100 * (row + 1) * (column + 1)) + scatter * noise)
  expect (products.get(:logarithm) else 0) >= 95
}

test "sums with several wild cells seldom get advice" {
  scatter = each(0.0, 1.0, 20.0)
  var rng = random.new(2)
  counts = advice_counts((row, column, noise) => {
    slip = if rng.chance(0.1) { 300.0 * rng.normal() } else { 0.0 }
    F64(1000 + 500 * row + 200 * column) + scatter * noise + slip
  })

  expect counts.values().sum() <= 2
}

// The generated floats of the next test seldom get any advice.
test "advice cuts the error by over a fifth, however large or small the floats are" {
  unit = each(1.0, 1e-320, 1e305)
  products =
    List.filled_by(6, row => List.filled_by(6, column => unit * F64((row + 1) * (column + 2))))
  expect polish(of_rows(products)).advice() is some(advice)
    and advice.scale == :logarithm
    and advice.error_before.is_finite()
    and advice.error_after < 0.8 * advice.error_before
}

test "any finite floats get finite answers, or are reported as too large" (
  axis_count: FewAxes,
  cells: List<Drawn<F64>>,
) {
  unit = each(1.0, 1e-320, 1e307)
  table = of_drawn(axis_count, cells.map(cell => Drawn { ..cell, value: cell.value * unit }))
  if table.values.is_empty() { return }
  fit = polish(table) catch Overflow {} {
    expect table.values.any(value => value.abs() > 1e300)
    return
  }

  expect fit.cells().all(cell => cell.leftover.is_finite())
  expect fit.outliers().all(cell => cell.leftover != 0.0)
  expect (fit.diagnostic_slope() else 0.0).is_finite()
  advice = fit.advice() else return
  noise = 0.5 + 1e-12 * largest_size(table.values)
  expect advice.error_after < advice.error_before
    or advice.scale.power == 0.0 and advice.error_after <= 1.5 * advice.error_before + noise
}
