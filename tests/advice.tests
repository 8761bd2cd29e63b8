import random
import ../oddities { Overflow, Scale, polish, rescale }
import ../src/value { largest_size }
import ./helpers/draws { Drawn, FewAxes, any_truth, of_drawn }
import ./helpers/examples
import ./helpers/tables {
  Change, as_floats, as_losses, filled, grid, of_products, of_rows, of_sums, sign_of,
}

test "effects that multiply have a slope of 1, and call for logarithms" {
  fit = polish(of_products([examples.rows, examples.columns]))
  expect fit.diagnostic_slope() is some(slope) and (slope - 1.0).abs() < 1e-9
  advice = fit.advice() else panic("there's no advice")
  expect advice.scale == :logarithm
  expect advice.error_before == 60.0 and advice.error_after < 1e-9
}

test "effects that add have a slope of 0, and call for nothing" {
  fit = polish(of_sums([examples.rows, examples.columns]))
  expect fit.diagnostic_slope() == 0.0
  expect fit.advice() is none
}

test "one wild cell doesn't change the advice, even if it has no logarithm" {
  wild: Change = ([each(0..5), each(0..5)], each(-7, 0, 1_000_000))
  expect polish(of_products([examples.rows, examples.columns], [wild])).advice()?.scale
    == :logarithm
  expect polish(of_sums([examples.rows, examples.columns], [wild])).advice() is none
}

test "a table with no holes is judged by sweeps alone, even if its zeros have no logarithm" {
  fit = polish(of_rows<Int>([
    [21, 39, 62, 0, 178],
    [29, 63, 88, 152, 275],
    [52, 97, 154, 247, 0],
    [0, 164, 236, 405, 716],
    [133, 255, 395, 644, 1180],
  ]))

  advice = fit.advice() else panic("there's no advice")
  expect advice.scale == :logarithm and advice.error_before == 92.5
  expect (advice.error_after - 3.987613896).abs() < 1e-9
}

test "each scale is advised for a table that adds up on it" {
  scale = each(Scale.all)
  sign = sign_of(scale) * if scale.power < 0.0 { -1.0 } else { 1.0 }
  values = examples.rows.map(
    row => examples.columns.map(
      column => scale.undo(sign * (F64(row) / 10.0 + F64(column) / 100.0))
        else panic("it's on the scale")
    )
  )

  expect polish(of_rows(values)).advice()?.scale == scale
}

test "following the advice fills a hole in three dimensions with the product" {
  table = of_products([[2, 3, 5, 8], [10, 20, 30, 50], [1, 2, 3, 4]], [([3, 3, 3], none)])
  scale = polish(table).advice()?.scale else panic("there's no advice")
  :fitted(log) = polish(rescale(table, scale)).estimator().estimate(["3", "3", "3"]) else {
    panic("the hole wasn't filled")
  }

  expect scale.undo(log) is some(value) and (value - 8.0 * 50.0 * 4.0).abs() < 1e-6
}

test "negative products call for the logarithm for negatives" {
  losses = as_losses(of_products([examples.rows, examples.columns]))
  expect polish(losses).advice()?.scale == :logarithm_for_negatives
}

test "a table that's flat or too small to judge gets no advice" {
  expect polish(of_rows<Int>([[1, 10], [100]])).advice() is none
  flat = polish(of_rows<F64>(List.filled(3, List.filled(3, each(0.0, 0.1)))))
  expect flat.diagnostic_slope() is none and flat.advice() is none
}

// Counts how many of 100 tables of noisy whole numbers are advised to use each scale.
fn advice_counts(cell: fn(Int, Int, F64) -> F64) -> Map<Scale, Int> {
  var rng = random.new(1), counts = Map<Scale, Int>()
  for _ in 0..100 {
    values = List.filled_by(
      5,
      row => List.filled_by(
        12,
        column => cell(row, column, rng.normal()).round().to_int() else panic("it's small"),
      ),
    )

    if polish(of_rows(values)).advice() is some(advice) { counts.increment(advice.scale) }
  }

  counts
}

test "noise seldom leads to the wrong advice" {
  scatter = each(0.6, 1.0, 20.0)
  sums = advice_counts((row, column, noise) => F64(900 + 9 * row + 4 * column) + scatter * noise)
  expect sums.values().sum() <= 2

  products =
    advice_counts((row, column, noise) => F64(100 * (row + 1) * (column + 1)) + scatter * noise)
  expect (products.get(:logarithm) else 0) >= 95
}

test "sums with several wild cells seldom get advice" {
  scatter = each(0.0, 1.0, 20.0)
  var rng = random.new(2)
  counts = advice_counts((row, column, noise) => {
    slip = if rng.chance(0.1) { 300.0 * rng.normal() } else { 0.0 }
    F64(1000 + 500 * row + 200 * column) + scatter * noise + slip
  })

  expect counts.values().sum() <= 2
}

test "any finite floats get finite answers, or are reported as too large" (
  axis_count: FewAxes,
  cells: List<Drawn<F64>>,
) {
  unit = each(1.0, 1e-320, 1e307)
  table = of_drawn(axis_count, cells.map(cell => Drawn { ..cell, value: cell.value * unit }))
  if table.values.is_empty() { return }
  fit = polish(table) catch Overflow {} {
    expect table.values.any(value => value.abs() > 1e300)
    return
  }

  expect fit.cells().all(cell => cell.leftover.is_finite())
  expect fit.outliers().all(cell => cell.leftover != 0.0)
  expect (fit.diagnostic_slope() else 0.0).is_finite()
  advice = fit.advice() else return
  noise = 0.5 + 1e-12 * largest_size(table.values)
  expect advice.error_after < advice.error_before
    or advice.scale.power == 0.0 and advice.error_after <= 1.5 * advice.error_before + noise
}

// Generated floats seldom get any advice.
test "advice cuts the error by over a fifth, however large or small the floats are" {
  unit = each(1.0, 1e-320, 1e305)
  products =
    List.filled_by(6, row => List.filled_by(6, column => unit * F64((row + 1) * (column + 2))))
  expect polish(of_rows(products)).advice() is some(advice)
    and advice.scale == :logarithm
    and advice.error_before.is_finite()
    and advice.error_after < 0.8 * advice.error_before
}

test "times in nanoseconds that nearly add up need no other scale" {
  delays: List<List<Int>> = [
    [20, 298, 587, 901],
    [1012, 1307, 1612, 1892],
    [1999, 2298, 2617, 2911],
  ]
  times = delays.map(line => line.map(delay => 1_700_000_000_000_000_000 + delay))
  expect polish(of_rows(times)).advice() is none
}

// Over so narrow a range every scale is a straight line, so none can really fit better.
test "noisy sums get no advice, however far from zero they lie" {
  base = 10.pow(each(9..=18))
  scatter = each(3, 30, 3000)
  var rng = random.new(1)
  for _ in 0..10 {
    truth = any_truth(edit rng, 2, 0, 10_000)
    places = grid([8, 8]).filter(_ => rng.chance(0.99))
    table = filled(places, place => base + truth.sum(place) + rng.between(-scatter, scatter))
    expect polish(table).advice() is none and polish(as_floats(table)).advice() is none
  }
}
