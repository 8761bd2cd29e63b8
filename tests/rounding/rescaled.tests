// A rescaled table remembers how its figures were rounded, so that none is odd for that.

import random { Rng }
import ../../oddities { Fit, Scale, Table, polish, rescale, rescale_lossy }
import ../../src/value { Value }
import ../helpers/draws { FewAxes, one_of }
import ../helpers/examples
import ../helpers/tables {
  Place, as_floats, filled, grid, names, of_cells, of_products, of_rows, sign_of,
}

fn logs_with(row: Int, column: Int, typed: Int) -> Fit<F64> {
  var rows = examples.counts()
  rows[row][column] = typed
  polish(rescale(of_rows(rows), :logarithm))
}

// Each outlier's labels, and its fitted count to two places.
fn odd_counts(logs: Fit<F64>, cutoff: F64 = 3.5) -> List<(List<Text>, F64?)> {
  logs.outliers(cutoff).map(cell => {
    (cell.labels, Scale.logarithm.undo(cell.value - cell.leftover).map(count => count.round_to(2)))
  })
}

test "rounded counts call for logarithms, on which none is odd" {
  whole = of_rows(examples.counts())
  expect polish(whole).advice()?.scale == :logarithm
  expect polish(rescale(whole, :logarithm)).outliers().is_empty()

  hundredths = of_rows(examples.counts().map(row => row.map(count => F64(count) / 100.0)))
  expect polish(hundredths).advice()?.scale == :logarithm
  expect polish(rescale(hundredths, :logarithm)).outliers().is_empty()
}

test "a mistyped count is the only outlier on logarithms" {
  expect odd_counts(logs_with(0, 2, 8)) == [(names([0, 2]), 5.41)]
  expect odd_counts(logs_with(3, 1, 638)) == [(names([3, 1]), 548.48)]
}

test "a count that's 1.59 off is odd at a cutoff of 3, and not at 3.5" {
  logs = logs_with(0, 2, 7)
  expect logs.outliers().is_empty()
  expect odd_counts(logs, cutoff: 3.0) == [(names([0, 2]), 5.41)]
}

// Whole numbers of up to 3,000 in size that add up on a scale, but for their rounding.
fn rounded_figures(edit rng: Rng, scale: Scale, places: [Place]) -> List<(Place, Int)> {
  [low, high] =
    [3.0, 3000.0].filter_map(end => scale.apply(sign_of(scale) * end)) else panic("both are on it")
  axis_count = places[0].size
  shares = List.filled_by(axis_count, _ => List.filled_by(30, _ => rng.float() / F64(axis_count)))
  places.map(place => {
    var scaled = low
    for axis, label in place { scaled += (high - low) * shares[axis][label] }
    (place, Int.nearest(scale.undo(scaled) else panic("it's between the ends")))
  })
}

fn labels_of_outliers(fit: Fit<F64>, cutoff: F64 = 3.5) -> List<List<Text>> {
  fit.outliers(cutoff).map(cell => cell.labels)
}

// Checks what's odd against the same figures converted by hand, of which the package can't know how
// they were rounded.
fn check_outliers<N: Value>(figures: [(Place, N)], scale: Scale, unit: F64, cutoff: F64) {
  converted = figures.filter_map(((place, value)) => (place, try scale.apply(value.to_float())))
  (fit, by_hand) = (polish(rescale_lossy(of_cells(figures), scale)), polish(of_cells(converted)))
  expect fit.cells() == by_hand.cells() and fit.overall() == by_hand.overall()
  expect fit.spread() == by_hand.spread() and fit.holes().list() == by_hand.holes().list()
  expect fit.advice() == by_hand.advice()

  // A cell that's at the limit, but for a float's last digits, isn't past it.
  originals = Map.of(figures, ((place, value)) => (names(place), value.to_float()))
  expect fit.outliers(cutoff) == by_hand.outliers(cutoff).filter(cell => {
    fitted = scale.undo(cell.value - cell.leftover) else return true
    original = originals.get(cell.labels) else panic("it's one of the figures")
    (original - fitted).abs() > cutoff * unit / 2.0 * (1.0 + 1e-8)
  })
}

test "on any scale, an outlier is also over the cutoff times half a unit off in the original" (
  seed: u64,
  axis_count: FewAxes,
  scale: Scale,
) {
  var rng = random.new(seed)
  density = if rng.chance(0.5) { 1.0 } else { 0.9 }
  sides = List.filled_by(axis_count, axis => if axis < 2 { rng.between(4, 7) } else { 2 })
  var figures = rounded_figures(edit rng, scale, grid(sides).filter(_ => rng.chance(density)))
  for edit figure in figures {
    if rng.chance(0.1) { figure.1 += rng.between(-3, 3) }
    if rng.chance(0.02) { figure.1 *= rng.between(-1, 0) }
  }

  cutoff = one_of(edit rng, [1.0, 2.0, 3.5, 4.0])
  check_outliers(figures, scale, 1.0, cutoff)

  // The floats are whole numbers of billionths, so the place that they need is known exactly.
  step = 10.pow(rng.between(0, 10))
  var unit = 1_000_000_000
  while figures.any(figure => figure.1 * step % unit != 0) { unit /= 10 }
  floats = figures.map(((place, value)) => (place, F64(value * step) * 1e-9))
  check_outliers(floats, scale, if unit >= 1000 { F64(unit) * 1e-9 } else { 0.0 }, cutoff)
}

test "following the advice exposes a wild count, and no count that's only been rounded" (
  seed: u64,
) {
  var rng = random.new(seed)
  logarithm: Scale = if rng.chance(0.5) { :logarithm } else { :logarithm_for_negatives }
  var figures = rounded_figures(edit rng, logarithm, grid([30, 12]))
  wild = rng.below(figures.size)
  figures[wild].1 *= 3
  table = of_cells(figures)
  scale = polish(table).advice()?.scale else panic("there's no advice")
  odd = polish(rescale(table, scale)).outliers()
  expect odd.first()?.labels == names(figures[wild].0)
  for cell in odd {
    expect scale.undo(cell.value) is some(count)
      and scale.undo(cell.value - cell.leftover) is some(fitted)
      and (count - fitted).abs() > 1.0
  }
}

// The last count should be 35.
fn counts_ending_in(last: Int) -> Table<F64> {
  as_floats(of_products([[1, 3, 7], [1, 2, 5]], [([2, 2], last)]))
}

test "a cell that's exactly at the cutoff in the original units isn't odd" {
  logs = polish(rescale(counts_ending_in(each(33, 37)), :logarithm))
  expect logs.outliers(cutoff: 4.0).is_empty() and logs.outliers(cutoff: 3.99).size == 1
}

test "a cell that's left out still sets the last place" {
  (left_out, odd_cells) = each((-1.0, 0), (-1.5, 1))
  var table = counts_ending_in(36)
  table.add(["3", "0"], left_out)
  expect polish(rescale_lossy(table, :logarithm)).outliers().size == odd_cells
}

test "a cell whose fitted value has no way back is judged on the scale alone" {
  roots = polish(rescale(of_rows<Int>([[0, 1, 4], [4, 16, 25], [9, 25, 36]]), :square_root))
  expect roots.outliers(cutoff: 1.5).map(cell => cell.value - cell.leftover) == [-1.0]
}

test "a figure that's converted by hand and added later is judged on the scale alone" {
  var table = counts_ending_in(36)
  table.add(["4", "0"], 0.0)
  var logs = rescale_lossy(table, :logarithm)
  for column, count in [11.0, 20.0, 50.0] { logs.add(names([3, column]), count.ln()) }
  expect labels_of_outliers(polish(logs)) == [names([3, 0])]
}

test "a table that's rescaled twice is judged in the units of the first" {
  (last, odd_cells) = each((36, 0), (37, 1))
  twice = rescale(rescale(counts_ending_in(last), each(Scale.square_root, :square)), :logarithm)
  expect polish(twice).outliers().size == odd_cells
}

test "huge counts don't hide a small one that's 2 off" {
  factors = [1, 10.pow(15), 2 * 10.pow(15), 3 * 10.pow(15)].list()
  table = filled(grid([4, 4]), place => {
    factors[place[0]] * (place[1] + 1) + if place == [0, 1] { 2 } else { 0 }
  })

  expect labels_of_outliers(polish(rescale(table, :logarithm))) == [names([0, 1])]
}
