// Checks a report against the steps that it replaces, and its ranges against the rules for
// outliers.

import random { Rng }
import ../oddities { Fit, Forecast, polish, report, rescale_lossy }
import ../tests/helpers/draws { Drawn, FewAxes, of_drawn, one_of }
import ../tests/helpers/tables { Place, grid, of_cells, sign_of, unswept }
import ./decimals

// Figures that roughly add up on a scale, in no order, with holes, zeros, wrong signs and wild
// ones.
fn messy_figures(edit rng: Rng, axis_count: FewAxes, scale: Scale) -> List<(Place, Int)> {
  (density, scatter) = (0.3 + rng.float(), if rng.chance(0.3) { 0.0 } else { 0.1 * rng.float() })
  sides = List.filled_by(axis_count, axis => if axis < 2 { rng.between(2, 6) } else { 2 })
  shares = sides.map(side => List.filled_by(side, _ => rng.float() / F64(axis_count)))
  top = if rng.chance(0.5) { 12.0 } else { 3000.0 }
  [low, high] =
    [1.0, top].filter_map(end => scale.apply(sign_of(scale) * end)) else panic("both are on it")
  var figures = grid(sides)
    .filter(place => place.sum() == 0 or rng.chance(min(density, 1.0)))
    .map(place => {
      var scaled = low
      for axis, label in place { scaled += (high - low) * shares[axis][label] }
      figure =
        (scale.undo(scaled) else panic("it's between the ends")) * (1.0 + scatter * rng.normal())
      (place, Int.nearest(figure) * if rng.chance(0.15) { rng.between(-2, 5) } else { 1 })
    })

  rng.shuffle(edit figures)
  figures
}

// A table's fit on a scale or none, as its owner would make it.
data ByHand<M: Value> { fit: Fit<M>, scale: Scale?, unit: F64, cutoff: F64 }

fn ByHand.there(self, figure: F64) -> F64? { (@scale else return figure).apply(figure) }

fn ByHand.back(self, scaled: F64) -> F64? {
  scale = @scale else return scaled
  scale.undo(scaled) else if scaled.abs() <= @fit.noise { scale.undo(0.0) } else { none }
}

// The rules for outliers, for a value that takes the place of a cell with this fitted value.
// `stretch` moves their limits, to allow for a float's last digits.
fn ByHand.is_ordinary(self, value: F64, fitted: F64, stretch: F64) -> Bool {
  spread = @fit.spread() else panic("there's no spread")
  noise = max(@fit.noise, decimals.half_unit(@fit.table.values))
  is_near = @there(value) is some(scaled)
    and (scaled - fitted).abs() <= stretch * @cutoff * max(spread, noise)
  is_rounding =
    @back(fitted) is some(figure) and (value - figure).abs() <= stretch * @cutoff * @unit / 2.0
  is_near or is_rounding
}

fn is_figure<N: Value>(given: N, figure: F64) -> Bool {
  given.to_float().is_near(figure, if N.is_whole() { 0.5 + 1e-9 } else { 0.0 })
}

fn check_place<N: Value, M: Value>(
  by_hand: ByHand<M>,
  labels: [Text],
  expected: Expected<N>,
  range: Range<N>?,
) {
  estimate = by_hand.fit.estimator().estimate(labels) catch _ { :disconnected }
  expect (expected is :disconnected) == (estimate is :disconnected)
  expect (expected is :undetermined) == (estimate is :undetermined)
  expect (range is not none) == (expected is :value(_) and by_hand.fit.spread() is not none)
  :fitted(scaled) = estimate else return
  fitted = scaled.to_float()
  figure = by_hand.back(fitted) else {
    expect expected is :no_way_back
    return
  }

  // A reciprocal that's all but 0 comes back too large to say much about.
  if N.is_whole() and figure.abs() > 1e9 { return }
  expect expected is :value(given) and is_figure(given, figure)
  Range { low, high } = range else return
  is_empty = low is some(first) and high is some(last) and last.is_below(first)
  for (end, outward) in [(low, -1.0), (high, 1.0)] {
    value = end?.to_float() else outward * if N.is_whole() { 9e18 } else { 1e150 }
    step = outward * if N.is_whole() { 1.0 } else { 1e-13 * value.abs() + 1e-300 }
    expect is_empty or by_hand.is_ordinary(value, fitted, 1.001)
    expect end is none or not by_hand.is_ordinary(value + step, fitted, 0.999)
  }
}

fn check_labels<N: Value, M: Value>(found: Report<N>, by_hand: ByHand<M>) {
  overall = by_hand.fit.overall().to_float()
  expect matches(found.overall(), by_hand.back(overall))
  for axis in found.table().axes {
    expect found.labels(axis).map(label => label.label) == found.table().labels(axis)
    for label in found.labels(axis) {
      effect: M? = by_hand.fit.effect(axis, label.label) catch _ { none }
      typical = if effect is some(amount) {
        by_hand.back(overall + amount.to_float())
      } else {
        none
      }

      expect matches(label.typical, typical)
      if by_hand.scale?.power == 0.0
          and typical is some(figure)
          and by_hand.back(overall) is some(all) {
        expect label.factor is some(factor) and factor.is_near(figure / all, 1e-12 * factor)
      } else {
        expect label.factor is none
      }
    }
  }
}

fn matches<N: Value>(given: N?, figure: F64?) -> Bool {
  is_figure(given else return figure is none, figure else return false)
}

fn check_against<N: Value, M: Value>(found: Report<N>, table: Table<N>, by_hand: ByHand<M>) {
  expect found.scale == by_hand.scale and found.stop == by_hand.fit.stop
  check_labels(found, by_hand)
  check_rules(found, table)
  for hole in found.holes() { check_place(by_hand, hole.labels, hole.expected, hole.range) }
  for cell in found.cells() {
    expect cell.is_off_scale == (by_hand.there(cell.value.to_float()) is none)
    check_place(by_hand, cell.labels, cell.expected, cell.range)
  }

  off_scale = found.cells()
    .filter(cell => cell.is_off_scale and not (cell.range?.has(cell.value) else true))
    .sorted_by(cell => -(cell.difference?.to_float() else 0.0).abs())
  expect found.outliers().map(cell => cell.labels)
    == off_scale.map(cell => cell.labels)
      + by_hand.fit.outliers(by_hand.cutoff).map(cell => cell.labels)
}

// The rules that hold whatever the figures are.
fn check_rules<N: Value>(found: Report<N>, table: Table<N>) {
  as_added = unswept(table)
  expect found.cells().map(cell => (cell.labels, cell.value))
    == as_added.cells().map(cell => (cell.labels, cell.value))
  expect found.holes().map(hole => hole.labels) == as_added.holes().map(hole => hole.labels)
  outliers = found.outliers()
  for cell in found.cells() {
    expect cell.difference
      == if cell.expected is :value(figure) { cell.value.minus(figure) } else { none }
    if cell.range is some(range) { expect outliers.has(cell) != range.has(cell.value) }
  }
}

fn check<N: Value>(table: Table<N>, cutoff: F64, scaling: Scaling) {
  scale = match scaling {
    :advised => polish(table).advice()?.scale
    :named(named) => some(named)
    :unscaled => none
  }

  chosen = scale else {
    by_hand = ByHand { fit: polish(table), scale, unit: 0.0, cutoff }
    check_against(report(table, cutoff: cutoff, scaling: scaling), table, by_hand)
    return
  }

  scaled = rescale_lossy(table, chosen)
  if scaled.values.is_empty() {
    expect report(table, cutoff: cutoff, scaling: scaling) fails EmptyTable {}
    return
  }

  by_hand = ByHand {
    fit: polish(scaled),
    scale,
    unit: decimals.unit(table.values) else 0.0,
    cutoff,
  }

  check_against(report(table, cutoff: cutoff, scaling: scaling), table, by_hand)
}

test "a report is what the steps by hand give" (
  seed: u64,
  axis_count: FewAxes,
  scale: Scale,
  other: Scale,
) {
  var rng = random.new(seed)
  figures = messy_figures(edit rng, axis_count, scale)
  cutoff = one_of(edit rng, [0.5, 1.0, 2.0, 3.5, 20.0])
  scalings: List<Scaling> = [:advised, :unscaled, :named(scale), :named(other)]
  scaling = one_of(edit rng, scalings)
  check(of_cells(figures), cutoff, scaling)
  step = one_of(edit rng, [1.0, 0.01, 1.0 / 7.0])
  check(of_cells(figures.map(((place, value)) => (place, F64(value) * step))), cutoff, scaling)
}

fn check_any<N: Value>(table: Table<N>, cutoff: Cutoff, scaling: Scaling) {
  check_rules(report(table, cutoff: cutoff, scaling: scaling) catch _ { return }, table)
}

test "any whole numbers keep the rules, unless the report fails" (
  axis_count: FewAxes,
  cells: [Drawn<Int>],
  cutoff: Cutoff,
  scaling: Scaling,
) {
  check_any(of_drawn(axis_count, cells), cutoff, scaling)
}

test "any floats keep the rules, unless the report fails" (
  axis_count: FewAxes,
  cells: [Drawn<F64>],
  cutoff: Cutoff,
  scaling: Scaling,
) {
  check_any(of_drawn(axis_count, cells), cutoff, scaling)
}

// Trims a report that has no limits, as its owner would by hand.
data Trimmer<N: Value> { floor: N?, ceiling: N? }

// The figure itself, or the limit that it's beyond, is the middle one of the three.
fn Trimmer.figure(self, figure: N) -> N {
  var three = [@floor else figure, figure, @ceiling else figure]
  three.sort_with((a, b) => a.is_below(b))
  if @floor is none { three[0] } else if @ceiling is none { three[2] } else { three[1] }
}

fn Trimmer.expected(self, expected: Expected<N>) -> Expected<N> {
  if expected is :value(figure) { :value(@figure(figure)) } else { expected }
}

fn Trimmer.range(self, range: Range<N>?) -> Range<N>? {
  Range { low, high } = try range
  Range {
    low: if low is some(end) { @figure(end) } else { @floor },
    high: if high is some(end) { @figure(end) } else { @ceiling },
  }
}

// It's trimmed like any other, but still reaches an ordinary cell that's beyond a limit.
fn Trimmer.cell_range(self, cell: ReportCell<N>) -> Range<N>? {
  (unlimited, trimmed, value) = (try cell.range, try @range(cell.range), cell.value)
  if not unlimited.has(value) { return trimmed }
  if @floor is some(floor) and value.is_below(floor) { return Range { ..trimmed, low: value } }
  if @ceiling is some(top) and top.is_below(value) { return Range { ..trimmed, high: value } }
  trimmed
}

fn Trimmer.cell(self, cell: ReportCell<N>) -> ReportCell<N> fails Overflow {
  expected = @expected(cell.expected)
  difference = if expected is :value(figure) { cell.value.minus(figure) } else { none }
  ReportCell { ..cell, expected, difference, range: @cell_range(cell) }
}

fn check_trimmed_labels<N: Value>(found: Report<N>, unlimited: Report<N>, trimmer: Trimmer<N>) {
  overall = unlimited.overall() catch _ {
    expect found.overall() fails Overflow {}
    return
  }

  expect found.overall() == overall.map(figure => trimmer.figure(figure))
  for axis in unlimited.table().axes {
    labels = unlimited.labels(axis) catch _ {
      expect found.labels(axis) fails Overflow {}
      continue
    }

    expect found.labels(axis) == labels.map(label => ReportLabel {
      ..label,
      typical: label.typical.map(figure => trimmer.figure(figure)),
    })
  }
}

fn check_limits<N: Value>(
  table: Table<N>,
  cutoff: Cutoff,
  scaling: Scaling,
  floor: N?,
  ceiling: N?,
) {
  trimmer = Trimmer { floor, ceiling }
  (unlimited, cells) = {
    untrimmed = report(table, cutoff: cutoff, scaling: scaling)
    (untrimmed, untrimmed.cells().map(cell => trimmer.cell(cell)))
  } catch _ {
    expect report(table, Options {}, cutoff, scaling, floor, ceiling) fails _
    return
  }

  found = report(table, Options {}, cutoff, scaling, floor, ceiling)
  expect found.scale == unlimited.scale and found.stop == unlimited.stop and found.cells() == cells
  expect found.holes().list() == unlimited.holes().map(hole => Forecast {
    ..hole,
    expected: trimmer.expected(hole.expected),
    range: trimmer.range(hole.range),
  })

  odd = unlimited.outliers()
    .filter(cell => not (trimmer.range(cell.range)?.has(cell.value) else false))
    .filter_map(cell => found.cell(cell.labels))
  off_scale = cells.filter(cell => cell.is_off_scale and odd.has(cell))
  expect found.outliers().filter(cell => not cell.is_off_scale)
    == odd.filter(cell => not cell.is_off_scale)
  expect found.outliers().size == odd.size and off_scale.all(cell => found.outliers().has(cell))
  check_trimmed_labels(found, unlimited, trimmer)
  check_rules(found, table)

  forecaster = found.forecaster()
  for cell in cells {
    asked = forecaster.forecast(cell.labels)
    expect asked.expected == cell.expected and asked.range == cell.range
  }

  for hole in found.holes() {
    expect hole.expected is :overflow or forecaster.forecast(hole.labels) == hole
  }
}

// Limits that are the table's own values put cells at them and beyond them.
fn check_with_own_limits<N: Value>(
  edit rng: Rng,
  table: Table<N>,
  cutoff: Cutoff,
  scaling: Scaling,
) {
  var ends = List.filled_by(2, _ => rng.choice(table.values) else N.zero())
  ends.sort_with((a, b) => a.is_below(b))
  [floor, ceiling] =
    ends.map(end => if rng.chance(0.7) { some(end) } else { none }) else panic("there are two")
  check_limits(table, cutoff, scaling, floor, ceiling)
}

test "a report with limits is one without them, trimmed by hand" (
  seed: u64,
  axis_count: FewAxes,
  scale: Scale,
) {
  var rng = random.new(seed)
  figures = messy_figures(edit rng, axis_count, scale)
  cutoff = one_of(edit rng, [0.5, 1.0, 3.5, 20.0])
  scalings: List<Scaling> = [:advised, :unscaled, :named(scale)]
  scaling = one_of(edit rng, scalings)
  check_with_own_limits(edit rng, of_cells(figures), cutoff, scaling)
  floats = of_cells(figures.map(((place, value)) => (place, F64(value) / 100.0)))
  check_with_own_limits(edit rng, floats, cutoff, scaling)
}

test "any whole numbers or floats are trimmed as by hand, and overflow just when that would" (
  seed: u64,
  axis_count: FewAxes,
  whole: [Drawn<Int>],
  floats: [Drawn<F64>],
  cutoff: Cutoff,
  scaling: Scaling,
) {
  var rng = random.new(seed)
  check_with_own_limits(edit rng, of_drawn(axis_count, whole), cutoff, scaling)
  check_with_own_limits(edit rng, of_drawn(axis_count, floats), cutoff, scaling)
}
