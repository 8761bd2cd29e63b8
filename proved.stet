// The package's promises, stated in terms of the calls that a user makes. Those that are only
// proved of one step inside it, such as applying the limits, are beside that step in src/.

import ./oddities {
  Cutoff, Fit, Forecast, Hole, Options, Report, Scale, Scaling, Table, polish, report, rescale,
  rescale_lossy,
}
import ./src/estimator { is_justified }
import ./src/fit as fits { needs_refit }
import ./src/forecasts { is_sound, is_within_limits }
import ./src/lemmas { is_partly_in }
import ./src/limits { Limits }
import ./src/links { are_linked, is_left_out }
import ./src/model { Outlook }
import ./src/scale as scales { has_cells, is_on_scale, kept_cells }
import ./src/value { Value }
import ./src/verdicts { limits_are_fair }

// A whole-number table's parts add up exactly. This holds for any `max_sweeps`, and so after every
// sweep.
pub fn parts_add_up(table: Table<Int>, options: Options) -> ProofOnly<Bool> {
  claim if succeeds { result }

  fit = polish(table, options)
  cells = fit.cells()
  proof_only(
    cells.size == table.values.size and every at,
    cell in cells {
      cell.value == table.values[at]
        and cell.value == fit.overall() + cell.effects.sum() + cell.leftover
    },
  )
}

pub data Entry<N: Value> { labels: List<Text>, value: N }

// A table holds just the cells that were added, in order, each with its own labels and value.
fn table_of<N: Value>(axes: [Text], entries: [Entry<N>]) -> Table<N> {
  claim if succeeds { result.axes == axes and holds(result, entries) }

  var table = Table<N>.new(axes)
  for entry in entries { table.add(entry.labels, entry.value) }

  table
}

spec fn holds<N: Value>(table: Table<N>, entries: [Entry<N>]) -> Bool {
  table.values.size == entries.size and every at, entry in entries {
    table.is_labeled(at, entry.labels) and identical(table.values[at], entry.value)
  }
}

// A cell is found by the labels that it was added with. Its effects are the ones that `effect` and
// `effects` give for those labels.
fn finds_by_labels<N: Value>(
  axes: [Text],
  entries: [Entry<N>],
  options: Options,
) -> ProofOnly<Bool> {
  claim if succeeds { result }

  fit = polish(table_of(axes, entries), options)
  cells = fit.cells()
  proof_only(
    cells.size == entries.size and every at,
    cell in cells {
      cell.labels == entries[at].labels
        and identical(cell.value, entries[at].value)
        and fit.cell(entries[at].labels) is some(found)
        and identical(found, cell)
        and cell.effects.size == axes.size
        and every axis, amount in cell.effects {
          identical(fit.effect(axes[axis], cell.labels[axis]), amount)
            and any effect in fit.effects(axes[axis]) {
              effect.label == cell.labels[axis] and identical(effect.amount, amount)
            }
        }
    },
  )
}

// `holes` lists every hole just once and nothing else, each with an estimate that's justified.
fn all_holes<N: Value>(fit: Fit<N>) -> List<Hole<N>> {
  spec table = fit.table
  claim if succeeds { result.all_distinct(hole => hole.labels) }
  claim if succeeds {
    every hole in result { is_justified_hole(hole, fit) }
  }

  claim if succeeds {
    every place: List<Size> { table.is_hole(place) == is_listed(place, result, table) }
  }

  var holes = fit.holes(), listed = List<Hole<N>>()
  loop {
    invariant holes.are_of(fit)
    invariant listed.all_distinct(hole => hole.labels)
    invariant every hole in listed { is_justified_hole(hole, fit) }
    invariant every place: List<Size> {
      table.is_hole(place) == (holes.has_ahead(place) or is_listed(place, listed, table))
        and not (holes.has_ahead(place) and is_listed(place, listed, table))
    }

    listed.push(holes.next() else return listed)
  }
}

spec fn is_listed<N: Value>(place: [Size], holes: [Hole<N>], table: Table<N>) -> Bool {
  any hole in holes { table.is_named(place, hole.labels) }
}

spec fn is_justified_hole<N: Value>(hole: Hole<N>, fit: Fit<N>) -> Bool {
  any place: List<Size> {
    fit.table.is_named(place, hole.labels) and is_justified(hole.estimate, place, fit)
  }
}

// A fitted hole is exactly the overall value plus what `effect` gives for each of its labels.
pub fn fitted_hole_adds_up(fit: Fit<Int>, at: Int) -> ProofOnly<Bool> {
  claim if succeeds { result }

  holes = all_holes(fit)
  hole = holes.get(at) else return proof_only(true)
  :fitted(value) = hole.estimate else return proof_only(true)
  var effects = List<Int>()
  for axis, name in fit.table.axes {
    invariant effects.size == axis and every place: List<Size> {
      if fit.table.is_named(place, hole.labels) { lemmas.has_effects(fit, place[..axis], effects) }
    }

    effects.push(fit.effect(name, hole.labels[axis]))
  }

  prove every place: List<Size> {
    if lemmas.has_effects(fit, place, effects) and is_justified(hole.estimate, place, fit) {
      value == fit.overall() + effects.sum()
    }
  } by {
    lemmas.fitted_is_sum(fit, place, effects)
  }

  proof_only(value == fit.overall() + effects.sum())
}

// These two say what being connected comes to, by name, so that they'd catch a slip in its
// definition. If three corners of a rectangle are observed, the fourth is filled.
fn fills_a_corner<N: Value>(fit: Fit<N>, rows: [Text; 2], columns: [Text; 2]) -> Bool {
  claim if succeeds { result }

  table = fit.table
  has_three_corners = table.has([rows[0], columns[0]])
    and table.has([rows[0], columns[1]])
    and table.has([rows[1], columns[0]])
  not has_three_corners or fit.estimator().estimate([rows[1], columns[1]]) is :fitted(_)
}

// If each cell has all of its labels in a block or none, a hole that's partly in it stays empty.
fn keeps_blocks_apart<N: Value>(fit: Fit<N>, block: Set<Text>, labels: [Text]) -> ProofOnly<Bool> {
  claim if succeeds { result }

  cells = fit.cells()
  estimate = fit.estimator().estimate(labels)
  prove every place: List<Size> {
    if fit.table.is_named(place, labels) and is_justified(estimate, place, fit) {
      estimate is :disconnected
        or not is_partly_in(block, labels)
        or any cell in cells { is_partly_in(block, cell.labels) }
    }
  } by {
    lemmas.a_cell_links(fit, cells, block, place, labels, estimate)
  }

  proof_only(
    estimate is :disconnected
      or not is_partly_in(block, labels)
      or any cell in cells { is_partly_in(block, cell.labels) },
  )
}

// `rescale` keeps every cell with its labels, and fails only if one of them is off the scale.
fn rescales_all<N: Value>(table: Table<N>, scale: Scale) -> Table<F64> {
  claim succeeds == every value in table.values { is_on_scale(value, scale) }
  claim if succeeds {
    has_cells(result, range_list(0, table.values.size), table, scale)
  }

  rescale(table, scale)
}

// `rescale_lossy` leaves out just the cells that are off the scale, and invents none.
fn rescales_the_rest<N: Value>(table: Table<N>, scale: Scale) -> Table<F64> {
  claim has_cells(result, kept_cells(table.values, scale, table.values.size), table, scale)
  claim every labels: List<Text> {
    result.has(labels) == any cell, value in table.values {
      table.is_labeled(cell, labels) and is_on_scale(value, scale)
    }
  } by {
    lemmas.has_just_kept_cells(result, table, scale, labels)
  }

  rescale_lossy(table, scale)
}

fn polish_for<N: Value>(table: Table<N>, options: Options, rounds: Size) -> Fit<N> {
  polish(table, Options { ..options, max_sweeps: rounds * table.axes.size })
}

// Say that the sweeps are cut short after two different rounds, and have the same leftovers both
// times. Then they stop by themselves within three times the later one. The refit follows round 1,
// so this starts from round 2.
fn stops_a_cycle<N: Value>(
  table: Table<N>,
  options: Options,
  first: Size,
  again: Size,
) -> ProofOnly<Bool> {
  require 2 <= first < again
  claim if succeeds { result }

  (earlier, later) = (polish_for(table, options, first), polish_for(table, options, again))
  (before, after) = (earlier.cells(), later.cells())
  fit = polish(table, options)
  spec is_cycle = earlier.stop is :sweep_limit
    and later.stop is :sweep_limit
    and every at, cell in before { identical(cell.leftover, after[at].leftover) }
  spec bound = 3 * again * table.axes.size
  prove if is_cycle { lemmas.have_same_leftovers(earlier, later) }
  prove if is_cycle { lemmas.stops_within(fit, bound) } by {
    lemmas.cycle_is_stopped(earlier, later, fit, needs_refit(table), first, again)
  }

  proof_only(
    if is_cycle {
      fit.sweeps <= bound and (fit.stop is not :sweep_limit or options.max_sweeps < bound)
    },
  )
}

// A report lists each cell as it was added, and says whether it's off the scale.
fn reports_every_cell<N: Value>(
  axes: [Text],
  entries: [Entry<N>],
  options: Options,
  cutoff: Cutoff,
  scaling: Scaling,
) -> ProofOnly<Bool> {
  claim if succeeds { result }

  found = report(table_of(axes, entries), options, cutoff, scaling)
  cells = found.cells()
  proof_only(
    cells.size == entries.size and every at,
    cell in cells {
      cell.labels == entries[at].labels
        and identical(cell.value, entries[at].value)
        and cell.is_off_scale == is_left_out(cell.value, found.scale)
    },
  )
}

// In whole numbers, a cell's expected value and difference add up exactly to it.
pub fn differences_add_up(found: Report<Int>) -> Bool {
  claim result

  found.cells().all(cell => match (cell.expected, cell.difference) {
    (:value(figure), some(difference)) => i128(figure) + difference == cell.value
    (:value(_), none) => false
    (_, difference) => difference is none
  })
}

// A cell that has a range is among the outliers just when it's outside that range.
fn odd_means_out_of_range<N: Value>(found: Report<N>, number: Size) -> Bool {
  claim result

  cell = found.cells().get(number) else return true
  range = cell.range else return true
  is_low = range.low is some(low) and cell.value.is_below(low)
  is_high = range.high is some(high) and high.is_below(cell.value)
  found.outliers().any(odd => odd.labels == cell.labels) == (is_low or is_high)
}

// A cell only has an expected value if cells on the scale connect its labels.
fn expects_only_linked_cells<N: Value>(found: Report<N>) -> ProofOnly<Bool> {
  claim result

  (cells, table) = (found.cells(), found.table())
  proof_only(
    every place: List<Size> {
      are_linked(place, table, found.scale) or not any cell in cells {
        table.is_named(place, cell.labels) and cell.expected is :value(_)
      }
    },
  )
}

// The same goes for holes. A report lists each of its table's own just once, and so never a cell.
fn all_forecasts<N: Value>(found: Report<N>) -> List<Forecast<N>> {
  spec table = found.table()
  claim result.all_distinct(hole => hole.labels)
  claim every hole in result { is_sound_hole(hole, found) }
  claim every hole in result { is_within_limits(hole, found) }
  claim every place: List<Size> { table.is_hole(place) == is_forecast(place, result, table) }

  var holes = found.holes(), listed = List<Forecast<N>>()
  loop {
    invariant holes.are_of(found)
    invariant listed.all_distinct(hole => hole.labels)
    invariant every hole in listed { is_sound_hole(hole, found) }
    invariant every hole in listed { is_within_limits(hole, found) }
    invariant every place: List<Size> {
      table.is_hole(place) == (holes.has_ahead(place) or is_forecast(place, listed, table))
        and not (holes.has_ahead(place) and is_forecast(place, listed, table))
    }

    listed.push(holes.next() else return listed)
  }
}

spec fn is_forecast<N: Value>(place: [Size], holes: [Forecast<N>], table: Table<N>) -> Bool {
  any hole in holes { table.is_named(place, hole.labels) }
}

spec fn is_sound_hole<N: Value>(hole: Forecast<N>, found: Report<N>) -> Bool {
  any place: List<Size> { is_sound(hole, place, found) }
}

// This says what being linked comes to, by name. If only cells that are off the scale lead out of a
// block, then a cell or a hole that's partly in it has no expected value.
fn trusts_no_link_off_scale<N: Value>(
  found: Report<N>,
  block: Set<Text>,
  labels: [Text],
) -> ProofOnly<Bool> {
  claim if succeeds { result }

  cells = found.cells()
  forecast = found.forecaster().forecast(labels)
  proof lemmas.a_cell_on_scale_links(found, cells, block, labels)
  proof_only(
    forecast.expected is not :value(_)
      or not is_partly_in(block, labels)
      or any cell in cells { not cell.is_off_scale and is_partly_in(block, cell.labels) },
  )
}

// No hole is expected beyond the limits that were given, and no end of its range is beyond
// them. That goes for the holes that are listed, and for one that's asked about.
fn keeps_holes_within<N: Value>(
  table: Table<N>,
  options: Options,
  cutoff: Cutoff,
  scaling: Scaling,
  floor: N?,
  ceiling: N?,
  labels: [Text],
) -> List<Forecast<N>> {
  claim if succeeds {
    every hole in result { stays_within(hole, floor, ceiling) }
  }

  found = report(table, options, cutoff, scaling, floor, ceiling)
  var holes = all_forecasts(found)
  asked = found.forecaster().forecast(labels) catch _ { return holes }
  if not table.has(labels) { holes.push(asked) }
  holes
}

spec fn stays_within<N: Value>(hole: Forecast<N>, floor: N?, ceiling: N?) -> Bool {
  (if hole.expected is :value(figure) { not is_beyond(figure, floor, ceiling) })
    and if hole.range is some(range) {
      (if range.low is some(low) { not is_beyond(low, floor, ceiling) } else { floor is none })
        and if range.high is some(high) {
          not is_beyond(high, floor, ceiling)
        } else {
          ceiling is none
        }
    }
}

spec fn is_beyond<N: Value>(figure: N, floor: N?, ceiling: N?) -> Bool {
  floor is some(low) and figure.is_below(low) or ceiling is some(high) and high.is_below(figure)
}

// A generic function is only proved for the types that it's called with. Any arguments will do.
pub fn call_with_both_types(whole: Fit<Int>, floats: Fit<F64>) {
  call_with(whole)
  call_with(floats)
}

fn call_with<N: Value>(fit: Fit<N>) {
  _ = finds_by_labels<N>(fit.table.axes, [], fit.options)
  _ = stops_a_cycle(fit.table, fit.options, 2, 3)
  _ = fit.table.labels("a")
  _ = fit.outliers()
  _ = all_holes(fit)
  _ = fills_a_corner(fit, ["a", "b"], ["a", "b"])
  _ = keeps_blocks_apart(fit, Set(), ["a", "b"])
  _ = rescales_all(fit.table, :logarithm)
  _ = rescales_the_rest(fit.table, :logarithm)
  _ = reports_every_cell<N>(fit.table.axes, [], fit.options, 3.5, :advised)
  found = report(fit.table)
  _ = odd_means_out_of_range(found, 0)
  _ = expects_only_linked_cells(found)
  _ = all_forecasts(found)
  _ = keeps_holes_within<N>(fit.table, fit.options, 3.5, :advised, none, none, ["a", "b"])
  _ = limits_are_fair(Outlook<N> { expected: :disconnected }, N.zero(), Limits<N>.new(none, none))
  _ = found.cell(["a", "b"])
  _ = trusts_no_link_off_scale(found, Set(), ["a", "b"])
}
