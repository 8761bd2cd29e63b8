// Steps for the proofs in proved.stet that need to see inside a fit.

import ./estimator { Estimate, is_justified }
import ./fit { Cell, Fit }
import ./groups { cuts_no_cell, is_on_one_side }
import ./links { are_linked, cuts_none_on_scale }
import ./report { Report, ReportCell }
import ./rounds { after_rounds, repeat }
import ./scale { Scale, has_cells, is_on_scale, kept_cells }
import ./sweeps
import ./table { Table }
import ./value { Value }

pub spec fn has_effects(fit: Fit<Int>, place: [Size], effects: [Int]) -> Bool {
  effects.size == place.size and every axis, label in place {
    label < fit.parts.effects.size and effects[axis] == fit.parts.effects[label]
  }
}

pub proof fn fitted_is_sum(fit: Fit<Int>, place: [Size], effects: [Int]) {
  require has_effects(fit, place, effects)
  claim fit.parts.exact_fitted(place) == fit.overall() + effects.sum()
}

// Whether some of these labels are in the block, and some aren't.
pub spec fn is_partly_in(block: Set<Text>, labels: [Text]) -> Bool {
  any label in labels { block.has(label) != block.has(labels[0]) }
}

pub proof fn a_cell_links<N: Value>(
  fit: Fit<N>,
  cells: [Cell<N>],
  block: Set<Text>,
  place: [Size],
  labels: [Text],
  estimate: Estimate<N>,
) {
  require cells.size == fit.table.values.size,
    every number, cell in cells { fit.is_cell(number, cell) }
  require fit.table.is_named(place, labels), is_justified(estimate, place, fit)
  claim estimate is :disconnected
    or not is_partly_in(block, labels)
    or any cell in cells { is_partly_in(block, cell.labels) }

  sides: [Size] = fit.table.label_names.map(name => if block.has(name) { 1 } else { 0 })
  prove every number, cell in fit.table.layout.cells {
    is_on_one_side(cell, sides) or is_partly_in(block, cells[number].labels)
  }
}

pub proof fn a_cell_on_scale_links<N: Value>(
  found: Report<N>,
  cells: [ReportCell<N>],
  block: Set<Text>,
  labels: [Text],
) {
  spec table = found.table()

  require cells.size == table.values.size,
    every number, cell in cells { found.is_cell(number, cell) }

  claim every place: List<Size> {
    if table.is_named(place, labels)
        and are_linked(place, table, found.scale)
        and is_partly_in(block, labels) {
      any cell in cells { not cell.is_off_scale and is_partly_in(block, cell.labels) }
    }
  }

  sides: [Size] = table.label_names.map(name => if block.has(name) { 1 } else { 0 })

  prove cuts_none_on_scale(sides, table, found.scale)
    or any cell in cells { not cell.is_off_scale and is_partly_in(block, cell.labels) }
}

pub proof fn has_just_kept_cells<N: Value>(
  scaled: Table<F64>,
  table: Table<N>,
  scale: Scale,
  labels: [Text],
) {
  require has_cells(scaled, kept_cells(table.values, scale, table.values.size), table, scale)
  claim scaled.is_observed(labels) == any cell, value in table.values {
    table.is_labeled(cell, labels) and is_on_scale(value, scale)
  }

  kept = kept_cells(table.values, scale, table.values.size)
  prove every at, cell in kept {
    scaled.is_labeled(at, labels) == table.is_labeled(cell, labels)
  }
}

pub spec fn have_same_leftovers<N: Value>(a: Fit<N>, b: Fit<N>) -> Bool {
  identical(a.parts.leftovers, b.parts.leftovers)
}

// Whether `polish` made both fits from the same table, and in the same way.
spec fn are_alike<N: Value>(a: Fit<N>, b: Fit<N>, should_refit: Bool) -> Bool {
  identical(a.table, b.table)
    and identical(a.groups, b.groups)
    and a.stopped_rightly(should_refit)
    and b.stopped_rightly(should_refit)
}

// Whether the sweeps stopped by themselves within this many, unless their limit came first.
pub spec fn stops_within<N: Value>(fit: Fit<N>, count: Int) -> Bool {
  fit.sweeps <= count and (fit.stop is not :sweep_limit or fit.options.max_sweeps < count)
}

pub proof fn cycle_is_stopped<N: Value>(
  earlier: Fit<N>,
  later: Fit<N>,
  fit: Fit<N>,
  should_refit: Bool,
  first: Size,
  again: Size,
) {
  spec axes = fit.table.axes.size

  require are_alike(fit, earlier, should_refit),
    are_alike(fit, later, should_refit),
    2 <= first < again
  require earlier.stop is :sweep_limit, earlier.options.max_sweeps == first * axes
  require later.stop is :sweep_limit, later.options.max_sweeps == again * axes
  require have_same_leftovers(earlier, later)

  claim stops_within(fit, 3 * again * axes)

  (values, layout) = (fit.table.values, fit.table.layout)
  prove first * axes > axes, again * axes > axes
  if fit.options.max_sweeps <= axes {
    prove stops_within(fit, 3 * again * axes)
  } else if not should_refit {
    whole_rounds(first, axes)
    whole_rounds(again, axes)
    prove repeat(values, layout, first, again)
    rounds_to_sweeps(fit.sweeps, axes, 3 * again)
    prove stops_within(fit, 3 * again * axes)
  } else {
    start = sweeps.refitted(values, layout, fit.groups).0.leftovers
    whole_rounds(first - 1, axes)
    whole_rounds(again - 1, axes)
    prove earlier.sweeps - axes == (first - 1) * axes, later.sweeps - axes == (again - 1) * axes
    prove repeat(start, layout, first - 1, again - 1)
    rounds_to_sweeps(fit.sweeps - axes, axes, 3 * (again - 1))
    prove fit.sweeps - axes <= 3 * (again - 1) * axes
    prove stops_within(fit, 3 * again * axes)
  }
}

proof fn whole_rounds(rounds: Int, axes: Int) {
  require rounds >= 0, axes > 0
  claim rounds * axes / axes == rounds and rounds * axes % axes == 0
}

proof fn rounds_to_sweeps(count: Int, axes: Int, rounds: Int) {
  require count >= 0, axes > 0
  claim (count / axes < rounds) == (count < rounds * axes)
  claim if count % axes == 0 and count / axes <= rounds { count <= rounds * axes }
}
