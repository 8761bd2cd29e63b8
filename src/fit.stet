// A polished table, and all that a caller can ask of it.

import ./advice { Advice }
import ./estimator { Estimator, Holes }
import ./groups { Groups }
import ./options { Options }
import ./outliers { Cutoff, Yardstick, default_cutoff }
import ./parts { Parts }
import ./rounding
import ./slope
import ./stalls { is_stalled_cube }
import ./sweeps { Polished, Stop }
import ./table { Table, TableError }
import ./value { Overflow, Value }

pub data EmptyTable {}

EmptyTable is Shown {
  fn text(self) -> LogLine { "a table with no cells can't be polished" }
}

// An observed cell. Its value is the overall value, plus its effects, plus its leftover.
pub data Cell<N: Value> {
  labels: List<Text>,
  value: N,
  effects: List<N>,  // One for each label.
  leftover: N,
}

pub data Effect<N: Value> { label: Text, amount: N }

pub type Fit<N: Value> {
  pub readonly table: Table<N>,
  pub readonly options: Options,
  pub readonly stop: Stop,
  pub readonly sweeps: Size,
  internal readonly parts: Parts<N>,
  internal readonly groups: Groups,
  internal readonly noise: F64,  // How much of a leftover may be due to the polish's own rounding.
}
  claim @parts.add_up_to(@table.values, @table.layout)
  claim @groups.are_right_for(@table.layout)

// Whether `cell` has the labels and the parts of the cell with this number.
pub spec fn Fit.is_cell(self, number: Int, cell: Cell<N>) -> Bool {
  @table.is_labeled(number, cell.labels)
    and identical(cell.value, @table.values[number])
    and identical(cell.leftover, @parts.leftovers[number])
    and cell.effects.size == cell.labels.size
    and every axis, label in @table.layout.cells[number] {
      identical(cell.effects[axis], @parts.effects[label])
    }
}

// Whether the sweeps gave a true reason for stopping, and missed no cycle. If there was a refit,
// this is about the sweeps that came after it.
pub spec fn Fit.stopped_rightly(self, should_refit: Bool) -> Bool {
  (values, layout, limit) = (@table.values, @table.layout, @options.max_sweeps)
  polished = Polished { parts: @parts, sweeps: @sweeps, noise: @noise, stop: @stop }
  @sweeps <= limit
    and if should_refit and limit > layout.axis_count {
      sweeps.refitted(values, layout, @groups) returns start
        and polished.stopped_rightly(start.0.leftovers, layout.axis_count, layout, @options)
    } else {
      polished.stopped_rightly(values, 0, layout, @options)
    }
}

pub fn polish<N: Value>(take table: Table<N>, options: Options) -> Fit<N>
    fails EmptyTable | Overflow {
  claim if succeeds {
    identical(result.table, old table) and identical(result.options, options)
  }

  claim if succeeds { identical(result.groups, Groups.new(result.table.layout)) }
  claim (fails EmptyTable) == (old table).values.is_empty()
  claim if succeeds { result.stopped_rightly(needs_refit(result.table)) }

  claim terminates

  should_refit = needs_refit(table)
  polish_with(table, options, should_refit)
}

// Whether sweeps alone may stall on this table.
pub fn needs_refit<N: Value>(table: Table<N>) -> Bool {
  table.layout.has_holes() or is_stalled_cube(table.values, table.layout)
}

// The same, but the caller says whether to fit all the effects at once after the first round.
internal fn polish_with<N: Value>(
  take table: Table<N>,
  options: Options,
  should_refit: Bool,
) -> Fit<N> fails EmptyTable | Overflow {
  claim if succeeds {
    identical(result.table, old table) and identical(result.options, options)
  }

  claim if succeeds { result.stopped_rightly(should_refit) }

  if table.values.is_empty() { fail EmptyTable {} }
  groups = Groups.new(table.layout)
  polished = if should_refit {
    sweeps.run_with_refit(table.values, table.layout, groups, options)
  } else {
    sweeps.run(table.values, table.layout, options)
  }

  Fit {
    table,
    options,
    stop: polished.stop,
    sweeps: polished.sweeps,
    parts: polished.parts,
    groups,
    noise: polished.noise,
  }
}

// The part that every cell has in common.
pub fn Fit.overall(self) -> N { @parts.overall }

// What a label adds to each of its cells.
pub fn Fit.effect(self, axis: Str, label: Str) -> N fails TableError {
  claim if succeeds {
    any at, name in @table.axes {
      name == axis and any number in 0..@parts.effects.size { @table.is_label(number, at, label) }
    }
  }

  claim every at, name in @table.axes {
    every number, amount in @parts.effects {
      if name == axis and @table.is_label(number, at, label) {
        succeeds and identical(result, amount)
      }
    }
  }

  @parts.effects[@table.label_named(@table.axis_named(axis), label)]
}

// The effects of an axis's labels, in the order that those first appeared.
pub fn Fit.effects(self, axis: Str) -> List<Effect<N>> fails TableError {
  claim succeeds == any name in @table.axes { name == axis }

  // Each label on the axis is listed once, with the amount that `effect` gives.
  claim if succeeds {
    every effect in result { identical(@effect(axis, effect.label), effect.amount) }
      and result.all_distinct(effect => effect.label)
  }

  claim every at, name in @table.axes {
    every number, label in @table.label_names {
      if name == axis and @table.is_label(number, at, label) {
        succeeds and any effect in result { effect.label == label }
      }
    }
  }

  labels = @table.layout.labels_on(@table.axis_named(axis))
  labels.map(label => Effect { label: @table.label_names[label], amount: @parts.effects[label] })
}

// Returns the parts of an observed cell, or none for a hole.
pub fn Fit.cell(self, labels: [Text]) -> Cell<N>? fails TableError {
  claim if succeeds and result is not none { @table.is_observed(labels) }
  claim every number in 0..@table.values.size {
    if @table.is_labeled(number, labels) {
      succeeds and result is some(cell) and @is_cell(number, cell)
    }
  }

  @cell_numbered(try @table.cell_at(@table.place_named(labels)))
}

// Every observed cell, in the order that they were added.
pub fn Fit.cells(self) -> List<Cell<N>> {
  claim result.size == @table.values.size
    and every number, cell in result { @is_cell(number, cell) }

  List.filled_by(@table.values.size, cell => @cell_numbered(cell))
}

fn Fit.cell_numbered(self, cell: Size) -> Cell<N> {
  claim @is_cell(cell, result)

  place = @table.layout.cells[cell]
  Cell {
    labels: @table.names_of(place),
    value: @table.values[cell],
    effects: place.map(label => @parts.effects[label]),
    leftover: @parts.leftovers[cell],
  }
}

// A robust estimate of the ordinary cells' standard deviation about the fit. It's none if there are
// so few cells that any values would fit.
pub fn Fit.spread(self) -> F64? { outliers.spread(@parts.leftovers, @free_effects()) }

// The cells whose leftovers are more than `cutoff` spreads from zero, with the largest first.
// The spread counts as at least half a unit in the last decimal place that the table's cells need,
// if that's one of the first six. If the table was rescaled, a cell also has to be more than
// `cutoff` times half the original table's unit from its fitted value, in the original units.
pub fn Fit.outliers(self, cutoff: Cutoff = default_cutoff) -> List<Cell<N>> {
  claim every cell in result {
    any number in 0..@table.values.size { @is_cell(number, cell) }
  }

  @odd_cells(cutoff).map(cell => @cell_numbered(cell))
}

// The numbers of the outliers.
internal fn Fit.odd_cells(self, cutoff: Cutoff) -> List<Size> {
  @far_cells(cutoff).filter(cell => not @is_forgiven(cell, cutoff))
}

// The cells that are odd on the table's present scale, whatever it was made from.
internal fn Fit.far_cells(self, cutoff: Cutoff = default_cutoff) -> List<Size> {
  outliers.find(@table.layout, @parts, @yardstick(cutoff) else return [])
}

// Returns none if there's no spread.
internal fn Fit.yardstick(self, cutoff: Cutoff) -> Yardstick? {
  spread = try @spread()
  Yardstick { spread, least_spread: rounding.least_spread(self), cutoff }
}

// Whether the way that a cell was rounded before it was rescaled could explain its leftover.
fn Fit.is_forgiven(self, cell: Size, cutoff: Cutoff) -> Bool {
  origin = @table.origin else return false
  value = @table.values[cell].to_float()
  origin.forgives(cell, value, value - @parts.leftovers[cell].to_float(), cutoff)
}

// The slope of the leftovers against what they'd be if the effects multiplied. It's about 0 if they
// add and 1 if they multiply, and 1 minus the slope is the power that it suggests. It's none if the
// overall value is 0, or multiplying the effects would leave nothing over.
pub fn Fit.diagnostic_slope(self) -> F64? { slope.of(self) }

// Returns a scale on which the table clearly fits better, or the logarithm if that evens out the
// scatter or explains the outliers. To be sure, it may polish the table up to four more times, and
// once more for the slope if it has holes. A table that's mostly below zero gets a scale for
// negatives, which may take one more polish.
pub fn Fit.advice(self) -> Advice? { advice.advise(self) }

internal fn Fit.free_effects(self) -> Size { @groups.free_effects }

// Works out which holes can be filled. That's a step of its own because it can take much longer
// than the polish, on a very sparse table with three or more axes. Keep it to ask about many cells.
pub fn Fit.estimator(self) -> Estimator<N> { estimator.of(self) }

// Every hole, with the last axis changing fastest. Each is worked out as it's asked for, since a
// table with many axes can have far more holes than would fit in memory.
pub fn Fit.holes(self) -> Holes<N> { estimator.holes_of(self) }
