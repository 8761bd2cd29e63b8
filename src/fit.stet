// A polished table, and all that a caller can ask of it.

import ./groups { Groups, are_connected }
import ./layout { Places }
import ./options { Options }
import ./parts { Parts }
import ./sweeps { Stop }
import ./table { Table, TableError }
import ./value { Overflow, Value }

pub data EmptyTable {}

EmptyTable is Shown {
  fn text(self) -> LogLine { "a table with no cells can't be polished" }
}

// An observed cell. Its value is the overall value, plus its effects, plus its leftover.
pub data Cell<N: Value> {
  labels: List<Text>,
  value: N,
  effects: List<N>,  // One for each label.
  leftover: N,
}

pub data Effect<N: Value> { label: Text, amount: N }

// What the fit says that a cell's value should be.
pub type Estimate<N: Value> =
  | fitted(N)     // The overall value plus the effects of its labels.
  | disconnected  // No chain of observed cells connects its labels.

pub data Hole<N: Value> { labels: List<Text>, estimate: Estimate<N> }

pub type Fit<N: Value> {
  pub readonly table: Table<N>,
  pub readonly stop: Stop,
  pub readonly sweeps: Size,
  parts: Parts<N>,
  groups: Groups,
}
  claim @parts.add_up_to(@table.values, @table.layout)
  claim @groups.are_sound_for(@table.layout)

pub fn polish<N: Value>(take table: Table<N>, options: Options) -> Fit<N>
    fails EmptyTable | Overflow {
  claim if succeeds { identical(result.table, old table) }

  if table.values.is_empty() { fail EmptyTable {} }
  polished = sweeps.run(table.values, table.layout, options)
  groups = Groups.new(table.layout)
  Fit { table, stop: polished.stop, sweeps: polished.sweeps, parts: polished.parts, groups }
}

// The part that every cell has in common.
pub fn Fit.overall(self) -> N { @parts.overall }

// What a label adds to each of its cells.
pub fn Fit.effect(self, axis: Str, label: Str) -> N fails TableError {
  @parts.effects[@table.label_named(@table.axis_named(axis), label)]
}

// The effects of an axis's labels, in the order that those first appeared.
pub fn Fit.effects(self, axis: Str) -> List<Effect<N>> fails TableError {
  labels = @table.layout.labels_on(@table.axis_named(axis))
  labels.map(label => Effect { label: @table.label_names[label], amount: @parts.effects[label] })
}

// Returns the parts of an observed cell, or none for a hole.
pub fn Fit.cell(self, labels: [Text]) -> Cell<N>? fails TableError {
  @cell_numbered(try @table.cell_at(@table.place_named(labels)))
}

// Every observed cell, in the order that they were added.
pub fn Fit.cells(self) -> List<Cell<N>> {
  List.filled_by(@table.values.size, cell => @cell_numbered(cell))
}

fn Fit.cell_numbered(self, cell: Size) -> Cell<N> {
  place = @table.layout.cells[cell]
  Cell {
    labels: @table.names_of(place),
    value: @table.values[cell],
    effects: place.map(label => @parts.effects[label]),
    leftover: @parts.leftovers[cell],
  }
}

// Returns the fitted value for a hole or an observed cell, or the reason that there's none.
pub fn Fit.estimate(self, labels: [Text]) -> Estimate<N> fails TableError | Overflow {
  claim if succeeds and result is :fitted(_) {
    are_connected(@table.place_named(labels), @table.layout.cells)
  }

  @estimate_at(@table.place_named(labels))
}

// Every hole, with the last axis changing fastest. They're worked out as they're asked for, since a
// table with many axes can have far more holes than would fit in memory.
pub fn Fit.holes(self) -> Holes<N> { Holes { fit: self, places: @table.layout.places() } }

pub type Holes<N: Value> { fit: read Fit<N>, places: Places }

pub Holes<N> is Iterator {
  fn next(edit self) -> Hole<N>? fails Overflow {
    loop {
      place = try @places.next()
      if @fit.table.cell_at(place) is none {
        return Hole { labels: @fit.table.names_of(place), estimate: @fit.estimate_at(place) }
      }
    }
  }
}

fn Fit.estimate_at(self, place: [Size]) -> Estimate<N> fails Overflow {
  claim if succeeds and result is :fitted(_) { are_connected(place, @table.layout.cells) }

  if not @groups.connect(place) { return :disconnected }
  :fitted(@parts.fitted(place))
}
