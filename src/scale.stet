// The rungs of Tukey's ladder of powers, and tables that are moved onto one.

import ./origin { Origin }
import ./table { Table, labels_differ, share_labels }
import ./value { Value }

pub table Scale   | power: F64 {
  reciprocal      | -1.0
  reciprocal_root | -0.5
  logarithm       | 0.0
  square_root     | 0.5
  square          | 2.0
}

// Moves a value onto this scale, or returns none if the scale has no place for it. Larger values
// stay larger, so the reciprocals are negated, and a negative value has no square.
pub fn Scale.apply(self, value: F64) -> F64? {
  claim if result is some(scaled) { scaled.is_finite() and value >= 0.0 }

  // No scale refuses an ordinary positive number. The prover can't follow a logarithm.
  claim if self is not :logarithm and 1e-25 <= value <= 1e25 { result is not none }
  tested claim if self is :logarithm and value > 0.0 and value.is_finite() { result is not none }

  if value < 0.0 { return none }
  if_finite(match self {
    :reciprocal => -1.0 / value
    :reciprocal_root => -1.0 / value.sqrt()
    :logarithm => value.ln()
    :square_root => value.sqrt()
    :square => value * value
  })
}

// Moves a value on this scale, such as a fitted one, back to the original units. Returns none if no
// original value corresponds to it.
pub fn Scale.undo(self, scaled: F64) -> F64? {
  if_finite(match self {
    :reciprocal if scaled < 0.0 => -1.0 / scaled
    :reciprocal_root if scaled < 0.0 => 1.0 / (scaled * scaled)
    :logarithm => scaled.exp()
    :square_root if scaled >= 0.0 => scaled * scaled
    :square if scaled >= 0.0 => scaled.sqrt()
    :reciprocal | :reciprocal_root | :square_root | :square => return none
  })
}

fn if_finite(x: F64) -> F64? {
  if x.is_finite() { x } else { none }
}

// A cell's value has no place on a scale, as 0 has no logarithm.
pub data OffScale { labels: List<Text>, scale: Scale }

OffScale is Shown {
  fn text(self) -> Text {
    "the cell ({@labels.join(", ")}) can't be put on the {@scale.name.replace("_", " ")} scale"
  }
}

pub spec fn is_on_scale<N: Value>(value: N, scale: Scale) -> Bool {
  scale.apply(value.to_float()) is not none
}

// The numbers of the cells that have a place on the scale, among a table's first `count`.
pub spec fn kept_cells<N: Value>(values: [N], scale: Scale, count: Int) -> [Int] {
  range_list(0, count).filter(cell => 0 <= cell < values.size and is_on_scale(values[cell], scale))
}

// Whether `scaled` has just these of the table's cells, in this order, each with the same labels as
// before and its value on the scale.
pub spec fn has_cells<N: Value>(
  scaled: Table<F64>,
  cells: [Int],
  table: Table<N>,
  scale: Scale,
) -> Bool {
  scaled.axes == table.axes and scaled.values.size == cells.size and every at, cell in cells {
    share_labels(scaled, at, table, cell)
      and scale.apply(table.values[cell].to_float()) is some(value)
      and identical(scaled.values[at], value)
  }
}

pub fn rescale<N: Value>(table: Table<N>, scale: Scale) -> Table<F64> fails OffScale {
  claim succeeds == every value in table.values { is_on_scale(value, scale) }
  claim if succeeds {
    has_cells(result, range_list(0, table.values.size), table, scale)
  }

  claim if fails OffScale(off) {
    off.scale == scale and any cell, value in table.values {
      table.is_labeled(cell, off.labels) and not is_on_scale(value, scale)
    }
  }

  if table.values.find_where(value => scale.apply(value.to_float()) is none) is some(cell) {
    fail OffScale { labels: table.names_of(table.layout.cells[cell]), scale }
  }

  rescale_lossy(table, scale)
}

pub fn rescale_lossy<N: Value>(table: Table<N>, scale: Scale) -> Table<F64> {
  claim has_cells(result, kept_cells(table.values, scale, table.values.size), table, scale)

  var scaled = Table<F64>.new(table.axes) catch e {
    prove false  // The table's own axes are always accepted.
    panic("a table's axes were refused: {e}")
  }

  for cell, place in table.layout.cells {
    invariant has_cells(scaled, kept_cells(table.values, scale, cell), table, scale)

    value = scale.apply(table.values[cell].to_float()) else continue
    spec kept = kept_cells(table.values, scale, cell)
    prove every earlier in kept { 0 <= earlier < cell }
    prove every earlier in 0..cell { not share_labels(table, earlier, table, cell) } by {
      labels_differ(table, earlier, cell)
    }

    prove every at in 0..scaled.values.size { not share_labels(scaled, at, table, cell) } by {
      prove share_labels(scaled, at, table, kept[at])
      prove not share_labels(table, kept[at], table, cell)
    }

    scaled.add(table.names_of(place), value) catch e {
      prove false  // So are its cells, since no two have the same labels.
      panic("a table's cell was refused: {e}")
    }
  }

  scaled.origin = (table.origin else Origin.new(table.values)).moved(table.values, scale)
  scaled
}
