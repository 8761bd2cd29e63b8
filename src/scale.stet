// The rungs of Tukey's ladder of powers, and tables that are moved onto one.

import ./table { Table }
import ./value { Value }

pub table Scale   | power: F64 {
  reciprocal      | -1.0
  reciprocal_root | -0.5
  logarithm       | 0.0
  square_root     | 0.5
  square          | 2.0
}

// Moves a value onto this scale, or returns none if the scale has no place for it. Larger values
// stay larger, so the reciprocals are negated, and a negative value has no square.
pub fn Scale.apply(self, value: F64) -> F64? {
  if value < 0.0 { return none }
  if_finite(match self {
    :reciprocal => -1.0 / value
    :reciprocal_root => -1.0 / value.sqrt()
    :logarithm => value.ln()
    :square_root => value.sqrt()
    :square => value * value
  })
}

// Moves a value on this scale, such as a fitted one, back to the original units. Returns none if no
// original value corresponds to it.
pub fn Scale.undo(self, scaled: F64) -> F64? {
  if_finite(match self {
    :reciprocal if scaled < 0.0 => -1.0 / scaled
    :reciprocal_root if scaled < 0.0 => 1.0 / (scaled * scaled)
    :logarithm => scaled.exp()
    :square_root if scaled >= 0.0 => scaled * scaled
    :square if scaled >= 0.0 => scaled.sqrt()
    :reciprocal | :reciprocal_root | :square_root | :square => return none
  })
}

fn if_finite(x: F64) -> F64? {
  if x.is_finite() { x } else { none }
}

// A cell's value has no place on a scale, as 0 has no logarithm.
pub data OffScale { labels: List<Text>, scale: Scale }

OffScale is Shown {
  fn text(self) -> Text {
    "the cell ({@labels.join(", ")}) can't be put on the {@scale.name.replace("_", " ")} scale"
  }
}

pub fn rescale<N: Value>(table: Table<N>, scale: Scale) -> Table<F64> fails OffScale {
  if table.values.find_where(value => scale.apply(value.to_float()) is none) is some(cell) {
    fail OffScale { labels: table.names_of(table.layout.cells[cell]), scale }
  }

  rescale_lossy(table, scale)
}

pub fn rescale_lossy<N: Value>(table: Table<N>, scale: Scale) -> Table<F64> {
  var scaled = Table<F64>.new(table.axes) catch e { panic("a table's axes were refused: {e}") }
  for cell, place in table.layout.cells {
    value = scale.apply(table.values[cell].to_float()) else continue
    scaled.add(table.names_of(place), value) catch e { panic("a table's cell was refused: {e}") }
  }

  scaled
}
