// The rungs of Tukey's ladder of powers, and tables that are moved onto one.

import ./origin { Origin }
import ./table { Table, labels_differ, share_labels }
import ./value { Value }

// A scale for negative figures mirrors the one with the same power: it takes x to -f(-x).
pub table Scale                 | power: F64 | is_for_negatives: Bool {
  reciprocal                    | -1.0       | false
  reciprocal_root               | -0.5       | false
  logarithm                     | 0.0        | false
  square_root                   | 0.5        | false
  square                        | 2.0        | false
  reciprocal_for_negatives      | -1.0       | true
  reciprocal_root_for_negatives | -0.5       | true
  logarithm_for_negatives       | 0.0        | true
  square_root_for_negatives     | 0.5        | true
  square_for_negatives          | 2.0        | true
}

// The scale with the same power, for figures of the other sign.
internal fn Scale.mirrored(self) -> Scale {
  Scale.all.first_where(other => other.power == @power and other != self)
    else panic("each power has two scales")
}

// It may be either of the two.
internal fn Scale.is_logarithm(self) -> Bool { @power == Scale.logarithm.power }

// Moves a value onto this scale, or returns none if the scale has no place for it. Larger values
// stay larger, so the reciprocals are negated, and a value of the wrong sign has no square.
pub fn Scale.apply(self, value: F64) -> F64? {
  spec size = if @is_for_negatives { -value } else { value }
  claim if result is some(scaled) { scaled.is_finite() and size >= 0.0 }

  // No scale refuses an ordinary number of its own sign. The prover can't follow a logarithm.
  claim if @power != 0.0 and 1e-25 <= size <= 1e25 { result is not none }
  tested claim if @power == 0.0 and size > 0.0 and size.is_finite() { result is not none }

  x = @oriented(value)
  if x < 0.0 { return none }
  if_finite(@apply_to_size(x))
}

// The numbers of the cells that have a place on this scale. A rescaled table has them in this
// order.
internal fn Scale.cells_on_it<N: Value>(self, values: [N]) -> List<Size> {
  claim every cell in result { cell < values.size and is_on_scale(values[cell], self) }

  var cells = List<Size>()
  for cell, value in values {
    if @apply(value.to_float()) is not none { cells.push(cell) }
  }

  cells
}

// Where the end of a range falls on this scale, which may be at an infinity. An end of the wrong
// sign falls where 0 does.
internal fn Scale.apply_to_end(self, end: F64) -> F64 {
  x = @oriented(end)
  @apply_to_size(if x > 0.0 { x } else { 0.0 })
}

fn Scale.apply_to_size(self, x: F64) -> F64 {
  @oriented(match self {
    :reciprocal | :reciprocal_for_negatives => -1.0 / x
    :reciprocal_root | :reciprocal_root_for_negatives => -1.0 / x.sqrt()
    :logarithm | :logarithm_for_negatives => x.ln()
    :square_root | :square_root_for_negatives => x.sqrt()
    :square | :square_for_negatives => x * x
  })
}

// Moves a value on this scale, such as a fitted one, back to the original units. Returns none if no
// original value corresponds to it.
pub fn Scale.undo(self, scaled: F64) -> F64? { if_finite(try @undo_unbounded(scaled)) }

// The same, but an original value that's too large for a float comes back as an infinity.
internal fn Scale.undo_unbounded(self, scaled: F64) -> F64? {
  y = @oriented(scaled)
  if @power < 0.0 and y >= 0.0 or @power > 0.0 and y < 0.0 { return none }
  @oriented(match self {
    :reciprocal | :reciprocal_for_negatives => -1.0 / y
    :reciprocal_root | :reciprocal_root_for_negatives => 1.0 / (y * y)
    :logarithm | :logarithm_for_negatives => y.exp()
    :square_root | :square_root_for_negatives => y * y
    :square | :square_for_negatives => y.sqrt()
  })
}

// The lowest and the highest value that this scale puts within `reach` of a point on it. Either is
// an infinity if there's no limit on that side.
internal fn Scale.undo_around(self, middle: F64, reach: F64) -> (F64, F64) {
  (
    @undo_end((middle - reach).max_ignoring_nan(-F64.max_value())),
    @undo_end((middle + reach).min_ignoring_nan(F64.max_value())),
  )
}

fn Scale.undo_end(self, end: F64) -> F64 {
  // An end with no way back lies beyond all the large values, or beyond all the small ones.
  size = @undo_unbounded(end)?.abs() else if @power < 0.0 { F64.infinity() } else { 0.0 }

  // A tiny value comes back as 0, which these scales have no place for.
  @oriented(if size == 0.0 and @power <= 0.0 { size.nextafter(1.0) } else { size })
}

// Flips a number's sign if this scale is for negatives. Subtracting keeps 0 from becoming -0.
fn Scale.oriented(self, number: F64) -> F64 {
  if @is_for_negatives { 0.0 - number } else { number }
}

fn if_finite(x: F64) -> F64? {
  if x.is_finite() { x } else { none }
}

// A cell's value has no place on a scale, as 0 has no logarithm.
pub data OffScale { labels: List<Text>, scale: Scale }

OffScale is Shown {
  fn text(self) -> Text {
    "the cell ({@labels.join(", ")}) can't be put on the {@scale.name.replace("_", " ")} scale"
  }
}

pub spec fn is_on_scale<N: Value>(value: N, scale: Scale) -> Bool {
  scale.apply(value.to_float()) is not none
}

// The numbers of the cells that have a place on the scale, among a table's first `count`.
pub spec fn kept_cells<N: Value>(values: [N], scale: Scale, count: Int) -> [Int] {
  range_list(0, count).filter(cell => 0 <= cell < values.size and is_on_scale(values[cell], scale))
}

// Whether `scaled` has just these of the table's cells, in this order, each with the same labels as
// before and its value on the scale.
pub spec fn has_cells<N: Value>(
  scaled: Table<F64>,
  cells: [Int],
  table: Table<N>,
  scale: Scale,
) -> Bool {
  scaled.axes == table.axes and scaled.values.size == cells.size and every at, cell in cells {
    share_labels(scaled, at, table, cell)
      and scale.apply(table.values[cell].to_float()) is some(value)
      and identical(scaled.values[at], value)
  }
}

pub fn rescale<N: Value>(table: Table<N>, scale: Scale) -> Table<F64> fails OffScale {
  claim succeeds == every value in table.values { is_on_scale(value, scale) }
  claim if succeeds {
    has_cells(result, range_list(0, table.values.size), table, scale)
  }

  claim if fails OffScale(off) {
    off.scale == scale and any cell, value in table.values {
      table.is_labeled(cell, off.labels) and not is_on_scale(value, scale)
    }
  }

  if table.values.find_where(value => scale.apply(value.to_float()) is none) is some(cell) {
    fail OffScale { labels: table.names_of(table.layout.cells[cell]), scale }
  }

  rescale_lossy(table, scale)
}

pub fn rescale_lossy<N: Value>(table: Table<N>, scale: Scale) -> Table<F64> {
  claim has_cells(result, kept_cells(table.values, scale, table.values.size), table, scale)

  var scaled = Table<F64>.new(table.axes) catch e {
    prove false  // The table's own axes are always accepted.
    panic("a table's axes were refused: {e}")
  }

  for cell, place in table.layout.cells {
    invariant has_cells(scaled, kept_cells(table.values, scale, cell), table, scale)

    value = scale.apply(table.values[cell].to_float()) else continue
    spec kept = kept_cells(table.values, scale, cell)
    prove every earlier in kept { 0 <= earlier < cell }
    prove every earlier in 0..cell { not share_labels(table, earlier, table, cell) } by {
      labels_differ(table, earlier, cell)
    }

    prove every at in 0..scaled.values.size { not share_labels(scaled, at, table, cell) } by {
      prove share_labels(scaled, at, table, kept[at])
      prove not share_labels(table, kept[at], table, cell)
    }

    scaled.add(table.names_of(place), value) catch e {
      prove false  // So are its cells, since no two have the same labels.
      panic("a table's cell was refused: {e}")
    }
  }

  scaled.origin = (table.origin else Origin.new(table.values)).moved(table.values, scale)
  scaled
}
