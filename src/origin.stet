// What a rescaled table remembers of the figures that it was made from.

import ./decimals
import ./scale { Scale }
import ./value { Value }

pub data Origin {
  unit: F64?,           // The figures' last place, or none if they need too many.
  scales: List<Scale>,  // Those that they've been moved onto since, in order.
  cell_count: Size,     // How many of the table's cells they are. Any others were added later.
}

// The origin of figures that haven't been rescaled yet.
pub fn Origin.new<N: Value>(values: [N]) -> Origin {
  Origin { unit: decimals.unit(values), scales: [], cell_count: values.size }
}

// What's remembered once the table with these values has been moved onto one more scale.
pub fn Origin.moved<N: Value>(self, values: [N], scale: Scale) -> Origin {
  cell_count = values[..@cell_count].count(value => scale.apply(value.to_float()) is not none)
  Origin { unit: @unit, scales: @scales + [scale], cell_count }
}

// Whether a cell is known to be within `cutoff` half units of its fitted value, in the original
// units. The value and the fitted value are both given on the table's present scale.
pub fn Origin.forgives(self, cell: Size, value: F64, fitted: F64, cutoff: F64) -> Bool {
  if cell >= @cell_count { return false }
  unit = @unit else return false
  figure = @undo(value) else return false
  expected = @undo(fitted) else return false
  figure.is_near(expected, cutoff * decimals.half_of(unit, max(figure.abs(), expected.abs())))
}

// The lowest and the highest value that are within `cutoff` half units of a fitted value, in the
// original units. All three are on the table's present scale.
pub fn Origin.forgiven_around(self, fitted: F64, cutoff: F64) -> (F64, F64)? {
  expected = try @undo(fitted)
  reach = cutoff * decimals.half_of(try @unit, expected.abs())
  (@apply_to_end(expected - reach), @apply_to_end(expected + reach))
}

fn Origin.apply_to_end(self, end: F64) -> F64 {
  var value = end
  for scale in @scales { value = scale.apply_to_end(value) }
  value
}

fn Origin.undo(self, scaled: F64) -> F64? {
  var value = scaled
  for scale in reverse @scales { value = try scale.undo(value) }
  value
}
