// Works out the decimal place that a table's figures were rounded to.

import ./value { Value, typical_value }

const most_places = 6

// A float that was worked out, as 0.1 + 0.2 is, can miss its decimal by this fraction of the
// numbers that went into it.
pub const last_digits = 1e-13

// One unit in the last place that any of the values needs, or none if they need too many places.
pub fn unit<N: Value>(values: [N]) -> F64? {
  if N.is_whole() { return 1.0 }
  typical = typical_value(values)
  var places = 0
  for value in values {
    while not is_written_in(places, value.to_float(), typical) {
      if places == most_places { return none }
      places += 1
    }
  }

  1.0 / 10.0.powi(places)
}

// Half of that unit, or 0 if there's none.
pub fn half_unit<N: Value>(values: [N]) -> F64 {
  if N.is_whole() { return 0.5 }  // They have no last digits to allow for.
  half_of(unit(values) else return 0.0, typical_value(values))
}

// Half a unit, among values of about this size. A leftover that's exactly at the cutoff mustn't be
// pushed past it by its last digits.
pub fn half_of(last_place: F64, size: F64) -> F64 { last_place / 2.0 + last_digits * size }

// Only the fraction is rounded, since a huge value would overflow.
fn is_written_in(places: Int, value: F64, typical: F64) -> Bool {
  fraction = value - value.trunc()
  fraction.is_near(fraction.round_to(places), last_digits * max(value.abs(), typical))
}
