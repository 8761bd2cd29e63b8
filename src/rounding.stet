// How much of a leftover or an error rounding can explain.
//
// There are two kinds. *Noise* comes from a polish's own arithmetic, and is in `Fit.noise`. The
// user's figures were also rounded to some last place, whose *unit* decimals.stet works out. Only
// this module puts the two together.

import ./decimals { last_digits }
import ./fit { Fit }
import ./value { Value, typical_value }

// Rounding a sum can leave a cell two units off, so it takes this many to rule that out.
const units_beyond_rounding = 2.5

// What a fit's spread counts as at least, so that no cell is odd for either kind of rounding.
pub fn least_spread<N: Value>(fit: Fit<N>) -> F64 {
  max(fit.noise, decimals.half_unit(fit.table.values))
}

// What the advice allows for, when it compares a fit's errors with those on another scale.
pub type Rounding {
  pub readonly typical_value: F64,
  pub readonly half_unit: F64,  // It's 0 if the figures have no unit.
  // The noise of either polish. Other scales are tried in floats, which round large whole numbers.
  pub readonly trial_noise: F64,
  unit: F64?,
}

pub fn Rounding.new<N: Value>(fit: Fit<N>) -> Rounding {
  typical = typical_value(fit.table.values)
  Rounding {
    typical_value: typical,
    half_unit: decimals.half_unit(fit.table.values),
    trial_noise: max(fit.noise, F64.rounding_noise(typical)),
    unit: decimals.unit(fit.table.values),
  }
}

// An error of this size may be due to rounding alone, of either kind.
pub fn Rounding.margin(self) -> F64 { max(@trial_noise, @half_unit) }

// Whether an error is under two and a half units, and so could come from rounding a sum. None could
// if the figures have no unit.
pub fn Rounding.could_leave_in_a_sum(self, error: F64) -> Bool {
  // One that's exactly at the limit mustn't be pulled under it by its last digits.
  error < units_beyond_rounding * (@unit else 0.0) - last_digits * @typical_value
}

// The same with the unit taken as twice the margin. So this one also allows for noise, which is all
// that there is if the figures have no unit.
pub fn Rounding.could_leave_with_noise(self, error: F64) -> Bool {
  error < units_beyond_rounding * 2.0 * @margin()
}
