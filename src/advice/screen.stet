// The rules that can keep a scale from being advised, however much it gains.

import ./baseline { Baseline }
import ./trial { Trial }

// A scale that's advised for the odd cells or the scatter may raise the typical error this many
// times, as luck can.
const most_loss = 1.5

// It takes this many spare cells for the sound ones to outvote a wild one.
const least_spare_cells = 3

// What a scale may be advised for.
pub type Standing =
  | ruled_out
  | for_typical_error  // Only if it cuts that.
  | for_any_reason

pub type Screen {
  sums: read Baseline,
  beyond_rounding: List<Size>,  // The cells whose leftovers rounding a sum couldn't explain.
  are_exact_products: Bool,     // Whether the logarithm fits every cell exactly, or all but one.
}

// `logs` is the trial on the logarithm, if there was one.
pub fn Screen.new(sums: Baseline, logs: Frozen<Trial>?) -> Screen {
  var beyond_rounding = List<Size>()
  for cell, error in sums.errors {
    if not sums.rounding.could_leave_in_a_sum(error) { beyond_rounding.push(cell) }
  }

  are_exact_products = logs is some(trial) and trial.inexact_cells <= 1
  Screen { sums, beyond_rounding, are_exact_products }
}

pub fn Screen.standing(self, trial: Trial) -> Standing {
  if @are_exact_products { return @standing_on_exact_products(trial) }
  if @may_only_suit_rounding(trial) { return :ruled_out }
  if @spares_the_rest(trial) { :for_any_reason } else { :for_typical_error }
}

// A scale may suit a sum's rounding by luck. So if the table adds up but for that, the scale has to
// be exact, and if one cell is further off, the scale has to explain that cell.
fn Screen.may_only_suit_rounding(self, trial: Trial) -> Bool {
  not trial.is_exact() and match @beyond_rounding {
    [] => true
    [cell] => not @sums.rounding.could_leave_in_a_sum(trial.errors[cell])
    else => false
  }
}

// Whether the scale leaves the typical error no worse than luck could.
fn Screen.spares_the_rest(self, trial: Trial) -> Bool {
  @sums.typical_error_in(trial) <= most_loss * @sums.typical_error + @sums.rounding.margin()
}

// One mistake mustn't put exact products on the wrong scale, or keep them off the logarithm.
fn Screen.standing_on_exact_products(self, trial: Trial) -> Standing {
  // If factors repeat, the mistake can let another scale fit most cells too, so that has to fit
  // them all. The logarithm is no luck, so it needn't explain the mistake, unless the whole table
  // could be a rounded sum.
  is_logarithm = trial.scale.is_logarithm()
  may_compete = trial.is_exact() or is_logarithm and not @beyond_rounding.is_empty()
  if not may_compete { return :ruled_out }

  // The last digits of large products can be far more than a typical value's noise, so they're let
  // off `spares_the_rest`. With one or two cells to spare, though, the typical error takes in the
  // mistake's, and may be infinite. The step above needs no such count, since it only says which
  // scales are judged, and lets none off a check on its typical error.
  is_let_off = is_logarithm and @sums.spare_cells() >= least_spare_cells
  if is_let_off or @spares_the_rest(trial) { :for_any_reason } else { :for_typical_error }
}
