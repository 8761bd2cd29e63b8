// Finds the scale that most clearly cuts a table's typical error, or else that of its worst cells.

import ../advice { Advice }
import ../outliers { least_odd_cells, typical_size }
import ../rounding { Rounding }
import ../value { trimmed_mean }
import ./baseline { Baseline }
import ./screen { Standing }
import ./trial { Trial, fraction_to_displace }

// If most labels are alike, most cells fit on any scale, and only the odd ones show which is right.
// So those have a contest of their own.
pub type Contests { on_typical_error: Contest, on_worst_cells: Contest? }

pub fn Contests.new(sums: Baseline) -> Contests {
  Contests {
    on_typical_error: Contest.new(sums, sums.free_effects, sums.typical_error),
    on_worst_cells: Contest.on_worst_cells(sums),
  }
}

// Whether no further scale could win.
pub fn Contests.are_over(self) -> Bool {
  needs_worst = @on_typical_error.best is none and (@on_worst_cells?.to_beat else 0.0) > 0.0
  @on_typical_error.to_beat <= 0.0 and not needs_worst
}

pub fn Contests.enter(edit self, trial: Trial, standing: Standing) {
  if standing is :ruled_out { return }
  @on_typical_error.enter(trial)
  if standing is :for_any_reason and edit @on_worst_cells is some(contest) { contest.enter(trial) }
}

pub fn Contests.winner(self) -> Advice? { @on_typical_error.best else @on_worst_cells?.best }

// It goes by the median of a table's largest errors.
type Contest {
  ignored: Size,  // How many of the smallest errors are left out.
  rounding: Rounding,
  error_before: F64,
  mean_before: F64,
  to_beat: F64,
  best: Advice? = none,
}

fn Contest.new(sums: Baseline, ignored: Size, error_before: F64) -> Contest {
  // An error that noise could explain isn't there to be gained.
  to_gain = error_before - sums.rounding.trial_noise
  Contest {
    ignored,
    rounding: sums.rounding,
    error_before,
    mean_before: trimmed_mean(sums.errors),
    to_beat: gain_beyond_luck(sums.errors.size - ignored) * to_gain,
  }
}

// Returns none if too few cells are odd to show a pattern.
fn Contest.on_worst_cells(sums: Baseline) -> Contest? {
  if sums.far_cells.size < least_odd_cells { return none }
  ignored = sums.errors.size - sums.far_cells.size
  Contest.new(sums, ignored, try typical_size(sums.errors, ignored))
}

// The fraction that a scale has to cut the error to. With few cells to spare, some scale often fits
// better by luck. The constants come from simulating tables that add up, from 3 by 3 to 20 by 20.
fn gain_beyond_luck(spare_cells: Int) -> F64 { 0.8 * (-5.0 / F64(spare_cells)).exp() }

fn Contest.enter(edit self, trial: Trial) {
  error_after =
    typical_size(trial.errors, @ignored) else panic("each scale has an error for every cell")
  if error_after < @to_beat and not @only_blurs(trial, error_after) {
    @best = Advice { scale: trial.scale, error_before: @error_before, error_after }
    @to_beat = fraction_to_displace * (error_after - @rounding.trial_noise)
  }
}

// The median of rounded floats' errors moves in whole steps, so any scale that blurs them may trim
// it. A real gain shows in their mean too. Whole numbers never win by as little as half a unit,
// since that's their noise.
fn Contest.only_blurs(self, trial: Trial, error_after: F64) -> Bool {
  @error_before - error_after <= @rounding.half_unit and trimmed_mean(trial.errors) > @mean_before
}
