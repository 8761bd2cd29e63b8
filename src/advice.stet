// Studies the pattern of the leftovers, to see whether the effects would add up on another scale.

import ./advice/losses
import ./evenness
import ./exact
import ./fit { Fit }
import ./outliers { least_odd_cells, typical_size }
import ./rounding { Rounding }
import ./scale { Scale }
import ./slope
import ./trial { Trial, fraction_to_displace, trial_on }
import ./value { Value, sizes, trimmed_mean }

// A slope that's smaller than this is nearer to the power 1 than to the square root.
const least_slope = 0.25

// A scale that suits the odd cells may raise the typical error this many times, as luck can.
const most_loss = 1.5

pub data Advice {
  scale: Scale,
  // The typical distance from a cell to its fitted value, in the table's own units: as it is now,
  // and when the table is polished on that scale. If the scale only helps with the outliers, it's
  // the typical one among that many of the worst cells. A logarithm that's advised for evening out
  // the scatter, or for clearing the outliers, may raise the typical error by up to half.
  error_before: F64,
  error_after: F64,
}

pub fn advise<N: Value>(fit: Fit<N>) -> Advice? {
  if not losses.is_mostly_negative(fit.table.values) {
    return best_scale(fit, for_negatives: false)
  }

  gains = losses.flipped_fit(fit) else return best_scale(fit, for_negatives: true)
  advice = try best_scale(gains, for_negatives: false)
  Advice { ..advice, scale: advice.scale.mirrored() }
}

// The slope proposes scales, and polishing on each decides. The slope alone would often mislead:
// it's noise when the effects are small, and only approximate when they're large.
fn best_scale<N: Value>(fit: Fit<N>, for_negatives: Bool) -> Advice? {
  rounding = Rounding.new(fit)
  typical = rounding.typical_value
  var judge = try Judge.new(fit, rounding)
  if judge.is_done() { return none }

  // Other scales are measured against the logarithm, unless the first is exact.
  logarithm: Scale = if for_negatives { :logarithm_for_negatives } else { :logarithm }
  scales = candidates(slope.of(fit) else 0.0, fit.table.layout.has_holes(), for_negatives)
  first = trial_on(scales[0], fit, typical)
  logs = if scales[0] == logarithm {
    first
  } else if first?.inexact_cells == 0 {
    none
  } else {
    trial_on(logarithm, fit, typical)
  }

  // If factors repeat, one wild cell can let another scale fit most cells of exact products too.
  are_products = logs?.shows_products() else false

  // The logarithm needn't win a contest if it evens out the scatter, or explains the outliers.
  favored = if logs is some(trial) and judge.would_accept(trial) {
    evenness.case_for(trial, fit, rounding)
  } else {
    none
  }

  for scale in scales {
    if judge.is_done() { break }
    if scale == logarithm {
      judge.enter(logs else continue)
    } else {
      trial = (if scale == scales[0] { first } else { trial_on(scale, fit, typical) }) else continue
      if are_products and trial.inexact_cells > 0 { continue }
      if favored?.yields_to(trial) else true { judge.enter(trial) }
    }
  }

  // Other scales are swept in floats, so they'd seem to cure a stall of the whole-number sweeps.
  best = judge.best() else judge.on_most.advice((try favored).logs)
  if exact.nearly_adds_up(fit.parts.leftovers, fit.table.layout) { none } else { best }
}

// Picks the best of the trials. If most labels are alike, most cells fit on any scale, and only the
// odd ones show which is right. So those have a contest of their own.
type Judge {
  rounding: Rounding,
  cells_beyond: List<Size>,  // Those whose leftovers are too large to come from rounding a sum.
  on_most: Contest,
  on_worst: Contest?,
}

// Returns none if there are no cells to spare.
fn Judge.new<N: Value>(fit: Fit<N>, rounding: Rounding) -> Judge? {
  errors = sizes(fit.parts.leftovers)
  on_most = try Contest.new(errors, fit.free_effects(), rounding)
  odd_cells = fit.far_cells().size
  on_worst = if odd_cells < least_odd_cells {
    none
  } else {
    Contest.new(errors, errors.size - odd_cells, rounding)
  }

  var cells_beyond = List<Size>()
  for cell, error in errors {
    if not rounding.could_leave_in_a_sum(error) { cells_beyond.push(cell) }
  }

  Judge { rounding, cells_beyond, on_most, on_worst }
}

// Whether no other scale could win.
fn Judge.is_done(self) -> Bool {
  needs_worst = @on_most.best is none and (@on_worst?.to_beat else 0.0) > 0.0
  @on_most.to_beat <= 0.0 and not needs_worst
}

fn Judge.enter(edit self, trial: Trial) {
  if not @allows(trial) { return }
  @on_most.enter(trial)
  if @spares_the_rest(trial) and edit @on_worst is some(contest) { contest.enter(trial) }
}

fn Judge.spares_the_rest(self, trial: Trial) -> Bool {
  // The last digits of large products can be far more than a typical value's noise. It takes three
  // spare cells for those to outvote a wild one.
  if trial.shows_products() and trial.errors.size - @on_most.ignored >= 3 { return true }
  @on_most.error(trial) <= most_loss * @on_most.error_before + @rounding.margin()
}

fn Judge.would_accept(self, trial: Trial) -> Bool { @allows(trial) and @spares_the_rest(trial) }

fn Judge.best(self) -> Advice? { @on_most.best else @on_worst?.best }

// A scale may suit a sum's rounding by luck. So if the table adds up but for that, the scale has to
// be exact, and if one cell is further off, the scale has to explain that cell. Products that
// are exact but for that one are no luck.
fn Judge.allows(self, trial: Trial) -> Bool {
  trial.inexact_cells == 0 or match @cells_beyond {
    [] => false
    [cell] => @rounding.could_leave_in_a_sum(trial.errors[cell]) or trial.shows_products()
    else => true
  }
}

// Finds the scale that most clearly cuts the median of a table's largest errors.
type Contest {
  ignored: Size,  // How many of the smallest errors are left out.
  rounding: Rounding,
  error_before: F64,
  mean_before: F64,
  to_beat: F64,
  best: Advice? = none,
}

// Returns none if that would leave out all of them.
fn Contest.new(errors: [F64], ignored: Size, rounding: Rounding) -> Contest? {
  error_before = try typical_size(errors, ignored)

  // An error that noise could explain isn't there to be gained.
  to_beat = gain_beyond_luck(errors.size - ignored) * (error_before - rounding.trial_noise)
  Contest { ignored, rounding, error_before, mean_before: trimmed_mean(errors), to_beat }
}

fn Contest.error(self, trial: Trial) -> F64 {
  typical_size(trial.errors, @ignored) else panic("each scale has an error for every cell")
}

fn Contest.advice(self, trial: Trial) -> Advice {
  Advice { scale: trial.scale, error_before: @error_before, error_after: @error(trial) }
}

fn Contest.enter(edit self, trial: Trial) {
  advice = @advice(trial)
  if advice.error_after < @to_beat and not @only_blurs(trial, advice.error_after) {
    @best = advice
    @to_beat = fraction_to_displace * (advice.error_after - @rounding.trial_noise)
  }
}

// The median of rounded errors moves in whole steps, so any scale that blurs them may trim it. A
// real gain shows in their mean too. Whole numbers never win by so little, as their noise is as
// large.
fn Contest.only_blurs(self, trial: Trial, error_after: F64) -> Bool {
  @error_before - error_after <= @rounding.half_unit and trimmed_mean(trial.errors) > @mean_before
}

// The scales on the side that the slope points to, nearest first. The logarithm is always tried,
// since a wild cell among the largest effects can flatten the slope of a table that multiplies.
fn candidates(tilt: F64, has_holes: Bool, for_negatives: Bool) -> List<Scale> {
  scales = Scale.all
    .filter(scale => scale.is_for_negatives == for_negatives)
    .filter(
      scale => scale.power == Scale.logarithm.power
        or if scale.power < 1.0 { tilt >= least_slope } else { tilt <= -least_slope }
    )

  // Holes make the slope too rough to put another scale ahead of the logarithm.
  favored = if has_holes { Scale.logarithm.power } else { 1.0 - tilt }
  scales.sorted_by(scale => (scale.power - favored).abs())
}

// The fraction that a scale has to cut the error to. With few cells to spare, some scale often fits
// better by luck. The constants come from simulating tables that add up, from 3 by 3 to 20 by 20.
fn gain_beyond_luck(spare_cells: Int) -> F64 { 0.8 * (-5.0 / F64(spare_cells)).exp() }
