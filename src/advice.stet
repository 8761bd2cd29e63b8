// Chooses a scale on which a table fits better than it does by adding.
//
// The slope proposes scales, and polishing on each decides. The slope alone would often mislead:
// it's noise when the effects are small, and only approximate when they're large. The rules are in
// advice/, and README.md lists them with their names there.

import ./advice/baseline { Baseline }
import ./advice/contest { Contests }
import ./advice/logarithm
import ./advice/losses
import ./advice/screen { Screen }
import ./advice/trial { Trials }
import ./exact
import ./fit { Fit }
import ./scale { Scale }
import ./value { Value }

pub data Advice {
  scale: Scale,
  // The typical distance from a cell to its fitted value, in the table's own units: as it is now,
  // and when the table is polished on that scale. If the scale only helps with the outliers, it's
  // the typical one among that many of the worst cells. A logarithm that's advised for evening out
  // the scatter, or for clearing the outliers, may raise the typical error by up to half.
  error_before: F64,
  error_after: F64,
}

pub fn advise<N: Value>(fit: Fit<N>) -> Advice? {
  if not losses.is_mostly_negative(fit.table.values) {
    return advise_for_sign(fit, for_negatives: false)
  }

  gains = losses.flipped_fit(fit) else return advise_for_sign(fit, for_negatives: true)
  advice = try advise_for_sign(gains, for_negatives: false)
  Advice { ..advice, scale: advice.scale.mirrored() }
}

fn advise_for_sign<N: Value>(fit: Fit<N>, for_negatives: Bool) -> Advice? {
  best = try best_scale(fit, for_negatives)

  // Other scales are swept in floats, so they'd seem to cure a stall of the whole-number sweeps.
  if exact.nearly_adds_up(fit.parts.leftovers, fit.table.layout) { none } else { best }
}

// The scale that wins a contest, or else the logarithm if there's a case for it.
fn best_scale<N: Value>(fit: Fit<N>, for_negatives: Bool) -> Advice? {
  sums = try Baseline.new(fit)
  var contests = Contests.new(sums)
  if contests.are_over() { return none }

  trials = Trials.new(fit, sums.rounding.typical_value, for_negatives)
  screen = Screen.new(sums, trials.logs)
  favored = if trials.logs is some(logs) { logarithm.case_for(logs, sums, screen) } else { none }
  for scale in trials.scales {
    trial = trials.on(scale) else continue
    if favored is some(case) and case.holds_off(trial) { continue }
    contests.enter(trial, screen.standing(trial))
    if contests.are_over() { break }
  }

  contests.winner() else favored?.advice()
}
