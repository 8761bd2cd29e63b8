// A table with more cells below zero than above is advised as it would be with every sign flipped.

import ../fit { Fit, needs_refit }
import ../value { Value, sizes }

pub fn is_mostly_negative<N: Value>(values: [N]) -> Bool {
  values.count(value => value.is_below(N.zero())) > values.count(value => N.zero().is_below(value))
}

// The fit of the same table with every sign flipped, or none if the original has to serve instead.
pub fn flipped_fit<N: Value>(original: Fit<N>) -> Fit<N>? {
  // Sweeps treat both signs alike, but the refit rounds them differently. Another one can take
  // long, so it's left out if there's no pattern to explain.
  if not needs_refit(original.table) or plainly_adds_up(original) { return none }

  // Flipping may overflow, as the lowest whole number has no opposite.
  fit.polish(original.table.negated(), original.options) catch _ { return none }
}

// Whether every cell fits, but for one at most, which the other spare cells outnumber. Two that are
// off may share one error, and the refit's rounding then decides how well the rest fit.
fn plainly_adds_up<N: Value>(fit: Fit<N>) -> Bool {
  cells_off = sizes(fit.parts.leftovers).count(size => size > fit.noise)
  cells_off <= 1 and (fit.spread() else 0.0) <= fit.noise
}
