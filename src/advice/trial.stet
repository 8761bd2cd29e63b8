// Picks the scales that are worth trying, and polishes a table on each to see how well it fits
// there.

import ../decimals { last_digits }
import ../fit { Fit }
import ../scale { Scale, rescale_lossy }
import ../slope
import ../stalls { is_stalled_cube }
import ../value { Value }

// A slope that's smaller than this is nearer to the power 1 than to the square root.
const least_slope = 0.25

// A scale only displaces one that's favored if it cuts the error to this fraction.
pub const fraction_to_displace = 0.7

pub data Trial {
  scale: Scale,
  errors: List<F64>,        // For each cell, in the table's own units.
  fitted_sizes: List<F64>,  // The size of each cell's fitted value, unless its error is infinite.
  far_cells: List<Size>,    // Those that are odd on the scale, if no rounding is forgiven.
  inexact_cells: Int,       // How many it misses by more than a float's own rounding.
}

pub fn Trial.is_exact(self) -> Bool { @inexact_cells == 0 }

// Each trial takes a polish, so none is run twice, and most wait until they're asked for.
pub type Trials<N: Value> {
  original: read Fit<N>,
  typical: F64,
  pub readonly scales: List<Scale>,  // With the likeliest first.
  first: Frozen<Trial>?,
  // The other scales are measured against the logarithm. It isn't tried if the first one is exact.
  pub readonly logs: Frozen<Trial>?,
}

pub fn Trials.new(original: Fit<N>, typical: F64, for_negatives: Bool) -> Trials<N> {
  tilt = slope.of(original) else 0.0
  scales = candidates(tilt, original.table.layout.has_holes(), for_negatives)
  first = trial_on(scales[0], original, typical)
  logs = if scales[0].is_logarithm() {
    first
  } else if first?.is_exact() else false {
    none
  } else {
    trial_on(if for_negatives { :logarithm_for_negatives } else { :logarithm }, original, typical)
  }

  Trials { original, typical, scales, first, logs }
}

// Returns none if the scale can't hold the table, or is a logarithm that wasn't tried.
pub fn Trials.on(self, scale: Scale) -> Frozen<Trial>? {
  if scale.is_logarithm() { return @logs }
  if scale == @scales[0] { @first } else { trial_on(scale, @original, @typical) }
}

// The scales on the side that the slope points to, nearest first. The logarithm is always tried,
// since a wild cell among the largest effects can flatten the slope of a table that multiplies.
fn candidates(tilt: F64, has_holes: Bool, for_negatives: Bool) -> List<Scale> {
  scales = Scale.all
    .filter(scale => scale.is_for_negatives == for_negatives)
    .filter(
      scale => scale.is_logarithm()
        or if scale.power < 1.0 { tilt >= least_slope } else { tilt <= -least_slope }
    )

  // Holes make the slope too rough to put another scale ahead of the logarithm.
  favored = if has_holes { Scale.logarithm.power } else { 1.0 - tilt }
  scales.sorted_by(scale => (scale.power - favored).abs())
}

// Returns none if the scale can't hold the table.
fn trial_on<N: Value>(scale: Scale, original: Fit<N>, typical: F64) -> Frozen<Trial>? {
  // It's polished in the same way as the original, even if cells that are off the scale leave
  // holes.
  scaled = rescale_lossy(original.table, scale)
  should_refit = original.table.layout.has_holes() or is_stalled_cube(scaled.values, scaled.layout)
  trial = fit.polish_with(scaled, original.options, should_refit) catch _ { return none }

  // A cell that's off the scale counts as missed, so a stray zero is forgiven, and many aren't.
  values = original.table.values.map(value => value.to_float())
  kept = scale.cells_on_it(values)
  var errors = List.filled(values.size, F64.infinity()), exact_cells = 0
  var fitted_sizes = List.filled(values.size, 0.0)
  for at, cell in kept {
    (value, leftover) = (values[cell], trial.parts.leftovers[at])
    if scale.undo(trial.table.values[at] - leftover) is some(fitted) {
      errors[cell] = (value - fitted).abs()
      fitted_sizes[cell] = fitted.abs()
    }

    // A zero is at the end of its scale, where the last digits have no way back, or grow on it.
    is_exact = errors[cell] <= last_digits * max(value.abs(), typical)
      or value == 0.0 and leftover.abs() <= trial.noise
    if is_exact { exact_cells += 1 }
  }

  far_cells = trial.far_cells().map(at => kept[at])
  inexact_cells = values.size - exact_cells
  Frozen.of(Trial { scale, errors, fitted_sizes, far_cells, inexact_cells })
}
