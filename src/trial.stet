// Polishes a table on another scale, to see how well it fits there.

import ./decimals { last_digits }
import ./fit { Fit }
import ./scale { Scale, rescale_lossy }
import ./stalls { is_stalled_cube }
import ./value { Value }

// A scale only displaces one that's favored if it cuts the error to this fraction.
pub const fraction_to_displace = 0.7

pub data Trial {
  scale: Scale,
  errors: List<F64>,        // For each cell, in the table's own units.
  fitted_sizes: List<F64>,  // The size of each cell's fitted value, unless its error is infinite.
  far_cells: List<Size>,    // Those that are odd on the scale, if no rounding is forgiven.
  inexact_cells: Int,       // How many it misses by more than a float's own rounding.
}

// Whether it shows that the cells are exact products, but for one at most.
pub fn Trial.shows_products(self) -> Bool {
  @scale.power == Scale.logarithm.power and @inexact_cells <= 1
}

// Returns none if the scale can't hold the table.
pub fn trial_on<N: Value>(scale: Scale, original: Fit<N>, typical: F64) -> Frozen<Trial>? {
  // It's polished in the same way as the original, even if cells that are off the scale leave
  // holes.
  scaled = rescale_lossy(original.table, scale)
  should_refit = original.table.layout.has_holes() or is_stalled_cube(scaled.values, scaled.layout)
  trial = fit.polish_with(scaled, original.options, should_refit) catch _ { return none }

  // A cell that's off the scale counts as missed, so a stray zero is forgiven, and many aren't.
  values = original.table.values.map(value => value.to_float())
  kept = List
    .filled_by(values.size, cell => Size(cell))
    .filter(cell => scale.apply(values[cell]) is not none)
  var errors = List.filled(values.size, F64.infinity()), exact_cells = 0
  var fitted_sizes = List.filled(values.size, 0.0)
  for at, cell in kept {
    (value, leftover) = (values[cell], trial.parts.leftovers[at])
    if scale.undo(trial.table.values[at] - leftover) is some(fitted) {
      errors[cell] = (value - fitted).abs()
      fitted_sizes[cell] = fitted.abs()
    }

    // A zero is at the end of its scale, where the last digits have no way back, or grow on it.
    is_exact = errors[cell] <= last_digits * max(value.abs(), typical)
      or value == 0.0 and leftover.abs() <= trial.noise
    if is_exact { exact_cells += 1 }
  }

  far_cells = trial.far_cells().map(at => kept[at])
  inexact_cells = values.size - exact_cells
  Frozen.of(Trial { scale, errors, fitted_sizes, far_cells, inexact_cells })
}
