// How well a table fits by adding, which is what each scale is measured against.

import ../fit { Fit }
import ../outliers { typical_size }
import ../rounding { Rounding }
import ../value { Value, sizes }
import ./trial { Trial }

pub data Baseline {
  errors: List<F64>,  // For each cell.
  free_effects: Size,
  typical_error: F64,
  far_cells: List<Size>,  // Those that are odd on the table's present scale.
  rounding: Rounding,
}

// Returns none if there are no cells to spare.
pub fn Baseline.new<N: Value>(fit: Fit<N>) -> Baseline? {
  errors = sizes(fit.parts.leftovers)
  typical_error = try typical_size(errors, fit.free_effects())
  Baseline {
    errors,
    free_effects: fit.free_effects(),
    typical_error,
    far_cells: fit.far_cells(),
    rounding: Rounding.new(fit),
  }
}

pub fn Baseline.spare_cells(self) -> Int { @errors.size - @free_effects }

pub fn Baseline.typical_error_in(self, trial: Trial) -> F64 {
  typical_size(trial.errors, @free_effects) else panic("each scale has an error for every cell")
}
