// Tukey's slope is about 0 if effects add and 1 if they multiply.

import random
import ../../oddities { polish }
import ../helpers/draws { any_truth }
import ../helpers/examples
import ../helpers/layouts { handover }
import ../helpers/tables { as_floats, filled, of_products, of_sums, staircase }

test "effects that multiply have a slope of 1, and call for logarithms" {
  fit = polish(of_products([examples.rows, examples.columns]))
  expect fit.diagnostic_slope() is some(slope) and (slope - 1.0).abs() < 1e-9
  advice = fit.advice() else panic("there's no advice")
  expect advice.scale == :logarithm
  expect advice.error_before == 60.0 and advice.error_after < 1e-9
}

test "effects that add have a slope of 0, and call for nothing" {
  fit = polish(of_sums([examples.rows, examples.columns]))
  expect fit.diagnostic_slope() == 0.0
  expect fit.advice() is none
}

// The slope is an approximation, which is close when the effects are small.
test "effects that multiply have a slope of about 1" (seed: u64) {
  var rng = random.new(seed)
  truth = any_truth(edit rng, 2, 1_000_000, 1_010_000)
  fit = polish(filled(handover(edit rng, 2), place => F64(truth.product(place))))
  expect fit.diagnostic_slope() is some(slope) and 0.75 < slope < 1.25
}

test "a chain of cells that any effects would fit has no slope" {
  table = filled(staircase(9, 2), place => 100 + 7 * examples.product_of(place))
  expect polish(table).diagnostic_slope() is none
  expect polish(as_floats(table)).diagnostic_slope() is none
}
