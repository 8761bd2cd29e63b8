// Tukey's diagnostic, which suggests a power from the pattern of a fit's leftovers.

import ./fit { Fit }
import ./least_squares { sum_at }
import ./sweeps
import ./value { Value }

// The slope of Tukey's diagnostic plot. If effects multiply, a cell's leftover is about the product
// of each pair of its effects, divided by the overall value. This is the slope of the line through
// the origin that has the least absolute error, so a few wild cells don't tilt it.
pub fn of<N: Value>(fit: Fit<N>) -> F64? {
  overall = fit.overall().to_float()
  var points = List<Weighted>()
  for cell, expected in try leftovers_if_multiplied(fit) {
    ratio = fit.parts.leftovers[cell].to_float() / overall / expected
    if ratio.is_finite() and expected.is_finite() {
      points.push(Weighted { value: ratio, weight: expected.abs() })
    }
  }

  weighted_median(points)
}

// Everything is a fraction of the overall value, so that large products don't overflow.
fn leftovers_if_multiplied<N: Value>(fit: Fit<N>) -> List<F64>? {
  layout = fit.table.layout
  effects = fit.parts.effects.map(effect => effect.to_float() / fit.overall().to_float())
  if not layout.has_holes() {
    return layout.cells.map(labels => pair_products(labels, effects))
  }

  // With holes, the effects take up part of the products. Polishing shows how much is left, and
  // a few digits of that are enough.
  values =
    layout.cells.map(labels => 1.0 + sum_at(labels, effects) + pair_products(labels, effects))
  if not values.all(value => value.is_finite()) { return none }
  trial = sweeps.run_with_refit(values, layout, fit.groups, fit.options, :rough) catch _ {
    return none
  }

  trial.parts.leftovers.map(leftover => if leftover.abs() <= trial.noise { 0.0 } else { leftover })
}

// The sum of the products of each pair of these labels' effects.
fn pair_products(labels: [Size], effects: [F64]) -> F64 {
  var earlier = 0.0, products = 0.0
  for label in labels {
    products += earlier * effects[label]
    earlier += effects[label]
  }

  products
}

data Weighted { value: F64, weight: F64 }

fn weighted_median(points: [Weighted]) -> F64? {
  in_order = points.sorted_by(point => point.value)
  var total = 0.0, so_far = 0.0
  for point in in_order { total += point.weight }
  for point in in_order {
    so_far += point.weight
    if so_far >= total / 2.0 { return point.value }
  }

  none
}
