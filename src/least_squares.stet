// Weighted least squares for the effects of all labels at once.

import math { dot }
import ./layout { Layout }
import ./value { total_size }

// The search ends when the labels' unbalanced pulls add up to less than this.
const balanced = 1e-6

// Without rounding, the search would take at most one step for each label.
const steps_per_label = 4

// Returns an amount for each label, such that the cells' sums of amounts are as near as they can be
// to `pulls[cell] / weights[cell]`. Weights are positive, and the largest pull should be about 1.
//
// This is the method of conjugate gradients, with each label scaled by its total weight. A step is
// one pass over the cells, and carries a change one link further along a chain of them.
pub fn solve(layout: Layout, weights: [F64], pulls: [F64]) -> List<F64> {
  label_weights = label_totals(layout, cell => weights[cell])
  var unbalanced = label_totals(layout, cell => pulls[cell])
  var amounts = List.filled(layout.label_count(), 0.0), direction = copy amounts
  var last_error = F64.infinity()
  for _ in 0..steps_per_label * layout.label_count() {
    if total_size(unbalanced) < balanced { break }
    downhill = List.filled_by(amounts.size, label => unbalanced[label] / label_weights[label])
    error = dot(unbalanced, downhill)
    for label, edit part in direction { part = downhill[label] + error / last_error * part }
    last_error = error

    response = label_totals(layout, cell => weights[cell] * sum_at(layout.cells[cell], direction))
    curvature = dot(direction, response)
    if curvature <= 0.0 { break }
    for label, edit amount in amounts {
      amount += error / curvature * direction[label]
      unbalanced[label] -= error / curvature * response[label]
    }
  }

  amounts
}

pub fn sum_at(labels: [Size], amounts: [F64]) -> F64 {
  var sum = 0.0
  for label in labels { sum += amounts[label] }
  sum
}

fn label_totals(layout: Layout, of_cell: fn(Size) -> F64) -> List<F64> {
  var totals = List.filled(layout.label_count(), 0.0)
  for cell, labels in layout.cells {
    number = of_cell(cell)
    for label in labels { totals[label] += number }
  }

  totals
}
