// A ledger that records costs as negative.

import ../oddities { Fit, OffScale, Scale, polish, rescale, rescale_lossy }
import ./helpers/examples
import ./helpers/tables { as_losses, names, of_products, of_rows, of_sums }

const logarithm = Scale.logarithm_for_negatives

// Each hole's value in the original units, to two places.
fn holes_of(fit: Fit<F64>) -> List<F64?> {
  fit.holes().map(hole => {
    :fitted(scaled) = hole.estimate else return none
    logarithm.undo(scaled).map(value => value.round_to(2))
  })
}

test "losses that multiply call for logarithms, which fill the hole" {
  table = examples.losses()
  expect polish(table).advice() is some(advice)
    and advice.scale == logarithm
    and advice.error_after < 1e-9

  logs = polish(rescale(table, logarithm))
  expect logs.outliers().is_empty() and holes_of(logs) == [-1600.0]
  expect logs.effects("0").min_by(effect => effect.amount)?.label == "3"
}

test "a gain among the losses doesn't change the advice, and has no place on the scale" {
  table = examples.losses_with_a_gain()
  expect polish(table).advice()?.scale == logarithm
  expect rescale(table, logarithm) fails OffScale {
    labels: ["0", "0"],
    scale: :logarithm_for_negatives,
  }

  logs = polish(rescale_lossy(table, logarithm))
  expect logs.outliers().is_empty() and holes_of(logs) == [-10.0, -1600.0]
}

test "rounded losses call for logarithms, on which none is odd" {
  table = as_losses(of_rows(examples.counts()))
  expect polish(table).advice()?.scale == logarithm
  expect polish(rescale(table, logarithm)).outliers().is_empty()
}

test "losses that add up get no advice" {
  expect polish(of_sums([examples.costs, examples.months.map(month => -month)])).advice() is none
}

test "the lowest whole number, which has no opposite, doesn't change the advice" {
  last = each(some(-1600), none)
  table =
    of_products([examples.costs, examples.months], [([2, 4], Int.min_value()), ([3, 4], last)])
  expect polish(table).advice()?.scale == logarithm
  logs = polish(rescale(table, logarithm))
  expect logs.outliers().map(cell => cell.labels) == [names([2, 4])]
}
