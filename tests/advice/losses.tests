// A table that's mostly below zero is advised as it would be with every sign flipped.

import random
import ../../oddities { Advice, Fit, OffScale, Scale, polish, rescale, rescale_lossy }
import ../../src/value { Value }
import ../helpers/draws { FewAxes, any_truth, one_of }
import ../helpers/examples
import ../helpers/layouts { any_layout }
import ../helpers/tables {
  as_floats, as_losses, grid, names, of_cells, of_products, of_rows, of_sums,
}

test "negative products call for the logarithm for negatives" {
  losses = as_losses(of_products([examples.rows, examples.columns]))
  expect polish(losses).advice()?.scale == :logarithm_for_negatives
}

const logarithm = Scale.logarithm_for_negatives

// Each hole's value in the original units, to two places.
fn holes_of(fit: Fit<F64>) -> List<F64?> {
  fit.holes().map(hole => {
    :fitted(scaled) = hole.estimate else return none
    logarithm.undo(scaled).map(value => value.round_to(2))
  })
}

test "losses that multiply call for logarithms, which fill the hole" {
  table = examples.losses()
  expect polish(table).advice() is some(advice)
    and advice.scale == logarithm
    and advice.error_after < 1e-9

  logs = polish(rescale(table, logarithm))
  expect logs.outliers().is_empty() and holes_of(logs) == [-1600.0]
  expect logs.effects("0").min_by(effect => effect.amount)?.label == "3"
}

test "a gain among the losses doesn't change the advice, and has no place on the scale" {
  table = examples.losses_with_a_gain()
  expect polish(table).advice()?.scale == logarithm
  expect rescale(table, logarithm) fails OffScale {
    labels: ["0", "0"],
    scale: :logarithm_for_negatives,
  }

  logs = polish(rescale_lossy(table, logarithm))
  expect logs.outliers().is_empty() and holes_of(logs) == [-10.0, -1600.0]
}

test "rounded losses call for logarithms, on which none is odd" {
  table = as_losses(of_rows(examples.counts()))
  expect polish(table).advice()?.scale == logarithm
  expect polish(rescale(table, logarithm)).outliers().is_empty()
}

test "losses that add up get no advice" {
  expect polish(of_sums([examples.costs, examples.months.map(month => -month)])).advice() is none
}

test "the lowest whole number, which has no opposite, doesn't change the advice" {
  last = each(some(-1600), none)
  table =
    of_products([examples.costs, examples.months], [([2, 4], Int.min_value()), ([3, 4], last)])
  expect polish(table).advice()?.scale == logarithm
  logs = polish(rescale(table, logarithm))
  expect logs.outliers().map(cell => cell.labels) == [names([2, 4])]
}

// Whether one piece of advice is just like another, but for negative figures.
fn mirrors(on_losses: Advice?, on_gains: Advice?) -> Bool {
  gains = on_gains else return on_losses is none
  losses = on_losses else return false
  gains.scale.apply(3.0) is some(scaled)
    and losses.scale.apply(-3.0) == -scaled
    and losses.scale.apply(3.0) is none
    and losses == Advice { ..gains, scale: losses.scale }
}

test "a table that's mostly below zero is advised as it would be with every sign flipped" (
  seed: u64,
  axis_count: FewAxes,
) {
  var rng = random.new(seed)
  places = if rng.chance(0.5) {
    any_layout(edit rng, axis_count)
  } else {
    grid(List.filled_by(axis_count, axis => rng.between(3, if axis < 2 { 6 } else { 3 })))
  }

  // Sums or products, raised to a power, with scatter and some cells of the wrong sign or none.
  truth = any_truth(edit rng, axis_count, rng.between(0, 1), rng.between(1, 30))
  (multiplies, scatter, strays) = (rng.chance(0.5), rng.between(0, 3), rng.float().powi(4))
  power = one_of(edit rng, [-1.0, 0.5, 1.0, 2.0])
  cells = places.map(place => {
    figure = F64(if multiplies { truth.product(place) } else { truth.sum(place) })
    sound = Int.nearest(if power < 0.0 { 1e4 / (figure + 1.0) } else { 10.0 * figure.pow(power) })
    sign = if rng.chance(strays) { rng.between(-1, 0) } else { 1 }
    (place, sign * (sound + rng.between(0, scatter)))
  })

  (table, flipped) = (of_cells(cells), of_cells(cells.map(((place, value)) => (place, -value))))
  balance = cells.sum(cell => cell.1.sign())
  if balance == 0 { return }
  (gains, losses) = if balance > 0 { (table, flipped) } else { (flipped, table) }
  expect mirrors(polish(losses).advice(), polish(gains).advice())
  expect mirrors(polish(as_floats(losses)).advice(), polish(as_floats(gains)).advice())
}
