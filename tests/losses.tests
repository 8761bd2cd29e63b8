// A ledger that records costs as negative.

import ../oddities { Fit, OffScale, Scale, Table, polish, rescale, rescale_lossy }
import ./helpers/examples
import ./helpers/tables { filled, grid, names, of_rows }

const costs: List<Int> = [-10, -20, -50, -200]
const factors: List<Int> = [1, 2, 3, 5, 8]

// The last cell is a hole.
fn ledger(first: Int) -> Table<Int> {
  filled(grid([4, 5]).filter(place => place != [3, 4]), place => {
    if place == [0, 0] { first } else { costs[place[0]] * factors[place[1]] }
  })
}

const logarithm = Scale.logarithm_for_negatives

// Each hole's value in the original units, to two places.
fn holes_of(fit: Fit<F64>) -> List<F64?> {
  fit.holes().map(hole => {
    :fitted(scaled) = hole.estimate else return none
    logarithm.undo(scaled).map(value => value.round_to(2))
  })
}

test "losses that multiply call for logarithms, which fill the hole" {
  table = ledger(-10)
  expect polish(table).advice() is some(advice)
    and advice.scale == logarithm
    and advice.error_after < 1e-9

  logs = polish(rescale(table, logarithm))
  expect logs.outliers().is_empty() and holes_of(logs) == [-1600.0]
  expect logs.effects("0").min_by(effect => effect.amount)?.label == "3"
}

test "a gain among the losses doesn't change the advice, and has no place on the scale" {
  table = ledger(10)
  expect polish(table).advice()?.scale == logarithm
  expect rescale(table, logarithm) fails OffScale {
    labels: ["0", "0"],
    scale: :logarithm_for_negatives,
  }

  logs = polish(rescale_lossy(table, logarithm))
  expect logs.outliers().is_empty() and holes_of(logs) == [-10.0, -1600.0]
}

test "rounded losses call for logarithms, on which none is odd" {
  table = of_rows(examples.counts().map(row => row.map(count => -count)))
  expect polish(table).advice()?.scale == logarithm
  expect polish(rescale(table, logarithm)).outliers().is_empty()
}

test "losses that add up get no advice" {
  expect polish(filled(grid([4, 5]), place => costs[place[0]] - factors[place[1]])).advice() is none
}

test "the lowest whole number, which has no opposite, doesn't change the advice" {
  has_hole = each(false, true)
  table = filled(grid([4, 5]).filter(place => not has_hole or place != [3, 4]), place => {
    if place == [2, 4] { Int.min_value() } else { costs[place[0]] * factors[place[1]] }
  })

  expect polish(table).advice()?.scale == logarithm
  logs = polish(rescale(table, logarithm))
  expect logs.outliers().map(cell => cell.labels) == [names([2, 4])]
}
