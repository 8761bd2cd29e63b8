// A ledger that records costs as negative. Labels count from 0.

import ../oddities { Fit, OffScale, Scale, Table, polish, rescale, rescale_lossy }
import ./counts { counts }
import ./known { filled, grid }
import ./samples { names, of_rows }

const costs: List<Int> = [-10, -20, -50, -200]
const factors: List<Int> = [1, 2, 3, 5, 8]

// The last cell is a hole.
fn ledger(first: Int) -> Table<Int> {
  filled(grid([4, 5]).filter(place => place != [3, 4]), place => {
    if place == [0, 0] { first } else { costs[place[0]] * factors[place[1]] }
  })
}

// The scale that's advised, which has to be the logarithm for negative figures.
fn advised(table: Table<Int>) -> Scale {
  scale = polish(table).advice()?.scale else panic("there's no advice")
  expect scale.power == 0.0 and scale.apply(-4.0) == -(4.0.ln())
  scale
}

// Each hole's value in the original units, to two places.
fn holes_of(fit: Fit<F64>, scale: Scale) -> List<F64?> {
  fit.holes().map(hole => {
    :fitted(scaled) = hole.estimate else return none
    scale.undo(scaled).map(value => value.round_to(2))
  })
}

test "losses that multiply call for logarithms, which fill the hole" {
  table = ledger(-10)
  scale = advised(table)
  expect polish(table).advice() is some(advice) and advice.error_after < 1e-9

  logs = polish(rescale(table, scale))
  expect logs.outliers().is_empty() and holes_of(logs, scale) == [-1600.0]
  expect logs.effects("0").min_by(effect => effect.amount)?.label == "3"
}

test "a gain among the losses doesn't change the advice, and has no place on the scale" {
  table = ledger(10)
  scale = advised(table)
  expect rescale(table, scale) fails OffScale { labels: ["0", "0"], .. }

  logs = polish(rescale_lossy(table, scale))
  expect logs.outliers().is_empty() and holes_of(logs, scale) == [-10.0, -1600.0]
}

test "rounded losses call for logarithms, on which none is odd" {
  table = of_rows(counts().map(row => row.map(count => -count)))
  expect polish(rescale(table, advised(table))).outliers().is_empty()
}

test "losses that add up get no advice" {
  expect polish(filled(grid([4, 5]), place => costs[place[0]] - factors[place[1]])).advice() is none
}

test "the lowest whole number, which has no opposite, doesn't change the advice" {
  has_hole = each(false, true)
  table = filled(grid([4, 5]).filter(place => not has_hole or place != [3, 4]), place => {
    if place == [2, 4] { Int.min_value() } else { costs[place[0]] * factors[place[1]] }
  })

  logs = polish(rescale(table, advised(table)))
  expect logs.outliers().map(cell => cell.labels) == [names([2, 4])]
}
