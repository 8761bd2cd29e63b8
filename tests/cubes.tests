// Tables of 3 by 3 by 3 cells, with no holes and one wild cell.

import ../oddities { polish }
import ./helpers/tables { Truth, filled, grid, names }

test "a mistyped price in a cube is the only outlier, and needs no other scale" {
  prices = Truth { effects: [[70, 230, 250], [10, 30, 120], [160, 180, 290]] }
  typed = each(66.0, 460.0)  // In place of 660.
  fit = polish(filled(grid([3, 3, 3]), place => {
    if place == [2, 2, 2] { typed } else { F64(prices.sum(place)) }
  }))

  expect fit.outliers().map(cell => cell.labels) == [names([2, 2, 2])]
  expect fit.outliers()[0].leftover.is_near(typed - 660.0, 1e-9)
  expect fit.advice() is none
}
