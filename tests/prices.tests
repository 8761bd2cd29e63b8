// Floats that were rounded. A price is an item's plus an extra's, with tax, rounded to the cent.

import ../oddities { polish }
import ./helpers/answers { is_ordinary }
import ./helpers/tables { filled, grid, names, of_rows }

fn prices() -> List<List<F64>> {
  [
    [5.36, 5.71, 6.25, 6.78, 7.26],
    [6.19, 6.55, 7.08, 7.62, 8.09],
    [8.03, 8.39, 8.93, 9.46, 9.94],
    [9.64, 10.00, 10.53, 11.07, 11.54],
    [11.84, 12.20, 12.73, 13.27, 13.74],
  ]
}

test "a price that's a cent off isn't odd" { expect is_ordinary(polish(of_rows(prices()))) }

test "a mistyped price is the only outlier" {
  (column, typed, leftover) = each((3, 7.26, -0.35), (1, 6.58, 0.03))
  var rows = prices()
  rows[1][column] = typed
  found = polish(of_rows(rows)).outliers()
  expect found.map(cell => cell.labels) == [names([1, column])]
  expect found[0].leftover.is_near(leftover, 1e-9)
}

test "a price that's a cent off isn't odd in a list with holes" {
  rows = prices()
  places = grid([5, 5]).filter(place => place != [0, 4] and place != [4, 0])
  fit = polish(filled(places, place => rows[place[0]][place[1]]))
  expect fit.estimator().estimate(["0", "4"]) is :fitted(price) and price.is_near(7.255, 1e-9)
  expect fit.estimator().estimate(["4", "0"]) is :fitted(price) and price.is_near(11.84, 1e-9)
  expect fit.outliers().is_empty()
}

test "one price with more decimals sets the place for them all" {
  var rows = prices()
  rows[0][0] = 5.361
  expect not polish(of_rows(rows)).outliers().is_empty()
}

test "among floats that are all whole, a cell has to be 2 off to be odd" {
  (last, count) = each((24.0, 0), (25.0, 1))
  fit = polish(of_rows<F64>([[1.0, 2.0, 3.0], [11.0, 12.0, 13.0], [21.0, 22.0, last]]))
  expect fit.outliers().size == count
}

test "thirds aren't rounded, so a thousandth stands out among them" {
  fit = polish(filled(grid([4, 4]), place => {
    F64(10 * (place[0] + 1) + place[1] + 1) / 3.0 + if place == [1, 1] { 0.001 } else { 0.0 }
  }))

  expect fit.outliers().map(cell => cell.labels) == [names([1, 1])]
}
