// Whole-number tables with no holes. A rent is a building's amount, plus a floor's, plus a view's.

import ../oddities { polish }
import ./known { Truth, filled, grid, largest_leftover }
import ./samples { is_ordinary, names, of_rows }

test "rents that add up have nothing left over, and need no other scale" {
  rents = Truth { effects: [[1000, 1010, 1020], [0, 5], [0, 15]] }
  fit = polish(filled(grid([3, 2, 2]), place => rents.sum(place)))
  expect fit.cells().map(cell => cell.leftover) == List.filled(12, 0)
  expect is_ordinary(fit)
}

test "a table in which every median is a half has nothing left over" {
  expect largest_leftover(polish(of_rows<Int>([[-1, 0], [0, 1]]))) == 0.0
}

test "a mistyped rent is the only outlier, and needs no other scale" {
  rents = Truth { effects: [[1000, 1020, 1040], [0, 5, 10, 15], [0, 15]] }
  fit = polish(filled(grid([3, 4, 2]), place => if place == [1, 2, 0] {
    10_300
  } else {
    rents.sum(place)
  }))

  expect fit.advice() is none
  expect fit.outliers().map(cell => (cell.labels, cell.leftover)) == [(names([1, 2, 0]), 9270)]
}

test "small products on three axes call for logarithms" {
  factors = Truth { effects: [[2, 3, 5], [1, 2, 4], [1, 3]] }
  fit = polish(filled(grid([3, 3, 2]), place => factors.product(place)))
  expect fit.advice()?.scale == :logarithm
}
