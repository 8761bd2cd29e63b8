// Whole-number tables with no holes. A rent is a building's amount, plus a floor's, plus a view's.

import ../oddities { polish }
import ./helpers/answers { is_ordinary, largest_leftover }
import ./helpers/tables { Truth, grid, names, of_rows, of_sums }

test "rents that add up have nothing left over, and need no other scale" {
  fit = polish(of_sums([[1000, 1010, 1020], [0, 5], [0, 15]]))
  expect fit.cells().map(cell => cell.leftover) == List.filled(12, 0)
  expect is_ordinary(fit)
}

test "a table in which every median is a half has nothing left over" {
  expect largest_leftover(polish(of_rows<Int>([[-1, 0], [0, 1]]))) == 0.0
}

// A rent is a building's amount, plus a floor's, plus a view's.
const rents: List<List<Int>> = [[1000, 1020, 1040], [0, 5, 10, 15], [0, 15]]

test "a mistyped rent is the only outlier, and needs no other scale" {
  fit = polish(of_sums(rents, [([1, 2, 0], 10_300)]))
  expect fit.advice() is none
  expect fit.outliers().map(cell => (cell.labels, cell.leftover)) == [(names([1, 2, 0]), 9270)]
}

test "two mistyped rents are the only outliers, and need no other scale" {
  fit = polish(of_sums(rents, [([1, 2, 0], 10_300), ([0, 0, 0], 100)]))
  expect fit.outliers().map(cell => cell.value) == [10_300, 100]
  expect fit.advice() is none
}

test "a cell that's as large as a whole number can be is found like any other" {
  amounts = Truth { effects: [[0, 20, 40], [0, 5, 10, 15], [0, 15]] }
  wild = grid([3, 4, 2])[each(0..24)]
  fit = polish(of_sums(amounts.effects, [(wild, Int.max_value())]))
  expect fit.outliers().map(cell => cell.leftover) == [Int.max_value() - amounts.sum(wild)]
  expect fit.advice() is none
}
