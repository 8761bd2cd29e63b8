// Whole-number tables with no holes. A rent is a building's amount, plus a floor's, plus a view's.

import ../oddities { polish }
import ./helpers/answers { is_ordinary, largest_leftover }
import ./helpers/draws { Truth }
import ./helpers/tables { Place, filled, grid, names, of_rows }

test "rents that add up have nothing left over, and need no other scale" {
  rents = Truth { effects: [[1000, 1010, 1020], [0, 5], [0, 15]] }
  fit = polish(filled(grid([3, 2, 2]), place => rents.sum(place)))
  expect fit.cells().map(cell => cell.leftover) == List.filled(12, 0)
  expect is_ordinary(fit)
}

test "a table in which every median is a half has nothing left over" {
  expect largest_leftover(polish(of_rows<Int>([[-1, 0], [0, 1]]))) == 0.0
}

test "a mistyped rent is the only outlier, and needs no other scale" {
  rents = Truth { effects: [[1000, 1020, 1040], [0, 5, 10, 15], [0, 15]] }
  fit = polish(filled(grid([3, 4, 2]), place => if place == [1, 2, 0] {
    10_300
  } else {
    rents.sum(place)
  }))

  expect fit.advice() is none
  expect fit.outliers().map(cell => (cell.labels, cell.leftover)) == [(names([1, 2, 0]), 9270)]
}

test "two mistyped rents are the only outliers, and need no other scale" {
  rents = Truth { effects: [[1000, 1020, 1040], [0, 5, 10, 15], [0, 15]] }
  typed = Map<Place, Int>.of_pairs([([1, 2, 0], 10_300), ([0, 0, 0], 100)])
  fit = polish(filled(grid([3, 4, 2]), place => typed.get(place) else rents.sum(place)))
  expect fit.outliers().map(cell => cell.value) == [10_300, 100]
  expect fit.advice() is none
}

test "a rent that's off by one is no outlier, and needs no other scale" {
  rents = Truth { effects: [[1000, 1010, 1020], [0, 5], [0, 15]] }
  places = grid([3, 2, 2])
  (off, error) = (places[each(0..12)], each(-1, 1))
  expect is_ordinary(
    polish(filled(places, place => rents.sum(place) + if place == off { error } else { 0 }))
  )
}

test "a cell that's as large as a whole number can be is found like any other" {
  amounts = Truth { effects: [[0, 20, 40], [0, 5, 10, 15], [0, 15]] }
  places = grid([3, 4, 2])
  wild = places[each(0..24)]
  fit = polish(filled(places, place => if place == wild {
    Int.max_value()
  } else {
    amounts.sum(place)
  }))

  expect fit.outliers().map(cell => cell.leftover) == [Int.max_value() - amounts.sum(wild)]
  expect fit.advice() is none
}

test "small products on three axes call for logarithms" {
  factors = Truth { effects: [[2, 3, 5], [1, 2, 4], [1, 3]] }
  fit = polish(filled(grid([3, 3, 2]), place => factors.product(place)))
  expect fit.advice()?.scale == :logarithm
}
