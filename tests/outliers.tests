import random
import ../oddities { polish }
import ./helpers/draws { any_sign }
import ./helpers/tables { names, of_cells, of_rows }

test "outliers come largest first, whichever way they point" {
  fit = polish(of_rows<Int>([
    [10, 21, 30, 39, 50],
    [21, 30, 140, 50, 61],
    [29, 40, 51, 60, 70],
    [-460, 49, 60, 71, 80],
    [50, 61, 69, 80, 89],
  ]))

  expect fit.outliers().map(cell => cell.value) == [-460, 140]
  expect fit.outliers(cutoff: 200.0).map(cell => cell.value) == [-460]
}

test "the spread leaves out one leftover for each free effect" {
  // The leftovers are 0 eight times, 2 four times, and 3, 5 and 5. Seven effects are free.
  fit = polish(of_rows<Int>([[14, 15, 14], [7, 4, 7], [8, 2, 10], [15, 9, 10], [0, 2, 0]]))
  expect fit.spread() == 2.0 * 1.4826
  expect fit.outliers().is_empty()
}

test "cells that any values would fit have no spread and no outliers" {
  fit = polish(of_cells<Int>([([0, 0], 1), ([0, 1], 900), ([1, 0], 3), ([2, 2], 4)]))
  expect fit.spread() is none
  expect fit.outliers().is_empty()
}

test "a separate block doesn't hide a wild cell" {
  var table = of_rows<Int>([[1, 2, 3], [11, 12, 13], [21, 22, 99]])
  for label in 3..20 { table.add(names([label, label]), 1000 * label) }
  expect polish(table).outliers().map(cell => cell.value) == [99]
}

test "a huge outlier doesn't hide a small one" {
  fit = polish(of_rows<F64>([
    [1e300, 2.0, 3.0, 4.0, 5.0],
    [2.0, 3.0, 4.0, 5.0, 6.0],
    [3.0, 4.0, 5.002, 6.0, 7.0],
    [4.0, 5.0, 6.0, 7.0, 8.0],
    [5.0, 6.0, 7.0, 8.0, 9.0],
  ]))

  expect fit.outliers().map(cell => cell.value) == [1e300, 5.002]
}

test "one wild cell in a table that otherwise adds up is the only outlier" (seed: u64) {
  var rng = random.new(seed)
  rows = List.filled_by(rng.between(3, 8), _ => rng.between(-1000, 1000))
  columns = List.filled_by(rng.between(3, 8), _ => rng.between(-1000, 1000))
  var values = rows.map(row => columns.map(column => row + column))
  (row, column) = (rng.below(rows.size), rng.below(columns.size))
  error = rng.between(10, 1_000_000_000) * any_sign(edit rng)
  values[row][column] += error

  expect polish(of_rows(values)).outliers().map(cell => (cell.labels, cell.leftover))
    == [(names([row, column]), error)]
  found = polish(of_rows(values.map(line => line.map(value => F64(value))))).outliers()
  expect found.map(cell => cell.labels) == [names([row, column])]
  expect (found[0].leftover - F64(error)).abs() < 1e-6
}

test "normal scatter gives its standard deviation, and few outliers" {
  side = each(5, 6, 20)
  var rng = random.new(1), spreads = 0.0, flagged = 0
  tables = 8000 / (side * side)
  for _ in 0..tables {
    fit = polish(
      of_rows(
        List.filled_by(
          side,
          row => List.filled_by(side, column => F64(9 * row + 4 * column) + rng.normal()),
        )
      )
    )
    spreads += fit.spread() else panic("a full table has cells to spare")
    flagged += fit.outliers().size
  }

  expect 0.9 < spreads / F64(tables) < 1.2
  expect flagged < 80
}

test "a row of huge cells doesn't hide a small outlier in a table with a hole" {
  fit = polish(of_rows<F64>([
    List.filled(5, 1e300),
    [2.0, 3.0, 4.0, 5.0, 6.0],
    [3.0, 4.0, 5.2, 6.0, 7.0],
    [4.0, 5.0, 6.0, 7.0, 8.0],
    [5.0, 6.0, 7.0, 8.0, 9.0],
    [6.0, 7.0, 8.0, 9.0],
  ]))

  expect fit.outliers().map(cell => cell.value) == [5.2]
}

test "by default, an outlier is more than 3.5 spreads off" {
  // The spread is 2.97, so these are 3.4 and 3.7 spreads.
  leftover = each(10, 11)
  fit = polish(of_rows<Int>([
    [14, 15, 14],
    [7, 4, 7],
    [8, 2, 10],
    [10 + leftover, 9, 10],
    [0, 2, 0],
  ]))
  expect fit.spread() == 2.0 * 1.4826 and fit.cell(["3", "0"])?.leftover == leftover
  expect fit.outliers().size == if leftover == 11 { 1 } else { 0 }
}

test "a cell that's exactly at the cutoff isn't odd" {
  fit = polish(of_rows<Int>([[1, 2, 3], [11, 12, 13], [21, 22, 25]]))
  expect fit.outliers(cutoff: 4.0).is_empty() and fit.outliers(cutoff: 3.99).size == 1
}
