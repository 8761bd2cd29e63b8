// The cells that a report calls odd, and their order.

import ../../oddities { Scale, Scaling, polish, report, rescale_lossy }
import ../../src/value { Value }
import ../helpers/answers { cell_at, odd_places }
import ../helpers/examples
import ../helpers/tables { names, of_rows, with_holes }

test "a wild cell is the only outlier" {
  found = report(examples.sales())
  expect found.outliers() == [cell_at(found, 1, 2)]
  expect odd_places(report(examples.sales(), scaling: :unscaled)) == [[1, 2], [3, 5]]
  expect odd_places(report(examples.sums())) == [[1, 2]]
}

test "cells that are off the scale come first, and aren't lost as they are by hand" {
  table = examples.sales_with_bad_tills()
  expect odd_places(report(table)) == [[3, 1], [2, 3], [1, 2]]
  by_hand = polish(rescale_lossy(table, :logarithm)).outliers()
  expect by_hand.map(cell => cell.labels) == [names([1, 2])]
  expect odd_places(report(examples.losses_with_a_gain())) == [[0, 0]]
}

test "a cell that's off the scale is ordinary within its range" {
  expect odd_places(report(examples.counts_with_a_zero())).is_empty()
  expect odd_places(report(examples.counts_with_a_zero(), cutoff: 1.0)) == [[0, 0]]
}

test "a cell that's off the scale isn't odd if it has no range" {
  table = each(examples.blocks_and_zeros(), with_holes<Int>([[2, 6], [10, each(none, 0)]]))
  expect odd_places(report(table, scaling: :named(:logarithm))).is_empty()
}

test "a cell with no way back can still be odd" {
  table = of_rows<Int>([[0, 1, 4], [4, 16, 25], [9, 25, 36]])
  found = report(table, cutoff: 1.5, scaling: :named(:square_root))
  expect odd_places(found) == [[0, 0]] and found.outliers()[0].range is none
}

test "differences are compared exactly, with ties in the order added" {
  huge = -(10.pow(18))
  table = of_rows<Int>([
    [0, 10, 10, 10, 10],
    [10, huge, 10, 10, 10],
    [10, 10, 0, 10, 10],
    [10, 10, 10, huge - 1, 10],
    [10, 10, 10, 10, Int.min_value() + 10],
  ])

  expect odd_places(report(table, scaling: :named(:logarithm)))
    == [[4, 4], [3, 3], [1, 1], [0, 0], [2, 2]]
}

test "floats that have no unit forgive nothing that's off the scale" {
  (step, odd_cells) = each((1.0, 0), (1.0 / 3.0, 1))
  var rows = [1.0, 2.0, 4.0].map(size => [1.0, 2.0, 3.0].map(times => step * size * times))
  rows[0][0] = 0.0
  expect report(of_rows(rows), scaling: :named(:logarithm)).outliers().size == odd_cells
}

test "a cell at the very end of its range is odd just when it's outside" {
  scaling: Scaling = each(:unscaled, :named(each(Scale.all[..5])))
  table = of_rows<F64>([
    [3.1, 4.7, 9.2, 5.5],
    [6.3, 8.9, 19.1, 11.3],
    [9.4, 14.2, 27.3, 17.9],
    [1.7, 2.3, 4.4, 2.9],
  ])
  at = each(0..16)

  // Halving the gap finds the two neighboring cutoffs between which this cell stops being odd.
  var low = 1e-9, high = 1e9
  for _ in 0..100 {
    cutoff = low.halfway_to(high)
    found = report(table, cutoff: cutoff, scaling: scaling)
    cell = found.cells()[at]
    if cell.expected is :no_way_back { return }  // A few have none, on the furthest scales.
    is_odd = found.outliers().has(cell)
    expect cell.range is some(range) and range.has(cell.value) != is_odd
    if is_odd { low = cutoff } else { high = cutoff }
  }
}
