// The scale that a report uses, and what it expects of each cell.

import ../../oddities { EmptyTable, Options, Overflow, Report, Scale, polish, report }
import ../helpers/answers { cell_at }
import ../helpers/examples
import ../helpers/tables { filled, grid, names, of_cells, of_rows, sign_of }

fn expects(found: Report<Int>, row: Int, column: Int, figure: Int, difference: Int) -> Bool {
  cell = cell_at(found, row, column)
  cell.expected == :value(figure) and cell.difference == difference
}

fn off_scale(found: Report<Int>) -> List<List<Text>> {
  found.cells().filter(cell => cell.is_off_scale).map(cell => cell.labels)
}

test "the advice is followed, unless I name a scale or ask for none" {
  found = report(examples.sales())
  expect found.scale == :logarithm and found.stop is :settled
  expect expects(found, 1, 2, 150, 1370)
  expect report(examples.sales(), scaling: :named(:square)).scale == :square
  expect report(examples.sales(), scaling: :unscaled).scale is none
}

test "a table with no advice is fitted as it is" {
  found = report(examples.sums())
  expect found.scale is none and expects(found, 1, 2, 27, 243)
}

test "the options apply on the scale too" {
  options = Options { max_sweeps: 1 }
  found = report(examples.sales(), options, scaling: each(:advised, :named(:logarithm), :unscaled))
  expect found.stop is :sweep_limit
}

test "cells that are off the scale are kept, and get an expected value" {
  found = report(examples.sales_with_bad_tills())
  expect found.scale == :logarithm and found.cells().size == 29
  expect off_scale(found) == [names([2, 3]), names([3, 1])]
  expect expects(found, 3, 1, 890, -1774)
  expect expects(found, 2, 3, 395, -395)
  expect expects(found, 1, 2, 150, 1370)
}

test "a small count of 0 is off the logarithm" {
  found = report(examples.counts_with_a_zero())
  expect found.scale == :logarithm and off_scale(found) == [names([0, 0])]
  expect expects(found, 0, 0, 1, -1)
}

test "a gain is off the scale of losses" {
  found = report(examples.losses_with_a_gain())
  expect found.scale == :logarithm_for_negatives and off_scale(found) == [names([0, 0])]
  expect expects(found, 0, 0, -10, 20)
}

test "cells that are off the scale connect nothing" {
  cells = report(examples.blocks_and_zeros(), scaling: :named(:logarithm)).cells()
  expect cells.map(cell => cell.value) == [10, 20, 0, 30, 60, 5, 10, 20, 40, 0, 0, 0]
  for cell in cells {
    is_zero = cell.value == 0
    expect cell.is_off_scale == is_zero and (cell.expected is :disconnected) == is_zero
    expect cell.difference == if is_zero { none } else { 0 }
  }
}

test "a cell that's off the scale can be undetermined" {
  table = of_cells<Int>([([0, 0, 0], 2), ([0, 1, 1], 3), ([0, 0, 1], 0), ([1, 0, 0], 5)])
  expect report(table, scaling: :named(:logarithm)).cells()[2].expected is :undetermined
}

test "a table with no cell on the scale fails as an empty one does" {
  expect report(of_rows<Int>([[0, 0], [0, 0]]), scaling: :named(:logarithm)) fails EmptyTable {}
  expect report(of_rows<Int>([])) fails EmptyTable {}
}

test "one cell is found by its labels" {
  found = report(examples.sales_with_bad_tills())
  expect found.cells().all(cell => found.cell(cell.labels) == cell)
  expect found.cell(names([3, 4])) is none
  expect found.cell(names([5, 0])) fails :unknown_label("0", "5")
}

test "a cell may have no way back" {
  table = of_rows<Int>([[0, 1, 4], [4, 16, 25], [9, 25, 36]])
  cell = cell_at(report(table, scaling: :named(:square_root)), 0, 0)
  expect cell.expected is :no_way_back and cell.difference is none and not cell.is_off_scale
}

test "a zero that fits comes back, whatever its last digits" {
  (step, scale) = (each(0.1, 0.3, 0.7, 1.1), each(Scale.square_root, :square_root_for_negatives))
  table =
    filled(grid([4, 4]), place => sign_of(scale) * (step * F64(place[0] + 2 * place[1])).powi(2))
  cell = cell_at(report(table, scaling: :named(scale)), 0, 0)
  expect cell.expected is :value(figure) and figure.abs() < 1e-20
}

test "a half is rounded away from zero, whatever its last digits" {
  (odd, scale) = (2 * each(0..40) + 1, each(Scale.logarithm, :logarithm_for_negatives))
  sign = if scale.is_for_negatives { -1 } else { 1 }
  found = report(of_rows<Int>([[2 * sign, odd * sign], [sign, 0]]), scaling: :named(scale))
  expect cell_at(found, 1, 1).expected == :value(sign * (odd + 1) / 2)
}

test "large whole numbers come back as they were" {
  found = report(examples.far_apart(), scaling: :named(:logarithm))
  expect found.cells().map(cell => cell.difference) == [0, 0, 0]
}

test "whole numbers with no scale keep every digit" {
  base = Int.max_value() - 100
  table = of_rows([0, 10, 20].map(row => [1, 2, 4].map(column => base + row + column)))
  expect report(table).cells().all(cell => cell.expected == :value(cell.value))
}

test "a wild float doesn't swallow its own expected value" {
  table = of_rows<F64>([[1.0, 2.0, 3.0], [11.0, 1e300, 13.0], [21.0, 22.0, 23.0]])
  expect cell_at(report(table, scaling: :unscaled), 1, 1).expected == :value(12.0)
}

test "a cell's expected value or difference may overflow" {
  whole = of_rows<Int>(each([[1, 10.pow(10)], [10.pow(10), 0]], [[1, 2], [3, Int.min_value()]]))
  expect report(whole, scaling: :named(:logarithm)) fails Overflow {}
  floats = of_rows<F64>([[1.0, 1e200], [1e200, 0.0]])
  expect report(floats, scaling: :named(:logarithm)) fails Overflow {}
}

test "a whole number is expected even if its effects overflow partway through their sum" {
  huge = 5 * 10.pow(18)
  effects = [[0, 0, 0, 0, huge], [0, 0, 0, 0, huge], [0, 0, 0, 0, -huge]]
  table = of_cells(grid([5, 5, 5]).filter_map(place => {
    sum = i128(effects[0][place[0]]) + effects[1][place[1]] + effects[2][place[2]]
    (place, try Int.of(sum))
  }))

  expect polish(table).estimator().estimate(names([4, 4, 4])) fails Overflow {}
  expect report(table).cell(names([4, 4, 4]))?.expected == :value(huge)
}
