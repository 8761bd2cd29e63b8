// How the spread is worked out, and which cells are beyond the cutoff.

import random
import ../../oddities { polish }
import ../helpers/draws { FewAxes, longest_side }
import ../helpers/layouts { any_layout, with_derived_axes }
import ../helpers/rank { exact_rank }
import ../helpers/tables { filled, of_cells, of_rows }

test "outliers come largest first, whichever way they point" {
  fit = polish(of_rows<Int>([
    [10, 21, 30, 39, 50],
    [21, 30, 140, 50, 61],
    [29, 40, 51, 60, 70],
    [-460, 49, 60, 71, 80],
    [50, 61, 69, 80, 89],
  ]))

  expect fit.outliers().map(cell => cell.value) == [-460, 140]
  expect fit.outliers(cutoff: 200.0).map(cell => cell.value) == [-460]
}

test "the spread leaves out one leftover for each free effect" {
  // The leftovers are 0 eight times, 2 four times, and 3, 5 and 5. Seven effects are free.
  fit = polish(of_rows<Int>([[14, 15, 14], [7, 4, 7], [8, 2, 10], [15, 9, 10], [0, 2, 0]]))
  expect fit.spread() == 2.0 * 1.4826
  expect fit.outliers().is_empty()
}

test "cells that any values would fit have no spread and no outliers" {
  fit = polish(of_cells<Int>([([0, 0], 1), ([0, 1], 900), ([1, 0], 3), ([2, 2], 4)]))
  expect fit.spread() is none
  expect fit.outliers().is_empty()
}

test "normal scatter gives its standard deviation, and few outliers" {
  side = each(5, 6, 20)
  var rng = random.new(1), spreads = 0.0, flagged = 0
  tables = 8000 / (side * side)
  for _ in 0..tables {
    fit = polish(
      of_rows(
        List.filled_by(
          side,
          row => List.filled_by(side, column => F64(9 * row + 4 * column) + rng.normal()),
        )
      )
    )
    spreads += fit.spread() else panic("a full table has cells to spare")
    flagged += fit.outliers().size
  }

  expect 0.9 < spreads / F64(tables) < 1.2
  expect flagged < 80
}

test "by default, an outlier is more than 3.5 spreads off" {
  // The spread is 2.97, so these are 3.4 and 3.7 spreads.
  leftover = each(10, 11)
  fit = polish(of_rows<Int>([
    [14, 15, 14],
    [7, 4, 7],
    [8, 2, 10],
    [10 + leftover, 9, 10],
    [0, 2, 0],
  ]))
  expect fit.spread() == 2.0 * 1.4826 and fit.cell(["3", "0"])?.leftover == leftover
  expect fit.outliers().size == if leftover == 11 { 1 } else { 0 }
}

test "a cell that's exactly at the cutoff isn't odd" {
  fit = polish(of_rows<Int>([[1, 2, 3], [11, 12, 13], [21, 22, 25]]))
  expect fit.outliers(cutoff: 4.0).is_empty() and fit.outliers(cutoff: 3.99).size == 1
}

test "the spread sets aside just as many leftovers as the effects could absorb" (
  seed: u64,
  axis_count: FewAxes,
) {
  var rng = random.new(seed)
  var places = any_layout(edit rng, axis_count)
  if rng.chance(0.5) { places = with_derived_axes(edit rng, places) }
  fit = polish(filled(places, _ => rng.between(0, 1_000_000)))

  numbered =
    places.map(place => List.filled_by(place.size, axis => Size(axis * longest_side + place[axis])))
  absorbed = exact_rank(numbered, places[0].size * longest_side)
  spare = fit.cells().map(cell => F64(cell.leftover.abs())).sorted()[absorbed..]
  if spare.is_empty() {
    expect fit.spread() is none
  } else {
    expect fit.spread() == 1.4826 * ((spare[(spare.size - 1) / 2] + spare[spare.size / 2]) / 2.0)
  }
}
