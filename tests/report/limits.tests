// Reports with a floor, a ceiling or both.

import ../../oddities {
  LimitError, Overflow, Range, Report, ReportCell, ReportLabel, Table, report, rescale,
}
import ../../src/value { Value }
import ../helpers/answers { cell_at, forecast_at, odd_places }
import ../helpers/examples
import ../helpers/tables {
  Place, as_floats, filled, grid, names, of_cells, of_products, of_rows, with_holes,
}

fn shares_to_100() -> Report<F64> {
  report(examples.shares(), scaling: :named(:logarithm), ceiling: 100.0)
}

// Whether the table's only hole has these figures, both in the list and when it's asked for.
fn has_hole<N: Value>(found: Report<N>, figure: N, low: N, high: N) -> Bool {
  [hole] = found.holes().list() else return false
  hole.expected == :value(figure)
    and hole.range == Range { low, high }
    and found.forecaster().forecast(hole.labels) == hole
}

fn has_figures(cell: ReportCell<Int>, figure: Int, difference: Int, low: Int, high: Int) -> Bool {
  cell.expected == :value(figure)
    and cell.difference == difference
    and cell.range == Range { low, high }
}

test "the floor may equal the ceiling, but can't be above it" {
  expect report(examples.small_sums(), floor: 10, ceiling: 5) fails :floor_above_ceiling
  expect report(examples.small_sums(), floor: 5, ceiling: 5).overall() == 5

  // These two are the same as floats.
  top = Int.max_value()
  expect report(examples.small_sums(), floor: top, ceiling: top - 1) fails :floor_above_ceiling
}

test "a limit has to be finite" {
  limit = each(0.0 / 0.0, F64.infinity(), -F64.infinity())
  expect report(examples.shares(), floor: limit) fails :floor_not_finite
  expect report(examples.shares(), ceiling: limit) fails :ceiling_not_finite
}

test "the error says what's wrong with the limits, even if the table is empty" {
  expect report(of_rows<Int>([]), floor: 1, ceiling: 0) fails :floor_above_ceiling
  expect LimitError.all.map(error => "{error}") == [
    "the floor isn't a finite number",
    "the ceiling isn't a finite number",
    "the floor is above the ceiling",
  ]
}

test "the overall value is moved only if it's beyond a limit" {
  (floor, ceiling, overall) = each((0, 100, 90), (95, 100, 95), (0, 80, 80))
  found = report(examples.pass_rates(), scaling: :unscaled, floor: floor, ceiling: ceiling)
  expect found.overall() == overall
  expect shares_to_100().overall()?.to_fixed(2) == "42.43"
}

test "a typical value is moved, and its factor isn't" {
  unlimited = report(examples.shares(), scaling: :named(:logarithm)).labels("0")[3]
  expect unlimited.typical?.to_fixed(2) == "122.47"
  row = shares_to_100().labels("0")[3]
  expect row.typical == 100.0 and row.factor?.to_fixed(2) == "2.89"
}

test "limits leave the scale for losses, and the typical values between them" {
  found = report(examples.losses(), floor: -1500, ceiling: 0)
  expect found.scale == :logarithm_for_negatives
  row = found.labels("0")[3]
  expect row.typical == -600 and row.factor?.to_fixed(2) == "6.32"
}

test "a label that had no typical value still has none" {
  table = with_holes<Int>([[1, 400, 441], [none, 1, 4], [none, 4, 9]])
  expect report(table, scaling: :named(:square_root), floor: 0).labels("1")[0]
    == ReportLabel<Int> { label: "0" }
}

test "a typical value that overflowed still does" {
  table = with_holes<Int>([[1000, 1], [1000, 1], [1000, 1], [none, 10.pow(18)]])
  found = report(table, scaling: :named(:logarithm), ceiling: 100)
  expect found.labels("0") fails Overflow {}
}

test "a hole and its range are moved down to the ceiling" {
  expect has_hole(report(examples.pass_rates(), scaling: :unscaled), 105, 100, 110)
  found = report(examples.pass_rates(), scaling: :unscaled, floor: 0, ceiling: 100)
  expect has_hole(found, 100, 100, 100)
}

test "a hole and its range are moved up to the floor" {
  expect has_hole(report(examples.faults(), scaling: :unscaled, floor: 0), 0, 0, 4)
}

test "a hole is moved even if the table adds up" {
  expect has_hole(report(examples.small_sums()), -2, -3, -1)
  found = report(examples.small_sums(), floor: 0)
  expect found.scale is none and has_hole(found, 0, 0, 0)
}

test "holes are moved once they're back from the scale" {
  holes = shares_to_100().holes().map(hole => (hole.expected, hole.range))
  expect holes.size == 2
  expect holes.all(hole => hole.0 == :value(100.0) and hole.1 == Range { low: 100.0, high: 100.0 })
  expect has_hole(report(examples.losses(), floor: -1500, ceiling: 0), -1500, -1500, -1500)
}

test "equal limits leave a hole just one value" {
  table = with_holes<Int>([[7, 7, 7], [7, 7, 7], [7, 7, none]])
  expect has_hole(report(table, floor: 7, ceiling: 7), 7, 7, 7)
}

test "an open end of a hole's range becomes the limit on that side" {
  (floor, ceiling) = (each(none, some(0)), each(none, some(9)))
  found = report(examples.small_sums(), cutoff: F64.infinity(), floor: floor, ceiling: ceiling)
  expect forecast_at(found, 0, 0).range == Range { low: floor, high: ceiling }
}

test "a hole that had no expected value or no range still has none" {
  hole = forecast_at(report(examples.squares(), scaling: :named(:square_root), floor: 0), 0, 0)
  expect hole.expected is :no_way_back and hole.range is none

  found = report(with_holes<Int>([[2, 6], [10, none]]), scaling: :named(:logarithm), ceiling: 20)
  expect forecast_at(found, 1, 1).expected == :value(20) and forecast_at(found, 1, 1).range is none
  expect found.cells().all(cell => cell.range is none)

  blocks = report(examples.blocks_and_zeros(), scaling: :named(:logarithm), floor: 5, ceiling: 5)
  expect blocks.holes().all(apart => apart.expected is :disconnected and apart.range is none)

  sparse = report(of_cells<Int>([([0, 0, 0], 2), ([0, 1, 1], 4)]), floor: 3, ceiling: 3)
  expect sparse.forecaster().forecast(names([0, 0, 1])).expected is :undetermined
}

test "a hole that overflowed still does" {
  found = report(examples.far_apart(), scaling: :named(:logarithm), ceiling: 100)
  expect found.holes().map(hole => hole.expected) == [:overflow]
  expect forecast_at(found, 1, 1) fails Overflow {}
}

test "limits on a table that I've rescaled are in its own figures" {
  logs = rescale(examples.shares(), :logarithm)
  expect forecast_at(report(logs, ceiling: 5.0), 3, 3).expected == :value(5.0)
}

test "a cell's difference is taken from its expected value as moved" {
  found = report(examples.pass_rates(), scaling: :unscaled, floor: 0, ceiling: 100)
  expect has_figures(cell_at(found, 3, 3), 100, 0, 97, 100)
  expect has_figures(cell_at(found, 2, 3), 98, 2, 93, 100)
  expect found.outliers().is_empty()

  asked = forecast_at(found, 3, 3)
  expect asked.expected == :value(100) and asked.range == Range { low: 97, high: 100 }
}

test "a floor trims a cell's range, and leaves the wild cell as it was" {
  found = report(examples.faults(), scaling: :unscaled, floor: 0)
  expect has_figures(cell_at(found, 0, 0), 0, 0, 0, 5)
  expect found.outliers() == [cell_at(found, 2, 3)]
  expect has_figures(found.outliers()[0], 17, 43, 12, 22)
}

test "a ceiling trims a range of floats" {
  range = cell_at(shares_to_100(), 3, 1).range
  expect range?.low?.to_fixed(2) == "98.25" and range?.high == 100.0
}

test "an open high end becomes the ceiling, and stays open with only a floor" {
  table = of_rows<Int>([[10, 12, 21], [13, 15, 28], [19, 32, 400]])
  capped = report(table, scaling: :named(:reciprocal), ceiling: 500)
  expect cell_at(capped, 2, 2).range == Range { low: 47, high: 500 }
  floored = report(table, scaling: :named(:reciprocal), floor: 0)
  expect cell_at(floored, 2, 2).range == Range { low: 47, high: none }
}

test "a sound cell that's beyond a limit stays ordinary, and its range reaches out to it" {
  found = report(examples.small_sums(), floor: 3, ceiling: 12)
  expect found.outliers().is_empty()
  expect has_figures(cell_at(found, 2, 2), 12, 4, 12, 16)
  expect has_figures(cell_at(found, 0, 1), 3, -2, 1, 3)

  // This zero is off the scale.
  counts = report(examples.counts_with_a_zero(), floor: 1)
  expect counts.outliers().is_empty() and has_figures(cell_at(counts, 0, 0), 1, -1, 0, 2)
}

test "a wild cell that's beyond a limit stays odd, and its range stays within the limits" {
  found = report(examples.faults(), scaling: :unscaled, floor: 0, ceiling: 21)
  expect found.outliers() == [cell_at(found, 2, 3)]
  expect has_figures(found.outliers()[0], 17, 43, 12, 21)
}

test "a cell at a limit is ordinary, however far beyond it it was fitted" {
  table = of_rows<Int>([[0, 10, 20, 30], [30, 40, 50, 60], [60, 70, 80, 90], [80, 90, 100, 100]])

  expect report(table, scaling: :unscaled).outliers().size == 1
  found = report(table, scaling: :unscaled, floor: each(none, some(100)), ceiling: 100)
  expect found.outliers().is_empty() and has_figures(cell_at(found, 3, 3), 100, 0, 100, 100)

  floats = report(as_floats(table), scaling: :unscaled, ceiling: 100.0)
  expect floats.outliers().is_empty()
  expect cell_at(floats, 3, 3).range == Range { low: 100.0, high: 100.0 }

  counts = of_rows<Int>([[0, 0, 0], [0, 1000, 1000], [0, 1000, 1000]])
  expect report(counts, scaling: :unscaled).outliers()[0].difference == 1000
  floored = report(counts, scaling: :unscaled, floor: 0)
  expect floored.outliers().is_empty() and has_figures(cell_at(floored, 0, 0), 0, 0, 0, 0)
}

test "a cell that's off the scale is ordinary too, if its moved range takes it in" {
  table = of_rows<Int>([[10, 20, 40], [20, 40, 80], [40, 80, 0]])
  (ceiling, odd_cells) = each((0, 0), (1, 1))
  expect report(table, scaling: :named(:logarithm), ceiling: ceiling).outliers().size == odd_cells
}

test "a cell with no range stays odd at a limit" {
  table = of_rows<Int>([[0, 1, 4], [4, 16, 25], [9, 25, 36]])
  found = report(table, cutoff: 1.5, scaling: :named(:square_root), floor: 0)
  expect found.outliers() == [cell_at(found, 0, 0)] and found.outliers()[0].range is none
}

test "outliers that are off the scale are ordered by their differences as moved" {
  table = of_rows<Int>([[-50, 20, 40], [20, 40, 80], [40, 80, 0]])
  ceiling = each(none, some(30))
  found = report(table, scaling: :named(:logarithm), ceiling: ceiling)
  expect found.outliers().filter_map(cell => cell.difference)
    == if ceiling is none { [-160, -60] } else { [-60, -30] }
}

test "a cell's figure that overflowed still does" {
  table = of_rows<Int>(each([[1, 10.pow(10)], [10.pow(10), 0]], [[1, 2], [3, Int.min_value()]]))
  expect report(table, scaling: :named(:logarithm), ceiling: 0) fails Overflow {}
}

test "a difference from a limit may overflow" {
  expect report(of_rows<Int>([[-2, -2], [-2, -2]]), floor: Int.max_value()) fails Overflow {}
}

fn capped_rates(rate: fn([Int], Int) -> Int) -> Table<Int> {
  (classes, years) = ([55, 60, 70, 80, 90], [0, 5, 10, 20, 25])
  filled(grid([5, 5]), place => rate(place, min(classes[place[0]] + years[place[1]], 100)))
}

test "a rate that's capped at the ceiling isn't odd" {
  table = capped_rates((_, rate) => rate)
  found = report(table, ceiling: 100)
  expect found.scale is none and found.outliers().is_empty()
  expect has_figures(cell_at(found, 4, 4), 100, 0, 100, 100)

  floats = report(as_floats(table), ceiling: 100.0)
  cell = cell_at(floats, 4, 4)
  expect floats.scale is none and floats.outliers().is_empty()
  expect cell.expected == :value(100.0) and cell.difference == 0.0
  expect cell.range == Range { low: 100.0, high: 100.0 }

  unlimited = report(table)
  expect unlimited.outliers()
    == [cell_at(unlimited, 4, 4), cell_at(unlimited, 4, 3), cell_at(unlimited, 3, 4)]
}

test "a rate that's capped at the floor isn't odd" {
  found = report(capped_rates((_, rate) => 100 - rate), floor: 0)
  expect found.outliers().is_empty() and has_figures(cell_at(found, 4, 4), 0, 0, 0, 0)
}

test "a rate at the ceiling is still odd if it's expected well below" {
  table = capped_rates((place, rate) => if place == [0, 0] { 100 } else { rate })
  found = report(table, ceiling: 100)
  expect found.outliers() == [cell_at(found, 0, 0)] and found.outliers()[0].expected == :value(55)
}

test "on three axes, a ceiling moves the hole and leaves a zero among products odd" {
  (zero, hole): (Place, Place) = ([0, 1, 0], [2, 2, 1])
  table = of_products([[10, 20, 50], [1, 2, 4], [1, 3]], [(zero, 0), (hole, none)])
  (ceiling, figure, low, high) = each((none, 600, 599, 601), (some(500), 500, 500, 500))
  found = report(table, ceiling: ceiling)
  expect found.scale == :logarithm and odd_places(found) == [zero]
  expect has_figures(found.outliers()[0], 20, -20, 19, 21)
  expect has_hole(found, figure, low, high) and found.holes().first()?.labels == names(hole)
}
