// Reports with a floor, a ceiling or both.

import ../oddities { LimitError, Overflow, Report, ReportLabel, report }
import ./ledgers { ledger }

fn shares_to_100() -> Report<F64> {
  report(ledgers.shares(), scaling: :named(:logarithm), ceiling: 100.0)
}

test "the floor may equal the ceiling, but can't be above it" {
  expect report(ledgers.small_sums(), floor: 10, ceiling: 5) fails :floor_above_ceiling
  expect report(ledgers.small_sums(), floor: 5, ceiling: 5).overall() == 5

  // These two are the same as floats.
  top = Int.max_value()
  expect report(ledgers.small_sums(), floor: top, ceiling: top - 1) fails :floor_above_ceiling
}

test "a limit has to be finite" {
  limit = each(0.0 / 0.0, F64.infinity(), -F64.infinity())
  expect report(ledgers.shares(), floor: limit) fails :floor_not_finite
  expect report(ledgers.shares(), ceiling: limit) fails :ceiling_not_finite
}

test "the error says what's wrong with the limits, even if the table is empty" {
  expect report(ledger<Int>([]), floor: 1, ceiling: 0) fails :floor_above_ceiling
  expect LimitError.all.map(error => "{error}") == [
    "the floor isn't a finite number",
    "the ceiling isn't a finite number",
    "the floor is above the ceiling",
  ]
}

test "the overall value is moved only if it's beyond a limit" {
  (floor, ceiling, overall) = each((0, 100, 90), (95, 100, 95), (0, 80, 80))
  found = report(ledgers.pass_rates(), scaling: :unscaled, floor: floor, ceiling: ceiling)
  expect found.overall() == overall
  expect shares_to_100().overall()?.to_fixed(2) == "42.43"
}

test "a typical value is moved, and its factor isn't" {
  unlimited = report(ledgers.shares(), scaling: :named(:logarithm)).labels("0")[3]
  expect unlimited.typical?.to_fixed(2) == "122.47"
  row = shares_to_100().labels("0")[3]
  expect row.typical == 100.0 and row.factor?.to_fixed(2) == "2.89"
}

test "limits leave the scale for losses, and the typical values between them" {
  found = report(ledgers.losses(), floor: -1500, ceiling: 0)
  expect found.scale == :logarithm_for_negatives
  row = found.labels("0")[3]
  expect row.typical == -600 and row.factor?.to_fixed(2) == "6.32"
}

test "a label that had no typical value still has none" {
  table = ledger<Int>([[1, 400, 441], [none, 1, 4], [none, 4, 9]])
  expect report(table, scaling: :named(:square_root), floor: 0).labels("1")[0]
    == ReportLabel<Int> { label: "1" }
}

test "a typical value that overflowed still does" {
  table = ledger<Int>([[1000, 1], [1000, 1], [1000, 1], [none, 10.pow(18)]])
  found = report(table, scaling: :named(:logarithm), ceiling: 100)
  expect found.labels("0") fails Overflow {}
}
