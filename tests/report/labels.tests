// A report's overall value, and its labels' typical values and factors.

import ../../oddities { Overflow, Report, ReportLabel, Scale, report }
import ../helpers/examples
import ../helpers/tables { names, of_rows, with_holes }

fn factors(found: Report<Int>, axis: Str) -> List<Text> {
  found.labels(axis).filter_map(label => (try label.factor).to_fixed(2))
}

test "typical values are in my units, with factors on the logarithm" {
  found = report(examples.sales())
  expect found.overall() == 345
  expect found.labels("0").map(row => row.typical) == [700, 174, 345, 1387, 87]
  expect factors(found, "0")[3] == "4.02"
}

test "no other scale has factors" {
  expect factors(report(examples.sales(), scaling: :unscaled), each("0", "1")).is_empty()
  scale = each(Scale.reciprocal, :reciprocal_root, :square_root, :square)
  expect factors(report(examples.sales(), scaling: :named(scale)), "0").is_empty()
}

test "with no scale, a typical value is the overall value plus an effect" {
  found = report(examples.sums())
  expect found.overall() == 28 and found.labels("0")[3] == ReportLabel { label: "3", typical: 43 }
}

test "labels keep my table's order, though their first cell is off the scale" {
  found = report(examples.counts_with_a_zero())
  expect found.labels("1").map(column => column.label) == names([0, 1, 2, 3, 4])
  expect factors(found, "1") == ["0.33", "0.67", "1.00", "1.67", "2.67"]
}

test "a larger loss has a larger factor" {
  found = report(examples.losses_with_a_gain())
  expect found.labels("0")[3].typical == -600 and factors(found, "0")[3] == "6.32"
}

test "a label with no cell on the scale is listed with no figures" {
  rows = report(examples.blocks_and_zeros(), scaling: :named(:logarithm)).labels("0")
  expect rows.size == 5 and rows[4] == ReportLabel<Int> { label: "4" }
  expect rows[..4].all(row => row.typical is not none and row.factor is not none)
}

test "a label may have no way back" {
  table = with_holes<Int>([[1, 400, 441], [none, 1, 4], [none, 4, 9]])
  expect report(table, scaling: :named(:square_root)).labels("1")[0]
    == ReportLabel<Int> { label: "0" }
}

test "a label's overflow leaves the rest to be read" {
  table = with_holes<Int>([[1000, 1], [1000, 1], [1000, 1], [none, 10.pow(18)]])
  found = report(table, scaling: :named(:logarithm))
  expect found.labels("0") fails Overflow {}
  expect found.cells().size == 7 and found.labels("1").size == 2
}

test "a factor may overflow" {
  table = of_rows<F64>([[1e-300, 1e-300], [1e-300, 1e-300], [1e300, 1e300]])
  expect report(table, scaling: :named(:logarithm)).labels("0") fails Overflow {}
}

expect report(examples.sums()).labels("year") fails :unknown_axis("year")
