// Sums that were rounded, and exact products that look much like them.

import ../oddities { Table, polish }
import ../src/value { Value }
import ./helpers/answers { largest_leftover }
import ./helpers/tables { filled, grid, of_rows }

// Three axes, with a line for each label of the first. The last has two labels, and changes
// fastest.
fn of_lines<N: Value>(lines: [List<N>]) -> Table<N> {
  filled(
    grid([lines.size, lines[0].size / 2, 2]),
    place => lines[place[0]][2 * place[1] + place[2]],
  )
}

fn taxed_sums() -> List<List<F64>> {
  [
    [10.69, 10.90, 10.85, 11.06, 11.01, 11.22],
    [10.90, 11.12, 11.06, 11.28, 11.22, 11.44],
    [11.01, 11.22, 11.17, 11.38, 11.33, 11.55],
  ]
}

test "sums of three prices, taxed and rounded to the cent, get no advice" {
  fit = polish(of_lines(taxed_sums()))
  expect largest_leftover(fit) <= 0.01 + 1e-12 and fit.advice() is none
}

test "rounded whole sums with a leftover of 2 get no advice" {
  fit = polish(of_lines<Int>([
    [1102, 1156, 1161, 1214],
    [1134, 1188, 1193, 1247],
    [1156, 1209, 1214, 1268],
  ]))

  expect largest_leftover(fit) == 2.0 and fit.advice() is none
}

test "exact products call for logarithms, even if adding fits them to within a unit" {
  whole = polish(of_rows<Int>([[100, 110, 120], [110, 121, 132], [120, 132, 144]]))
  expect largest_leftover(whole) == 1.0 and whole.advice()?.scale == :logarithm

  floats = polish(of_rows<F64>([[1.0, 2.0, 3.0], [1.1, 2.2, 3.3], [1.2, 2.4, 3.6]]))
  expect floats.advice()?.scale == :logarithm
}

test "floats that six places don't write are advised however small their leftovers are" {
  fit = polish(of_lines(taxed_sums().map(line => line.map(price => price / 7.0))))
  expect fit.advice()?.scale == :logarithm
}

// In floats, the fitted value for the 0 may come out just below zero, and have no way back.
test "exact squares keep their advice, even if one of them is 0" {
  step = F64(each(1..=30)) / 10.0
  sign = each(1.0, -1.0)
  table = filled(grid([3, 3]), place => sign * (step * F64(place[0] + place[1])).powi(2))
  expect polish(table).advice()?.scale.power == 0.5
}

fn of_cents(rows: [List<Int>]) -> Table<F64> {
  of_rows(rows.map(row => row.map(cents => F64(cents) / 100.0)))
}

test "rounded products keep their advice from a leftover of two and a half units" {
  under = polish(of_cents([
    [190, 190, 160, 157],
    [200, 200, 168, 165],
    [168, 167, 140, 138],
    [199, 198, 167, 164],
  ]))

  expect 0.024 < largest_leftover(under) < 0.0245 and under.advice() is none

  // This one comes out just under 0.025, in its last digits.
  at = polish(of_cents([[143, 116, 129, 158], [154, 124, 139, 170], [138, 111, 125, 153]]))
  expect largest_leftover(at).is_near(0.025, 1e-12) and at.advice()?.scale == :logarithm
}

test "small exact products get logarithms, even if square roots would fit to within rounding" {
  fit = polish(of_rows<Int>([[8, 2, 8, 6, 8, 6], [12, 3, 12, 9, 12, 9]]))
  expect largest_leftover(fit) <= 2.0 and fit.advice()?.scale == :logarithm
}
