// Rounding brings no advice, with or without one mistake. Exact products that look much like
// rounded sums still get theirs.

import random
import ../../oddities { Scale, Table, polish, report, rescale }
import ../../src/value { Value }
import ../helpers/answers { cell_at, largest_leftover }
import ../helpers/draws { FewAxes, Places, any_sign, any_truth, one_of }
import ../helpers/forms { Form, summary }
import ../helpers/tables { Place, filled, grid, names, of_cells, of_rows }

// Three axes, with a line for each label of the first. The last has two labels, and changes
// fastest.
fn of_lines<N: Value>(lines: [List<N>]) -> Table<N> {
  filled(
    grid([lines.size, lines[0].size / 2, 2]),
    place => lines[place[0]][2 * place[1] + place[2]],
  )
}

fn taxed_sums() -> List<List<F64>> {
  [
    [10.69, 10.90, 10.85, 11.06, 11.01, 11.22],
    [10.90, 11.12, 11.06, 11.28, 11.22, 11.44],
    [11.01, 11.22, 11.17, 11.38, 11.33, 11.55],
  ]
}

test "sums of three prices, taxed and rounded to the cent, get no advice" {
  fit = polish(of_lines(taxed_sums()))
  expect largest_leftover(fit) <= 0.01 + 1e-12 and fit.advice() is none
}

test "rounded whole sums with a leftover of 2 get no advice" {
  fit = polish(of_lines<Int>([
    [1102, 1156, 1161, 1214],
    [1134, 1188, 1193, 1247],
    [1156, 1209, 1214, 1268],
  ]))

  expect largest_leftover(fit) == 2.0 and fit.advice() is none
}

test "exact products call for logarithms, even if adding fits them to within a unit" {
  whole = polish(of_rows<Int>([[100, 110, 120], [110, 121, 132], [120, 132, 144]]))
  expect largest_leftover(whole) == 1.0 and whole.advice()?.scale == :logarithm

  floats = polish(of_rows<F64>([[1.0, 2.0, 3.0], [1.1, 2.2, 3.3], [1.2, 2.4, 3.6]]))
  expect floats.advice()?.scale == :logarithm
}

test "floats that six places don't write are advised however small their leftovers are" {
  fit = polish(of_lines(taxed_sums().map(line => line.map(price => price / 7.0))))
  expect fit.advice()?.scale == :logarithm
}

// In floats, the fitted value for the 0 may come out just below zero, and have no way back.
test "exact squares keep their advice, even if one of them is 0" {
  step = F64(each(1..=30)) / 10.0
  sign = each(1.0, -1.0)
  table = filled(grid([3, 3]), place => sign * (step * F64(place[0] + place[1])).powi(2))
  expect polish(table).advice()?.scale.power == 0.5
}

fn of_cents(rows: [List<Int>]) -> Table<F64> {
  of_rows(rows.map(row => row.map(cents => F64(cents) / 100.0)))
}

test "rounded products keep their advice from a leftover of two and a half units" {
  under = polish(of_cents([
    [190, 190, 160, 157],
    [200, 200, 168, 165],
    [168, 167, 140, 138],
    [199, 198, 167, 164],
  ]))

  expect 0.024 < largest_leftover(under) < 0.0245 and under.advice() is none

  // This one comes out just under 0.025, in its last digits.
  at = polish(of_cents([[143, 116, 129, 158], [154, 124, 139, 170], [138, 111, 125, 153]]))
  expect largest_leftover(at).is_near(0.025, 1e-12) and at.advice()?.scale == :logarithm
}

test "small exact products get logarithms, even if square roots would fit to within rounding" {
  fit = polish(of_rows<Int>([[8, 2, 8, 6, 8, 6], [12, 3, 12, 9, 12, 9]]))
  expect largest_leftover(fit) <= 2.0 and fit.advice()?.scale == :logarithm
}

// Whether following this advice gives back every cell, to twelve digits.
fn fits_exactly<N: Value>(table: Table<N>, scale: Scale) -> Bool {
  polish(rescale(table, scale)).cells().all(cell => {
    scale.undo(cell.value) is some(value)
      and scale.undo(cell.value - cell.leftover) is some(fitted)
      and fitted.is_near(value, 1e-12 * value.abs())
  })
}

fn check_not_misled<N: Value>(table: Table<N>, unit: F64) {
  fit = polish(table)
  if largest_leftover(fit) > 2.4999 * unit { return }
  expect fit.advice().map(advice => fits_exactly(table, advice.scale)) else true
}

// The effects are near the square root of the base, which is where a scale can suit the rounding.
test "rounded sums get no advice while every leftover is under two and a half units" (
  seed: u64,
  axis_count: FewAxes,
  places: Places,
) {
  var rng = random.new(seed)
  for _ in 0..10 {
    density = if rng.chance(0.7) { 1.0 } else { 0.9 }
    cells =
      grid(List.filled_by(axis_count, _ => rng.between(2, 4))).filter(_ => rng.chance(density))
    if cells.is_empty() { continue }
    base = 10.pow(rng.between(2, 11))
    truth = any_truth(edit rng, axis_count, 0, base.isqrt() * rng.between(1, 3))
    (tax, unit) = (1.0 + rng.float(), 0.1.powi(places))
    sums = cells.map(cell => (cell, Int.nearest(tax * F64(base + truth.sum(cell)))))
    check_not_misled(of_cells(sums), 1.0)
    sign = F64(any_sign(edit rng))
    check_not_misled(of_cells(sums.map(((cell, sum)) => (cell, sign * F64(sum) * unit))), unit)
  }
}

test "exact products keep their advice, however closely adding fits them" (
  seed: u64,
  places: Places,
) {
  var rng = random.new(seed)
  cells = grid([rng.between(3, 4), rng.between(3, 4)])
  hole = cells.get(rng.below(2 * cells.size))
  (row, column) = (rng.between(20, 10_000), rng.between(20, 10_000))
  unit = 0.1.powi(places) * F64(any_sign(edit rng))
  table = filled(cells.filter(cell => cell != hole), cell => {
    F64((row + cell[0]) * (column + cell[1])) * unit
  })

  expect polish(table).advice()?.scale.power == 0.0
}

test "a zero in a rounded sum brings no advice, and is the only outlier" {
  found = summary(
    of_rows<Int>([
      [123, 107, 74, 105],
      [137, 122, 89, 120],
      [160, 144, 0, 143],
      [130, 115, 81, 113],
    ]),
    each(Form.all),
  )

  expect found.scale is none and found.odd == [[2, 2]] and found.expected.get([2, 2]) == 111
}

test "a slipped point in a sum of cents brings no advice, and is the only outlier" {
  found = report(of_rows<F64>([
    [0.44, 0.30, 2.90, 0.28, 0.29],
    [0.61, 0.48, 0.46, 0.45, 0.47],
    [0.55, 0.42, 0.40, 0.39, 0.41],
    [0.63, 0.49, 0.48, 0.47, 0.48],
    [0.43, 0.29, 0.28, 0.27, 0.28],
  ]))

  expect found.scale is none and found.outliers() == [cell_at(found, 0, 2)]
  expect cell_at(found, 0, 2).expected is :value(figure) and figure.to_fixed(2) == "0.30"
}

test "rounded products keep the logarithm if it explains their one large leftover" {
  found = summary(
    of_rows<Int>([[3, 4, 4, 7], [5, 5, 6, 10], [6, 6, 7, 12], [11, 12, 13, 23]]),
    each(Form.all),
  )

  expect found.scale == :logarithm and found.odd.is_empty()
}

// The table may only leave its own scale if the mistake happens to be no mistake on another.
fn check_exposed<N: Value>(table: Table<N>, wild: Place, unit: F64) {
  is_near = polish(table).cells().all(cell => {
    cell.labels == names(wild) or cell.leftover.to_float().abs() < 2.4999 * unit
  })

  found = report(table)
  if not is_near { return }
  expect found.scale is none
    or found.cell(names(wild))?.difference is some(miss) and miss.to_float().abs() <= 2.5 * unit
}

// With effects this small beside the base, another scale often suits the rounding.
test "a mistake in a rounded sum brings no scale on which it's still a mistake" (seed: u64) {
  var rng = random.new(seed)
  for _ in 0..10 {
    sides = [rng.between(4, 7), rng.between(4, 7)].list() + List.filled(rng.below(2), 2)
    (wild, hole) = (sides.map(side => rng.below(side)), sides.map(side => rng.below(2 * side)))
    places = grid(sides).filter(place => place == wild or place != hole)
    base = 10.pow(rng.between(1, 4))
    truth = any_truth(edit rng, sides.size, 0, 100 * base.isqrt() * rng.between(1, 5))
    slip = one_of(edit rng, [0.0, -1.0, 0.1, 10.0])
    sign = F64(any_sign(edit rng))
    figures = Map.of(places, place => {
      sound = sign * (F64(base) + F64(truth.sum(place)) / 100.0)
      (place, (if place == wild { slip * sound } else { sound }).round())
    })

    check_exposed(of_cells(figures.map((place, figure) => (place, Int.nearest(figure)))), wild, 1.0)
    check_exposed(of_cells(figures.map((place, figure) => (place, figure / 100.0))), wild, 0.01)
  }
}
