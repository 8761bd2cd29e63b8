// Rounding isn't odd, and doesn't hide a wild cell. That it brings no advice is tested in
// tests/advice/rounded_sums.tests.

import random
import ../../oddities { polish }
import ../helpers/answers { is_ordinary }
import ../helpers/draws { FewAxes, Places, any_sign, any_truth, one_of }
import ../helpers/layouts { any_layout }
import ../helpers/tables { Truth, filled, grid, names, of_cells, of_rows, of_sums }

test "a whole number that's off by one may only have been rounded" {
  expect polish(of_rows<Int>([[1, 2, 3], [11, 12, 13], [21, 22, 24]])).outliers().is_empty()
  expect polish(of_rows<Int>([[1, 2, 3], [11, 12, 13], [21, 22, 25]])).outliers().size == 1
}

test "a rent that's off by one is no outlier, and needs no other scale" {
  amounts = Truth { effects: [[1000, 1010, 1020], [0, 5], [0, 15]] }
  (off, error) = (grid([3, 2, 2])[each(0..12)], each(-1, 1))
  expect is_ordinary(polish(of_sums(amounts.effects, [(off, amounts.sum(off) + error)])))
}

// Each place is written as its labels' digits. The values add up, but effects that are free can
// come out as fractions, and be rounded apart.
test "rounded effects don't make a table that adds up look odd" {
  layout: Str = each(
    "101 010 100 011 122 110 001",
    "1100 1010 1101 0100 0101 1011",
    "33111 11003 12012 22110 22112 00002 13011 23112 01002 02013 23111 10003 01000 13012 33110",
  )

  steps = [7, 3, 11, 5, 13]
  cells = layout.words().map(digits => {
    place = digits.bytes.map(digit => Int(digit - '0'))
    (place, 10_000 + List.filled_by(place.size, axis => steps[axis] * place[axis]).sum())
  })

  expect is_ordinary(polish(of_cells(cells)))
}

// A price is an item's plus an extra's, with tax, rounded to the cent.
fn prices() -> List<List<F64>> {
  [
    [5.36, 5.71, 6.25, 6.78, 7.26],
    [6.19, 6.55, 7.08, 7.62, 8.09],
    [8.03, 8.39, 8.93, 9.46, 9.94],
    [9.64, 10.00, 10.53, 11.07, 11.54],
    [11.84, 12.20, 12.73, 13.27, 13.74],
  ]
}

test "a price that's a cent off isn't odd" { expect is_ordinary(polish(of_rows(prices()))) }

test "a mistyped price is the only outlier" {
  (column, typed, leftover) = each((3, 7.26, -0.35), (1, 6.58, 0.03))
  var rows = prices()
  rows[1][column] = typed
  found = polish(of_rows(rows)).outliers()
  expect found.map(cell => cell.labels) == [names([1, column])]
  expect found[0].leftover.is_near(leftover, 1e-9)
}

test "a price that's a cent off isn't odd in a list with holes" {
  rows = prices()
  places = grid([5, 5]).filter(place => place != [0, 4] and place != [4, 0])
  fit = polish(filled(places, place => rows[place[0]][place[1]]))
  expect fit.estimator().estimate(["0", "4"]) is :fitted(price) and price.is_near(7.255, 1e-9)
  expect fit.estimator().estimate(["4", "0"]) is :fitted(price) and price.is_near(11.84, 1e-9)
  expect fit.outliers().is_empty()
}

test "one price with more decimals sets the place for them all" {
  var rows = prices()
  rows[0][0] = 5.361
  expect not polish(of_rows(rows)).outliers().is_empty()
}

test "among floats that are all whole, a cell has to be 2 off to be odd" {
  (last, count) = each((24.0, 0), (25.0, 1))
  fit = polish(of_rows<F64>([[1.0, 2.0, 3.0], [11.0, 12.0, 13.0], [21.0, 22.0, last]]))
  expect fit.outliers().size == count
}

test "thirds aren't rounded, so a thousandth stands out among them" {
  fit = polish(filled(grid([4, 4]), place => {
    F64(10 * (place[0] + 1) + place[1] + 1) / 3.0 + if place == [1, 1] { 0.001 } else { 0.0 }
  }))

  expect fit.outliers().map(cell => cell.labels) == [names([1, 1])]
}

test "rounding makes no cell odd, and doesn't hide a wild one" (seed: u64, places: Places) {
  var rng = random.new(seed)
  cells = grid([rng.between(4, 10), rng.between(4, 10)])
  truth = any_truth(edit rng, 2, rng.between(-1000, 0), 10.pow(rng.between(2, 7)))
  (tax, unit) = (1.0 + rng.float(), 0.1.powi(places))
  sound = filled(cells, cell => (tax * F64(truth.sum(cell))).round() * unit)
  expect polish(sound).outliers().is_empty()

  wild = cells[rng.below(cells.size)]
  error = F64(rng.between(10, 100_000)) * F64(any_sign(edit rng))
  mistyped = filled(cells, cell => {
    (tax * F64(truth.sum(cell)) + if cell == wild { error } else { 0.0 }).round() * unit
  })

  expect polish(mistyped).outliers().map(cell => cell.labels) == [names(wild)]
}

// The cells are whole numbers of billionths, so the place that they need is known exactly.
test "half of the last place that any cell needs is noise, up to six places" (
  seed: u64,
  axis_count: FewAxes,
) {
  var rng = random.new(seed)
  density = if rng.chance(0.5) { 1.0 } else { 0.9 }
  cells = grid(List.filled_by(axis_count, _ => rng.between(3, 4))).filter(_ => rng.chance(density))
  truth = any_truth(edit rng, axis_count, -20, 20)
  step = 10.pow(rng.between(0, 10))
  var billionths = Map.of(
    cells,
    cell => (cell, step * (truth.sum(cell) + if rng.chance(0.1) { rng.between(-3, 3) } else { 0 })),
  )
  if rng.chance(0.3) {
    billionths.get_or_insert(cells[0], 0) += 10.pow(rng.between(2, 9))
  }

  fit = polish(filled(cells, cell => F64(billionths.get(cell) else panic("it's there")) * 1e-9))

  var unit = 1_000_000_000
  while billionths.any((_, value) => value % unit != 0) { unit /= 10 }
  noise = if unit >= 1000 { F64(unit) * 0.5e-9 } else { 0.0 }
  cutoff = one_of(edit rng, [1.0, 2.0, 3.5, 4.0])
  limit = cutoff * max(fit.spread() else return, noise)

  // A leftover that's at the limit, but for a float's last digits, isn't past it.
  odd = Set.of(fit.outliers(cutoff).map(cell => cell.labels))
  last_digits = 1e-9 * 1e-9 * F64(step)
  for cell in fit.cells() {
    expect odd.has(cell.labels) == (cell.leftover.abs() > limit + last_digits)
  }
}

test "a float's rounding isn't an outlier, even in a row that's far larger than the rest" {
  row_effects = [0.1, 0.7, 1.3, 2.9, each(4.1, 1e9 + 0.1)].list()
  column_effects = [0.1, 0.2, 0.3, 1.7, 2.3].list()
  table = of_rows<F64>(row_effects.map(row => column_effects.map(column => row + column)))
  expect polish(table).outliers().is_empty()
}

test "a far larger label's last digits don't make its neighbors odd" (
  seed: u64,
  axis_count: FewAxes,
) {
  var rng = random.new(seed)
  var truth = any_truth(edit rng, axis_count, 100, 1000)
  truth.effects[rng.below(axis_count)][rng.below(3)] *= 10.pow(rng.between(1, 10))
  expect is_ordinary(
    polish(filled(any_layout(edit rng, axis_count), place => 0.1 * F64(truth.sum(place))))
  )
}
