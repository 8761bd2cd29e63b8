// Floats that are made from known effects, and then rounded to some decimal place.

import random
import ../oddities { Scale, Table, polish, rescale }
import ../src/value { Value }
import ./helpers/answers { largest_leftover }
import ./helpers/draws { FewAxes, any_sign, any_truth, one_of }
import ./helpers/tables { filled, grid, names, of_cells }

type Places = Int where 0 <= it <= 6

test "rounding makes no cell odd, and doesn't hide a wild one" (seed: u64, places: Places) {
  var rng = random.new(seed)
  cells = grid([rng.between(4, 10), rng.between(4, 10)])
  truth = any_truth(edit rng, 2, rng.between(-1000, 0), 10.pow(rng.between(2, 7)))
  (tax, unit) = (1.0 + rng.float(), 0.1.powi(places))
  sound = filled(cells, cell => (tax * F64(truth.sum(cell))).round() * unit)
  expect polish(sound).outliers().is_empty()

  wild = cells[rng.below(cells.size)]
  error = F64(rng.between(10, 100_000)) * F64(any_sign(edit rng))
  mistyped = filled(cells, cell => {
    (tax * F64(truth.sum(cell)) + if cell == wild { error } else { 0.0 }).round() * unit
  })

  expect polish(mistyped).outliers().map(cell => cell.labels) == [names(wild)]
}

// The cells are whole numbers of billionths, so the place that they need is known exactly.
test "half of the last place that any cell needs is noise, up to six places" (
  seed: u64,
  axis_count: FewAxes,
) {
  var rng = random.new(seed)
  density = if rng.chance(0.5) { 1.0 } else { 0.9 }
  cells = grid(List.filled_by(axis_count, _ => rng.between(3, 4))).filter(_ => rng.chance(density))
  truth = any_truth(edit rng, axis_count, -20, 20)
  step = 10.pow(rng.between(0, 10))
  var billionths = Map.of(
    cells,
    cell => (cell, step * (truth.sum(cell) + if rng.chance(0.1) { rng.between(-3, 3) } else { 0 })),
  )
  if rng.chance(0.3) {
    billionths.get_or_insert(cells[0], 0) += 10.pow(rng.between(2, 9))
  }

  fit = polish(filled(cells, cell => F64(billionths.get(cell) else panic("it's there")) * 1e-9))

  var unit = 1_000_000_000
  while billionths.any((_, value) => value % unit != 0) { unit /= 10 }
  noise = if unit >= 1000 { F64(unit) * 0.5e-9 } else { 0.0 }
  cutoff = one_of(edit rng, [1.0, 2.0, 3.5, 4.0])
  limit = cutoff * max(fit.spread() else return, noise)

  // A leftover that's at the limit, but for a float's last digits, isn't past it.
  odd = Set.of(fit.outliers(cutoff).map(cell => cell.labels))
  last_digits = 1e-9 * 1e-9 * F64(step)
  for cell in fit.cells() {
    expect odd.has(cell.labels) == (cell.leftover.abs() > limit + last_digits)
  }
}

// Whether following this advice gives back every cell, to twelve digits.
fn fits_exactly<N: Value>(table: Table<N>, scale: Scale) -> Bool {
  polish(rescale(table, scale)).cells().all(cell => {
    scale.undo(cell.value) is some(value)
      and scale.undo(cell.value - cell.leftover) is some(fitted)
      and fitted.is_near(value, 1e-12 * value.abs())
  })
}

fn check_not_misled<N: Value>(table: Table<N>, unit: F64) {
  fit = polish(table)
  if largest_leftover(fit) > 2.4999 * unit { return }
  expect fit.advice().map(advice => fits_exactly(table, advice.scale)) else true
}

// The effects are near the square root of the base, which is where a scale can suit the rounding.
test "rounded sums get no advice while every leftover is under two and a half units" (
  seed: u64,
  axis_count: FewAxes,
  places: Places,
) {
  var rng = random.new(seed)
  for _ in 0..10 {
    density = if rng.chance(0.7) { 1.0 } else { 0.9 }
    cells =
      grid(List.filled_by(axis_count, _ => rng.between(2, 4))).filter(_ => rng.chance(density))
    if cells.is_empty() { continue }
    base = 10.pow(rng.between(2, 11))
    truth = any_truth(edit rng, axis_count, 0, base.isqrt() * rng.between(1, 3))
    (tax, unit) = (1.0 + rng.float(), 0.1.powi(places))
    sums = cells.map(cell => (cell, Int.nearest(tax * F64(base + truth.sum(cell)))))
    check_not_misled(of_cells(sums), 1.0)
    sign = F64(any_sign(edit rng))
    check_not_misled(of_cells(sums.map(((cell, sum)) => (cell, sign * F64(sum) * unit))), unit)
  }
}

test "exact products keep their advice, however closely adding fits them" (
  seed: u64,
  places: Places,
) {
  var rng = random.new(seed)
  cells = grid([rng.between(3, 4), rng.between(3, 4)])
  hole = cells.get(rng.below(2 * cells.size))
  (row, column) = (rng.between(20, 10_000), rng.between(20, 10_000))
  unit = 0.1.powi(places) * F64(any_sign(edit rng))
  table = filled(cells.filter(cell => cell != hole), cell => {
    F64((row + cell[0]) * (column + cell[1])) * unit
  })

  expect polish(table).advice()?.scale.power == 0.0
}
