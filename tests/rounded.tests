// Floats that are made from known effects, and then rounded to some decimal place.

import random
import ../oddities { polish }
import ./helpers/draws { FewAxes, Places, any_sign, any_truth, one_of }
import ./helpers/tables { filled, grid, names }

test "rounding makes no cell odd, and doesn't hide a wild one" (seed: u64, places: Places) {
  var rng = random.new(seed)
  cells = grid([rng.between(4, 10), rng.between(4, 10)])
  truth = any_truth(edit rng, 2, rng.between(-1000, 0), 10.pow(rng.between(2, 7)))
  (tax, unit) = (1.0 + rng.float(), 0.1.powi(places))
  sound = filled(cells, cell => (tax * F64(truth.sum(cell))).round() * unit)
  expect polish(sound).outliers().is_empty()

  wild = cells[rng.below(cells.size)]
  error = F64(rng.between(10, 100_000)) * F64(any_sign(edit rng))
  mistyped = filled(cells, cell => {
    (tax * F64(truth.sum(cell)) + if cell == wild { error } else { 0.0 }).round() * unit
  })

  expect polish(mistyped).outliers().map(cell => cell.labels) == [names(wild)]
}

// The cells are whole numbers of billionths, so the place that they need is known exactly.
test "half of the last place that any cell needs is noise, up to six places" (
  seed: u64,
  axis_count: FewAxes,
) {
  var rng = random.new(seed)
  density = if rng.chance(0.5) { 1.0 } else { 0.9 }
  cells = grid(List.filled_by(axis_count, _ => rng.between(3, 4))).filter(_ => rng.chance(density))
  truth = any_truth(edit rng, axis_count, -20, 20)
  step = 10.pow(rng.between(0, 10))
  var billionths = Map.of(
    cells,
    cell => (cell, step * (truth.sum(cell) + if rng.chance(0.1) { rng.between(-3, 3) } else { 0 })),
  )
  if rng.chance(0.3) {
    billionths.get_or_insert(cells[0], 0) += 10.pow(rng.between(2, 9))
  }

  fit = polish(filled(cells, cell => F64(billionths.get(cell) else panic("it's there")) * 1e-9))

  var unit = 1_000_000_000
  while billionths.any((_, value) => value % unit != 0) { unit /= 10 }
  noise = if unit >= 1000 { F64(unit) * 0.5e-9 } else { 0.0 }
  cutoff = one_of(edit rng, [1.0, 2.0, 3.5, 4.0])
  limit = cutoff * max(fit.spread() else return, noise)

  // A leftover that's at the limit, but for a float's last digits, isn't past it.
  odd = Set.of(fit.outliers(cutoff).map(cell => cell.labels))
  last_digits = 1e-9 * 1e-9 * F64(step)
  for cell in fit.cells() {
    expect odd.has(cell.labels) == (cell.leftover.abs() > limit + last_digits)
  }
}
