// One mistake in a table mustn't mislead the advice.

import random
import ../oddities { Table, polish, report }
import ../src/value { Value }
import ./helpers/answers { cell_at }
import ./helpers/draws { any_sign, any_truth, one_of }
import ./helpers/forms { Form, any_form, summary }
import ./helpers/tables { Place, Truth, filled, grid, names, of_cells, of_products, of_rows }

test "a zero in a rounded sum brings no advice, and is the only outlier" {
  found = summary(
    of_rows<Int>([
      [123, 107, 74, 105],
      [137, 122, 89, 120],
      [160, 144, 0, 143],
      [130, 115, 81, 113],
    ]),
    each(Form.all),
  )

  expect found.scale is none and found.odd == [[2, 2]] and found.expected.get([2, 2]) == 111
}

test "a slipped point in a sum of cents brings no advice, and is the only outlier" {
  found = report(of_rows<F64>([
    [0.44, 0.30, 2.90, 0.28, 0.29],
    [0.61, 0.48, 0.46, 0.45, 0.47],
    [0.55, 0.42, 0.40, 0.39, 0.41],
    [0.63, 0.49, 0.48, 0.47, 0.48],
    [0.43, 0.29, 0.28, 0.27, 0.28],
  ]))

  expect found.scale is none and found.outliers() == [cell_at(found, 0, 2)]
  expect cell_at(found, 0, 2).expected is :value(figure) and figure.to_fixed(2) == "0.30"
}

test "rounded products keep the logarithm if it explains their one large leftover" {
  found = summary(
    of_rows<Int>([[3, 4, 4, 7], [5, 5, 6, 10], [6, 6, 7, 12], [11, 12, 13, 23]]),
    each(Form.all),
  )

  expect found.scale == :logarithm and found.odd.is_empty()
}

// The table may only leave its own scale if the mistake happens to be no mistake on another.
fn check_exposed<N: Value>(table: Table<N>, wild: Place, unit: F64) {
  is_near = polish(table).cells().all(cell => {
    cell.labels == names(wild) or cell.leftover.to_float().abs() < 2.4999 * unit
  })

  found = report(table)
  if not is_near { return }
  expect found.scale is none
    or found.cell(names(wild))?.difference is some(miss) and miss.to_float().abs() <= 2.5 * unit
}

// With effects this small beside the base, another scale often suits the rounding.
test "a mistake in a rounded sum brings no scale on which it's still a mistake" (seed: u64) {
  var rng = random.new(seed)
  for _ in 0..10 {
    sides = [rng.between(4, 7), rng.between(4, 7)].list() + List.filled(rng.below(2), 2)
    (wild, hole) = (sides.map(side => rng.below(side)), sides.map(side => rng.below(2 * side)))
    places = grid(sides).filter(place => place == wild or place != hole)
    base = 10.pow(rng.between(1, 4))
    truth = any_truth(edit rng, sides.size, 0, 100 * base.isqrt() * rng.between(1, 5))
    slip = one_of(edit rng, [0.0, -1.0, 0.1, 10.0])
    sign = F64(any_sign(edit rng))
    figures = Map.of(places, place => {
      sound = sign * (F64(base) + F64(truth.sum(place)) / 100.0)
      (place, (if place == wild { slip * sound } else { sound }).round())
    })

    check_exposed(of_cells(figures.map((place, figure) => (place, Int.nearest(figure)))), wild, 1.0)
    check_exposed(of_cells(figures.map((place, figure) => (place, figure / 100.0))), wild, 0.01)
  }
}

test "a zero among exact products is the only outlier, on the logarithm" {
  table = of_products([[10, 20, 30, 300, 300], [1, 1, 2, 2, 2]], [([2, 0], 0)])
  found = summary(table, each(Form.all))
  expect found.scale == :logarithm and found.odd == [[2, 0]] and found.expected.get([2, 0]) == 30
}

test "a fill value among exact products is the only outlier, on the logarithm" {
  table = of_products([[20, 20, 500, 500, 500], [1, 1, 1, 3, 3, 3, 5]], [([3, 6], -999)])
  found = summary(table, each(Form.all))
  expect found.scale == :logarithm and found.odd == [[3, 6]] and found.expected.get([3, 6]) == 2500
}

test "a wrong sign among exact products is the only outlier, even with no two rows alike" {
  table = of_products([[183, 188, 39, 162, 157], [1, 2, 1, 2, 1, 1]], [([2, 4], -39)])
  found = summary(table, each(Form.all))
  expect found.scale == :logarithm and found.odd == [[2, 4]] and found.expected.get([2, 4]) == 39
}

// Factors that repeat are what lets another scale fit most of the cells.
test "exact products with one mistake get the logarithm, unless they nearly add up" (seed: u64) {
  var rng = random.new(seed)
  for _ in 0..10 {
    sides = [rng.between(4, 7), rng.between(4, 7)].list() + List.filled(rng.below(2), 2)
    truth = Truth {
      effects: sides.map(side => {
        factors = rng.sample([2, 3, 5, 10, 20, 30, 300, 500], rng.between(2, 4))
        List.filled_by(side, _ => factors[rng.below(factors.size)])
      }),
    }

    (wild, hole) = (sides.map(side => rng.below(side)), sides.map(side => rng.below(2 * side)))
    sound = truth.product(wild)
    typed = one_of(edit rng, [0, -sound, 10 * sound, -999, 10.pow(15)])
    table = filled(grid(sides).filter(place => place == wild or place != hole), place => {
      if place == wild { typed } else { truth.product(place) }
    })

    found = summary(table, any_form(edit rng))
    if found.scale is none {
      // README.md says that so few odd cells are taken for mistakes in a sum.
      fewest_cells = table.values.size / max(sides[0], sides[1])
      expect found.odd.size < 3 or 2 * found.odd.size < fewest_cells
    } else {
      expect found.scale == :logarithm and found.odd == [wild] and found.expected.get(wild) == sound
    }
  }
}

test "small exact products keep the logarithm, though adding fits their sound cells to two units" {
  table = of_products([[2, 3, 3], [1, 1, 1, 1, 3, 3, 3]], [([0, 0], -999)])
  found = summary(table, each(Form.all))
  expect found.scale == :logarithm and found.odd == [[0, 0]] and found.expected.get([0, 0]) == 2
}

// The last digits of the largest cells are far more than those of a typical one.
test "exact products with one mistake get the logarithm, however large or small the floats are" {
  unit = each(1e-100, 1.0 / 7.0, 1e12, 1e100)
  var rng = random.new(1)
  for _ in 0..200 {
    factors =
      List.filled_by(2, _ => List.filled_by(6, _ => if rng.chance(0.3) { 317.0 } else { 1.3 }))
    wild = [rng.below(6), rng.below(6)].list()
    found = report(filled(grid([6, 6]), place => {
      if place == wild { 0.0 } else { unit * factors[0][place[0]] * factors[1][place[1]] }
    }))

    odd = found.outliers().map(cell => cell.labels)
    expect if found.scale is none {
      odd.size < 3
    } else {
      found.scale == :logarithm and odd == [names(wild)]
    }
  }
}

// Without the cell that has no logarithm, any figures would be exact products.
test "a wrong sign in a table with one cell to spare brings no advice" {
  table = of_cells<F64>([
    ([2, 1], -0.5),
    ([0, 0], 8.613076455947967e-200),
    ([1, 1], 1.2499999999999998e306),
    ([2, 0], 1.0),
    ([1, 0], 6661414.524092926),
  ])

  expect polish(table).advice() is none
}
