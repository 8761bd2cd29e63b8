// One mistake doesn't put exact products on the wrong scale.

import random
import ../../oddities { polish, report }
import ../helpers/draws { one_of }
import ../helpers/examples
import ../helpers/forms { Form, any_form, summary }
import ../helpers/tables { Change, Truth, filled, grid, names, of_cells, of_products, of_sums }

test "one wild cell doesn't change the advice, even if it has no logarithm" {
  wild: Change = ([each(0..5), each(0..5)], each(-7, 0, 1_000_000))
  expect polish(of_products([examples.rows, examples.columns], [wild])).advice()?.scale
    == :logarithm
  expect polish(of_sums([examples.rows, examples.columns], [wild])).advice() is none
}

test "a cube of products calls for logarithms, wherever a cell is ten times off" {
  factors = Truth { effects: [[7, 23, 25], [10, 13, 30], [16, 18, 29]] }
  places = grid([3, 3, 3])
  (wild, slip) = (places[each(0..27)], each(0.1, 10.0))
  table =
    filled(places, place => F64(factors.product(place)) * if place == wild { slip } else { 1.0 })
  expect polish(table).advice()?.scale == :logarithm
}

test "a zero among exact products is the only outlier, on the logarithm" {
  table = of_products([[10, 20, 30, 300, 300], [1, 1, 2, 2, 2]], [([2, 0], 0)])
  found = summary(table, each(Form.all))
  expect found.scale == :logarithm and found.odd == [[2, 0]] and found.expected.get([2, 0]) == 30
}

test "a fill value among exact products is the only outlier, on the logarithm" {
  table = of_products([[20, 20, 500, 500, 500], [1, 1, 1, 3, 3, 3, 5]], [([3, 6], -999)])
  found = summary(table, each(Form.all))
  expect found.scale == :logarithm and found.odd == [[3, 6]] and found.expected.get([3, 6]) == 2500
}

test "a wrong sign among exact products is the only outlier, even with no two rows alike" {
  table = of_products([[183, 188, 39, 162, 157], [1, 2, 1, 2, 1, 1]], [([2, 4], -39)])
  found = summary(table, each(Form.all))
  expect found.scale == :logarithm and found.odd == [[2, 4]] and found.expected.get([2, 4]) == 39
}

// Factors that repeat are what lets another scale fit most of the cells.
test "exact products with one mistake get the logarithm, unless they nearly add up" (seed: u64) {
  var rng = random.new(seed)
  for _ in 0..10 {
    sides = [rng.between(4, 7), rng.between(4, 7)].list() + List.filled(rng.below(2), 2)
    truth = Truth {
      effects: sides.map(side => {
        factors = rng.sample([2, 3, 5, 10, 20, 30, 300, 500], rng.between(2, 4))
        List.filled_by(side, _ => factors[rng.below(factors.size)])
      }),
    }

    (wild, hole) = (sides.map(side => rng.below(side)), sides.map(side => rng.below(2 * side)))
    sound = truth.product(wild)
    typed = one_of(edit rng, [0, -sound, 10 * sound, -999, 10.pow(15)])
    table = filled(grid(sides).filter(place => place == wild or place != hole), place => {
      if place == wild { typed } else { truth.product(place) }
    })

    found = summary(table, any_form(edit rng))
    if found.scale is none {
      // README.md says that so few odd cells may be taken for mistakes in a sum.
      fewest_cells = table.values.size / max(sides[0], sides[1])
      expect found.odd.size < 3 or 2 * found.odd.size < fewest_cells
    } else {
      expect found.scale == :logarithm and found.odd == [wild] and found.expected.get(wild) == sound
    }
  }
}

test "small exact products keep the logarithm, though adding fits their sound cells to two units" {
  table = of_products([[2, 3, 3], [1, 1, 1, 1, 3, 3, 3]], [([0, 0], -999)])
  found = summary(table, each(Form.all))
  expect found.scale == :logarithm and found.odd == [[0, 0]] and found.expected.get([0, 0]) == 2
}

// The last digits of the largest cells are far more than those of a typical one.
test "exact products with one mistake get the logarithm, however large or small the floats are" {
  unit = each(1e-100, 1.0 / 7.0, 1e12, 1e100)
  var rng = random.new(1)
  for _ in 0..200 {
    factors =
      List.filled_by(2, _ => List.filled_by(6, _ => if rng.chance(0.3) { 317.0 } else { 1.3 }))
    wild = [rng.below(6), rng.below(6)].list()
    found = report(filled(grid([6, 6]), place => {
      if place == wild { 0.0 } else { unit * factors[0][place[0]] * factors[1][place[1]] }
    }))

    odd = found.outliers().map(cell => cell.labels)
    expect if found.scale is none {
      odd.size < 3
    } else {
      found.scale == :logarithm and odd == [names(wild)]
    }
  }
}

// Without the cell that has no logarithm, any figures would be exact products.
test "a wrong sign in a table with one cell to spare brings no advice" {
  table = of_cells<F64>([
    ([2, 1], -0.5),
    ([0, 0], 8.613076455947967e-200),
    ([1, 1], 1.2499999999999998e306),
    ([2, 0], 1.0),
    ([1, 0], 6661414.524092926),
  ])

  expect polish(table).advice() is none
}
