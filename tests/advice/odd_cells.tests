// If most labels are alike, only a few odd cells show that the effects multiply. A scale is then
// advised if it cuts the error of the worst cells, or it's the logarithm and explains the outliers.

import random { Rng }
import ../../oddities { Table, polish, report }
import ../../src/value { Value }
import ../helpers/draws { FewAxes, between, longest_side }
import ../helpers/forms { Form, any_form, summary }
import ../helpers/layouts { any_layout }
import ../helpers/tables { Truth, as_floats, filled, grid, of_rows, with_holes }

fn doubled_in_december(place: [Int]) -> Int {
  100 * (place[0] + 1) * if place[1] == 11 { 2 } else { 1 }
}

test "sales that double in December call for logarithms, with or without a hole" {
  hole: List<Int> = each([], [7, 11])
  table = filled(grid([8, 12]).filter(place => place != hole), place => doubled_in_december(place))
  expect polish(table).advice()?.scale == :logarithm
  expect polish(as_floats(table)).advice()?.scale == :logarithm
}

test "sales that double in December call for logarithms, even if they vary by 1%" {
  var rng = random.new(1)
  table =
    filled(grid([20, 12]), place => F64(doubled_in_december(place)) * (1.0 + 0.01 * rng.normal()))
  expect polish(table).advice()?.scale == :logarithm
}

test "products are never left with three odd cells and no advice, however many factors are alike" (
  seed: u64,
  axis_count: FewAxes,
) {
  var rng = random.new(seed)
  shares = List.filled_by(axis_count, _ => rng.float())
  truth = Truth {
    effects: shares.map(alike => List.filled_by(longest_side, _ => if rng.chance(alike) {
      100
    } else {
      rng.between(20, 500)
    })),
  }

  places = if rng.chance(0.5) {
    any_layout(edit rng, axis_count)
  } else {
    grid(
      List.filled_by(axis_count, axis => rng.between(2, if axis < 2 { longest_side } else { 3 }))
    )
  }

  fit = polish(filled(places, place => F64(truth.product(place))))
  expect fit.outliers().size < 3 or fit.advice()?.scale == :logarithm
}

test "sales that double in December and vary by 2% get the logarithm, with or without a hole" {
  (last, figure) = each((some(2750), 2696), (none, 2694))
  table = with_holes<Int>([
    [344, 356, 351, 355, 347, 692],
    [449, 448, 458, 456, 445, 888],
    [489, 498, 496, 499, 490, 969],
    [549, 536, 541, 536, 531, 1094],
    [1363, 1344, 1374, 1341, 1383, last],
  ])

  found = summary(table, each(Form.all))
  expect found.scale == :logarithm and found.odd.is_empty() and found.expected.get([4, 5]) == figure
}

test "small rounded products get the logarithm" {
  table =
    of_rows<Int>([[3, 5, 6, 26], [4, 6, 6, 28], [4, 6, 7, 33], [5, 7, 8, 34], [9, 13, 15, 67]])
  found = summary(table, each(Form.all))
  expect found.scale == :logarithm and found.odd.is_empty() and found.expected.get([4, 3]) == 67
}

// Each cell varies by up to `scatter`. Half of the tables have a few holes.
fn noisy_products(edit rng: Rng, sizes: [F64], factors: [F64], scatter: F64) -> Table<Int> {
  density = if rng.chance(0.5) { 1.0 } else { 0.95 }
  filled(grid([sizes.size, factors.size]).filter(_ => rng.chance(density)), place => {
    noise = between(edit rng, 1.0 - scatter, 1.0 + scatter)
    Int.nearest(sizes[place[0]] * factors[place[1]] * noise)
  })
}

// Whether a report keeps to adding, and blames so many cells, which are all ordinary on the
// logarithm.
fn blames_sound_cells(table: Table<Int>, form: Form, least: Int) -> Bool {
  found = summary(table, form)
  found.scale is none
    and found.odd.size >= least
    and report(table, scaling: :named(:logarithm)).outliers().is_empty()
}

test "sales that double in December are seldom blamed for it" {
  (branches, months, scatter, smallest, largest) =
    each((10, 12, 0.05, 300.0, 1500.0), (10, 12, 0.04, 600.0, 1000.0), (5, 6, 0.02, 300.0, 1500.0))
  var rng = random.new(1), blamed = 0
  for _ in 0..200 {
    sizes = List.filled_by(branches, _ => between(edit rng, smallest, largest))
    table = noisy_products(edit rng, sizes, List.filled(months - 1, 1.0) + [2.0], scatter)
    if blames_sound_cells(table, any_form(edit rng), 2) { blamed += 1 }
  }

  expect blamed <= 4
}

// With no scatter, adding often misses only two cells, which are then taken for mistakes.
test "small rounded products are seldom blamed for multiplying" {
  var rng = random.new(1), blamed = 0
  for _ in 0..200 {
    sizes = List.filled_by(5, _ => between(edit rng, 1.7, 5.0))
    factors = List.filled_by(3, _ => between(edit rng, 1.8, 3.3)) + [14.0]
    if blames_sound_cells(noisy_products(edit rng, sizes, factors, 0.0), any_form(edit rng), 3) {
      blamed += 1
    }
  }

  expect blamed <= 1
}

test "a December that adds an amount seldom brings advice, even with a mistake" {
  (branches, months, slip) = (each(5, 10), each(6, 12), each(0.0, 400.0))
  var rng = random.new(1), advised = 0
  for _ in 0..100 {
    sizes = List.filled_by(branches, _ => between(edit rng, 300.0, 1500.0))
    table = filled(grid([branches, months]), place => {
      peak = if place[1] < months - 1 { 0.0 } else if place[0] == 0 { 800.0 + slip } else { 800.0 }
      Int.nearest(sizes[place[0]] + peak + 10.0 * rng.normal())
    })

    if summary(table, any_form(edit rng)).scale is not none { advised += 1 }
  }

  expect advised <= 1
}
