// A table that adds up gets no advice, even with scatter or a few mistakes. The tests in
// tests/fit/adding_up.tests and tests/fit/wild_cells.tests expect that of their tables too.

import random
import ../../oddities { polish }
import ../helpers/draws { any_amounts, any_sign, any_truth }
import ../helpers/layouts { full_layout }
import ../helpers/tables { as_floats, filled, grid, of_rows }

test "a table that's flat or too small to judge gets no advice" {
  expect polish(of_rows<Int>([[1, 10], [100]])).advice() is none
  flat = polish(of_rows<F64>(List.filled(3, List.filled(3, each(0.0, 0.1)))))
  expect flat.diagnostic_slope() is none and flat.advice() is none
}

test "times in nanoseconds that nearly add up need no other scale" {
  delays: List<List<Int>> = [
    [20, 298, 587, 901],
    [1012, 1307, 1612, 1892],
    [1999, 2298, 2617, 2911],
  ]
  times = delays.map(line => line.map(delay => 1_700_000_000_000_000_000 + delay))
  expect polish(of_rows(times)).advice() is none
}

// Over so narrow a range every scale is a straight line, so none can really fit better.
test "noisy sums get no advice, however far from zero they lie" {
  base = 10.pow(each(9..=18))
  scatter = each(3, 30, 3000)
  var rng = random.new(1)
  for _ in 0..10 {
    truth = any_truth(edit rng, 2, 0, 10_000)
    places = grid([8, 8]).filter(_ => rng.chance(0.99))
    table = filled(places, place => base + truth.sum(place) + rng.between(-scatter, scatter))
    expect polish(table).advice() is none and polish(as_floats(table)).advice() is none
  }
}

test "flawed cells that any label could outvote lead to no advice" (seed: u64) {
  var rng = random.new(seed)
  count = rng.between(1, 3)
  places = full_layout(edit rng, 2 * count + 1)
  truth = any_amounts(edit rng, places)
  errors = Map.of(places[..count], place => (place, any_sign(edit rng) * 10.pow(rng.between(0, 4))))
  fit = polish(filled(places, place => truth.sum(place) + (errors.get(place) else 0)))
  expect fit.advice() is none
}

// A month has eight cells, so three odd ones are outvoted, and four aren't.
test "whole numbers get advice once half of a label's cells are odd" {
  (fifth, odd_cells) = each((300, 3), (600, 4))
  branches = [300, 300, 300, 300, fifth, 100, 200, 500].list()
  fit = polish(
    filled(grid([8, 12]), place => branches[place[0]] * if place[1] == 11 { 2 } else { 1 })
  )
  expect fit.outliers().size == odd_cells
  expect (fit.advice() is not none) == (odd_cells == 4)
}
