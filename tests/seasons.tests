// Sales that are a branch's size times a month's factor, where most months are alike.

import random
import ../oddities { polish }
import ./helpers/tables { as_floats, filled, grid }

fn doubled_in_december(place: [Int]) -> Int {
  100 * (place[0] + 1) * if place[1] == 11 { 2 } else { 1 }
}

test "sales that double in December call for logarithms, with or without a hole" {
  hole: List<Int> = each([], [7, 11])
  table = filled(grid([8, 12]).filter(place => place != hole), place => doubled_in_december(place))
  expect polish(table).advice()?.scale == :logarithm
  expect polish(as_floats(table)).advice()?.scale == :logarithm
}

test "sales that double in December call for logarithms, even if they vary by 1%" {
  var rng = random.new(1)
  table =
    filled(grid([20, 12]), place => F64(doubled_in_december(place)) * (1.0 + 0.01 * rng.normal()))
  expect polish(table).advice()?.scale == :logarithm
}

// A month has eight cells, so three odd ones are outvoted, and four aren't.
test "whole numbers get advice once half of a label's cells are odd" {
  (fifth, odd_cells) = each((300, 3), (600, 4))
  branches = [300, 300, 300, 300, fifth, 100, 200, 500].list()
  fit = polish(
    filled(grid([8, 12]), place => branches[place[0]] * if place[1] == 11 { 2 } else { 1 })
  )
  expect fit.outliers().size == odd_cells
  expect (fit.advice() is not none) == (odd_cells == 4)
}
