import random
import ../oddities { polish }
import ../tests/helpers/rank { exact_rank }
import ../tests/helpers/tables { empty_table, names }

test "a place is determined just when observing it would add nothing to the rank" (seed: u64) {
  var rng = random.new(seed)
  axis_count = rng.between(2, 4)
  side = rng.between(2, 5)
  var table = empty_table<Int>(axis_count)
  for _ in 0..rng.between(1, axis_count * side + 4) {
    labels = names(List.filled_by(axis_count, _ => rng.below(side)))
    if not table.has(labels) { table.add(labels, 0) }
  }

  layout = table.layout
  slack = Slack.new(layout)
  rank_without = exact_rank(layout.cells, layout.label_count())
  expect elimination_order(layout).sorted() == List.filled_by(layout.cells.size, cell => cell)
  places = layout.places().list()
  fit = polish(table)
  estimator = fit.estimator()
  for place in rng.sample(places, min(places.size, 12)) {
    rank_with_it = exact_rank(layout.cells + [place], layout.label_count())
    expect slack.determines(place) == (rank_with_it == rank_without)
    expect (estimator.estimate(table.names_of(place)) is :fitted(_))
      == (rank_with_it == rank_without)
  }
}

test "the rank of a large tangle is given up on, and that of a large nested layout isn't" {
  var rng = random.new(1), tangle = empty_table<Int>(3), nested = empty_table<Int>(3)
  for at in 0..4000 {
    labels = names(List.filled_by(3, _ => rng.below(1200)))
    if not tangle.has(labels) { tangle.add(labels, 0) }
    nested.add(names([at / 4, at % 4, at / 4]), 0)
  }

  expect rank(tangle.layout) is none
  expect rank(nested.layout) == 1000 + 4 - 1
}

test "a number times its inverse is 1" (number: Residue) {
  if number != 0 { expect times(number, inverse(number)) == 1 }
}
