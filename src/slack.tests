import random
import ../oddities { polish }
import ../tests/samples { empty_table, names }

// The rank of the matrix that has a row for each place and a column for each label, by Bareiss's
// elimination, which is exact in whole numbers.
fn exact_rank(places: [List<Size>], label_count: Size) -> Int {
  var rows =
    places.map(place => List.filled_by(label_count, label => if place.has(label) { 1 } else { 0 }))
  var rank = 0, last_pivot = 1
  for column in 0..label_count {
    at = rows.find_where(row => row[column] != 0) else continue
    pivot = rows.remove(at)
    rows = rows.map(
      row => List.filled_by(
        label_count,
        i => (row[i] * pivot[column] - pivot[i] * row[column]) / last_pivot,
      )
    )
    last_pivot = pivot[column]
    rank += 1
  }

  rank
}

test "a place is determined just when observing it would add nothing to the rank" (seed: u64) {
  var rng = random.new(seed)
  axis_count = rng.between(2, 4)
  side = rng.between(2, 5)
  var table = empty_table<Int>(axis_count)
  for _ in 0..rng.between(1, axis_count * side + 4) {
    labels = names(List.filled_by(axis_count, _ => rng.below(side)))
    if not table.has(labels) { table.add(labels, 0) }
  }

  layout = table.layout
  slack = Slack.new(layout)
  rank = exact_rank(layout.cells, layout.label_count())
  expect elimination_order(layout).sorted() == List.filled_by(layout.cells.size, cell => cell)
  places = layout.places().list()
  fit = polish(table)
  estimator = fit.estimator()
  for place in rng.sample(places, min(places.size, 12)) {
    rank_with_it = exact_rank(layout.cells + [place], layout.label_count())
    expect slack.determines(place) == (rank_with_it == rank)
    expect (estimator.estimate(table.names_of(place)) is :fitted(_)) == (rank_with_it == rank)
  }
}

test "a number times its inverse is 1" (number: Residue) {
  if number != 0 { expect times(number, inverse(number)) == 1 }
}
