// An exact model of how many effects are free, which shares nothing with src/slack.stet.

// The rank of the matrix that has a row for each place and a column for each label, by Bareiss's
// elimination, which is exact in whole numbers.
pub fn exact_rank(places: [List<Size>], label_count: Size) -> Int {
  var rows =
    places.map(place => List.filled_by(label_count, label => if place.has(label) { 1 } else { 0 }))
  var rank = 0, last_pivot = 1
  for column in 0..label_count {
    at = rows.find_where(row => row[column] != 0) else continue
    pivot = rows.remove(at)
    rows = rows.map(
      row => List.filled_by(
        label_count,
        i => (row[i] * pivot[column] - pivot[i] * row[column]) / last_pivot,
      )
    )
    last_pivot = pivot[column]
    rank += 1
  }

  rank
}
