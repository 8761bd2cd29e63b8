// Helpers for tables that are made from known effects.

import random { Rng }
import ../oddities { Fit, Table }
import ../src/value { Value }
import ./samples { of_cells }

pub type Place = List<Int>

pub fn grid(sides: [Int]) -> List<Place> {
  var places: List<Place> = [[]]
  for side in sides {
    places = places.flat_map(place => List.filled_by(side, label => place + [label]))
  }

  places
}

pub const longest_side = 10

pub data Truth { effects: List<List<Int>> }

pub fn any_truth(edit rng: Rng, axis_count: Size, low: Int, high: Int) -> Truth {
  Truth {
    effects: List.filled_by(
      axis_count,
      _ => List.filled_by(longest_side, _ => rng.between(low, high)),
    ),
  }
}

pub fn Truth.sum(self, place: [Int]) -> Int {
  List.filled_by(place.size, axis => @effects[axis][place[axis]]).sum()
}

pub fn Truth.product(self, place: [Int]) -> Int {
  var product = 1
  for axis, label in place { product *= @effects[axis][label] }
  product
}

pub fn filled<N: Value>(places: [Place], value: fn([Int]) -> N) -> Table<N> {
  of_cells(places.map(place => (place, value(place))))
}

pub fn largest_leftover<N: Value>(fit: Fit<N>) -> F64 {
  var largest = 0.0
  for cell in fit.cells() { largest = max(largest, cell.leftover.to_float().abs()) }
  largest
}

// The rank of the matrix that has a row for each place and a column for each label, by Bareiss's
// elimination, which is exact in whole numbers.
pub fn exact_rank(places: [List<Size>], label_count: Size) -> Int {
  var rows =
    places.map(place => List.filled_by(label_count, label => if place.has(label) { 1 } else { 0 }))
  var rank = 0, last_pivot = 1
  for column in 0..label_count {
    at = rows.find_where(row => row[column] != 0) else continue
    pivot = rows.remove(at)
    rows = rows.map(
      row => List.filled_by(
        label_count,
        i => (row[i] * pivot[column] - pivot[i] * row[column]) / last_pivot,
      )
    )
    last_pivot = pivot[column]
    rank += 1
  }

  rank
}
