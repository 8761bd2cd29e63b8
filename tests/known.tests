// Helpers for tables that are made from known effects.

import random { Rng }
import ../oddities { Fit, Table }
import ../src/value { Value }
import ./samples { of_cells }

pub type Place = List<Int>

pub fn grid(sides: [Int]) -> List<Place> {
  var places: List<Place> = [[]]
  for side in sides {
    places = places.flat_map(place => List.filled_by(side, label => place + [label]))
  }

  places
}

pub const longest_side = 10

pub data Truth { effects: List<List<Int>> }

pub fn any_truth(edit rng: Rng, axis_count: Size, low: Int, high: Int) -> Truth {
  Truth {
    effects: List.filled_by(
      axis_count,
      _ => List.filled_by(longest_side, _ => rng.between(low, high)),
    ),
  }
}

pub fn Truth.sum(self, place: [Int]) -> Int {
  List.filled_by(place.size, axis => @effects[axis][place[axis]]).sum()
}

pub fn Truth.product(self, place: [Int]) -> Int {
  var product = 1
  for axis, label in place { product *= @effects[axis][label] }
  product
}

pub fn filled<N: Value>(places: [Place], value: fn([Int]) -> N) -> Table<N> {
  of_cells(places.map(place => (place, value(place))))
}

pub fn largest_leftover<N: Value>(fit: Fit<N>) -> F64 {
  var largest = 0.0
  for cell in fit.cells() { largest = max(largest, cell.leftover.to_float().abs()) }
  largest
}
