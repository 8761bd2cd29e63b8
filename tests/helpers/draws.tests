// Draws numbers, effects and cells at random.

import random { Rng }
import ../../oddities { Table }
import ../../src/value { Value }
import ./tables { Place, Truth, empty_table }

pub fn any_sign(edit rng: Rng) -> Int {
  if rng.chance(0.5) { 1 } else { -1 }
}

pub fn one_of<T: Copy + Owned>(edit rng: Rng, choices: [T]) -> T {
  rng.choice(choices) else panic("there are some")
}

pub fn between(edit rng: Rng, low: F64, high: F64) -> F64 { low + (high - low) * rng.float() }

pub const longest_side = 10

pub fn any_truth(edit rng: Rng, axis_count: Size, low: Int, high: Int) -> Truth {
  Truth {
    effects: List.filled_by(
      axis_count,
      _ => List.filled_by(longest_side, _ => rng.between(low, high)),
    ),
  }
}

// The effects may be small or large beside the overall value.
pub fn any_amounts(edit rng: Rng, places: [Place]) -> Truth {
  low = rng.between(-1, 3) * 10.pow(rng.between(0, if rng.chance(0.8) { 3 } else { 17 }))
  any_truth(edit rng, places[0].size, low, low + 10.pow(rng.between(0, 3)))
}

// How many decimal places floats are rounded to.
pub type Places = Int where 0 <= it <= 6

// With so few labels, generated cells often share them.
pub type FewAxes = Int where 2 <= it <= 4
pub type FewLabels = Int where 0 <= it <= 3
pub data Drawn<N: Value> { place: [FewLabels; 4], value: N }

// Makes a table of generated cells, leaving out those that it would refuse.
pub fn of_drawn<N: Value>(axis_count: FewAxes, cells: [Drawn<N>]) -> Table<N> {
  var table = empty_table<N>(axis_count)
  for cell in cells {
    labels = List.filled_by(axis_count, axis => "{cell.place[axis]}")
    if cell.value.to_float().is_finite() and not table.has(labels) { table.add(labels, cell.value) }
  }

  table
}
