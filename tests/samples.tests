// Tables for the tests. Their axes are named "0", "1" and so on, and so are each axis's labels.

import ../src/table { Table }
import ../src/value { Value }

pub fn empty_table<N: Value>(axis_count: Size) -> Table<N> {
  Table<N>.new(List.filled_by(axis_count, axis => "{axis}"))
}

pub fn names(place: [Int]) -> List<Text> { place.map(label => "{label}") }

pub fn of_cells<N: Value>(cells: [(List<Int>, N)]) -> Table<N> {
  var table = empty_table<N>(cells[0].0.size)
  for (place, value) in cells { table.add(names(place), value) }
  table
}

pub fn of_rows<N: Value>(rows: [List<N>]) -> Table<N> {
  var table = empty_table<N>(2)
  for row, values in rows {
    for column, value in values { table.add(names([row, column]), value) }
  }

  table
}

// With so few labels, generated cells often share them.
pub type FewAxes = Int where 2 <= it <= 4
pub type FewLabels = Int where 0 <= it <= 3
pub data Drawn<N: Value> { place: [FewLabels; 4], value: N }

// Makes a table of generated cells, leaving out those that it would refuse.
pub fn of_drawn<N: Value>(axis_count: FewAxes, cells: [Drawn<N>]) -> Table<N> {
  var table = empty_table<N>(axis_count)
  for cell in cells {
    labels = List.filled_by(axis_count, axis => "{cell.place[axis]}")
    if cell.value.to_float().is_finite() and not table.has(labels) { table.add(labels, cell.value) }
  }

  table
}
