// Tables for the tests. Their axes are named "0", "1" and so on, and so are each axis's labels.

import ../oddities { Fit, Options, Scale, polish }
import ../src/table { Table }
import ../src/value { Value }

pub fn empty_table<N: Value>(axis_count: Size) -> Table<N> {
  Table<N>.new(List.filled_by(axis_count, axis => "{axis}"))
}

pub fn names(place: [Int]) -> List<Text> { place.map(label => "{label}") }

pub fn of_cells<N: Value>(cells: [(List<Int>, N)]) -> Table<N> {
  var table = empty_table<N>(cells[0].0.size)
  for (place, value) in cells { table.add(names(place), value) }
  table
}

pub fn of_rows<N: Value>(rows: [List<N>]) -> Table<N> {
  var table = empty_table<N>(2)
  for row, values in rows {
    for column, value in values { table.add(names([row, column]), value) }
  }

  table
}

// With so few labels, generated cells often share them.
pub type FewAxes = Int where 2 <= it <= 4
pub type FewLabels = Int where 0 <= it <= 3
pub data Drawn<N: Value> { place: [FewLabels; 4], value: N }

// Makes a table of generated cells, leaving out those that it would refuse.
pub fn of_drawn<N: Value>(axis_count: FewAxes, cells: [Drawn<N>]) -> Table<N> {
  var table = empty_table<N>(axis_count)
  for cell in cells {
    labels = List.filled_by(axis_count, axis => "{cell.place[axis]}")
    if cell.value.to_float().is_finite() and not table.has(labels) { table.add(labels, cell.value) }
  }

  table
}

pub fn place_of(labels: [Text]) -> List<Int> {
  labels.map(label => label.to_int() else panic("the labels are numbers"))
}

pub fn as_floats(table: Table<Int>) -> Table<F64> {
  var floats = Table<F64>.new(table.axes)
  for cell in polish(table, Options { max_sweeps: 0 }).cells() {
    floats.add(cell.labels, F64(cell.value))
  }

  floats
}

// The sign of the figures that a scale takes.
pub fn sign_of(scale: Scale) -> F64 {
  if scale.is_for_negatives { -1.0 } else { 1.0 }
}

// How far the worst of the filled holes is from its true value.
pub fn hole_error<N: Value>(fit: Fit<N>, truth: fn([Int]) -> F64) -> F64 {
  var worst = 0.0
  for hole in fit.holes() {
    :fitted(value) = hole.estimate else continue
    worst = max(worst, (value.to_float() - truth(place_of(hole.labels))).abs())
  }

  worst
}

pub fn is_ordinary<N: Value>(fit: Fit<N>) -> Bool {
  fit.outliers().is_empty() and fit.advice() is none
}
