// Makes tables and reads them back. Axes and labels are named "0", "1" and so on, so in every test
// a cell's labels are its indexes, counting from 0.

import ../../oddities { Fit, Options, Scale, Table, polish }
import ../../src/value { Value }

pub type Place = List<Int>

pub fn grid(sides: [Int]) -> List<Place> {
  var places: List<Place> = [[]]
  for side in sides {
    places = places.flat_map(place => List.filled_by(side, label => place + [label]))
  }

  places
}

// Each branch opens a month after the one before it.
pub fn staircase(branches: Int, open_months: Int) -> List<Place> {
  grid([branches, open_months]).map(place => [place[0], place[0] + place[1]].list())
}

pub fn names(place: [Int]) -> List<Text> { place.map(label => "{label}") }

pub fn place_of(labels: [Text]) -> List<Int> {
  labels.map(label => label.to_int() else panic("the labels are numbers"))
}

pub fn empty_table<N: Value>(axis_count: Size) -> Table<N> {
  Table<N>.new(List.filled_by(axis_count, axis => "{axis}"))
}

pub fn of_cells<N: Value>(cells: [(List<Int>, N)]) -> Table<N> {
  var table = empty_table<N>(cells[0].0.size)
  for (place, value) in cells { table.add(names(place), value) }
  table
}

pub fn filled<N: Value>(places: [Place], value: fn([Int]) -> N) -> Table<N> {
  of_cells(places.map(place => (place, value(place))))
}

pub fn of_rows<N: Value>(rows: [List<N>]) -> Table<N> {
  with_holes(rows.map(row => row.map(value => some(value))))
}

// The same, where none is a hole. The cells are added row by row.
pub fn with_holes<N: Value>(rows: [List<N?>]) -> Table<N> {
  var table = empty_table<N>(2)
  for row, values in rows {
    for column, value in values {
      if value is some(figure) { table.add(names([row, column]), figure) }
    }
  }

  table
}

// The effects that a table is made from, with a list for each axis.
pub data Truth { effects: List<List<Int>> }

pub fn Truth.sum(self, place: [Int]) -> Int {
  List.filled_by(place.size, axis => @effects[axis][place[axis]]).sum()
}

pub fn Truth.product(self, place: [Int]) -> Int {
  var product = 1
  for axis, label in place { product *= @effects[axis][label] }
  product
}

// A cell's place, and the value that was typed there by mistake, or none for a hole.
pub type Change = (Place, Int?)

// Every product of one factor from each list, apart from the changes.
pub fn of_products(take factors: List<List<Int>>, changes: List<Change> = []) -> Table<Int> {
  truth = Truth { effects: factors }
  changed(truth, changes, place => truth.product(place))
}

// The same for sums.
pub fn of_sums(take amounts: List<List<Int>>, changes: List<Change> = []) -> Table<Int> {
  truth = Truth { effects: amounts }
  changed(truth, changes, place => truth.sum(place))
}

fn changed(truth: Truth, changes: [Change], sound: fn([Int]) -> Int) -> Table<Int> {
  of_cells(grid(truth.effects.map(effects => effects.size)).filter_map(place => {
    (_, typed) = changes.first_where(change => change.0 == place) else return (place, sound(place))
    (place, try typed)
  }))
}

// A table has no public call that lists its cells' labels, but a fit has. With no sweeps, the
// polish costs little and can't overflow.
pub fn unswept<N: Value>(table: Table<N>) -> Fit<N> { polish(table, Options { max_sweeps: 0 }) }

pub fn cells_of<N: Value>(table: Table<N>) -> List<(Place, N)> {
  unswept(table).cells().map(cell => (place_of(cell.labels), cell.value))
}

pub fn as_floats(table: Table<Int>) -> Table<F64> {
  of_cells(cells_of(table).map(((place, value)) => (place, F64(value))))
}

pub fn as_losses(table: Table<Int>) -> Table<Int> {
  of_cells(cells_of(table).map(((place, value)) => (place, -value)))
}

// The sign of the figures that a scale takes.
pub fn sign_of(scale: Scale) -> F64 {
  if scale.is_for_negatives { -1.0 } else { 1.0 }
}
