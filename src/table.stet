// A table of labeled cells, in two or more dimensions. A cell that was never added is a hole.

import ./layout { Layout }
import ./origin { Origin }
import ./value { Overflow, Value }

pub type TableError =
  | too_few_axes
  | repeated_axis(Text)
  | wrong_label_count(List<Text>)
  | repeated_cell(List<Text>)
  | not_finite(List<Text>)
  | unknown_axis(Text)
  | unknown_label(Text, Text)  // The axis, and the label that it doesn't have.

TableError is Shown {
  fn text(self) -> Text {
    match self {
      :too_few_axes => "a table needs at least two axes"
      :repeated_axis(axis) => "two axes are named {axis}"
      :wrong_label_count(labels) => "({labels.join(", ")}) isn't one label for each axis"
      :repeated_cell(labels) => "the cell ({labels.join(", ")}) already has a value"
      :not_finite(labels) => "the value for ({labels.join(", ")}) isn't a finite number"
      :unknown_axis(axis) => "no axis is named {axis}"
      :unknown_label(axis, label) => "no cell has the label {label} on the axis {axis}"
    }
  }
}

// N is Int or F64.
pub type Table<N: Value> {
  pub readonly axes: List<Text>,
  pub readonly values: List<N>,  // In the order that the cells were added.
  internal readonly layout: Layout,
  internal readonly label_names: List<Text>,
  internal origin: Origin? = none,       // Only a table that was rescaled has one.
  label_numbers: List<Map<Text, Size>>,  // For each axis.
  cell_numbers: Map<List<Size>, Size>,
}
  claim @values.size == @layout.cells.size, @label_names.size == @layout.axis_of.size
  claim @axes.size == @layout.axis_count, @label_numbers.size == @axes.size
  claim are_distinct(@axes)
  claim numbers_match_names(@label_numbers, @label_names, @layout.axis_of)
  claim numbers_match_cells(@cell_numbers, @layout.cells)

pub spec fn are_distinct(names: [Text]) -> Bool {
  every later, name in names {
    every earlier in 0..later { names[earlier] != name }
  }
}

// Whether each label's name leads to its number on its own axis, and no other name leads anywhere.
spec fn numbers_match_names(numbers: [Map<Text, Size>], names: [Text], axis_of: [Size]) -> Bool {
  names.size == axis_of.size
    and every label, axis in axis_of {
      axis < numbers.size and numbers[axis].get(names[label]) == label
    }
    and every axis, on_axis in numbers {
      every name, label in on_axis {
        label < names.size and axis_of[label] == axis and names[label] == name
      }
    }
}

// Whether each cell's place leads to its number, and no other place leads anywhere.
spec fn numbers_match_cells(numbers: Map<List<Size>, Size>, cells: [List<Size>]) -> Bool {
  every cell, place in cells { numbers.get(place) == cell }
    and every place, cell in numbers { cell < cells.size and cells[cell] == place }
}

// Whether a label is on this axis, and has this name.
pub spec fn Table.is_label(self, label: Int, axis: Int, name: Str) -> Bool {
  0 <= label < @label_names.size and @layout.axis_of[label] == axis and @label_names[label] == name
}

// Whether `labels` are the names of this place's labels.
pub spec fn Table.is_named(self, place: [Size], labels: [Text]) -> Bool {
  @layout.is_place(place)
    and labels.size == place.size
    and every axis, label in place { @label_names[label] == labels[axis] }
}

// Whether the cell whose value is `values[cell]` has these labels.
pub spec fn Table.is_labeled(self, cell: Int, labels: [Text]) -> Bool {
  0 <= cell < @layout.cells.size and @is_named(@layout.cells[cell], labels)
}

pub spec fn Table.is_observed(self, labels: [Text]) -> Bool {
  any cell in 0..@values.size { @is_labeled(cell, labels) }
}

pub spec fn Table.is_hole(self, place: [Size]) -> Bool {
  @layout.is_place(place) and not @layout.cells.has(place)
}

// Whether a cell of one table has the same labels as a cell of another.
pub spec fn share_labels<A: Value, B: Value>(
  a: Table<A>,
  in_a: Int,
  b: Table<B>,
  in_b: Int,
) -> Bool {
  0 <= in_a < a.values.size
    and 0 <= in_b < b.values.size
    and a.axes.size == b.axes.size
    and every axis, label in a.layout.cells[in_a] {
      a.label_names[label] == b.label_names[b.layout.cells[in_b][axis]]
    }
}

pub proof fn labels_differ<N: Value>(table: Table<N>, one: Int, other: Int) {
  claim if share_labels(table, one, table, other) { one == other }
}

// Makes an empty table. The axes are swept in the order that they're given here.
pub fn Table.new(axes: [Text]) -> Table<N> fails TableError {
  claim succeeds == (axes.size >= 2 and are_distinct(axes))
  claim if succeeds { result.axes == axes and result.values.is_empty() }

  if axes.size < 2 { fail :too_few_axes }
  var seen = Set<Text>()
  for axis in axes {
    if not seen.add(axis) { fail :repeated_axis(axis) }
  }

  Table {
    axes,
    values: [],
    layout: Layout.new(axes.size),
    label_names: [],
    label_numbers: List.filled(axes.size, Map<Text, Size>()),
    cell_numbers: Map(),
  }
}

// Adds a cell, which has one label for each axis. A label is new the first time that it's used.
pub fn Table.add(edit self, labels: [Text], value: N) fails TableError {
  claim if succeeds { identical(@values, old @values + [value]) } else { identical(self, old self) }
  claim @axes == old @axes
  claim succeeds
    == (labels.size == @axes.size
      and value.to_float().is_finite()
      and not (old self).is_observed(labels))

  // The new cell has these labels, and every earlier cell keeps its own.
  claim if succeeds { @is_labeled(old @values.size, labels) }
  claim (old @layout.cells).is_prefix_of(@layout.cells)
  claim (old @label_names).is_prefix_of(@label_names)

  if labels.size != @axes.size { fail :wrong_label_count(labels) }
  if not value.to_float().is_finite() { fail :not_finite(labels) }

  // Keeping the first value, the last or their sum would each be a guess.
  if @has(labels) { fail :repeated_cell(labels) }

  var place = List<Size>()
  spec before = self
  for axis, name in labels {
    invariant before.label_names.is_prefix_of(@label_names)
    invariant place.size == axis and every at, label in place {
      label < @label_names.size
        and @layout.axis_of[label] == at
        and @label_names[label] == labels[at]
    }

    if not @label_numbers[axis].has(name) {
      @label_numbers[axis][name] = @layout.add_label(axis)
      @label_names.push(name)
    }

    place.push(@label_numbers[axis].get(name) else panic("the label was just added"))
  }

  @cell_numbers[place] = @values.size
  @layout.add_cell(place)
  @values.push(value)
}

// Whether a cell with these labels has been added.
pub fn Table.has(self, labels: [Text]) -> Bool {
  claim result == @is_observed(labels)

  place = @place_named(labels) catch _ { return false }
  @cell_at(place) is not none
}

// Returns an axis's labels, in the order that they first appeared.
pub fn Table.labels(self, axis: Str) -> List<Text> fails TableError {
  claim every at, its_name in @axes {
    if its_name == axis {
      succeeds
        and every name in result {
          any label in 0..@label_names.size { @is_label(label, at, name) }
        }
        and every label, name in @label_names {
          if @is_label(label, at, name) { result.has(name) }
        }
    }
  }

  @label_numbers[@axis_named(axis)].keys()
}

// The same cells with every sign flipped, as if they'd been added that way.
internal fn Table.negated(self) -> Table<N> fails Overflow {
  Table { ..self, values: @values.map(value => N.zero().minus(value)), origin: none }
}

internal fn Table.axis_named(self, name: Str) -> Size fails TableError {
  claim if succeeds { result < @axes.size and @axes[result] == name }
  claim every axis, its_name in @axes {
    if its_name == name { succeeds and result == axis }
  }

  @axes.find_where(axis => axis == name) else fail :unknown_axis(name)
}

internal fn Table.label_named(self, axis: Size, name: Str) -> Size fails TableError {
  claim if succeeds { @is_label(result, axis, name) }
  claim every label in 0..@label_names.size {
    if @is_label(label, axis, name) { succeeds and result == label }
  }

  @label_numbers[axis].get(name) else fail :unknown_label(@axes[axis], name)
}

internal fn Table.place_named(self, labels: [Text]) -> List<Size> fails TableError {
  claim if succeeds { @is_named(result, labels) }
  claim every place: List<Size> {
    if @is_named(place, labels) { succeeds and result == place }
  }

  if labels.size != @axes.size { fail :wrong_label_count(labels) }
  List.filled_by(labels.size, axis => @label_named(axis, labels[axis]))
}

internal fn Table.names_of(self, place: [Size]) -> List<Text> {
  place.map(label => @label_names[label])
}

// Returns the number of the cell at a place, or none for a hole.
internal fn Table.cell_at(self, place: [Size]) -> Size? {
  claim if result is some(cell) { cell < @layout.cells.size and @layout.cells[cell] == place }
  claim every cell, its_place in @layout.cells {
    if its_place == place { result == cell }
  }

  @cell_numbers.get(place)
}
