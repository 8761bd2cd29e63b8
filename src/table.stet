// A table of labeled cells, in two or more dimensions. A cell that was never added is a hole.

import ./layout { Layout }
import ./value { Value }

pub type TableError =
  | too_few_axes
  | repeated_axis(Text)
  | wrong_label_count(List<Text>)
  | repeated_cell(List<Text>)
  | not_finite(List<Text>)
  | unknown_axis(Text)
  | unknown_label(Text, Text)  // The axis, and the label that it doesn't have.

TableError is Shown {
  fn text(self) -> Text {
    match self {
      :too_few_axes => "a table needs at least two axes"
      :repeated_axis(axis) => "two axes are named {axis}"
      :wrong_label_count(labels) => "({labels.join(", ")}) isn't one label for each axis"
      :repeated_cell(labels) => "the cell ({labels.join(", ")}) already has a value"
      :not_finite(labels) => "the value for ({labels.join(", ")}) isn't a finite number"
      :unknown_axis(axis) => "no axis is named {axis}"
      :unknown_label(axis, label) => "no cell has the label {label} on the axis {axis}"
    }
  }
}

// N is Int or F64.
pub type Table<N: Value> {
  pub readonly axes: List<Text>,
  pub readonly values: List<N>,  // In the order that the cells were added.
  internal readonly layout: Layout,
  internal readonly label_names: List<Text>,
  label_numbers: List<Map<Text, Size>>,  // For each axis.
  cell_numbers: Map<List<Size>, Size>,
}
  claim @values.size == @layout.cells.size

// Makes an empty table. The axes are swept in the order that they're given here.
pub fn Table.new(axes: [Text]) -> Table<N> fails TableError {
  if axes.size < 2 { fail :too_few_axes }
  var seen = Set<Text>()
  for axis in axes {
    if not seen.add(axis) { fail :repeated_axis(axis) }
  }

  Table {
    axes,
    values: [],
    layout: Layout.new(axes.size),
    label_names: [],
    label_numbers: List.filled(axes.size, Map<Text, Size>()),
    cell_numbers: Map(),
  }
}

// Adds a cell, which has one label for each axis. A label is new the first time that it's used.
pub fn Table.add(edit self, labels: [Text], value: N) fails TableError {
  claim if succeeds { identical(@values, old @values + [value]) } else { identical(self, old self) }

  if labels.size != @axes.size { fail :wrong_label_count(labels) }
  if not value.to_float().is_finite() { fail :not_finite(labels) }

  // Keeping the first value, the last or their sum would each be a guess.
  if @has(labels) { fail :repeated_cell(labels) }

  var place = List<Size>()
  for axis, name in labels {
    if not @label_numbers[axis].has(name) {
      @label_numbers[axis][name] = @layout.add_label(axis)
      @label_names.push(name)
    }

    place.push(@label_numbers[axis].get(name) else panic("the label was just added"))
  }

  @cell_numbers[place] = @values.size
  @layout.add_cell(place)
  @values.push(value)
}

// Whether a cell with these labels has been added.
pub fn Table.has(self, labels: [Text]) -> Bool {
  place = @place_named(labels) catch _ { return false }
  @cell_at(place) is not none
}

// Returns an axis's labels, in the order that they first appeared.
pub fn Table.labels(self, axis: Str) -> List<Text> fails TableError {
  @label_numbers[@axis_named(axis)].keys()
}

internal fn Table.axis_named(self, name: Str) -> Size fails TableError {
  @axes.find_where(axis => axis == name) else fail :unknown_axis(name)
}

internal fn Table.label_named(self, axis: Size, name: Str) -> Size fails TableError {
  @label_numbers[axis].get(name) else fail :unknown_label(@axes[axis], name)
}

internal fn Table.place_named(self, labels: [Text]) -> List<Size> fails TableError {
  if labels.size != @axes.size { fail :wrong_label_count(labels) }
  List.filled_by(labels.size, axis => @label_named(axis, labels[axis]))
}

internal fn Table.names_of(self, place: [Size]) -> List<Text> {
  place.map(label => @label_names[label])
}

// Returns the number of the cell at a place, or none for a hole.
internal fn Table.cell_at(self, place: [Size]) -> Size? { @cell_numbers.get(place) }
