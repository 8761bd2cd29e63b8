// Which labels each observed cell has, without names or values. Labels are numbered from 0 across
// all the axes, and so are cells.

pub type AxisCount = Size where it >= 2

pub type Layout {
  pub readonly axis_count: AxisCount,
  pub readonly axis_of: List<Size>,         // For each label.
  pub readonly cells_of: List<List<Size>>,  // For each label.
  pub readonly cells: List<List<Size>>,     // Each has one label for each axis, in order.
}
  claim @cells_of.size == @axis_of.size
  claim every cell in @cells { @is_place(cell) }

pub fn Layout.new(axis_count: AxisCount) -> Layout {
  Layout { axis_count, axis_of: [], cells_of: [], cells: [] }
}

// Whether these labels are one from each axis, in order. They may name a cell or a hole.
pub spec fn Layout.is_place(self, labels: [Size]) -> Bool {
  labels.size == @axis_count
    and every axis, label in labels { label < @axis_of.size and @axis_of[label] == axis }
}

pub fn Layout.label_count(self) -> Size { @axis_of.size }

pub fn Layout.add_label(edit self, axis: Size) -> Size {
  @axis_of.push(axis)
  @cells_of.push([])
  @axis_of.size - 1
}

pub fn Layout.add_cell(edit self, take labels: List<Size>) {
  require labels.size == @axis_count
  require every axis, label in labels { label < @axis_of.size and @axis_of[label] == axis }

  for label in labels { @cells_of[label].push(@cells.size) }
  @cells.push(labels)
}

pub fn Layout.labels_on(self, axis: Size) -> List<Size> {
  var labels = List<Size>()
  for label, its_axis in @axis_of {
    if its_axis == axis { labels.push(label) }
  }

  labels
}
