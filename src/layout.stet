// Which labels each observed cell has, without names or values. Labels are numbered from 0 across
// all the axes, and so are cells.

pub type AxisCount = Size where it >= 2

pub type Layout {
  pub readonly axis_count: AxisCount,
  pub readonly axis_of: List<Size>,         // For each label.
  pub readonly cells_of: List<List<Size>>,  // For each label.
  pub readonly cells: List<List<Size>>,     // Each has one label for each axis, in order.
}
  claim @cells_of.size == @axis_of.size
  claim every cell in @cells { @is_place(cell) }
  claim every cells in @cells_of {
    every cell in cells { cell < @cells.size }
  }

pub fn Layout.new(axis_count: AxisCount) -> Layout {
  Layout { axis_count, axis_of: [], cells_of: [], cells: [] }
}

// Whether these labels are one from each axis, in order. They may name a cell or a hole.
pub spec fn Layout.is_place(self, labels: [Size]) -> Bool {
  labels.size == @axis_count
    and every axis, label in labels { label < @axis_of.size and @axis_of[label] == axis }
}

pub fn Layout.label_count(self) -> Size { @axis_of.size }

pub fn Layout.add_label(edit self, axis: Size) -> Size {
  @axis_of.push(axis)
  @cells_of.push([])
  @axis_of.size - 1
}

pub fn Layout.add_cell(edit self, take labels: List<Size>) {
  require labels.size == @axis_count
  require every axis, label in labels { label < @axis_of.size and @axis_of[label] == axis }

  for label in labels { @cells_of[label].push(@cells.size) }
  @cells.push(labels)
}

// Whether these are all of an axis's labels, in the order that they were added.
pub spec fn Layout.lists_labels_on(self, axis: Int, labels: [Size]) -> Bool {
  is_rising(labels)
    and every label in labels { label < @axis_of.size and @axis_of[label] == axis }
    and every label, its_axis in @axis_of {
      if its_axis == axis { labels.has(label) }
    }
}

spec fn is_rising(labels: [Size]) -> Bool {
  every later, label in labels {
    every earlier in 0..later { labels[earlier] < label }
  }
}

pub fn Layout.labels_on(self, axis: Size) -> List<Size> {
  claim @lists_labels_on(axis, result)

  var labels = List<Size>()
  for label, its_axis in @axis_of {
    if its_axis == axis { labels.push(label) }
  }

  labels
}

// Every way to choose one label from each axis, with the last axis changing fastest.
pub fn Layout.places(self) -> Places {
  claim result.are_of(self)
  claim every place: List<Size> { result.has_ahead(place) == @is_place(place) }

  choices = List.filled_by(@axis_count, axis => @labels_on(axis))
  is_done = choices.any(labels => labels.is_empty())
  Places { choices, chosen: List.filled(@axis_count, 0), is_done }
}

pub type Places { choices: List<List<Size>>, chosen: List<Int>, is_done: Bool }
  claim @chosen.size == @choices.size
  claim every labels in @choices { is_rising(labels) }
  claim @is_done or every axis, at in @chosen { 0 <= at < @choices[axis].size }

pub spec fn Places.are_of(self, layout: Layout) -> Bool {
  @choices.size == layout.axis_count
    and every axis, labels in @choices { layout.lists_labels_on(axis, labels) }
}

// Whether a place is still to come.
pub spec fn Places.has_ahead(self, place: [Size]) -> Bool {
  not @is_done
    and place.size == @choices.size
    and every axis, label in place { @choices[axis].has(label) }
    and not comes_before(place, @current())
}

spec fn Places.current(self) -> [Size] {
  require not @is_done

  range_list(0, @chosen.size).map(axis => @choices[axis][@chosen[axis]])
}

// Whether `a` has the lower label, on the first axis where the two places differ.
spec fn comes_before(a: [Size], b: [Size]) -> Bool {
  a.size == b.size and any axis in 0..a.size {
    a[axis] < b[axis] and every earlier in 0..axis { a[earlier] == b[earlier] }
  }
}

// Two places that differ have a first axis on which they do.
proof fn one_comes_first(a: [Size], b: [Size]) {
  require a.size == b.size
  claim a == b or comes_before(a, b) or comes_before(b, a)
}

pub Places is Iterator {
  fn next(edit self) -> List<Size>? {
    claim every layout: Layout {
      if (old self).are_of(layout) { @are_of(layout) }
    }

    // Each place comes just once.
    claim if result is some(place) { (old self).has_ahead(place) and not @has_ahead(place) }
    claim if result is none {
      every place: List<Size> { not (old self).has_ahead(place) }
    }

    claim every other: List<Size> {
      result == other or @has_ahead(other) == (old self).has_ahead(other)
    }

    if @is_done { return none }
    place = List.filled_by(@chosen.size, axis => @choices[axis][@chosen[axis]])
    spec before = self
    prove every other: List<Size> {
      if before.has_ahead(other) { other == place or comes_before(place, other) }
    } by {
      one_comes_first(other, place)
    }

    for axis in reverse 0..@chosen.size {
      invariant every kept in 0..axis { @chosen[kept] == before.chosen[kept] }
      invariant every reset in axis..@chosen.size {
        @chosen[reset] == 0 and before.chosen[reset] == @choices[reset].size - 1
      }

      @chosen[axis] += 1
      if @chosen[axis] < @choices[axis].size { return place }
      @chosen[axis] = 0
    }

    @is_done = true
    place
  }
}

// Whether some choice of one label from each axis has no cell.
pub fn Layout.has_holes(self) -> Bool {
  var places = 1
  for axis in 0..@axis_count {
    places = places.checked_mul(@labels_on(axis).size) else return true
  }

  places > @cells.size
}
