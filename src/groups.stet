// Which labels are connected: two that share an observed cell are, and so are the ends of a chain
// of such pairs.

import graph { UnionFind }
import ./layout { Layout }
import ./slack

// Whether the labels are all on the same side. `sides` has a side for each label.
pub spec fn is_on_one_side(labels: [Size], sides: [Size]) -> Bool {
  every label in labels { sides.get(label) == sides.get(labels[0]) }
}

// Whether no observed cell links labels on different sides.
pub spec fn cuts_no_cell(sides: [Size], cells: [List<Size>]) -> Bool {
  every cell in cells { is_on_one_side(cell, sides) }
}

// Labels are connected if there's no way to part them without cutting through an observed cell.
pub spec fn are_connected(labels: [Size], cells: [List<Size>]) -> Bool {
  every sides: List<Size> {
    if cuts_no_cell(sides, cells) { is_on_one_side(labels, sides) }
  }
}

pub type Groups {
  leader_of: List<Size>,
  // How many cells a fit can match exactly, whatever their values.
  pub readonly free_effects: Size,
}

// Whether each label is connected to its group's leader, and no cell links two groups.
pub spec fn Groups.are_right_for(self, layout: Layout) -> Bool {
  @leader_of.size == layout.axis_of.size
    and cuts_no_cell(@leader_of, layout.cells)
    and every sides: List<Size> {
      if cuts_no_cell(sides, layout.cells) {
        every label, leader in @leader_of { sides.get(label) == sides.get(leader) }
      }
    }
}

spec fn respects_cuts(sets: UnionFind, cells: [List<Size>]) -> Bool {
  every sides: List<Size> {
    if cuts_no_cell(sides, cells) {
      every label: Size { sides.get(label) == sides.get(sets.smallest_in_set(label)) }
    }
  }
}

spec fn joins(sets: UnionFind, labels: [Size]) -> Bool {
  every label in labels {
    sets.smallest_in_set(label) == sets.smallest_in_set(labels[0])
  }
}

pub fn Groups.new(layout: Layout) -> Groups {
  claim result.are_right_for(layout)

  var sets = UnionFind.new()
  for done, cell in layout.cells {
    for at, label in cell {
      invariant respects_cuts(sets, layout.cells)
      invariant every earlier in 0..done { joins(sets, layout.cells[earlier]) }
      invariant joins(sets, cell[..at])

      _ = sets.union(cell[0], label)
    }
  }

  leader_of = sets.labels(layout.label_count())
  Groups { leader_of, free_effects: count_free_effects(layout, Set.of(leader_of).size) }
}

// There's one for each label, less the constants that can move from axis to axis within a group.
// With holes and three or more axes there can be far fewer, as when one axis follows from another.
// If those are too slow to count, this errs toward a wide spread and few outliers.
fn count_free_effects(layout: Layout, group_count: Size) -> Size {
  at_most = layout.label_count() - (layout.axis_count - 1) * group_count
  if layout.axis_count == 2 or not layout.has_holes() { return at_most }
  slack.rank(layout) else at_most
}

pub fn Groups.connect(self, labels: [Size]) -> Bool {
  claim every layout: Layout {
    if @are_right_for(layout) and layout.is_place(labels) {
      result == are_connected(labels, layout.cells)
    }
  }

  labels.all(label => @leader_of[label] == @leader_of[labels[0]])
}

// The labels of each group.
pub fn Groups.members(self) -> List<List<Size>> {
  var members = Map<Size, List<Size>>()
  for label, leader in @leader_of { members.get_or_insert(leader, []).push(label) }
  members.values()
}
