// Which labels are connected: two that share an observed cell are, and so are the ends of a chain
// of such pairs.

import graph { UnionFind }
import ./layout { Layout }

// Whether the labels are all in `side`, or all outside it.
pub spec fn is_on_one_side(labels: [Size], side: Set<Int>) -> Bool {
  every label in labels { side.has(label) == side.has(labels[0]) }
}

// Whether no observed cell links a label in `side` to one outside it.
pub spec fn is_cut_off(side: Set<Int>, cells: [List<Size>]) -> Bool {
  every cell in cells { is_on_one_side(cell, side) }
}

// Labels are connected if there's no way to part them without cutting through an observed cell.
pub spec fn are_connected(labels: [Size], cells: [List<Size>]) -> Bool {
  every side: Set<Int> {
    if is_cut_off(side, cells) { is_on_one_side(labels, side) }
  }
}

pub type Groups { leader_of: List<Size> }

// Whether each label is connected to its group's leader.
pub spec fn Groups.are_sound_for(self, layout: Layout) -> Bool {
  @leader_of.size == layout.axis_of.size and every side: Set<Int> {
    if is_cut_off(side, layout.cells) {
      every label, leader in @leader_of { side.has(label) == side.has(leader) }
    }
  }
}

spec fn respects_cuts(sets: UnionFind, cells: [List<Size>]) -> Bool {
  every side: Set<Int> {
    if is_cut_off(side, cells) {
      every label: Size { side.has(label) == side.has(sets.smallest_in_set(label)) }
    }
  }
}

pub fn Groups.new(layout: Layout) -> Groups {
  claim result.are_sound_for(layout)

  var sets = UnionFind.new()
  for cell in layout.cells {
    invariant respects_cuts(sets, layout.cells)

    for label in cell { _ = sets.union(cell[0], label) }
  }

  Groups { leader_of: sets.labels(layout.label_count()) }
}

pub fn Groups.connect(self, labels: [Size]) -> Bool {
  labels.all(label => @leader_of[label] == @leader_of[labels[0]])
}

pub fn Groups.count(self) -> Size { Set.of(@leader_of).size }

// The labels of each group.
pub fn Groups.members(self) -> List<List<Size>> {
  var members = Map<Size, List<Size>>()
  for label, leader in @leader_of { members.get_or_insert(leader, []).push(label) }
  members.values()
}
