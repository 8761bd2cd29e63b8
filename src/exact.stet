// Finishes the fit of a whole-number table with no holes that adds up.
//
// A sweep of whole numbers can't move a median of one half, so the sweeps may settle with leftovers
// of 1 that really belong to the effects. With no holes, those amounts can be read straight off the
// lines of cells that run through any one corner.

import ./layout { Layout }
import ./parts { Parts }
import ./value { Overflow, Value }

// It takes two sound cells to outvote a wild one.
const well_observed = 3

// A wild cell spoils a corner only if it's on a line through it. Among well-observed labels, it
// can't spoil each of the first three along the diagonal.
const corners = 3

// If the table adds up, or does but for one wild cell among well-observed labels, this clears every
// sound cell's leftover. It leaves any other table as it is.
pub fn finish<N: Value>(edit parts: Parts<N>, layout: Layout) fails Overflow {
  proved require parts.effects.size == layout.axis_of.size,
    parts.leftovers.size == layout.cells.size
  claim if succeeds { parts.same_totals(old parts, layout) }

  if not N.is_whole() or layout.has_holes() { return }
  for step in 0..corners {
    // A corner whose amounts overflow is spoiled too.
    amounts = clearing_amounts(parts.leftovers, layout, diagonal(layout, step)) catch _ { none }
    if amounts is some(found) {
      for axis in 0..layout.axis_count { parts.absorb(layout, axis, found) }
      return
    }
  }
}

// The place that's this many labels along every axis, going round again on a short one.
fn diagonal(layout: Layout, step: Size) -> List<Size> {
  List.filled_by(layout.axis_count, axis => {
    labels = layout.labels_on(axis)
    labels[step % labels.size]
  })
}

// An amount for each label, such that every sound cell's leftover is the sum of its labels'
// amounts. Returns none if the lines through this corner don't give those.
fn clearing_amounts<N: Value>(leftovers: [N], layout: Layout, corner: [Size]) -> List<N>?
    fails Overflow {
  amounts = read_off(leftovers, layout, corner)
  var may_be_wild = layout.cells_of.all(cells => cells.size >= well_observed)
  for cell, labels in layout.cells {
    var rest = leftovers[cell]
    for label in labels { rest = rest.minus(amounts[label]) }
    if rest == N.zero() { continue }

    // A cell that's off by one may only have been rounded, so it isn't wild.
    if not may_be_wild or rest.to_float().abs() <= 1.0 { return none }
    may_be_wild = false
  }

  amounts
}

// The amounts that account for each cell that differs from the corner in at most one label. The
// first axis takes the corner's own leftover.
fn read_off<N: Value>(leftovers: [N], layout: Layout, corner: [Size]) -> List<N> fails Overflow {
  var amounts = List.filled(layout.label_count(), N.zero())
  for axis in 0..layout.axis_count {
    taken = amounts[corner[0]]

    // The line along this axis is among the cells of any of the corner's other labels.
    for cell in layout.cells_of[corner[(axis + 1) % layout.axis_count]] {
      labels = layout.cells[cell]
      if labels.all(label => label == labels[axis] or corner.has(label)) {
        amounts[labels[axis]] = leftovers[cell].minus(taken)
      }
    }
  }

  amounts
}
