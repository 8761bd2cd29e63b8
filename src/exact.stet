// Finds the exact effects of a whole-number table with no holes that adds up, or nearly does.
//
// A sweep of whole numbers can't move a median of one half, so the sweeps may settle with leftovers
// of 1 that really belong to the effects. But with no holes, any two labels on an axis can be
// compared cell by cell. Every pair of sound cells gives the same difference, so nothing is
// rounded.

import ./layout { Layout }
import ./parts { Parts }
import ./value { Overflow, Value, median }

// If the table adds up, or does but for one wild cell among well-observed labels, this clears every
// sound cell's leftover. It leaves any other table as it is.
pub fn finish<N: Value>(edit parts: Parts<N>, layout: Layout) fails Overflow {
  proved require parts.effects.size == layout.axis_of.size,
    parts.leftovers.size == layout.cells.size
  claim if succeeds { parts.same_totals(old parts, layout) }

  found = split(parts.leftovers, layout) else return

  // A cell that's off by one may only have been rounded, so it isn't wild.
  if found.flaws.size > 1 or found.flaws.any(flaw => flaw.to_float().abs() <= 1.0) { return }
  for axis in 0..layout.axis_count { parts.absorb(layout, axis, found.amounts) }
}

// Whether these are whole numbers with no holes that add up, apart from cells that are outvoted.
pub fn nearly_adds_up<N: Value>(leftovers: [N], layout: Layout) -> Bool {
  split(leftovers, layout) is not none
}

data Split<N: Value> {
  amounts: List<N>,  // For each label. A sound cell's leftover is the sum of its labels' amounts.
  flaws: List<N>,    // How far each of the other cells is off.
}

// Returns none unless the leftovers are whole, have no holes, and add up but for so few flawed
// cells that any label's sound ones would outvote them.
fn split<N: Value>(leftovers: [N], layout: Layout) -> Split<N>? {
  if not N.is_whole() or layout.has_holes() { return none }
  amounts = amounts_by_vote(leftovers, layout) catch _ { return none }
  fewest_cells = try layout.cells_of.map(cells => cells.size).min()
  var flaws = List<N>()
  for cell, labels in layout.cells {
    flaw = leftovers[cell].minus(total(labels, amounts)) catch _ { return none }
    if flaw != N.zero() { flaws.push(flaw) }
    if 2 * flaws.size >= fewest_cells { return none }
  }

  Split { amounts, flaws }
}

// A label's amount is how far its cells usually are above the same cells of its axis's first label.
// The labels of the first axis take whatever the other axes leave.
fn amounts_by_vote<N: Value>(leftovers: [N], layout: Layout) -> List<N> fails Overflow {
  offsets = grid_offsets(layout)
  positions = layout.cells.map(labels => labels.sum(label => offsets[label]))
  var grid = List.filled(leftovers.size, N.zero())
  for cell, position in positions { grid[position] = leftovers[cell] }

  var amounts = List.filled(layout.label_count(), N.zero())
  for label, cells in layout.cells_of {
    if layout.axis_of[label] == 0 { continue }
    amounts[label] = usual_gap(leftovers, cells, cell => grid[positions[cell] - offsets[label]])
  }

  for label in layout.labels_on(0) {
    cells = layout.cells_of[label]
    amounts[label] = usual_gap(leftovers, cells, cell => total(layout.cells[cell][1..], amounts))
  }

  amounts
}

// A number for each label, such that a cell's add up to its position in a grid of all the places.
fn grid_offsets(layout: Layout) -> List<Int> {
  var offsets = List.filled(layout.label_count(), 0), stride = 1
  for axis in 0..layout.axis_count {
    labels = layout.labels_on(axis)
    for rank, label in labels { offsets[label] = rank * stride }
    stride *= labels.size
  }

  offsets
}

// The median of how far these cells are above their bases. A gap that overflows gets no vote, since
// it may be a wild cell's.
fn usual_gap<N: Value>(leftovers: [N], cells: [Size], base: fn(Size) -> N fails Overflow) -> N
    fails Overflow {
  var gaps = List<N>()
  for cell in cells {
    gaps.push(leftovers[cell].minus(base(cell)) catch _ { continue })
  }

  median(gaps) else fail Overflow {}
}

fn total<N: Value>(labels: [Size], amounts: [N]) -> N fails Overflow {
  var sum = N.zero()
  for label in labels { sum = sum.plus(amounts[label]) }
  sum
}
