// A table's values split into parts, and the sweep that moves medians from one part to another.

import ./layout { Layout }
import ./value { Overflow, Value, median }

pub data Parts<N: Value> {
  overall: N,
  effects: List<N>,    // For each label.
  leftovers: List<N>,  // For each cell.
}

spec fn effect_total<N: Value>(effects: [N], labels: [Size]) -> Int {
  labels.sum(label => effect_of(effects, label))
}

spec fn effect_of<N: Value>(effects: [N], label: Size) -> Int {
  if label < effects.size { effects[label].exact() } else { 0 }
}

spec fn Parts.total(self, cell: Size, labels: [Size]) -> Int {
  require cell < @leftovers.size

  @overall.exact() + effect_total(@effects, labels) + @leftovers[cell].exact()
}

// Whether each cell's value is exactly the overall value, plus its effects, plus its leftover.
pub spec fn Parts.add_up_to(self, values: [N], layout: Layout) -> Bool {
  @effects.size == layout.axis_of.size
    and @leftovers.size == layout.cells.size
    and values.size == layout.cells.size
    and every cell, labels in layout.cells { @total(cell, labels) == values[cell].exact() }
}

pub spec fn Parts.same_totals(self, before: Parts<N>, layout: Layout) -> Bool {
  @effects.size == before.effects.size
    and @leftovers.size == layout.cells.size
    and before.leftovers.size == layout.cells.size
    and every cell, labels in layout.cells { @total(cell, labels) == before.total(cell, labels) }
}

// Before the first sweep, everything is left over.
pub fn Parts.new(values: [N], layout: Layout) -> Parts<N> {
  proved require values.size == layout.cells.size
  claim result.add_up_to(values, layout)

  Parts {
    overall: N.zero(),
    effects: List.filled(layout.label_count(), N.zero()),
    leftovers: copy values,
  }
}

pub spec fn Parts.exact_fitted(self, labels: [Size]) -> Int {
  @overall.exact() + effect_total(@effects, labels)
}

// Whether the sum stays in range as each of these labels' effects is added to the overall value.
pub spec fn Parts.has_room_at(self, labels: [Size]) -> Bool {
  every count in 1..=labels.size { N.has_room_for(@exact_fitted(labels[..count])) }
}

// The overall value plus the effects of these labels.
pub fn Parts.fitted(self, labels: [Size]) -> N fails Overflow {
  claim if succeeds { result.exact() == @exact_fitted(labels) } else { not @has_room_at(labels) }

  var total = @overall
  for label in labels { total = total.plus(@effects[label]) }

  total
}

fn median_leftover<N: Value>(leftovers: [N], layout: Layout, label: Size) -> N? {
  require leftovers.size == layout.cells.size, label < layout.axis_of.size
  claim never panics
  claim terminates

  median(layout.cells_of[label].map(cell => leftovers[cell]))
}

// The leftovers after a sweep, which depend only on those before it: each loses its label's median.
pub spec fn after_sweep<N: Value>(leftovers: [N], layout: Layout, axis: Int) -> [N] {
  require leftovers.size == layout.cells.size, 0 <= axis < layout.axis_count
  claim result.size == leftovers.size

  range_list(0, leftovers.size).map(cell => {
    middle = median_leftover(leftovers, layout, layout.cells[cell][axis]) else N.zero()
    difference(leftovers[cell], middle) else N.zero()
  })
}

// Whether a sweep of this axis would find a median that isn't zero.
pub spec fn moves_a_median<N: Value>(leftovers: [N], layout: Layout, axis: Int) -> Bool {
  require leftovers.size == layout.cells.size

  any label, its_axis in layout.axis_of {
    its_axis == axis and is_move(median_leftover(leftovers, layout, label))
  }
}

spec fn is_move<N: Value>(middle: N?) -> Bool {
  middle is some(amount) and amount.to_float().abs() > 0.0
}

// A spec function can't fail, so this gives none for an overflow.
fn difference<N: Value>(a: N, b: N) -> N? {
  a.minus(b) catch _ { return none }
}

// Whether each leftover has lost just the amount for its label on this axis.
spec fn have_lost<N: Value>(
  leftovers: [N],
  before: [N],
  amounts: [N],
  layout: Layout,
  axis: Size,
) -> Bool {
  axis < layout.axis_count
    and amounts.size == layout.axis_of.size
    and leftovers.size <= before.size == layout.cells.size
    and every cell, leftover in leftovers {
      difference(before[cell], amounts[layout.cells[cell][axis]]) is some(rest)
        and identical(leftover, rest)
    }
}

// Moves the median leftover of each label on an axis into that label's effect, and then the median
// of those effects into the overall value. Returns the size of the largest median leftover.
pub fn Parts.sweep(edit self, layout: Layout, axis: Size) -> F64 fails Overflow {
  proved require axis < layout.axis_count
  proved require @effects.size == layout.axis_of.size, @leftovers.size == layout.cells.size
  claim if succeeds { @same_totals(old self, layout) }
  claim if succeeds {
    identical(@leftovers, after_sweep(old @leftovers, layout, axis))
  }

  // None is a NaN.
  claim if succeeds and result <= 0.0 { not moves_a_median(old @leftovers, layout, axis) }

  claim if succeeds {
    every leftover in @leftovers { leftover == leftover }
  }

  var medians = List.filled(@effects.size, N.zero()), largest = 0.0
  labels = layout.labels_on(axis)
  for at, label in labels {
    invariant every i, other in labels {
      identical(
        medians[other],
        if i < at { median_leftover(@leftovers, layout, other) else N.zero() } else { N.zero() },
      )
    }

    invariant if largest <= 0.0 {
      every done in labels[..at] { not is_move(median_leftover(@leftovers, layout, done)) }
    }

    middle = median_leftover(@leftovers, layout, label) else continue
    medians[label] = middle
    largest = max(largest, middle.to_float().abs())
  }

  @absorb(layout, axis, medians)
  largest
}

// Moves each label's amount from its cells' leftovers into its effect, and then the median of the
// axis's effects into the overall value.
pub fn Parts.absorb(edit self, layout: Layout, axis: Size, amounts: [N]) fails Overflow {
  proved require axis < layout.axis_count, amounts.size == @effects.size
  proved require @effects.size == layout.axis_of.size, @leftovers.size == layout.cells.size
  claim if succeeds { @same_totals(old self, layout) }
  claim if succeeds { have_lost(@leftovers, old @leftovers, amounts, layout, axis) }

  effects = layout.labels_on(axis).map(label => @effects[label].plus(amounts[label]))
  @shift(layout, axis, amounts, median(effects) else N.zero())
}

// Takes each label's amount out of its cells' leftovers, and shares it between the overall value,
// which gets `common`, and the label's effect. No total changes, whatever the amounts are.
pub fn Parts.shift(edit self, layout: Layout, axis: Size, amounts: [N], common: N) fails Overflow {
  proved require axis < layout.axis_count, amounts.size == @effects.size
  proved require @effects.size == layout.axis_of.size, @leftovers.size == layout.cells.size
  claim if succeeds { @same_totals(old self, layout) }
  claim if succeeds { have_lost(@leftovers, old @leftovers, amounts, layout, axis) }

  spec before = self
  for cell, labels in layout.cells {
    invariant have_lost(@leftovers[..cell], before.leftovers, amounts, layout, axis)

    @leftovers[cell] = @leftovers[cell].minus(amounts[labels[axis]])
  }

  for label, its_axis in layout.axis_of {
    invariant every i in 0..@effects.size {
      @effects[i].exact() - before.effects[i].exact()
        == if i < label and layout.axis_of[i] == axis {
          amounts[i].exact() - common.exact()
        } else {
          0
        }
    }

    if its_axis == axis {
      @effects[label] = @effects[label].plus(amounts[label]).minus(common)
    }
  }

  @overall = @overall.plus(common)

  // A cell has just one label on this axis, so just one of its effects has changed.
  prove every labels in layout.cells {
    effect_total(@effects, labels) - effect_total(before.effects, labels)
      == amounts[labels[axis]].exact() - common.exact()
  }
}
