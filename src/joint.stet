// Fits the effects of all labels at once.
//
// A sweep moves one label at a time. In a table with holes, a whole block of labels can be off
// while each of them has a median leftover of zero, so no sweep would ever move them. Here they
// move together, toward the least total size of the leftovers, which is what a median gives for one
// label.

import sorted
import ./groups { Groups }
import ./layout { Layout }
import ./least_squares { sum_at }
import ./parts { Parts }
import ./value { Overflow, Value, largest_size, sizes, total_size, typical_value }

// Each stage usually ends by itself, within a few dozen steps. If many cells fit exactly and many
// don't, the rest go on digits that only an exact answer needs, and each takes longer than the
// last.
pub table Effort | max_steps: Size {
  rough          | 30
  full           | 200
}

// Leftovers are chased to this fraction of the rounding noise, since errors add up along a chain.
const fineness = 1e-4

// Weights that were further apart would cost the least-squares search its accuracy.
const least_weight = 1e-9

// Moves what it can of the leftovers into the effects. Returns how much of a leftover may then be
// due to the polish's own rounding.
pub fn refit<N: Value>(
  edit parts: Parts<N>,
  values: [N],
  layout: Layout,
  groups: Groups,
  effort: Effort = :full,
) -> F64 fails Overflow {
  proved require parts.add_up_to(values, layout)
  claim if succeeds { parts.add_up_to(values, layout) }

  typical = typical_value(values)
  noise = N.rounding_noise(typical)
  free = groups.free_effects
  var rounded_off = 0.0

  // A draft is in floats. If its amounts are so large that they lose digits, a second finds those.
  for _ in 0..2 {
    invariant parts.add_up_to(values, layout)

    var draft = Draft.new(parts.leftovers, layout)
    draft.fit_evenly(layout, fineness * noise)
    draft.fit_robustly(layout, typical, fineness * noise, free, effort)
    draft.anchor(layout, groups)
    amounts = draft.amounts.map(amount => N.nearest(amount))
    for axis in 0..layout.axis_count { parts.shift(layout, axis, amounts, N.zero()) }

    // Where the cells add up, there's no scatter to hide the rounding of the amounts.
    adds_up = draft.scatter(free) <= fineness * noise
    rounded_off = if adds_up { draft.largest_gap(layout, amounts) } else { 0.0 }
    if F64.rounding_noise(largest_size(draft.amounts)) <= noise { break }
  }

  max(max(noise, rounded_off), noise_from_large_labels(parts.effects, typical))
}

// A label with few cells can't outvote the last digits of a far larger neighbor, and passes them
// on. The upper limit keeps a label that's made of wild cells from hiding every other outlier.
fn noise_from_large_labels<N: Value>(effects: [N], typical: F64) -> F64 {
  N.rounding_noise(min(largest_size(effects) / 1e3, typical * 1e9))
}

// An amount to add to each label's effect, and the leftovers that there would then be.
type Draft { amounts: List<F64>, leftovers: List<F64> }

fn Draft.new<N: Value>(leftovers: [N], layout: Layout) -> Draft {
  Draft {
    amounts: List.filled(layout.label_count(), 0.0),
    leftovers: leftovers.map(leftover => leftover.to_float()),
  }
}

// One step of Huber's reweighted least squares: a cell pulls on its labels in proportion to its
// leftover, but no harder than one of size `reach`. Returns the most that any leftover moved.
fn Draft.step(edit self, layout: Layout, reach: F64) -> F64 {
  pulls = @leftovers.map(leftover => (leftover / reach).clamp(-1.0, 1.0))
  weights = @leftovers.map(leftover => (reach / leftover.abs()).clamp(least_weight, 1.0))
  amounts = least_squares.solve(layout, weights, pulls)
  for label, amount in amounts { @amounts[label] += reach * amount }

  var moved = 0.0
  for cell, labels in layout.cells {
    change = reach * sum_at(labels, amounts)
    @leftovers[cell] -= change
    moved = max(moved, change.abs())
  }

  moved
}

// Plain least squares clears the leftovers of a table that adds up, however large they are. But it
// would smear a wild cell over the rest, so a step is only kept if it halves their total size.
fn Draft.fit_evenly(edit self, layout: Layout, negligible: F64) {
  for _ in 0..Effort.full.max_steps {
    reach = largest_size(@leftovers)
    if reach <= negligible { return }
    var trial = copy self
    _ = trial.step(layout, reach)
    is_halved = total_size(trial.leftovers) < total_size(@leftovers) / 2.0
    if not is_halved { return }
    self = trial
  }
}

// Shrinks the reach to below the ordinary cells' scatter, so that a wild cell pulls no harder than
// any other. It starts no higher than a typical value, or a huge cell would cost the rest their
// digits.
fn Draft.fit_robustly(
  edit self,
  layout: Layout,
  typical: F64,
  negligible: F64,
  free: Size,
  effort: Effort,
) {
  var reach = min(typical, largest_size(@leftovers))
  for _ in 0..effort.max_steps {
    if reach <= negligible { return }
    moved = @step(layout, reach)
    scatter = @scatter(free)
    if reach <= scatter and moved <= reach / 20.0 { return }

    // A reach that shrank faster than the leftovers do would pin down those that happen to be
    // small.
    reach = max(reach / 10.0, min(reach, max(moved, scatter) / 2.0))
  }
}

// The middle size of the leftovers, apart from the smallest one for each free effect. It's never an
// average of two, as one of those could be wild.
fn Draft.scatter(self, free: Size) -> F64 {
  var errors = sizes(@leftovers)
  middle = (min(free, errors.size) + errors.size - 1) / 2
  sorted.select_nth(edit errors, middle, (a, b) => a < b)
  errors[middle]
}

// A constant can move from one axis to another unnoticed, and least squares leaves a fraction
// there. So in each group this makes the middle amount zero on every axis but the first. If whole
// numbers fit a table with two axes, the amounts are then whole too.
fn Draft.anchor(edit self, layout: Layout, groups: Groups) {
  for members in groups.members() {
    firsts = members.filter(label => layout.axis_of[label] == 0)
    for axis in 1..layout.axis_count {
      labels = members.filter(label => layout.axis_of[label] == axis)
      middle = @amounts[labels.sorted_by(label => @amounts[label])[labels.size / 2]]
      for label in labels { @amounts[label] -= middle }
      for label in firsts { @amounts[label] += middle }
    }
  }
}

// The most that any leftover changes if these are taken in place of the draft's amounts.
fn Draft.largest_gap<N: Value>(self, layout: Layout, rounded: [N]) -> F64 {
  gaps = List.filled_by(rounded.size, label => rounded[label].to_float() - @amounts[label])
  largest_size(layout.cells.map(labels => sum_at(labels, gaps)))
}
