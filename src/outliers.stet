// Judges which leftovers are too large to be ordinary scatter.

import ./layout { Layout }
import ./parts { Parts }
import ./value { Value, median, sizes }

pub type Cutoff = F64 where it > 0.0

pub const default_cutoff = 3.5

// One wild cell can make two look odd, so it takes this many to show a pattern.
pub const least_odd_cells = 3

// Normally distributed errors have a standard deviation of this many times their median size.
const deviations_per_median = 1.4826

// The median size of the errors, or none if the effects could have absorbed them all. A polish
// pulls about one error to zero for each free effect, and counting those would make the ordinary
// cells of a small table look wild.
pub fn typical_size(error_sizes: [F64], free_effects: Size) -> F64? {
  if error_sizes.size <= free_effects { return none }
  median(copy error_sizes.sorted_by(size => size)[free_effects..])
}

// Estimates the standard deviation of the ordinary cells.
pub fn spread<N: Value>(leftovers: [N], free_effects: Size) -> F64? {
  deviations_per_median * (try typical_size(sizes(leftovers), free_effects))
}

// What a fit's leftovers are measured against.
pub data Yardstick { spread: F64, least_spread: F64, cutoff: Cutoff }

// The largest leftover that's ordinary in a cell with these labels.
pub fn Yardstick.limit<N: Value>(self, labels: [Size], effects: [N]) -> F64 {
  // In a table that adds up perfectly the spread is 0, and mere rounding mustn't stand out.
  var least = @least_spread
  for label in labels {
    least = max(least, N.rounding_noise(effects[label].to_float().abs()))
  }

  @cutoff * max(@spread, least)
}

// Returns the cells whose leftovers are more than `cutoff` spreads from zero, largest first.
pub fn find<N: Value>(layout: Layout, parts: Parts<N>, yardstick: Yardstick) -> List<Size> {
  leftover_sizes = sizes(parts.leftovers)
  var found = List<Size>()
  for cell, labels in layout.cells {
    if leftover_sizes[cell] > yardstick.limit(labels, parts.effects) { found.push(cell) }
  }

  found.sorted_by(cell => -leftover_sizes[cell])
}
