// Sweeps each axis in turn, and decides when to stop. A round is one sweep of every axis.

import ./layout { Layout }
import ./options { Options }
import ./parts { Parts }
import ./value { Overflow, Value, median, sizes, typical_noise }

pub type Stop =
  | settled      // A whole round changed little or nothing.
  | sweep_limit  // It was still changing after `Options.max_sweeps`.

pub data Polished<N: Value> { parts: Parts<N>, sweeps: Size, stop: Stop }

pub fn run<N: Value>(values: [N], layout: Layout, options: Options) -> Polished<N> fails Overflow {
  proved require values.size == layout.cells.size
  claim if succeeds { result.parts.add_up_to(values, layout) }
  claim if succeeds { result.sweeps <= options.max_sweeps }

  noise = typical_noise(values)
  var parts = Parts.new(values, layout), sweeps: Size = 0
  loop {
    var change = 0.0
    for axis in 0..layout.axis_count {
      if sweeps == options.max_sweeps { return Polished { parts, sweeps, stop: :sweep_limit } }
      change = max(change, parts.sweep(layout, axis))
      sweeps += 1
    }

    if is_little(change, parts.leftovers, noise, options) {
      return Polished { parts, sweeps, stop: :settled }
    }
  }
}

// A change is compared with the median leftover. The usual yardstick is the sum of the leftovers,
// but one wild cell can make that so large that any change seems little.
fn is_little<N: Value>(change: F64, leftovers: [N], noise: F64, options: Options) -> Bool {
  change <= options.tolerance * max(median(sizes(leftovers)) else 0.0, noise)
}
