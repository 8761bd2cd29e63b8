// Sweeps each axis in turn, and decides when to stop. A round is one sweep of every axis.

import ./exact
import ./groups { Groups }
import ./joint
import ./layout { Layout }
import ./options { Options }
import ./parts { Parts }
import ./value { Overflow, Value, median, sizes, typical_noise }

pub type Stop =
  | settled      // A whole round changed little or nothing.
  | cycle(Size)  // The leftovers repeat, every this many rounds.
  | sweep_limit  // It was still changing after `Options.max_sweeps`.

pub data Polished<N: Value> {
  parts: Parts<N>,
  sweeps: Size,
  noise: F64,  // How much of a leftover may be due to rounding alone.
  stop: Stop,
}

pub fn run<N: Value>(values: [N], layout: Layout, options: Options) -> Polished<N> fails Overflow {
  proved require values.size == layout.cells.size
  claim if succeeds { result.parts.add_up_to(values, layout) }
  claim if succeeds { result.sweeps <= options.max_sweeps }
  claim terminates

  var polished = continue_from(Parts.new(values, layout), 0, typical_noise(values), layout, options)

  // Like the refit, this isn't a sweep, and a limit of one round or less leaves it out.
  if polished.stop is :settled and options.max_sweeps > layout.axis_count {
    exact.finish(edit polished.parts, layout)
  }

  polished
}

// The same, for a table with holes: all the effects are fitted at once between the first round and
// the second. That isn't a sweep, so it doesn't count toward the limit.
pub fn run_with_refit<N: Value>(
  values: [N],
  layout: Layout,
  groups: Groups,
  options: Options,
) -> Polished<N> fails Overflow {
  proved require values.size == layout.cells.size
  claim if succeeds { result.parts.add_up_to(values, layout) }
  claim if succeeds { result.sweeps <= options.max_sweeps }
  claim terminates

  if options.max_sweeps <= layout.axis_count { return run(values, layout, options) }
  var parts = Parts.new(values, layout)
  for axis in 0..layout.axis_count { _ = parts.sweep(layout, axis) }
  noise = joint.refit(edit parts, values, layout, groups)
  continue_from(parts, layout.axis_count, noise, layout, options)
}

// Sweeps on from parts that have had `done` sweeps already, in whole rounds.
fn continue_from<N: Value>(
  take start: Parts<N>,
  done: Size,
  noise: F64,
  layout: Layout,
  options: Options,
) -> Polished<N> fails Overflow {
  proved require done <= options.max_sweeps
  proved require start.effects.size == layout.axis_of.size,
    start.leftovers.size == layout.cells.size
  claim if succeeds { result.parts.same_totals(old start, layout) }
  claim if succeeds { result.sweeps <= options.max_sweeps }

  var parts = take start, sweeps = done
  var watch = CycleWatch<N> { saved: parts.leftovers }
  loop {
    decreases options.max_sweeps - sweeps

    var change = 0.0
    for axis in 0..layout.axis_count {
      if sweeps == options.max_sweeps {
        return Polished { parts, sweeps, noise, stop: :sweep_limit }
      }

      change = max(change, parts.sweep(layout, axis))
      sweeps += 1
    }

    if is_little(change, parts.leftovers, noise, options) {
      return Polished { parts, sweeps, noise, stop: :settled }
    }

    if watch.period(parts.leftovers) is some(rounds) {
      return Polished { parts, sweeps, noise, stop: :cycle(rounds) }
    }
  }
}

// A change is compared with the median leftover. The usual yardstick is the sum of the leftovers,
// but one wild cell can make that so large that any change seems little.
fn is_little<N: Value>(change: F64, leftovers: [N], noise: F64, options: Options) -> Bool {
  change <= options.tolerance * max(median(sizes(leftovers)) else 0.0, noise)
}

// Finds a cycle of any length by Brent's method, which keeps one earlier state, and replaces it at
// intervals that double. The leftovers alone decide what later sweeps do, so they're the state. The
// effects are left out, since they can drift forever while the leftovers go round.
type CycleWatch<N: Value> { saved: List<N>, age: Size = 0, lifetime: Size = 1 }

// Takes the leftovers after each round. Returns the cycle's length once they're seen to repeat.
fn CycleWatch.period(edit self, leftovers: [N]) -> Size? {
  @age += 1
  if leftovers == @saved { return @age }
  if @age == @lifetime {
    self = CycleWatch { saved: copy leftovers, lifetime: 2 * @lifetime }
  }

  none
}
