// Sweeps each axis in turn, and decides when to stop. A round is one sweep of every axis.

import ./exact
import ./groups { Groups }
import ./joint { Effort }
import ./layout { Layout }
import ./options { Options }
import ./parts { Parts }
import ./rounds {
  after_axes, after_rounds, is_true_reason, misses_no_cycle, moves_nothing, repeat, repeat_later,
}
import ./value { Overflow, Value, median, sizes, typical_noise }

pub type Stop =
  | settled      // A whole round changed little or nothing.
  | cycle(Size)  // The leftovers repeat, every this many rounds.
  | sweep_limit  // It was still changing after `Options.max_sweeps`.

pub data Polished<N: Value> {
  parts: Parts<N>,
  sweeps: Size,
  noise: F64,  // How much of a leftover may be due to the polish's own rounding.
  stop: Stop,
}

// Whether sweeps from the leftovers `start` gave a true reason for stopping, and missed no cycle.
// `done` sweeps came before those.
pub spec fn Polished.stopped_rightly(
  self,
  start: [N],
  done: Int,
  layout: Layout,
  options: Options,
) -> Bool {
  rounds = (@sweeps - done) / layout.axis_count
  start.size == layout.cells.size
    and @sweeps >= done
    and (@stop is not :sweep_limit or @sweeps == options.max_sweeps)
    and is_true_reason(@stop, @parts.leftovers, start, layout, @sweeps - done)
    and misses_no_cycle(@stop, start, layout, rounds)
    and if @stop is :settled and options.tolerance == 0.0 {
      rounds >= 1
        and moves_nothing(after_rounds(start, layout, rounds - 1), layout, layout.axis_count)
    }
}

pub fn run<N: Value>(values: [N], layout: Layout, options: Options) -> Polished<N> fails Overflow {
  proved require values.size == layout.cells.size
  claim if succeeds { result.parts.add_up_to(values, layout) }
  claim if succeeds { result.sweeps <= options.max_sweeps }
  claim if succeeds { result.stopped_rightly(values, 0, layout, options) }

  claim terminates

  var polished = continue_from(Parts.new(values, layout), 0, typical_noise(values), layout, options)

  // Like the refit, this isn't a sweep, and a limit of one round or less leaves it out.
  if polished.stop is :settled and options.max_sweeps > layout.axis_count {
    exact.finish(edit polished.parts, layout)
  }

  polished
}

// The same, for a table on which sweeps may stall: all the effects are fitted at once between the
// first round and the second. That isn't a sweep, so it doesn't count toward the limit.
pub fn run_with_refit<N: Value>(
  values: [N],
  layout: Layout,
  groups: Groups,
  options: Options,
  effort: Effort = :full,
) -> Polished<N> fails Overflow {
  proved require values.size == layout.cells.size
  claim if succeeds { result.parts.add_up_to(values, layout) }
  claim if succeeds { result.sweeps <= options.max_sweeps }
  claim if succeeds {
    if options.max_sweeps <= layout.axis_count {
      result.stopped_rightly(values, 0, layout, options)
    } else {
      start = refitted(values, layout, groups, effort).0.leftovers
      result.stopped_rightly(start, layout.axis_count, layout, options)
    }
  }

  claim terminates

  if options.max_sweeps <= layout.axis_count { return run(values, layout, options) }
  (parts, noise) = refitted(values, layout, groups, effort)
  continue_from(parts, layout.axis_count, noise, layout, options)
}

// The parts after one round of sweeps and the refit, and the noise in their leftovers.
pub fn refitted<N: Value>(
  values: [N],
  layout: Layout,
  groups: Groups,
  effort: Effort = :full,
) -> (Parts<N>, F64) fails Overflow {
  proved require values.size == layout.cells.size
  claim if succeeds { result.0.add_up_to(values, layout) }

  var parts = Parts.new(values, layout)
  for axis in 0..layout.axis_count { _ = parts.sweep(layout, axis) }
  noise = joint.refit(edit parts, values, layout, groups, effort)
  (parts, noise)
}

// Sweeps on from parts that have had `done` sweeps already, in whole rounds.
fn continue_from<N: Value>(
  take start: Parts<N>,
  done: Size,
  noise: F64,
  layout: Layout,
  options: Options,
) -> Polished<N> fails Overflow {
  proved require done <= options.max_sweeps
  proved require start.effects.size == layout.axis_of.size,
    start.leftovers.size == layout.cells.size
  claim if succeeds { result.parts.same_totals(old start, layout) }
  claim if succeeds { result.sweeps <= options.max_sweeps }
  claim if succeeds {
    result.stopped_rightly((old start).leftovers, done, layout, options)
  }

  spec first_leftovers = start.leftovers
  spec var round = 0
  var parts = take start, sweeps = done
  var watch = CycleWatch<N> { saved: parts.leftovers }
  loop {
    decreases options.max_sweeps - sweeps
    invariant round >= 0, sweeps == done + round * layout.axis_count
    invariant watch.has_followed(first_leftovers, layout, round)

    // This is what ties the sweeps to the rounds that the claims speak of.
    invariant identical(parts.leftovers, after_rounds(first_leftovers, layout, round))

    var change = 0.0
    for axis in 0..layout.axis_count {
      invariant identical(
        parts.leftovers,
        after_axes(after_rounds(first_leftovers, layout, round), layout, axis),
      )
      invariant if change <= 0.0 {
        moves_nothing(after_rounds(first_leftovers, layout, round), layout, axis)
      }

      if sweeps == options.max_sweeps {
        return Polished { parts, sweeps, noise, stop: :sweep_limit }
      }

      change = max(change, parts.sweep(layout, axis))
      sweeps += 1
    }

    spec round += 1
    if is_little(change, parts.leftovers, noise, options) {
      return Polished { parts, sweeps, noise, stop: :settled }
    }

    spec before = watch
    if watch.period(parts.leftovers) is some(length) {
      return Polished { parts, sweeps, noise, stop: :cycle(length) }
    }

    proof keeps_following(before, watch, first_leftovers, layout, round)
  }
}

// A change is compared with the median leftover. The usual yardstick is the sum of the leftovers,
// but one wild cell can make that so large that any change seems little.
fn is_little<N: Value>(change: F64, leftovers: [N], noise: F64, options: Options) -> Bool {
  claim if result and options.tolerance == 0.0 { change <= 0.0 }

  change <= options.tolerance * max(median(sizes(leftovers)) else 0.0, noise)
}

// Finds a cycle of any length by Brent's method, which keeps one earlier state, and replaces it at
// intervals that double. The leftovers alone decide what later sweeps do, so they're the state. The
// effects are left out, since they can drift forever while the leftovers go round.
type CycleWatch<N: Value> { saved: List<N>, age: Size = 0, lifetime: Size = 1 }

// Whether the watch has seen this many rounds from `start`, and no cycle has got past it.
spec fn CycleWatch.has_followed(self, start: [N], layout: Layout, rounds: Int) -> Bool {
  saved_at = @lifetime - 1
  start.size == layout.cells.size
    and @age < @lifetime
    and rounds == saved_at + @age
    and identical(@saved, after_rounds(start, layout, saved_at))
    and every first: Size {
      every again: Size {
        if repeat(start, layout, first, again) {
          @lifetime <= 2 * again and (saved_at < first or @age < again - first)
        }
      }
    }
}

proof fn keeps_following<N: Value>(
  before: CycleWatch<N>,
  after: CycleWatch<N>,
  start: [N],
  layout: Layout,
  round: Int,
) {
  require before.has_followed(start, layout, round - 1)
  require not identical(after_rounds(start, layout, round), before.saved)
  require if before.age + 1 == before.lifetime {
    after.age == 0
      and after.lifetime == 2 * before.lifetime
      and identical(after.saved, after_rounds(start, layout, round))
  } else {
    after.age == before.age + 1
      and after.lifetime == before.lifetime
      and identical(after.saved, before.saved)
  }

  claim after.has_followed(start, layout, round)

  prove every first: Size {
    every again: Size {
      if repeat(start, layout, first, again) {
        before.lifetime - 1 < first or before.age + 1 < again - first
      }
    }
  } by {
    repeat_later(start, layout, first, again, before.lifetime - 1)
  }
}

// Takes the leftovers after each round. Returns the cycle's length once they're seen to repeat.
fn CycleWatch.period(edit self, leftovers: [N]) -> Size? {
  @age += 1
  if leftovers == @saved { return @age }
  if @age == @lifetime {
    self = CycleWatch { saved: copy leftovers, lifetime: 2 * @lifetime }
  }

  none
}
