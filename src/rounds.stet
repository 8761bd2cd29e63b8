// The leftovers that round after round of sweeps would give. Only claims use these.

import ./layout { Layout }
import ./parts { after_sweep, moves_a_median }
import ./sweeps { Stop }
import ./value { Value }

// The leftovers after a sweep of each of the first `count` axes.
pub spec fn after_axes<N: Value>(start: [N], layout: Layout, count: Int) -> [N] {
  require start.size == layout.cells.size, count <= layout.axis_count
  claim result.size == start.size

  if count <= 0 { return start }
  after_sweep(after_axes(start, layout, count - 1), layout, count - 1)
}

pub spec fn after_rounds<N: Value>(start: [N], layout: Layout, rounds: Int) -> [N] {
  require start.size == layout.cells.size
  claim result.size == start.size

  if rounds <= 0 { return start }
  after_axes(after_rounds(start, layout, rounds - 1), layout, layout.axis_count)
}

// Whether the leftovers after round `again` are those after the earlier round `first`.
pub spec fn repeat<N: Value>(start: [N], layout: Layout, first: Int, again: Int) -> Bool {
  0 <= first < again
    and start.size == layout.cells.size
    and identical(after_rounds(start, layout, first), after_rounds(start, layout, again))
}

// Whether a round's sweeps of the first `count` axes would find every median to be zero.
pub spec fn moves_nothing<N: Value>(start: [N], layout: Layout, count: Int) -> Bool {
  require start.size == layout.cells.size, count <= layout.axis_count

  every axis in 0..count {
    not moves_a_median(after_axes(start, layout, axis), layout, axis)
  }
}

// Whether these leftovers bear out the reason for stopping, this many sweeps on from `start`.
pub spec fn is_true_reason<N: Value>(
  stop: Stop,
  leftovers: [N],
  start: [N],
  layout: Layout,
  sweeps: Int,
) -> Bool {
  require start.size == layout.cells.size, sweeps >= 0

  rounds = sweeps / layout.axis_count
  extra = sweeps % layout.axis_count
  is_reached = identical(leftovers, after_axes(after_rounds(start, layout, rounds), layout, extra))
  match stop {
    :settled => extra == 0  // The exact finish may have changed the leftovers since.
    :cycle(length) => is_reached
      and extra == 0
      and 1 <= length <= rounds
      and leftovers == after_rounds(start, layout, rounds - length)
    :sweep_limit => is_reached
  }
}

// If the leftovers repeat after some round, the sweeps stop by themselves within three times as
// many.
pub spec fn misses_no_cycle<N: Value>(stop: Stop, start: [N], layout: Layout, rounds: Int) -> Bool {
  every first: Size {
    every again: Size {
      if repeat(start, layout, first, again) {
        if stop is :sweep_limit { rounds < 3 * again } else { rounds <= 3 * again }
      }
    }
  }
}

// Once the leftovers have repeated, they go on doing so.
pub proof fn repeat_later<N: Value>(
  start: [N],
  layout: Layout,
  first: Int,
  again: Int,
  later: Int,
) {
  claim if repeat(start, layout, first, again) and later >= first {
    repeat(start, layout, later, later + again - first)
  }

  if later > first and first >= 0 { repeat_later(start, layout, first, again, later - 1) }
}
