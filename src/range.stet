// Ranges of a table's values.

import ./value { Direction, Overflow, Value }

// It includes its ends. An end is none if there's no limit, or it's too large to hold. A range of
// whole numbers is empty if `low` is above `high`.
pub data Range<N: Value> { low: N?, high: N? }

pub fn Range.has(self, value: N) -> Bool {
  not (@low is some(low) and value.is_below(low))
    and not (@high is some(high) and high.is_below(value))
}

// For whole numbers, the ends are rounded inward.
internal fn Range.between(low: F64, high: F64) -> Range<N> {
  Range { low: N.zero().moved_by(low, :up), high: N.zero().moved_by(high, :down) }
}

// The values that are no more than `reach` from the middle one.
internal fn Range.around(middle: N, reach: F64) -> Range<N> {
  Range { low: middle.moved_by(-reach, :up), high: middle.moved_by(reach, :down) }
}

// From the lower of the two low ends to the higher of the high ones.
internal fn Range.joined(self, other: Range<N>) -> Range<N> {
  Range { low: lower(@low, other.low), high: higher(@high, other.high) }
}

internal fn Range.including(self, value: N) -> Range<N> {
  claim result.has(value)

  @joined(Range { low: value, high: value })
}

// If the range has this value, its end on that side stops just short of it.
internal fn Range.excluding(self, value: N, side: Direction) -> Range<N> fails Overflow {
  claim if succeeds { not result.has(value) }

  if not @has(value) { return self }
  match side {
    :down => Range { ..self, low: value.neighbor(:up) }
    :up => Range { ..self, high: value.neighbor(:down) }
  }
}

fn lower<N: Value>(a: N?, b: N?) -> N? {
  if (try b).is_below(try a) { b } else { a }
}

fn higher<N: Value>(a: N?, b: N?) -> N? {
  if (try a).is_below(try b) { b } else { a }
}
