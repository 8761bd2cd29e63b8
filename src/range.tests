fn whole_ends(low: F64, high: F64) -> (Int?, Int?) {
  range = Range<Int>.between(low, high)
  (range.low, range.high)
}

test "whole ends are rounded inward, even if that empties the range" {
  expect whole_ends(-1.75, 2.75) == (-1, 2)
  expect whole_ends(3.0, 5.0) == (3, 5)
  expect whole_ends(1.25, 1.75) == (2, 1)
  expect not Range<Int>.between(1.25, 1.75).has(each(0..4))
}

test "an end that's too large to hold is open" {
  expect whole_ends(-1e19, 1e19) == (none, none)
  expect whole_ends(1.0, F64.infinity()) == (1, none)
  expect Range.around(Int.max_value(), 1.75) == Range { low: Int.max_value() - 1, high: none }
  expect Range.around(Int.max_value() - 1, 1.75).high == Int.max_value()
  expect Range.around(-1e308, 1e308) == Range { low: none, high: 0.0 }
}

test "an end may fit though its distance from the middle doesn't" {
  expect Range.around(-9 * 10.pow(18), 1e19) == Range { low: none, high: 10.pow(18) }
}

test "a whole range is widened or cut as far as one value, and no further" {
  (range, value) = (Range<Int> { low: 2, high: 5 }, each(0..8))
  expect range.has(value) == (2 <= value <= 5)
  expect range.including(value) == Range { low: min(2, value), high: max(5, value) }
  expect range.excluding(value, :up).high == if range.has(value) { value - 1 } else { 5 }
  expect range.excluding(value, :down).low == if range.has(value) { value + 1 } else { 2 }
}

test "an open end stays open, unless it's cut" {
  open = Range<F64> { low: none, high: none }
  expect open.including(1.0) == open
  expect open.excluding(1.0, :down) == Range { low: 1.0 + F64.epsilon(), high: none }
}
