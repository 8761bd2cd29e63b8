// The arithmetic that a polish needs, for whole numbers and for floats.

import sorted

// A sum or a difference didn't fit in the table's type of number.
pub data Overflow {}

Overflow is Shown {
  fn text(self) -> LogLine {
    "a part or a fitted value is too large for the table's type of number"
  }
}

pub type Direction = down | up

pub trait Value: Plain + Copy + Equal {
  // The value that claims about exact sums speak of. Floats round, so theirs is always 0, and those
  // claims say nothing about them.
  spec exact(self) -> Int

  // Whether an exact sum is sure to fit in this type. For floats, none is.
  spec has_room_for(sum: Int) -> Bool

  zero() -> Self uses nothing
    claim never panics
    claim terminates
    claim result.exact() == 0

  is_whole() -> Bool uses nothing
    claim terminates

  plus(self, other: Self) -> Self fails Overflow uses nothing
    claim terminates
    claim if succeeds { result.exact() == @exact() + other.exact() }
    claim if Self.has_room_for(@exact() + other.exact()) { succeeds }

  minus(self, other: Self) -> Self fails Overflow uses nothing
    claim never panics
    claim terminates
    claim if succeeds { result.exact() == @exact() - other.exact() }
    claim if succeeds { result == result }  // It isn't a NaN.

  halfway_to(self, other: Self) -> Self uses nothing
    claim never panics
    claim terminates

  is_below(self, other: Self) -> Bool uses nothing
    claim never panics
    claim terminates
    claim if identical(self, other) { not result }

  to_float(self) -> F64 uses nothing
    claim never panics
    claim terminates

  // Fails if the nearest value of this type would be out of its range.
  nearest(number: F64) -> Self fails Overflow uses nothing
    claim terminates

  // Adds an amount, and rounds a whole number that way. Returns none if the sum is out of range.
  moved_by(self, amount: F64, rounding: Direction) -> Self? uses nothing

  // The very next value of this type.
  neighbor(self, direction: Direction) -> Self fails Overflow uses nothing
    claim if succeeds {
      if direction is :up { @is_below(result) } else { result.is_below(self) }
    }

  // How much of a leftover may be due to this type's own rounding, among values of about this size.
  rounding_noise(size: F64) -> F64 uses nothing
    claim terminates
}

pub Int is Value {
  spec fn exact(self) -> Int { self }
  spec fn has_room_for(sum: Int) -> Bool { Int.min_value() <= sum <= Int.max_value() }
  fn zero() -> Int { 0 }
  fn is_whole() -> Bool { true }
  fn plus(self, other: Int) -> Int { @checked_add(other) else fail Overflow {} }
  fn minus(self, other: Int) -> Int { @checked_sub(other) else fail Overflow {} }

  // A half is rounded toward zero. Rounding it away would turn the leftovers (0, 1) into (-1, 0)
  // and back forever, and rounding it down would treat gains and losses differently.
  fn halfway_to(self, other: Int) -> Int { Int((i128(self) + other) / 2) }
  fn is_below(self, other: Int) -> Bool { self < other }
  fn to_float(self) -> F64 { F64(self) }
  fn nearest(number: F64) -> Int { number.round().to_int() else fail Overflow {} }
  fn rounding_noise(_size: F64) -> F64 { 0.5 }

  // It's added in two halves, since the sum may be in range though the amount isn't.
  fn moved_by(self, amount: F64, rounding: Direction) -> Int? {
    whole = if rounding is :up { amount.ceil() } else { amount.floor() }
    half = (whole / 2.0).trunc()
    Int.of(i128(self) + (try half.to_int()) + (try (whole - half).to_int()))
  }

  fn neighbor(self, direction: Direction) -> Int {
    @plus(if direction is :up { 1 } else { -1 })
  }
}

pub F64 is Value {
  spec fn exact(self) -> Int { 0 }
  spec fn has_room_for(_sum: Int) -> Bool { false }
  fn zero() -> F64 { 0.0 }
  fn is_whole() -> Bool { false }
  fn plus(self, other: F64) -> F64 { finite(self + other) }
  fn minus(self, other: F64) -> F64 { finite(self - other) }

  fn halfway_to(self, other: F64) -> F64 {
    sum = self + other
    if sum.is_finite() { sum / 2.0 } else { self / 2.0 + other / 2.0 }
  }

  fn is_below(self, other: F64) -> Bool { self < other }
  fn to_float(self) -> F64 { self }
  fn nearest(number: F64) -> F64 { finite(number) }

  fn moved_by(self, amount: F64, _rounding: Direction) -> F64? {
    sum = self + amount
    if sum.is_finite() { sum } else { none }
  }

  fn neighbor(self, direction: Direction) -> F64 {
    finite(@nextafter(if direction is :up { F64.infinity() } else { -F64.infinity() }))
  }

  // A float has about 16 digits, and the errors of many sweeps add up in the last few.
  fn rounding_noise(size: F64) -> F64 { size * 1e-12 }
}

fn finite(x: F64) -> F64 {
  if x.is_finite() { x } else { fail Overflow {} }
}

// Returns the middle number, or the point halfway between the middle two.
pub fn median<N: Value>(take numbers: List<N>) -> N? {
  if numbers.is_empty() { return none }
  var items = take numbers
  middle = items.size / 2
  sorted.select_nth(edit items, middle, (a, b) => a.is_below(b))
  if items.size % 2 == 1 { return items[middle] }

  var below = items[0]
  for item in items[..middle] {
    if below.is_below(item) { below = item }
  }

  below.halfway_to(items[middle])
}

// The mean without the largest tenth. It's steadier than a median of few numbers, or rounded ones.
pub fn trimmed_mean(take numbers: List<F64>) -> F64 {
  kept = max(numbers.size - 1 - numbers.size / 10, 1)
  sorted.select_nth(edit numbers, kept - 1, (a, b) => a < b)
  var mean = 0.0
  for number in numbers[..kept] { mean += number / F64(kept) }
  mean
}

pub fn sizes<N: Value>(numbers: [N]) -> List<F64> { numbers.map(n => n.to_float().abs()) }

pub fn total_size(numbers: [F64]) -> F64 {
  var total = 0.0
  for number in numbers { total += number.abs() }
  total
}

pub fn largest_size<N: Value>(numbers: [N]) -> F64 {
  var largest = 0.0
  for number in numbers { largest = max(largest, number.to_float().abs()) }
  largest
}

// The size of a table's ordinary values. Zeros say nothing about how large those are.
pub fn typical_value<N: Value>(values: [N]) -> F64 {
  median(sizes(values).filter(size => size > 0.0)) else 0.0
}

pub fn typical_noise<N: Value>(values: [N]) -> F64 { N.rounding_noise(typical_value(values)) }
