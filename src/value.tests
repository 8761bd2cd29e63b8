fn whole_median(numbers: [Int]) -> Int? { median(copy numbers) }

test whole_median {
  []                                 => none
  [7]                                => 7
  [9, 1000, 2]                       => 9
  [8, 2, 1, 4]                       => 3
  [0, 1]                             => 0
  [0, -1]                            => 0
  [Int.max_value(), Int.max_value()] => Int.max_value()
  [Int.min_value(), Int.max_value()] => 0
}

expect median<F64>([0.0, 1.0]) == 0.5
expect median<F64>([3.0, 1e300, -2.0]) == 3.0
expect median<F64>([F64.max_value(), F64.max_value()]) == F64.max_value()

test "the median is the middle of the sorted numbers" (numbers: List<i32>) {
  items = numbers.map(n => Int(n)).sorted()
  if items.is_empty() { return }
  expected = (items[(items.size - 1) / 2] + items[items.size / 2]) / 2
  expect median(numbers.map(n => Int(n))) == expected
}

expect Int.max_value().plus(1) fails Overflow {}
expect Int.min_value().minus(1) fails Overflow {}
expect F64.max_value().plus(F64.max_value()) fails Overflow {}
expect F64.max_value().minus(-F64.max_value()) fails Overflow {}
expect Int.nearest(1e19) fails Overflow {}
expect Int.nearest(-1e19) fails Overflow {}
expect F64.nearest(F64.infinity()) fails Overflow {}
