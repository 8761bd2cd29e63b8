test "a table is mostly negative if more cells are below zero than above" {
  expect is_mostly_negative<Int>([-1, -1, 900])
  expect is_mostly_negative<Int>([-1, 0, 0, 0])
  expect not is_mostly_negative<Int>([-900, 1, 0])
  expect not is_mostly_negative<F64>([-0.0, -0.0, -1.0, 1.0])
}
