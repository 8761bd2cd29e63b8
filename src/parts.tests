import ../tests/helpers/tables { of_rows }

test "a sweep of the rows, and then one of the columns" {
  table = of_rows<Int>([[1, 2, 6], [11, 15, 19], [20, 24, 99]])
  var parts = Parts<Int>.new(table.values, table.layout)
  rows = table.layout.labels_on(0)
  columns = table.layout.labels_on(1)

  expect parts.sweep(table.layout, 0) == 24.0
  expect parts.overall == 15
  expect rows.map(label => parts.effects[label]) == [-13, 0, 9]
  expect parts.leftovers == [-1, 0, 4, -4, 0, 4, -4, 0, 75]

  expect parts.sweep(table.layout, 1) == 4.0
  expect parts.overall == 15
  expect columns.map(label => parts.effects[label]) == [-4, 0, 4]
  expect parts.leftovers == [3, 0, 0, 0, 0, 0, 0, 0, 71]
}

test "a leftover that doesn't fit is reported" {
  table = of_rows<Int>([[-5, -5, Int.max_value()]])
  var parts = Parts<Int>.new(table.values, table.layout)
  expect parts.sweep(table.layout, 0) fails Overflow {}
}
