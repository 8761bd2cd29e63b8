fn sales() -> Table<Int> {
  var sales = Table<Int>.new(["branch", "month"])
  sales.add(["north", "jan"], 10)
  sales.add(["south", "feb"], 20)
  sales.add(["north", "feb"], 30)
  sales
}

expect Table<Int>.new(["branch"]) fails :too_few_axes
expect Table<Int>.new(["branch", "month", "branch"]) fails :repeated_axis("branch")

test "a table knows its cells and its labels" {
  table = sales()
  expect table.values == [10, 20, 30]
  expect table.labels("month") == ["jan", "feb"]
  expect table.labels("year") fails :unknown_axis("year")
  expect table.has(["south", "feb"])
  expect not table.has(["south", "jan"])
  expect not table.has(["feb", "south"])
  expect not table.has(["south"])
}

test "two axes may use the same label" {
  var trips = Table<Int>.new(["from", "to"])
  trips.add(["york", "hull"], 1)
  trips.add(["hull", "york"], 2)
  expect trips.labels("from") == ["york", "hull"]
  expect trips.labels("to") == ["hull", "york"]
  expect not trips.has(["york", "york"])
}

test "a cell that's refused changes nothing" {
  var table = sales()
  expect table.add(["north", "jan"], 10) fails :repeated_cell(["north", "jan"])
  expect table.add(["east"], 1) fails :wrong_label_count(["east"])
  expect table.add(["east", "jan", "tea"], 1) fails :wrong_label_count(_)
  expect table == sales()
}

test "a float has to be finite" {
  var table = Table<F64>.new(["branch", "month"])
  value = each(0.0 / 0.0, F64.infinity(), -F64.infinity())
  expect table.add(["north", "jan"], value) fails :not_finite(["north", "jan"])
  expect table.labels("branch").is_empty()
}
