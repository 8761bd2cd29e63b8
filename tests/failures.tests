// What the failures say.

import ../oddities { EmptyTable, OffScale, Overflow, TableError, polish, rescale_lossy }
import ./helpers/tables { of_rows }

test "each failure says what's wrong" {
  errors: List<TableError> = [
    :too_few_axes,
    :repeated_axis("month"),
    :wrong_label_count(["north"]),
    :repeated_cell(["north", "jan"]),
    :not_finite(["north", "jan"]),
    :unknown_axis("year"),
    :unknown_label("branch", "east"),
  ]

  expect errors.map(error => "{error}") == [
    "a table needs at least two axes",
    "two axes are named month",
    "(north) isn't one label for each axis",
    "the cell (north, jan) already has a value",
    "the value for (north, jan) isn't a finite number",
    "no axis is named year",
    "no cell has the label east on the axis branch",
  ]

  off_scale = OffScale { labels: ["north", "jan"], scale: :square_root }
  expect "{off_scale}" == "the cell (north, jan) can't be put on the square root scale"
  expect "{EmptyTable {}}" == "a table with no cells can't be polished"
  expect "{Overflow {}}" == "a part or a fitted value is too large for the table's type of number"
}

test "a label that loses all of its cells to a scale is unknown" {
  logs = rescale_lossy(of_rows<Int>([[0, 0], [1, 1]]), :logarithm)
  expect logs.labels("0") == ["1"]
  expect polish(logs).effect("0", "0") fails :unknown_label("0", "0")
}
