// Figures that multiply, where only one month's show it.

import ./forms { Form, summary }
import ./ledgers { ledger }

test "sales that double in December and vary by 2% get the logarithm, with or without a hole" {
  (last, figure) = each((some(2750), 2696), (none, 2694))
  table = ledger<Int>([
    [344, 356, 351, 355, 347, 692],
    [449, 448, 458, 456, 445, 888],
    [489, 498, 496, 499, 490, 969],
    [549, 536, 541, 536, 531, 1094],
    [1363, 1344, 1374, 1341, 1383, last],
  ])

  found = summary(table, each(Form.all))
  expect found.scale == :logarithm and found.odd.is_empty() and found.expected.get([5, 6]) == figure
}

test "small rounded products get the logarithm" {
  table = ledger<Int>([[3, 5, 6, 26], [4, 6, 6, 28], [4, 6, 7, 33], [5, 7, 8, 34], [9, 13, 15, 67]])
  found = summary(table, each(Form.all))
  expect found.scale == :logarithm and found.odd.is_empty() and found.expected.get([5, 4]) == 67
}
