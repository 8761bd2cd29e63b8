// Branches that differ in size, in months that hardly differ.

import ../oddities { Table }
import ./forms { Form, summary }
import ./ledgers { ledger }

fn branches(smallest_in_march: Int?) -> Table<Int> {
  ledger<Int>([
    [101, 98, smallest_in_march, 102, 99, 100],
    [1020, 985, 1010, 990, 1025, 975],
    [1960, 2050, 1970, 2040, 1990, 2030],
    [3090, 2930, 3050, 2950, 2920, 3070],
    [4900, 5120, 5080, 4880, 5100, 4950],
    [20500, 19500, 19600, 20400, 20300, 19700],
  ])
}

test "a small branch's month of 0 is the only outlier, on the logarithm" {
  found = summary(branches(0), each(Form.all))
  expect found.scale == :logarithm and found.odd == [[1, 3]] and found.expected.get([1, 3]) == 100
}

test "a large branch's sound cells aren't odd for varying by as many percent as the rest" {
  found = summary(branches(each(some(103), none)), each(Form.all))
  expect found.scale == :logarithm and found.odd.is_empty()
}
