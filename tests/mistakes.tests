// One mistake in a table mustn't mislead the advice.

import ../oddities { report }
import ./forms { Form, summary }
import ./ledgers { cell_at, ledger }

test "a zero in a rounded sum brings no advice, and is the only outlier" {
  found = summary(
    ledger<Int>([
      [123, 107, 74, 105],
      [137, 122, 89, 120],
      [160, 144, 0, 143],
      [130, 115, 81, 113],
    ]),
    each(Form.all),
  )

  expect found.scale is none and found.odd == [[3, 3]] and found.expected.get([3, 3]) == 111
}

test "a slipped point in a sum of cents brings no advice, and is the only outlier" {
  found = report(ledger<F64>([
    [0.44, 0.30, 2.90, 0.28, 0.29],
    [0.61, 0.48, 0.46, 0.45, 0.47],
    [0.55, 0.42, 0.40, 0.39, 0.41],
    [0.63, 0.49, 0.48, 0.47, 0.48],
    [0.43, 0.29, 0.28, 0.27, 0.28],
  ]))

  expect found.scale is none and found.outliers() == [cell_at(found, 1, 3)]
  expect cell_at(found, 1, 3).expected is :value(figure) and figure.to_fixed(2) == "0.30"
}

test "rounded products keep the logarithm if it explains their one large leftover" {
  found = summary(
    ledger<Int>([[3, 4, 4, 7], [5, 5, 6, 10], [6, 6, 7, 12], [11, 12, 13, 23]]),
    each(Form.all),
  )

  expect found.scale == :logarithm and found.odd.is_empty()
}
