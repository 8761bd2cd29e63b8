// Counts that are products, rounded to whole numbers.

import ../oddities { Fit, Scale, polish, rescale }
import ./helpers/examples
import ./helpers/tables { names, of_rows }

fn logs_with(row: Int, column: Int, typed: Int) -> Fit<F64> {
  var rows = examples.counts()
  rows[row][column] = typed
  polish(rescale(of_rows(rows), :logarithm))
}

// Each outlier's labels, and its fitted count to two places.
fn odd_counts(logs: Fit<F64>, cutoff: F64 = 3.5) -> List<(List<Text>, F64?)> {
  logs.outliers(cutoff).map(cell => {
    (cell.labels, Scale.logarithm.undo(cell.value - cell.leftover).map(count => count.round_to(2)))
  })
}

test "rounded counts call for logarithms, on which none is odd" {
  whole = of_rows(examples.counts())
  expect polish(whole).advice()?.scale == :logarithm
  expect polish(rescale(whole, :logarithm)).outliers().is_empty()

  hundredths = of_rows(examples.counts().map(row => row.map(count => F64(count) / 100.0)))
  expect polish(hundredths).advice()?.scale == :logarithm
  expect polish(rescale(hundredths, :logarithm)).outliers().is_empty()
}

test "a mistyped count is the only outlier on logarithms" {
  expect odd_counts(logs_with(0, 2, 8)) == [(names([0, 2]), 5.41)]
  expect odd_counts(logs_with(3, 1, 638)) == [(names([3, 1]), 548.48)]
}

test "a count that's 1.59 off is odd at a cutoff of 3, and not at 3.5" {
  logs = logs_with(0, 2, 7)
  expect logs.outliers().is_empty()
  expect odd_counts(logs, cutoff: 3.0) == [(names([0, 2]), 5.41)]
}
