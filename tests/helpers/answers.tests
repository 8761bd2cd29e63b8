// Reads what a fit or a report says.

import ../../oddities { Fit, Forecast, Report, ReportCell }
import ../../src/value { Value }
import ./tables { Place, names, place_of }

pub fn largest_leftover<N: Value>(fit: Fit<N>) -> F64 {
  var largest = 0.0
  for cell in fit.cells() { largest = max(largest, cell.leftover.to_float().abs()) }
  largest
}

// How far the worst of the filled holes is from its true value.
pub fn hole_error<N: Value>(fit: Fit<N>, truth: fn([Int]) -> F64) -> F64 {
  var worst = 0.0
  for hole in fit.holes() {
    :fitted(value) = hole.estimate else continue
    worst = max(worst, (value.to_float() - truth(place_of(hole.labels))).abs())
  }

  worst
}

pub fn is_ordinary<N: Value>(fit: Fit<N>) -> Bool {
  fit.outliers().is_empty() and fit.advice() is none
}

pub fn cell_at<N: Value>(found: Report<N>, row: Int, column: Int) -> ReportCell<N> {
  found.cell(names([row, column])) else panic("it's a hole")
}

pub fn forecast_at<N: Value>(found: Report<N>, row: Int, column: Int) -> Forecast<N> {
  found.forecaster().forecast(names([row, column]))
}

pub fn odd_places<N: Value>(found: Report<N>) -> List<Place> {
  found.outliers().map(cell => place_of(cell.labels))
}

// Whether the sweeps settled, and just this many holes were filled, each with its true value.
pub fn fills_exactly<N: Value>(fit: Fit<N>, hole_count: Int, truth: fn([Int]) -> Int) -> Bool {
  fit.stop == :settled
    and fit.holes().filter(hole => hole.estimate is :fitted(_)).size == hole_count
    and hole_error(fit, place => F64(truth(place))) < 1e-9
}
