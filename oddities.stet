// Splits a multiway table into overall, per-axis and leftover parts by median polish.
//
// Fill a `Table<Int>` or a `Table<F64>`, and ask for a `report` on it, which speaks in the table's
// own units. Or `polish` it. The `Fit` has the effects, the holes, the outliers and any advice to
// `rescale`.

pub module

import ./src/advice
import ./src/estimator
import ./src/fit
import ./src/forecasts
import ./src/limits { Limits }
import ./src/model
import ./src/options as settings
import ./src/outliers { default_cutoff }
import ./src/range
import ./src/report as reports
import ./src/scale as scales
import ./src/sweeps
import ./src/table as tables
import ./src/value { Value }

pub type Table<N: Value> = tables.Table<N>
pub type Options = settings.Options
pub type Tolerance = settings.Tolerance

pub type Scaling = model.Scaling
pub type Report<N: Value> = reports.Report<N>
pub type ReportCell<N: Value> = reports.ReportCell<N>
pub type ReportLabel<N: Value> = model.ReportLabel<N>
pub type Expected<N: Value> = model.Expected<N>
pub type Range<N: Value> = range.Range<N>
pub type Forecast<N: Value> = forecasts.Forecast<N>
pub type Forecasts<N: Value> = forecasts.Forecasts<N>
pub type Forecaster<N: Value> = forecasts.Forecaster<N>

pub type Fit<N: Value> = fit.Fit<N>
pub type Cell<N: Value> = fit.Cell<N>
pub type Effect<N: Value> = fit.Effect<N>
pub type Estimator<N: Value> = estimator.Estimator<N>
pub type Estimate<N: Value> = estimator.Estimate<N>
pub type Hole<N: Value> = estimator.Hole<N>
pub type Holes<N: Value> = estimator.Holes<N>
pub type Cutoff = outliers.Cutoff
pub type Stop = sweeps.Stop
pub type Advice = advice.Advice
pub type Scale = scales.Scale

pub type TableError = tables.TableError
pub type EmptyTable = fit.EmptyTable
pub type LimitError = limits.LimitError
pub type OffScale = scales.OffScale
pub type Overflow = value.Overflow

// Polishes a table on the scale that's advised for it, or as `scaling` says, and gives the answers
// in the table's own units. It fails with `EmptyTable` if no cell has a place on the scale.
//
// A figure that's beyond `floor` or `ceiling` is moved to it. They don't change the fit, but an odd
// cell is ordinary if its range takes it in once the ends are moved.
pub fn report<N: Value>(
  take table: Table<N>,
  options: Options = Options {},
  cutoff: Cutoff = default_cutoff,
  scaling: Scaling = :advised,
  floor: N? = none,
  ceiling: N? = none,
) -> Report<N> fails EmptyTable | LimitError | Overflow {
  reports.of(table, options, cutoff, scaling, Limits.new(floor, ceiling))
}

// Sweeps medians out of each axis in turn until little changes. Sweeps alone can stall if the table
// has holes, or is 3 by 3 by 3 with a wild cell, so all its effects are then also fitted at once
// after the first round. Whole numbers with no holes that add up, apart from at most one wild cell,
// are fitted exactly.
pub fn polish<N: Value>(take table: Table<N>, options: Options = Options {}) -> Fit<N>
    fails EmptyTable | Overflow {
  fit.polish(table, options)
}

// Returns the table with every value moved onto another scale, ready to be polished again. It
// remembers how the values were rounded, so that none is called odd for that.
pub fn rescale<N: Value>(table: Table<N>, scale: Scale) -> Table<F64> fails OffScale {
  scales.rescale(table, scale)
}

// The same, but a cell that has no place on the scale is left out, and so becomes a hole. A label
// that loses all of its cells is left out too.
pub fn rescale_lossy<N: Value>(table: Table<N>, scale: Scale) -> Table<F64> {
  scales.rescale_lossy(table, scale)
}
