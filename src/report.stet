// A report on a table, in the table's own units.

import ./fit { EmptyTable }
import ./forecasts { Forecaster, Forecasts }
import ./limits { Limits }
import ./model { Expected, Model, ReportLabel, Scaling }
import ./options { Options }
import ./outliers { Cutoff }
import ./range { Range }
import ./scale { Scale }
import ./slack { Slack }
import ./sweeps { Stop }
import ./table { Table, TableError }
import ./value { Overflow, Value }
import ./verdicts { Finding, Verdicts, are_right }

pub data ReportCell<N: Value> {
  labels: List<Text>,
  value: N,
  is_off_scale: Bool,  // It has no place on the scale, so the fit was made without it.
  expected: Expected<N>,
  difference: N?,    // The value minus the expected value, if there's one.
  range: Range<N>?,  // The values that would be ordinary here, if the fit stayed as it is.
}

pub type Report<N: Value> {
  pub readonly scale: Scale?,  // None if the table was fitted as it is.
  pub readonly stop: Stop,     // Why the sweeps on that scale stopped.
  internal readonly model: Model<N>,
  internal readonly limits: Limits<N>,
  internal readonly findings: List<Finding<N>>,  // For each cell.
  internal readonly odd_cells: List<Size>,
  // It's slow to work out, so it's only here if cells that are off the scale needed it.
  internal readonly slack: Frozen<Slack>?,
}
  claim @scale == @model.scale(), are_right(@findings, @model, @model.table().values.size)
  claim every cell in @odd_cells { cell < @findings.size }
  claim every cell, finding in @findings {
    if finding.range is some(range) {
      @odd_cells.has(cell) != range.has(@model.table().values[cell])
    }
  }

// Whether `cell` has the labels, the value and the findings of the cell with this number.
pub spec fn Report.is_cell(self, number: Int, cell: ReportCell<N>) -> Bool {
  @table().is_labeled(number, cell.labels)
    and identical(cell.value, @table().values[number])
    and cell.is_off_scale == @findings[number].is_off_scale
    and identical(cell.expected, @findings[number].expected)
    and identical(cell.difference, @findings[number].difference)
    and identical(cell.range, @findings[number].range)
}

pub fn of<N: Value>(
  take table: Table<N>,
  options: Options,
  cutoff: Cutoff,
  scaling: Scaling,
  limits: Limits<N>,
) -> Report<N> fails EmptyTable | Overflow {
  claim if succeeds {
    identical(result.table(), old table) and identical(result.limits, limits)
  }

  model = Model.new(table, options, cutoff, scaling)
  slack = if model.has_cells_off_scale() { model.slack() } else { none }
  Verdicts { findings, odd_cells } = verdicts.settle(model, limits, slack, cutoff)
  Report { scale: model.scale(), stop: model.stop(), model, limits, findings, odd_cells, slack }
}

// The table that the report is on.
pub fn Report.table(self) -> read Table<N> { @model.table() }

// The overall value in the table's own units, or none if it has no way back.
pub fn Report.overall(self) -> N? fails Overflow { @limits.clamp(try @model.overall()) }

// All of an axis's labels, in the order that they first appeared in the table.
pub fn Report.labels(self, axis: Str) -> List<ReportLabel<N>> fails TableError | Overflow {
  table = @table()
  table.layout.labels_on(table.axis_named(axis)).map(label => {
    described = @model.describe(label)
    ReportLabel { ..described, typical: described.typical.map(figure => @limits.clamp(figure)) }
  })
}

// Every cell, in the order that they were added.
pub fn Report.cells(self) -> List<ReportCell<N>> {
  claim result.size == @table().values.size
    and every number, cell in result { @is_cell(number, cell) }

  List.filled_by(@findings.size, cell => @cell_numbered(cell))
}

// The cells that are odd. Those off the scale come first, with the largest difference first. The
// rest follow as `Fit.outliers` gives them on the scale, but for any that limits made ordinary.
pub fn Report.outliers(self) -> List<ReportCell<N>> {
  claim result.size == @odd_cells.size
    and every at, cell in result { @is_cell(@odd_cells[at], cell) }

  @odd_cells.map(cell => @cell_numbered(cell))
}

// Returns one cell, or none for a hole.
pub fn Report.cell(self, labels: [Text]) -> ReportCell<N>? fails TableError {
  claim if succeeds and result is not none { @table().is_observed(labels) }
  claim every number in 0..@table().values.size {
    if @table().is_labeled(number, labels) {
      succeeds and result is some(cell) and @is_cell(number, cell)
    }
  }

  table = @table()
  @cell_numbered(try table.cell_at(table.place_named(labels)))
}

fn Report.cell_numbered(self, cell: Size) -> ReportCell<N> {
  claim @is_cell(cell, result)

  table = @table()
  finding = @findings[cell]
  ReportCell {
    labels: table.names_of(table.layout.cells[cell]),
    value: table.values[cell],
    is_off_scale: finding.is_off_scale,
    expected: finding.expected,
    difference: finding.difference,
    range: finding.range,
  }
}

// Works out which holes can be filled. That's a step of its own because it can take much longer
// than the polish, on a very sparse table with three or more axes. Keep it to ask about many holes.
pub fn Report.forecaster(self) -> Forecaster<N> { forecasts.of(self) }

// The table's own holes, with the last axis changing fastest. Each is worked out as it's asked for.
pub fn Report.holes(self) -> Forecasts<N> { forecasts.holes_of(self) }
