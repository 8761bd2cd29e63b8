// A report on a table, in the table's own units.

import ./fit { EmptyTable }
import ./forecasts { Forecaster, Forecasts }
import ./model { Expected, Model, Outlook, ReportLabel, Scaling }
import ./options { Options }
import ./outliers { Cutoff }
import ./range { Range }
import ./scale { Scale }
import ./slack { Slack }
import ./sweeps { Stop }
import ./table { Table, TableError }
import ./value { Overflow, Value }

pub data ReportCell<N: Value> {
  labels: List<Text>,
  value: N,
  is_off_scale: Bool,  // It has no place on the scale, so the fit was made without it.
  expected: Expected<N>,
  difference: N?,    // The value minus the expected value, if there's one.
  range: Range<N>?,  // The values that would be ordinary here, if the fit stayed as it is.
}

// What a report says of a cell. The names are only added on demand, since they take the most room.
pub data Finding<N: Value> {
  is_off_scale: Bool,
  expected: Expected<N>,
  difference: N?,
  range: Range<N>?,
}

pub type Report<N: Value> {
  pub readonly scale: Scale?,  // None if the table was fitted as it is.
  pub readonly stop: Stop,     // Why the sweeps on that scale stopped.
  internal readonly model: Model<N>,
  internal readonly findings: List<Finding<N>>,  // For each cell.
  // It's slow to work out, so it's only here if cells that are off the scale needed it.
  internal readonly slack: Frozen<Slack>?,
}

pub fn of<N: Value>(
  take table: Table<N>,
  options: Options,
  cutoff: Cutoff,
  scaling: Scaling,
) -> Report<N> fails EmptyTable | Overflow {
  model = Model.new(table, options, cutoff, scaling)
  slack = if model.has_cells_off_scale() { model.slack() } else { none }
  findings = examine(model, slack)
  Report { scale: model.scale(), stop: model.stop(), model, findings, slack }
}

fn examine<N: Value>(model: Model<N>, slack: Frozen<Slack>?) -> List<Finding<N>> fails Overflow {
  table = model.table()
  var findings = List<Finding<N>>(), in_fit = 0
  for cell, place in table.layout.cells {
    is_off_scale = model.is_off_scale(cell)
    Outlook { expected, range } = if is_off_scale {
      model.outlook_for_gap(table.names_of(place), slack, model.is_rounded(cell))
    } else {
      model.outlook_for_fitted(in_fit, model.is_rounded(cell))
    }

    if not is_off_scale { in_fit += 1 }
    difference = if expected is :value(figure) { table.values[cell].minus(figure) } else { none }
    findings.push(Finding { is_off_scale, expected, difference, range })
  }

  findings
}

// The table that the report is on.
pub fn Report.table(self) -> read Table<N> { @model.table() }

// The overall value in the table's own units, or none if it has no way back.
pub fn Report.overall(self) -> N? fails Overflow { @model.overall() }

// All of an axis's labels, in the order that they first appeared in the table.
pub fn Report.labels(self, axis: Str) -> List<ReportLabel<N>> fails TableError | Overflow {
  table = @table()
  table.layout.labels_on(table.axis_named(axis)).map(label => @model.describe(label))
}

// Every cell, in the order that they were added.
pub fn Report.cells(self) -> List<ReportCell<N>> {
  List.filled_by(@findings.size, cell => @cell_numbered(cell))
}

// Returns one cell, or none for a hole.
pub fn Report.cell(self, labels: [Text]) -> ReportCell<N>? fails TableError {
  table = @table()
  @cell_numbered(try table.cell_at(table.place_named(labels)))
}

fn Report.cell_numbered(self, cell: Size) -> ReportCell<N> {
  table = @table()
  finding = @findings[cell]
  ReportCell {
    labels: table.names_of(table.layout.cells[cell]),
    value: table.values[cell],
    is_off_scale: finding.is_off_scale,
    expected: finding.expected,
    difference: finding.difference,
    range: finding.range,
  }
}

// Works out which holes can be filled. That's a step of its own because it can take much longer
// than the polish, on a very sparse table with three or more axes. Keep it to ask about many holes.
pub fn Report.forecaster(self) -> Forecaster<N> { forecasts.of(self) }

// The table's own holes, with the last axis changing fastest. Each is worked out as it's asked for.
pub fn Report.holes(self) -> Forecasts<N> { forecasts.holes_of(self) }
