// A report on a table, in the table's own units.

import ./fit { EmptyTable }
import ./model { Expected, Model, ReportLabel, Scaling }
import ./options { Options }
import ./scale { Scale }
import ./sweeps { Stop }
import ./table { Table, TableError }
import ./value { Overflow, Value }

pub data ReportCell<N: Value> {
  labels: List<Text>,
  value: N,
  is_off_scale: Bool,  // It has no place on the scale, so the fit was made without it.
  expected: Expected<N>,
  difference: N?,  // The value minus the expected value, if there's one.
}

// What a report says of a cell. The names are only added on demand, since they take the most room.
data Finding<N: Value> { is_off_scale: Bool, expected: Expected<N>, difference: N? }

pub type Report<N: Value> {
  pub readonly scale: Scale?,  // None if the table was fitted as it is.
  pub readonly stop: Stop,     // Why the sweeps on that scale stopped.
  model: Model<N>,
  findings: List<Finding<N>>,  // For each cell.
}

pub fn of<N: Value>(take table: Table<N>, options: Options, scaling: Scaling) -> Report<N>
    fails EmptyTable | Overflow {
  model = Model.new(table, options, scaling)
  findings = examine(model)
  Report { scale: model.scale(), stop: model.stop(), model, findings }
}

fn examine<N: Value>(model: Model<N>) -> List<Finding<N>> fails Overflow {
  table = model.table()
  off_scale = List.filled_by(table.values.size, cell => model.is_off_scale(cell))
  slack = if off_scale.has(true) { model.slack() } else { none }
  var findings = List<Finding<N>>(), in_fit = 0
  for cell, is_off_scale in off_scale {
    expected = if is_off_scale {
      model.expect_gap(table.names_of(table.layout.cells[cell]), slack)
    } else {
      model.expect_fitted(in_fit)
    }

    if not is_off_scale { in_fit += 1 }
    difference = if expected is :value(figure) { table.values[cell].minus(figure) } else { none }
    findings.push(Finding { is_off_scale, expected, difference })
  }

  findings
}

// The table that the report is on.
pub fn Report.table(self) -> read Table<N> { @model.table() }

// The overall value in the table's own units, or none if it has no way back.
pub fn Report.overall(self) -> N? fails Overflow { @model.overall() }

// All of an axis's labels, in the order that they first appeared in the table.
pub fn Report.labels(self, axis: Str) -> List<ReportLabel<N>> fails TableError | Overflow {
  table = @table()
  table.layout.labels_on(table.axis_named(axis)).map(label => @model.describe(label))
}

// Every cell, in the order that they were added.
pub fn Report.cells(self) -> List<ReportCell<N>> {
  List.filled_by(@findings.size, cell => @cell_numbered(cell))
}

// Returns one cell, or none for a hole.
pub fn Report.cell(self, labels: [Text]) -> ReportCell<N>? fails TableError {
  table = @table()
  @cell_numbered(try table.cell_at(table.place_named(labels)))
}

fn Report.cell_numbered(self, cell: Size) -> ReportCell<N> {
  table = @table()
  finding = @findings[cell]
  ReportCell {
    labels: table.names_of(table.layout.cells[cell]),
    value: table.values[cell],
    is_off_scale: finding.is_off_scale,
    expected: finding.expected,
    difference: finding.difference,
  }
}
