// A report on a table, in the table's own units.

import ./fit { EmptyTable }
import ./forecasts { Forecaster, Forecasts }
import ./limits { Limits }
import ./links { are_linked, is_left_out }
import ./model { Expected, Model, Outlook, ReportLabel, Scaling }
import ./options { Options }
import ./outliers { Cutoff }
import ./range { Range }
import ./scale { Scale }
import ./slack { Slack }
import ./sweeps { Stop }
import ./table { Table, TableError }
import ./value { Overflow, Value }

pub data ReportCell<N: Value> {
  labels: List<Text>,
  value: N,
  is_off_scale: Bool,  // It has no place on the scale, so the fit was made without it.
  expected: Expected<N>,
  difference: N?,    // The value minus the expected value, if there's one.
  range: Range<N>?,  // The values that would be ordinary here, if the fit stayed as it is.
}

// What a report says of a cell. The names are only added on demand, since they take the most room.
pub data Finding<N: Value> {
  is_off_scale: Bool,
  expected: Expected<N>,
  difference: N?,
  range: Range<N>?,
}

pub type Report<N: Value> {
  pub readonly scale: Scale?,  // None if the table was fitted as it is.
  pub readonly stop: Stop,     // Why the sweeps on that scale stopped.
  internal readonly model: Model<N>,
  internal readonly limits: Limits<N>,
  internal readonly findings: List<Finding<N>>,  // For each cell.
  internal readonly odd_cells: List<Size>,
  // It's slow to work out, so it's only here if cells that are off the scale needed it.
  internal readonly slack: Frozen<Slack>?,
}
  claim @scale == @model.scale(), are_right(@findings, @model, @model.table().values.size)
  claim every cell in @odd_cells { cell < @findings.size }
  claim every cell, finding in @findings {
    if finding.range is some(range) {
      @odd_cells.has(cell) != range.has(@model.table().values[cell])
    }
  }

// Whether a difference comes with the expected value, and makes it up to the cell's value.
pub spec fn adds_up<N: Value>(expected: Expected<N>, difference: N?, value: N) -> Bool {
  if expected is :value(figure) {
    difference is some(rest) and figure.exact() + rest.exact() == value.exact()
  } else {
    difference is none
  }
}

// Whether these are sound findings on the table's first `count` cells.
spec fn are_right<N: Value>(findings: [Finding<N>], model: Model<N>, count: Int) -> Bool {
  table = model.table()
  findings.size == count <= table.values.size and every cell, finding in findings {
    finding.is_off_scale == is_left_out(table.values[cell], model.scale())
      and adds_up(finding.expected, finding.difference, table.values[cell])
      and if finding.expected is :value(_) {
        are_linked(table.layout.cells[cell], table, model.scale())
      }
  }
}

// Whether each of these cells that's on the scale is in its range, unless it's among the odd.
spec fn agree_with<N: Value>(findings: [Finding<N>], values: [N], odd: Set<Size>) -> Bool {
  findings.size <= values.size and every cell, finding in findings {
    if not finding.is_off_scale and finding.range is some(range) {
      odd.has(cell) or range.has(values[cell])
    }
  }
}

// Whether `cell` has the labels, the value and the findings of the cell with this number.
pub spec fn Report.is_cell(self, number: Int, cell: ReportCell<N>) -> Bool {
  @table().is_labeled(number, cell.labels)
    and identical(cell.value, @table().values[number])
    and cell.is_off_scale == @findings[number].is_off_scale
    and identical(cell.expected, @findings[number].expected)
    and identical(cell.difference, @findings[number].difference)
    and identical(cell.range, @findings[number].range)
}

pub fn of<N: Value>(
  take table: Table<N>,
  options: Options,
  cutoff: Cutoff,
  scaling: Scaling,
  limits: Limits<N>,
) -> Report<N> fails EmptyTable | Overflow {
  claim if succeeds {
    identical(result.table(), old table) and identical(result.limits, limits)
  }

  model = Model.new(table, options, cutoff, scaling)
  slack = if model.has_cells_off_scale() { model.slack() } else { none }
  odd_in_fit = model.odd_cells(cutoff)
  findings = examine(model, limits, slack, Set.of(odd_in_fit))

  // A range that was moved to a limit may have taken its cell in.
  values = model.table().values
  odd_on_scale = odd_in_fit.filter(cell => not (findings[cell].range?.has(values[cell]) else false))
  odd_cells = odd_off_scale(findings, values) + odd_on_scale
  Report { scale: model.scale(), stop: model.stop(), model, limits, findings, odd_cells, slack }
}

fn examine<N: Value>(
  model: Model<N>,
  limits: Limits<N>,
  slack: Frozen<Slack>?,
  odd: Set<Size>,
) -> List<Finding<N>> fails Overflow {
  claim if succeeds { are_right(result, model, model.table().values.size) }
  claim if succeeds { agree_with(result, model.table().values, odd) }

  table = model.table()
  var findings = List<Finding<N>>(), in_fit = 0
  for cell, value in table.values {
    invariant are_right(findings, model, cell), agree_with(findings, table.values, odd)

    is_rounded = model.is_rounded(cell)
    if model.is_off_scale(cell) {
      outlook = model.outlook_for_gap(table.names_of(table.layout.cells[cell]), slack, is_rounded)
      findings.push(Finding.new(value, outlook, limits, is_off_scale: true))
    } else {
      outlook = agreeing(model.outlook_for_fitted(in_fit, is_rounded), value, odd.has(cell))
      findings.push(Finding.new(value, outlook, limits, is_off_scale: false))
      in_fit += 1
    }
  }

  findings
}

fn Finding.new(value: N, outlook: Outlook<N>, limits: Limits<N>, is_off_scale: Bool) -> Finding<N>
    fails Overflow {
  // A difference that's an overflow with no limits is still one with them.
  if outlook.expected is :value(unmoved) { _ = value.minus(unmoved) }

  Outlook { expected, range } = limits.for_cell(outlook, value)
  difference = if expected is :value(figure) { value.minus(figure) } else { none }
  Finding { is_off_scale, expected, difference, range }
}

// A cell is judged by its leftover on the scale, and its range is brought back from there. The two
// round differently, so a cell at the very end could fall on the wrong side. The end then gives
// way.
fn agreeing<N: Value>(outlook: Outlook<N>, value: N, is_odd: Bool) -> Outlook<N> fails Overflow {
  range = outlook.range else return outlook
  if not is_odd { return Outlook { ..outlook, range: range.including(value) } }
  is_low = outlook.expected is :value(figure) and value.is_below(figure)
  Outlook { ..outlook, range: range.excluding(value, if is_low { :down } else { :up }) }
}

// The cells that are off the scale and outside their ranges, with the largest difference first.
fn odd_off_scale<N: Value>(findings: [Finding<N>], values: [N]) -> List<Size> fails Overflow {
  proved require findings.size == values.size
  claim if succeeds {
    every cell: Size {
      result.has(cell) == (cell < findings.size and is_stray(findings[cell], values[cell]))
    }
  }

  var odd = List<(Size, N)>()
  for cell, finding in findings {
    invariant every other: Size {
      (any pair in odd { pair.0 == other })
        == (other < cell and is_stray(findings[other], values[other]))
    }

    if is_stray(finding, values[cell]) {
      difference = finding.difference else panic("a cell with a range has an expected value")
      odd.push((cell, negative_size(difference)))
    }
  }

  odd.sort_with((a, b) => a.1.is_below(b.1))
  odd.map(((cell, _)) => cell)
}

fn is_stray<N: Value>(finding: Finding<N>, value: N) -> Bool {
  finding.is_off_scale and finding.range is some(range) and not range.has(value)
}

// A float would make ties of large whole numbers, and the lowest of them has no positive size.
fn negative_size<N: Value>(number: N) -> N fails Overflow {
  if number.is_below(N.zero()) { number } else { N.zero().minus(number) }
}

// The table that the report is on.
pub fn Report.table(self) -> read Table<N> { @model.table() }

// The overall value in the table's own units, or none if it has no way back.
pub fn Report.overall(self) -> N? fails Overflow { @limits.clamp(try @model.overall()) }

// All of an axis's labels, in the order that they first appeared in the table.
pub fn Report.labels(self, axis: Str) -> List<ReportLabel<N>> fails TableError | Overflow {
  table = @table()
  table.layout.labels_on(table.axis_named(axis)).map(label => {
    described = @model.describe(label)
    ReportLabel { ..described, typical: described.typical.map(figure => @limits.clamp(figure)) }
  })
}

// Every cell, in the order that they were added.
pub fn Report.cells(self) -> List<ReportCell<N>> {
  claim result.size == @table().values.size
    and every number, cell in result { @is_cell(number, cell) }

  List.filled_by(@findings.size, cell => @cell_numbered(cell))
}

// The cells that are odd. Those off the scale come first, with the largest difference first. The
// rest follow as `Fit.outliers` gives them on the scale, but for any that limits made ordinary.
pub fn Report.outliers(self) -> List<ReportCell<N>> {
  claim result.size == @odd_cells.size
    and every at, cell in result { @is_cell(@odd_cells[at], cell) }

  @odd_cells.map(cell => @cell_numbered(cell))
}

// Returns one cell, or none for a hole.
pub fn Report.cell(self, labels: [Text]) -> ReportCell<N>? fails TableError {
  claim if succeeds and result is not none { @table().is_observed(labels) }
  claim every number in 0..@table().values.size {
    if @table().is_labeled(number, labels) {
      succeeds and result is some(cell) and @is_cell(number, cell)
    }
  }

  table = @table()
  @cell_numbered(try table.cell_at(table.place_named(labels)))
}

fn Report.cell_numbered(self, cell: Size) -> ReportCell<N> {
  claim @is_cell(cell, result)

  table = @table()
  finding = @findings[cell]
  ReportCell {
    labels: table.names_of(table.layout.cells[cell]),
    value: table.values[cell],
    is_off_scale: finding.is_off_scale,
    expected: finding.expected,
    difference: finding.difference,
    range: finding.range,
  }
}

// Works out which holes can be filled. That's a step of its own because it can take much longer
// than the polish, on a very sparse table with three or more axes. Keep it to ask about many holes.
pub fn Report.forecaster(self) -> Forecaster<N> { forecasts.of(self) }

// The table's own holes, with the last axis changing fastest. Each is worked out as it's asked for.
pub fn Report.holes(self) -> Forecasts<N> { forecasts.holes_of(self) }
