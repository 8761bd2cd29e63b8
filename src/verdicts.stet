// Settles what a report says of each cell, and which cells are odd. That takes three steps.
//
// 1. A cell on the scale starts with the fit's verdict, and its range is made to agree with that.
// 2. Each range is moved to the limits, which may take in an odd cell but never lose an ordinary
//    one.
// 3. A cell is then odd just when it's outside its range. One with no range keeps the fit's
//    verdict.

import ./limits { Limits }
import ./links { are_linked, is_left_out }
import ./model { Expected, Model, Outlook }
import ./outliers { Cutoff }
import ./range { Range }
import ./slack { Slack }
import ./value { Overflow, Value }

// What a report says of a cell. The names are only added on demand, since they take the most room.
pub data Finding<N: Value> {
  is_off_scale: Bool,
  expected: Expected<N>,
  difference: N?,
  range: Range<N>?,
}

pub data Verdicts<N: Value> {
  findings: List<Finding<N>>,  // For each cell.
  odd_cells: List<Size>,       // In the order that a report lists them.
}

// Whether a difference comes with the expected value, and makes it up to the cell's value.
pub spec fn adds_up<N: Value>(expected: Expected<N>, difference: N?, value: N) -> Bool {
  if expected is :value(figure) {
    difference is some(rest) and figure.exact() + rest.exact() == value.exact()
  } else {
    difference is none
  }
}

// Whether these are sound findings on the table's first `count` cells.
pub spec fn are_right<N: Value>(findings: [Finding<N>], model: Model<N>, count: Int) -> Bool {
  table = model.table()
  findings.size == count <= table.values.size and every cell, finding in findings {
    finding.is_off_scale == is_left_out(table.values[cell], model.scale())
      and adds_up(finding.expected, finding.difference, table.values[cell])
      and if finding.expected is :value(_) {
        are_linked(table.layout.cells[cell], table, model.scale())
      }
  }
}

// Whether each of these cells that's on the scale is in its range, unless it's among the odd.
spec fn have_ordinary_in_range<N: Value>(
  findings: [Finding<N>],
  values: [N],
  odd: Set<Size>,
) -> Bool {
  findings.size <= values.size and every cell, finding in findings {
    if not finding.is_off_scale and finding.range is some(range) {
      odd.has(cell) or range.has(values[cell])
    }
  }
}

pub fn settle<N: Value>(
  model: Model<N>,
  limits: Limits<N>,
  slack: Frozen<Slack>?,
  cutoff: Cutoff,
) -> Verdicts<N> fails Overflow {
  claim if succeeds { are_right(result.findings, model, model.table().values.size) }
  claim if succeeds {
    every cell in result.odd_cells { cell < result.findings.size }
  }

  claim if succeeds {
    every cell, finding in result.findings {
      if finding.range is some(range) {
        result.odd_cells.has(cell) != range.has(model.table().values[cell])
      }
    }
  }

  odd_in_fit = model.odd_cells(cutoff)
  findings = examine(model, limits, slack, Set.of(odd_in_fit))

  // A range that was moved to a limit may have taken its cell in.
  values = model.table().values
  odd_on_scale = odd_in_fit.filter(cell => not (findings[cell].range?.has(values[cell]) else false))
  odd_cells = odd_off_scale(findings, values) + odd_on_scale
  Verdicts { findings, odd_cells }
}

fn examine<N: Value>(
  model: Model<N>,
  limits: Limits<N>,
  slack: Frozen<Slack>?,
  odd_in_fit: Set<Size>,
) -> List<Finding<N>> fails Overflow {
  claim if succeeds { are_right(result, model, model.table().values.size) }
  claim if succeeds {
    have_ordinary_in_range(result, model.table().values, odd_in_fit)
  }

  table = model.table()
  var findings = List<Finding<N>>(), in_fit = 0
  for cell, value in table.values {
    invariant are_right(findings, model, cell),
      have_ordinary_in_range(findings, table.values, odd_in_fit)

    is_rounded = model.is_rounded(cell)
    if model.is_off_scale(cell) {
      outlook = model.outlook_for_gap(table.names_of(table.layout.cells[cell]), slack, is_rounded)
      findings.push(Finding.new(value, outlook, limits, is_off_scale: true))
    } else {
      outlook =
        agreeing_with_fit(model.outlook_for_fitted(in_fit, is_rounded), value, odd_in_fit.has(cell))
      findings.push(Finding.new(value, outlook, limits, is_off_scale: false))
      in_fit += 1
    }
  }

  findings
}

fn Finding.new(value: N, outlook: Outlook<N>, limits: Limits<N>, is_off_scale: Bool) -> Finding<N>
    fails Overflow {
  // A difference that's an overflow with no limits is still one with them.
  if outlook.expected is :value(unmoved) { _ = value.minus(unmoved) }

  Outlook { expected, range } = with_limits(outlook, value, limits)
  difference = if expected is :value(figure) { value.minus(figure) } else { none }
  Finding { is_off_scale, expected, difference, range }
}

// A cell is judged by its leftover on the scale, and its range is brought back from there. The two
// round differently, so a cell at the very end could fall on the wrong side. The end then gives
// way.
fn agreeing_with_fit<N: Value>(outlook: Outlook<N>, value: N, is_odd: Bool) -> Outlook<N>
    fails Overflow {
  range = outlook.range else return outlook
  if not is_odd { return Outlook { ..outlook, range: range.including(value) } }
  is_low = outlook.expected is :value(figure) and value.is_below(figure)
  Outlook { ..outlook, range: range.excluding(value, if is_low { :down } else { :up }) }
}

// An odd cell that the moved range takes in becomes ordinary. An ordinary one stays so even if it's
// beyond a limit, and its range reaches out to it.
fn with_limits<N: Value>(outlook: Outlook<N>, value: N, limits: Limits<N>) -> Outlook<N> {
  claim (result.range is none) == (outlook.range is none)
  claim if outlook.range?.has(value) == true { result.range?.has(value) == true }
  claim if result.expected is :value(figure) { limits.allow(figure) }
  claim if limits.are_absent() { identical(result, outlook) }

  moved = limits.clamp_outlook(outlook)
  (some(before), some(after)) = (outlook.range, moved.range) else return moved
  if before.has(value) { Outlook { ..moved, range: after.including(value) } } else { moved }
}

// Limits never leave a cell odd for being just what's expected, and only change the verdict on a
// cell that's right at one of them. These claims need the order of whole numbers or floats, so they
// can't go on `with_limits`, which is proved for any `Value`. proved.stet calls this with both.
pub fn limits_are_fair<N: Value>(outlook: Outlook<N>, value: N, limits: Limits<N>) -> Outlook<N> {
  claim if expects_ordinary(outlook) { expects_ordinary(result) }

  // A NaN isn't equal to itself. Tables and limits refuse one.
  spec numbers = (value, limits.floor, limits.ceiling, outlook.range)
  claim if numbers == numbers and result.range?.has(value) != outlook.range?.has(value) {
    limits.floor == value or limits.ceiling == value
  }

  with_limits(outlook, value, limits)
}

spec fn expects_ordinary<N: Value>(outlook: Outlook<N>) -> Bool {
  if outlook.expected is :value(figure) and outlook.range is some(range) { range.has(figure) }
}

// The cells that are off the scale and outside their ranges, with the largest difference first.
fn odd_off_scale<N: Value>(findings: [Finding<N>], values: [N]) -> List<Size> fails Overflow {
  proved require findings.size == values.size
  claim if succeeds {
    every cell: Size {
      result.has(cell) == (cell < findings.size and is_stray(findings[cell], values[cell]))
    }
  }

  var odd = List<(Size, N)>()
  for cell, finding in findings {
    invariant every other: Size {
      (any pair in odd { pair.0 == other })
        == (other < cell and is_stray(findings[other], values[other]))
    }

    if is_stray(finding, values[cell]) {
      difference = finding.difference else panic("a cell with a range has an expected value")
      odd.push((cell, negative_size(difference)))
    }
  }

  odd.sort_with((a, b) => a.1.is_below(b.1))
  odd.map(((cell, _)) => cell)
}

fn is_stray<N: Value>(finding: Finding<N>, value: N) -> Bool {
  finding.is_off_scale and finding.range is some(range) and not range.has(value)
}

// A float would make ties of large whole numbers, and the lowest of them has no positive size.
fn negative_size<N: Value>(number: N) -> N fails Overflow {
  if number.is_below(N.zero()) { number } else { N.zero().minus(number) }
}
