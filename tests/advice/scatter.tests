// Scatter that grows in proportion to the figures brings the logarithm, unless another fit is
// clearly better. Even scatter brings no advice.

import random { Rng }
import ../../oddities { Scale, Table, polish }
import ../../src/value { Value }
import ../helpers/draws { between }
import ../helpers/forms { Form, any_form, summary }
import ../helpers/tables { filled, grid, with_holes }

fn branches(smallest_in_march: Int?) -> Table<Int> {
  with_holes<Int>([
    [101, 98, smallest_in_march, 102, 99, 100],
    [1020, 985, 1010, 990, 1025, 975],
    [1960, 2050, 1970, 2040, 1990, 2030],
    [3090, 2930, 3050, 2950, 2920, 3070],
    [4900, 5120, 5080, 4880, 5100, 4950],
    [20500, 19500, 19600, 20400, 20300, 19700],
  ])
}

test "a small branch's month of 0 is the only outlier, on the logarithm" {
  found = summary(branches(0), each(Form.all))
  expect found.scale == :logarithm and found.odd == [[0, 2]] and found.expected.get([0, 2]) == 100
}

test "a large branch's sound cells aren't odd for varying by as many percent as the rest" {
  found = summary(branches(each(some(103), none)), each(Form.all))
  expect found.scale == :logarithm and found.odd.is_empty()
}

test "advice for the scatter gives the typical errors, even if it raises them" {
  expect polish(branches(103)).advice() is some(advice)
    and advice.error_before == 70.0
    and advice.error_after.to_fixed(0) == "80"
}

// From 100 to 10,000, spread evenly on the logarithm.
fn any_sizes(edit rng: Rng) -> List<F64> { List.filled_by(20, _ => 100.0 * 100.0.pow(rng.float())) }

fn any_months(edit rng: Rng, low: F64, high: F64) -> List<F64> {
  List.filled_by(12, _ => between(edit rng, low, high))
}

type Flaw = no_flaw | holes | mistakes

// Draws 100 tables of branches by months, and counts those that get this scale.
fn count_on(
  scale: Scale?,
  flaw: Flaw,
  effects: fn(edit Rng) -> (List<F64>, List<F64>),
  cell: fn(edit Rng, F64, F64) -> F64,
) -> Int {
  var rng = random.new(1), count = 0
  for _ in 0..100 {
    (sizes, months) = effects(edit rng)
    places = grid([sizes.size, months.size]).filter(_ => flaw != :holes or rng.chance(0.85))
    table = filled(places, place => {
      figure = Int.nearest(cell(edit rng, sizes[place[0]], months[place[1]]))
      figure * if flaw == :mistakes and rng.chance(0.02) { rng.between(-1, 4) } else { 1 }
    })

    if summary(table, any_form(edit rng)).scale == scale { count += 1 }
  }

  count
}

test "scatter in proportion to the figures brings the logarithm" {
  expect count_on(
    :logarithm,
    each(Flaw.all),
    (edit rng) => (any_sizes(edit rng), any_months(edit rng, 0.97, 1.03)),
    (edit rng, size, month) => size * month * between(edit rng, 0.95, 1.05),
  ) >= 98
}

test "scatter in proportion brings the logarithm even if only one branch of many is large" {
  expect count_on(
    :logarithm,
    each(Flaw.all),
    (edit rng) => (
      [10_000.0].list() + List.filled_by(29, _ => between(edit rng, 100.0, 150.0)),
      any_months(edit rng, 0.99, 1.01),
    ),
    (edit rng, size, month) => size * month * between(edit rng, 0.95, 1.05),
  ) >= 90
}

test "scatter that's the same size everywhere brings no advice" {
  deviation = each(0.0, 1.0, 10.0)
  expect count_on(
    none,
    each(Flaw.all),
    (edit rng) => (any_sizes(edit rng), any_months(edit rng, 0.0, 6.0)),
    (edit rng, size, month) => size + month + deviation * rng.normal(),
  ) >= 99
}

test "scatter in proportion brings no advice if the months plainly add, or one of them does" {
  is_only_december = each(false, true)
  expect count_on(
    none,
    each(Flaw.all),
    (edit rng) => (
      any_sizes(edit rng),
      if is_only_december {
        List.filled(11, 0.0) + [1000.0]
      } else {
        any_months(edit rng, 0.0, 1000.0)
      },
    ),
    (edit rng, size, month) => (size + month) * between(edit rng, 0.99, 1.01),
  ) >= 99
}

test "scatter in proportion doesn't displace a scale that fits clearly better" {
  expect count_on(
    :square_root,
    each(Flaw.all),
    (edit rng) => (any_sizes(edit rng), any_months(edit rng, 0.0, 30.0)),
    (edit rng, size, month) => (size.sqrt() + month).powi(2) * between(edit rng, 0.99, 1.01),
  ) >= 95
}

// If most leftovers are a unit or less, their median is a whole unit. Any other scale blurs that.
test "rounded floats that scatter evenly by a unit or a few get no advice" {
  (deviation, unit) = (each(0.6, 0.9, 1.2, 2.0, 3.0), each(1.0, -0.01))
  var rng = random.new(1), advised = 0
  for _ in 0..100 {
    sizes = List.filled_by(20, _ => between(edit rng, 1000.0, 5000.0))
    months = any_months(edit rng, 0.0, 6.0)
    table = filled(grid([20, 12]), place => {
      unit * (sizes[place[0]] + months[place[1]] + deviation * rng.normal()).round()
    })

    if polish(table).advice() is not none { advised += 1 }
  }

  expect advised <= 1
}
