// The sweeps always stop, and say truly why. Those of floats can go round in a cycle, since
// rounding keeps their leftovers from coming to rest.

import random
import ../../oddities { Fit, Options, Table, polish }
import ../helpers/draws { any_amounts }
import ../helpers/layouts { full_layout }
import ../helpers/tables { filled, grid, of_cells, unswept }

// The figures are in tenths, with the last axis changing fastest. A hole is written as _.
fn of_tenths(sides: [Int], figures: Str) -> Table<F64> {
  words = figures.words().list()
  var cells = List<(List<Int>, F64)>()
  for at, place in grid(sides) {
    if words[at].to_int() is some(tenths) { cells.push((place, F64(tenths) / 10.0)) }
  }

  of_cells(cells)
}

fn polish_for(table: Table<F64>, rounds: Size) -> Fit<F64> {
  polish(table, Options { tolerance: 0.0, max_sweeps: rounds * table.axes.size })
}

fn leftovers_after(table: Table<F64>, rounds: Size) -> List<F64> {
  polish_for(table, rounds).cells().map(cell => cell.leftover)
}

// The first round whose leftovers were seen before, and how many rounds before. The refit comes
// after round 1, so a table with holes is only followed from round 2.
fn first_repeat(table: Table<F64>, last_round: Size) -> (Size, Size)? {
  first_round = if unswept(table).holes().first() is none { 0 } else { 2 }
  var history = List<List<F64>>()
  for round in first_round..=last_round {
    leftovers = leftovers_after(table, round)
    if history.find(leftovers) is some(at) { return (round, history.size - at) }
    history.push(leftovers)
  }

  none
}

test "a cycle is stopped and reported, with or without holes" {
  (sides, figures, length): (List<Int>, Str, Size) = each(
    ([4, 4], "5 4 8 9 3 5 7 1 0 9 5 3 8 3 2 4", 1),
    ([4, 3, 2], "49 85 2 54 91 87 22 80 75 87 71 12 29 26 22 68 77 2 70 69 27 37 32 28", 2),
    (
      [3, 4, 4],
      "0 1 8 9 3 2 9 6 4 5 7 9 4 4 6 8 7 7 6 5 0 4 7 0 3 9 9 4 3 9 1 2 3 0 0 7 5 5 6 6 5 5 7 5 3 6 2 0",
      10,
    ),
    ([3, 2], "4 22 63 93 47 _", 1),
    ([3, 4, 3], "_ 2 5 _ 6 _ 5 9 7 8 _ 5 9 6 2 2 9 _ 2 _ _ 2 9 1 6 _ 8 9 3 2 _ _ _ 6 2 6", 2),
    ([2, 4, 4], "_ 6 5 6 6 8 _ 4 9 5 2 8 6 0 2 5 1 _ 0 2 9 4 _ 2 0 9 0 2 4 3 7 5", 3),
  )

  // The limit is too far off to be any help.
  table = of_tenths(sides, figures)
  fit = polish_for(table, 1 << 50)
  expect fit.stop == :cycle(length)

  rounds = fit.sweeps / sides.size
  expect first_repeat(table, rounds) is some((closed, period))
    and period == length
    and rounds <= 3 * closed

  // If the limit comes first, that's what's reported.
  expect polish_for(table, rounds).stop == :cycle(length)
  expect polish(table, Options { tolerance: 0.0, max_sweeps: fit.sweeps - 1 }).stop == :sweep_limit
}

test "a cycle in the last digits counts as settled, at the default tolerance" {
  expect polish(of_tenths([4, 4], "5 4 8 9 3 5 7 1 0 9 5 3 8 3 2 4")).stop == :settled
}

test "sweeps that are only slow to settle reach the default limit, and aren't called a cycle" {
  table = of_tenths([2, 4, 2], "1 1 1 5 5 0 _ 5 5 6 4 3 0 3 9 _")
  expect polish(table).stop == :sweep_limit and polish(table).sweeps == 1000
  expect polish(table, Options { max_sweeps: 100_000 }).stop == :settled
}

test "the parts add up wherever the sweeps stop, and the reason for stopping is true" (seed: u64) {
  var rng = random.new(seed)
  places = full_layout(edit rng, 1)
  truth = any_amounts(edit rng, places)
  table = filled(places, place => truth.sum(place))
  max_sweeps = rng.between(0, 4 * table.axes.size)
  (fit, unlimited) = (polish(table, Options { max_sweeps }), polish(table))
  expect fit.cells().all(cell => cell.value == fit.overall() + cell.effects.sum() + cell.leftover)
  expect fit.sweeps == min(max_sweeps, unlimited.sweeps)
  expect fit.stop == if max_sweeps < unlimited.sweeps { :sweep_limit } else { :settled }

  // The overall value has what the effects have in common, so each axis's median rounds to zero.
  for axis in table.axes {
    effects = unlimited.effects(axis).map(effect => effect.amount).sorted()
    expect (effects[(effects.size - 1) / 2] + effects[effects.size / 2]).abs() <= 1
  }
}
