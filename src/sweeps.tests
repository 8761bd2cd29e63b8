import ../tests/helpers/draws { Drawn, FewAxes, FewLabels, of_drawn }
import ../tests/helpers/tables { of_cells }
import ./table { Table }

test "a cycle of any length is found, within three times the rounds that it takes to close" {
  lead_in = each(0..10)
  length = each(1..10)
  var watch = CycleWatch<Int> { saved: [0] }
  for round in 1..=3 * (lead_in + length) {
    state = if round < lead_in { round } else { lead_in + (round - lead_in) % length }
    if watch.period([state]) is some(found) {
      expect found == length and round >= lead_in + length
      return
    }
  }

  expect false
}

// Rounding keeps these leftovers from ever coming to rest.
fn restless() -> Table<F64> {
  of_cells<F64>([
    ([1, 0, 0], 0.2),
    ([0, 0, 1], 0.6),
    ([1, 1, 1], 0.4),
    ([0, 0, 2], 0.4),
    ([1, 1, 2], 0.2),
    ([0, 0, 3], 0.1),
    ([0, 0, 4], 0.6),
    ([1, 0, 4], 0.1),
  ])
}

test "sweeps that go round in a cycle are stopped, with no help from the limit" {
  table = restless()
  options = Options { tolerance: 0.0, max_sweeps: 1 << 50 }
  expect run(table.values, table.layout, options).stop == :cycle(3)
}

test "the limit stops sweeps part way through a round" {
  table = restless()
  polished = run(table.values, table.layout, Options { max_sweeps: 4 })
  expect polished.stop == :sweep_limit and polished.sweeps == 4
}

type Tenths = Int where 0 <= it <= 20

test "the reason for stopping agrees with a full history of the rounds" (
  axis_count: FewAxes,
  cells: List<([FewLabels; 4], Tenths)>,
) {
  drawn = cells.map(((place, tenths)) => Drawn { place, value: F64(tenths) / 10.0 })
  table = of_drawn(axis_count, drawn)
  options = Options { tolerance: 0.0, max_sweeps: 200 * axis_count }
  polished = run(table.values, table.layout, options)

  var parts = Parts.new(table.values, table.layout), history: List<List<F64>> = [], moved = 0.0
  for _ in 0..polished.sweeps / axis_count {
    history.push(parts.leftovers)
    moved = 0.0
    for axis in 0..axis_count { moved += parts.sweep(table.layout, axis) }
  }

  expect parts == polished.parts
  match polished.stop {
    :settled => expect moved == 0.0
    :cycle(rounds) => expect moved > 0.0 and history.reversed().find(parts.leftovers) == rounds - 1
    :sweep_limit => expect not history[..200 / 3].has(history[200 / 3])
  }
}

test "the reasons for stopping mean the same after a refit" (
  axis_count: FewAxes,
  cells: List<([FewLabels; 4], Tenths)>,
  max_sweeps: u8,
) {
  drawn = cells.map(((place, tenths)) => Drawn { place, value: F64(tenths) / 10.0 })
  table = of_drawn(axis_count, drawn)
  if table.values.is_empty() { return }
  options = Options { tolerance: 0.0, max_sweeps }
  polished = run_with_refit(table.values, table.layout, Groups.new(table.layout), options)

  var parts = copy polished.parts, moved = 0.0
  rounds = if polished.stop is :cycle(length) { length } else { 1 }
  for sweep in 0..rounds * axis_count { moved += parts.sweep(table.layout, sweep % axis_count) }
  match polished.stop {
    :settled => expect moved == 0.0
    :cycle(_) => expect moved > 0.0 and parts.leftovers == polished.parts.leftovers
    :sweep_limit => expect polished.sweeps == max_sweeps
  }
}
