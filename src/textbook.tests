// Checks the sweeps against a textbook's. It's in src/ because it runs the refit by itself, which
// no public call does.

import random
import ../oddities { Fit, Options, Table, polish }
import ../tests/helpers/draws { Drawn, FewAxes, FewLabels, any_truth, of_drawn }
import ../tests/helpers/tables { Place, cells_of, filled, grid, unswept }
import ./joint

// Median polish as a textbook gives it, with everything looked up by its labels.
data Textbook { overall: Int, effects: Map<(Int, Text), Int>, leftovers: Map<List<Text>, Int> }

fn middle(numbers: [Int]) -> Int {
  in_order = numbers.sorted()
  (in_order[(numbers.size - 1) / 2] + in_order[numbers.size / 2]) / 2
}

fn Textbook.of(fit: Fit<Int>) -> Textbook {
  var effects = Map<(Int, Text), Int>()
  for axis, name in fit.table.axes {
    for effect in fit.effects(name) { effects[(axis, effect.label)] = effect.amount }
  }

  leftovers = Map.of(fit.cells(), cell => (cell.labels, cell.leftover))
  Textbook { overall: fit.overall(), effects, leftovers }
}

// The table before its first sweep, when everything is left over.
fn Textbook.new(table: Table<Int>) -> Textbook { Textbook.of(unswept(table)) }

// The textbook has no refit, so it borrows what the package's makes of a fit's parts.
fn Textbook.refitted(fit: Fit<Int>) -> Textbook {
  (table, layout) = (fit.table, fit.table.layout)
  var parts = copy fit.parts, effects = Map<(Int, Text), Int>()
  _ = joint.refit(edit parts, table.values, layout, fit.groups)
  for label, effect in parts.effects {
    effects[(layout.axis_of[label], table.label_names[label])] = effect
  }

  var leftovers = Map<List<Text>, Int>()
  for cell, place in layout.cells { leftovers[table.names_of(place)] = parts.leftovers[cell] }
  Textbook { overall: parts.overall, effects, leftovers }
}

fn Textbook.sweep(edit self, axis: Int) {
  labels = Set.of(@leftovers.keys().map(place => place[axis])).keys()
  for label in labels {
    places = @leftovers.keys().filter(place => place[axis] == label)
    amount = middle(places.filter_map(place => @leftovers.get(place)))
    for place in places { @leftovers.get_or_insert(place, 0) -= amount }
    @effects.get_or_insert((axis, label), 0) += amount
  }

  common = middle(labels.filter_map(label => @effects.get((axis, label))))
  for label in labels { @effects.get_or_insert((axis, label), 0) -= common }
  @overall += common
}

test "every sweep agrees with the textbook's" (
  axis_count: FewAxes,
  cells: List<([FewLabels; 4], i16)>,
) {
  table = of_drawn(axis_count, cells.map(((place, value)) => Drawn { place, value: Int(value) }))
  if table.values.is_empty() { return }
  start = unswept(table)
  has_holes = start.holes().first() is not none
  leftovers = Map.of(start.cells(), cell => (cell.labels, cell.value))
  var model = Textbook { overall: 0, effects: Map(), leftovers }

  for max_sweeps in 1..=12 {
    // The refit comes between the first round and the second.
    if has_holes and max_sweeps == axis_count + 1 {
      model = Textbook.refitted(polish(table, Options { max_sweeps: axis_count, tolerance: 0.0 }))
    }

    model.sweep((max_sweeps - 1) % axis_count)
    fit = polish(table, Options { max_sweeps, tolerance: 0.0 })
    expect fit.sweeps == max_sweeps or fit.stop == :settled
    expect fit.overall() == model.overall
    expect Map.of(fit.cells(), cell => (cell.labels, cell.leftover)) == model.leftovers
    for cell in fit.cells() {
      for axis, label in cell.labels {
        expect cell.effects[axis] == (model.effects.get((axis, label)) else 0)
        expect cell.effects[axis] == fit.effect("{axis}", label)
      }
    }
  }
}

// Whether going from one label to another makes the same difference, whatever the other labels are.
fn adds_up(values: Map<Place, Int>) -> Bool {
  var steps = Map<(Int, Int, Int), Int>()
  for place, value in values {
    for other, other_value in values {
      axes = List.filled_by(place.size, axis => axis).filter(axis => place[axis] != other[axis])
      [axis] = axes else continue
      step = other_value - value
      if steps.get_or_insert((axis, place[axis], other[axis]), step) != step { return false }
    }
  }

  true
}

// Whether a table with no holes adds up, or would if one wild cell were changed. A cell is only
// wild if it's 2 or more off, and each of its labels has three cells.
fn adds_up_but_for_a_wild_cell(table: Table<Int>) -> Bool {
  values = Map.of_pairs(cells_of(table))
  if adds_up(values) { return true }
  if table.axes.any(axis => values.size < 3 * table.labels(axis).size) { return false }

  // A cell is implied by the other three corners of any rectangle that it's in.
  for place, value in values {
    for far, far_value in values {
      axes = List.filled_by(place.size, axis => axis).filter(axis => place[axis] != far[axis])
      if axes.size != 2 { continue }
      corners = axes.filter_map(axis => values.get(place[..axis] + [far[axis]] + place[axis + 1..]))
      var mended = copy values
      mended[place] = corners.sum() - far_value
      if (corners.sum() - far_value - value).abs() >= 2 and adds_up(mended) { return true }
      break
    }
  }

  false
}

test "every other table with no holes ends where the textbook's sweeps do" (seed: u64) {
  var rng = random.new(seed)
  axis_count = rng.between(2, 4)
  places = grid(List.filled_by(axis_count, _ => rng.between(2, 7 - axis_count)))
  truth = any_truth(edit rng, axis_count, 0, 20)
  disturbed = rng.sample(places, rng.between(1, 3))
  table = filled(
    places,
    place => truth.sum(place) + if disturbed.has(place) { rng.between(-2, 2) } else { 0 },
  )

  fit = polish(table)
  var model = Textbook.new(table)
  for sweep in 0..fit.sweeps { model.sweep(sweep % axis_count) }
  expect Textbook.of(fit) == model or adds_up_but_for_a_wild_cell(table)
}

test "a cube with ordinary scatter isn't refitted" {
  var rng = random.new(1)
  for _ in 0..100 {
    truth = any_truth(edit rng, 3, 0, 10_000)
    table = filled(grid([3, 3, 3]), place => truth.sum(place) + rng.between(-50, 50))
    fit = polish(table)
    var model = Textbook.new(table)
    for sweep in 0..fit.sweeps { model.sweep(sweep % 3) }
    expect Textbook.of(fit) == model
  }
}

// Such tables often stall with leftovers of 1, which an exact finish would clear.
test "there's no exact finish with two wild cells, in one round, or before the sweeps settle" (
  seed: u64,
) {
  var rng = random.new(seed)
  axis_count = rng.between(2, 3)
  places = grid(List.filled(axis_count, 4))
  truth = any_truth(edit rng, axis_count, -5, 5)
  wild = rng.sample(places, each(0, 2))
  table = filled(places, place => truth.sum(place) + if wild.has(place) { 100 } else { 0 })

  for max_sweeps in 0..=8 {
    fit = polish(table, Options { max_sweeps })
    if wild.is_empty() and fit.stop is :settled and max_sweeps > axis_count { return }
    var model = Textbook.new(table)
    for sweep in 0..fit.sweeps { model.sweep(sweep % axis_count) }
    expect Textbook.of(fit) == model
  }
}
