import random
import ../oddities { EmptyTable, Fit, Options, Overflow, Table, polish }
import ../src/refitting { refitted }
import ./helpers/draws { Drawn, FewAxes, FewLabels, any_truth, of_drawn }
import ./helpers/tables { Place, empty_table, filled, grid, names, of_rows, place_of }

// The example in R's help for medpolish: deaths of sport parachutists, by jumps made and by year.
test "the parachutists' table splits as it does in R" {
  fit = polish(of_rows<Int>([[14, 15, 14], [7, 4, 7], [8, 2, 10], [15, 9, 10], [0, 2, 0]]))
  expect fit.stop == :settled
  expect fit.overall() == 8
  expect fit.effects("0").map(effect => effect.amount) == [6, -1, 0, 2, -8]
  expect fit.effects("1").map(effect => effect.amount) == [0, -1, 0]
  expect fit.cells().map(cell => cell.leftover) == [0, 2, 0, 0, -2, 0, 0, -5, 2, 5, 0, 0, 0, 3, 0]
}

test "parts are found by their labels" {
  var table = Table<F64>.new(["branch", "month"])
  table.add(["north", "jan"], 10.0)
  table.add(["north", "feb"], 13.0)
  table.add(["south", "feb"], 23.0)
  fit = polish(table)

  expect fit.effects("branch").map(effect => effect.label) == ["north", "south"]
  expect (fit.effect("month", "feb") - 1.5).abs() < 1e-9
  expect fit.cell(["south", "feb"])?.value == 23.0
  expect fit.cell(["south", "jan"]) is none
  expect fit.cell(["east", "jan"]) fails :unknown_label("branch", "east")
  expect fit.effect("month", "north") fails :unknown_label("month", "north")
  expect fit.effects("year") fails :unknown_axis("year")
}

test "a wild cell in three dimensions changes only its own leftover" {
  wild = each(0..27)
  var table = empty_table<Int>(3)
  for at in 0..27 {
    (a, b, c) = (at / 9, at / 3 % 3, at % 3)
    table.add(names([a, b, c]), 100 * a + 10 * b + c + if at == wild { 1_000_000 } else { 0 })
  }

  fit = polish(table)
  expect fit.overall() == 111
  expect fit.effects("0").map(effect => effect.amount) == [-100, 0, 100]
  for at, cell in fit.cells() {
    expect cell.leftover == if at == wild { 1_000_000 } else { 0 }
  }
}

fn uneven_table(wild: F64) -> Table<F64> {
  of_rows<F64>([
    [1.0, 6.5, 3.25, 9.0],
    [5.5, 9.0, 2.0, wild],
    [6.0, 4.75, 7.0, 1.5],
    [3.0, 8.0, 8.5, 2.0],
  ])
}

test "a huge float neither ends the sweeps early nor costs the other cells their digits" {
  mild = polish(uneven_table(1e3))
  huge = polish(uneven_table(1e300))
  expect mild.sweeps > 4 and huge.sweeps == mild.sweeps
  expect huge.effects("0") == mild.effects("0") and huge.effects("1") == mild.effects("1")
}

expect polish(empty_table<Int>(2)) fails EmptyTable {}
expect polish(of_rows<Int>([[-5, -5, Int.max_value()]])) fails Overflow {}
expect polish(of_rows<F64>([[-1e308, -1e308, 1e308]])) fails Overflow {}
expect polish(of_rows<Int>([[Int.max_value(), Int.max_value()]])).overall() == Int.max_value()

test "any whole numbers add up exactly, or are reported as too large" (
  axis_count: FewAxes,
  cells: List<Drawn<Int>>,
) {
  if cells.is_empty() { return }
  fit = polish(of_drawn(axis_count, cells)) catch Overflow {} {
    expect cells.any(cell => i128(cell.value).abs() > 1 << 56)
    return
  }

  for cell in fit.cells() {
    expect i128(fit.overall()) + cell.effects.sum(effect => i128(effect)) + cell.leftover
      == cell.value
  }
}

test "floats add up to within rounding, wherever the sweeps stop" (
  axis_count: FewAxes,
  cells: List<([FewLabels; 4], i16)>,
  max_sweeps: u8,
) {
  drawn = cells.map(((place, value)) => Drawn { place, value: F64(value) / 7.0 })
  table = of_drawn(axis_count, drawn)
  if table.values.is_empty() { return }
  fit = polish(table, Options { max_sweeps })
  largest = table.values.map(value => value.abs()).max() else panic("the table has cells")
  for cell in fit.cells() {
    var total = fit.overall() + cell.leftover
    for effect in cell.effects { total += effect }
    expect (total - cell.value).abs() <= 1e-12 * largest
  }
}

// Median polish as a textbook gives it, with everything looked up by its labels.
data Model { overall: Int, effects: Map<(Int, Text), Int>, leftovers: Map<List<Text>, Int> }

fn middle(numbers: [Int]) -> Int {
  in_order = numbers.sorted()
  (in_order[(numbers.size - 1) / 2] + in_order[numbers.size / 2]) / 2
}

fn Model.of(fit: Fit<Int>) -> Model {
  var effects = Map<(Int, Text), Int>()
  for axis, name in fit.table.axes {
    for effect in fit.effects(name) { effects[(axis, effect.label)] = effect.amount }
  }

  leftovers = Map.of(fit.cells(), cell => (cell.labels, cell.leftover))
  Model { overall: fit.overall(), effects, leftovers }
}

fn Model.sweep(edit self, axis: Int) {
  labels = Set.of(@leftovers.keys().map(place => place[axis])).keys()
  for label in labels {
    places = @leftovers.keys().filter(place => place[axis] == label)
    amount = middle(places.filter_map(place => @leftovers.get(place)))
    for place in places { @leftovers.get_or_insert(place, 0) -= amount }
    @effects.get_or_insert((axis, label), 0) += amount
  }

  common = middle(labels.filter_map(label => @effects.get((axis, label))))
  for label in labels { @effects.get_or_insert((axis, label), 0) -= common }
  @overall += common
}

test "every sweep agrees with the textbook's" (
  axis_count: FewAxes,
  cells: List<([FewLabels; 4], i16)>,
) {
  table = of_drawn(axis_count, cells.map(((place, value)) => Drawn { place, value: Int(value) }))
  if table.values.is_empty() { return }
  start = polish(table, Options { max_sweeps: 0 })
  has_holes = start.holes().first() is not none
  leftovers = Map.of(start.cells(), cell => (cell.labels, cell.value))
  var model = Model { overall: 0, effects: Map(), leftovers }

  for max_sweeps in 1..=12 {
    // The textbook has no refit, so it borrows the package's, between the first round and the
    // second.
    if has_holes and max_sweeps == axis_count + 1 {
      after = refitted(polish(table, Options { max_sweeps: axis_count, tolerance: 0.0 }))
      model = Model { overall: after.overall, effects: after.effects, leftovers: after.leftovers }
    }

    model.sweep((max_sweeps - 1) % axis_count)
    fit = polish(table, Options { max_sweeps, tolerance: 0.0 })
    expect fit.sweeps == max_sweeps or fit.stop == :settled
    expect fit.overall() == model.overall
    expect Map.of(fit.cells(), cell => (cell.labels, cell.leftover)) == model.leftovers
    for cell in fit.cells() {
      for axis, label in cell.labels {
        expect cell.effects[axis] == (model.effects.get((axis, label)) else 0)
        expect cell.effects[axis] == fit.effect("{axis}", label)
      }
    }
  }
}

// Whether going from one label to another makes the same difference, whatever the other labels are.
fn adds_up(values: Map<Place, Int>) -> Bool {
  var steps = Map<(Int, Int, Int), Int>()
  for place, value in values {
    for other, other_value in values {
      axes = List.filled_by(place.size, axis => axis).filter(axis => place[axis] != other[axis])
      [axis] = axes else continue
      step = other_value - value
      if steps.get_or_insert((axis, place[axis], other[axis]), step) != step { return false }
    }
  }

  true
}

// Whether a table with no holes adds up, or would if one wild cell were changed. A cell is only
// wild if it's 2 or more off, and each of its labels has three cells.
fn adds_up_but_for_a_wild_cell(table: Table<Int>) -> Bool {
  cells = polish(table, Options { max_sweeps: 0 }).cells()
  values = Map.of(cells, cell => (place_of(cell.labels), cell.value))
  if adds_up(values) { return true }
  if table.axes.any(axis => values.size < 3 * table.labels(axis).size) { return false }

  // A cell is implied by the other three corners of any rectangle that it's in.
  for place, value in values {
    for far, far_value in values {
      axes = List.filled_by(place.size, axis => axis).filter(axis => place[axis] != far[axis])
      if axes.size != 2 { continue }
      corners = axes.filter_map(axis => values.get(place[..axis] + [far[axis]] + place[axis + 1..]))
      var mended = copy values
      mended[place] = corners.sum() - far_value
      if (corners.sum() - far_value - value).abs() >= 2 and adds_up(mended) { return true }
      break
    }
  }

  false
}

test "every other table with no holes ends where the textbook's sweeps do" (seed: u64) {
  var rng = random.new(seed)
  axis_count = rng.between(2, 4)
  places = grid(List.filled_by(axis_count, _ => rng.between(2, 7 - axis_count)))
  truth = any_truth(edit rng, axis_count, 0, 20)
  disturbed = rng.sample(places, rng.between(1, 3))
  table = filled(
    places,
    place => truth.sum(place) + if disturbed.has(place) { rng.between(-2, 2) } else { 0 },
  )

  fit = polish(table)
  var model = Model.of(polish(table, Options { max_sweeps: 0 }))
  for sweep in 0..fit.sweeps { model.sweep(sweep % axis_count) }
  expect Model.of(fit) == model or adds_up_but_for_a_wild_cell(table)
}

test "a cube with ordinary scatter isn't refitted" {
  var rng = random.new(1)
  for _ in 0..100 {
    truth = any_truth(edit rng, 3, 0, 10_000)
    table = filled(grid([3, 3, 3]), place => truth.sum(place) + rng.between(-50, 50))
    fit = polish(table)
    var model = Model.of(polish(table, Options { max_sweeps: 0 }))
    for sweep in 0..fit.sweeps { model.sweep(sweep % 3) }
    expect Model.of(fit) == model
  }
}

// Such tables often stall with leftovers of 1, which an exact finish would clear.
test "there's no exact finish with two wild cells, in one round, or before the sweeps settle" (
  seed: u64,
) {
  var rng = random.new(seed)
  axis_count = rng.between(2, 3)
  places = grid(List.filled(axis_count, 4))
  truth = any_truth(edit rng, axis_count, -5, 5)
  wild = rng.sample(places, each(0, 2))
  table = filled(places, place => truth.sum(place) + if wild.has(place) { 100 } else { 0 })

  for max_sweeps in 0..=8 {
    fit = polish(table, Options { max_sweeps })
    if wild.is_empty() and fit.stop is :settled and max_sweeps > axis_count { return }
    var model = Model.of(polish(table, Options { max_sweeps: 0 }))
    for sweep in 0..fit.sweeps { model.sweep(sweep % axis_count) }
    expect Model.of(fit) == model
  }
}

test "a limit of one round leaves out the exact finish, even if that round settles" {
  table = of_rows<Int>([[0, 1], [-1, 0]])
  fit = polish(table, Options { max_sweeps: 2 })
  expect fit.stop == :settled and fit.cells().map(cell => cell.leftover) == table.values
  expect polish(table, Options { max_sweeps: 3 }).cells().all(cell => cell.leftover == 0)
}
