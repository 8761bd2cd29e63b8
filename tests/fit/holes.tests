// A hole is only filled if the observed cells determine it.

import ../../oddities { Hole, Overflow, Table, polish }
import ../helpers/answers { hole_error }
import ../helpers/draws { Drawn, FewAxes, FewLabels, of_drawn }
import ../helpers/tables { empty_table, names, of_cells, of_rows }

test "a hole gets the overall value plus its labels' effects" {
  fit = polish(of_rows<Int>([[10, 12, 17], [20, 22, 27], [40, 42]]))
  expect fit.holes().list() == [Hole { labels: ["2", "2"], estimate: :fitted(47) }]
  expect fit.estimator().estimate(["2", "2"]) == :fitted(47)
  expect fit.estimator().estimate(["0", "1"]) == :fitted(12)
  expect fit.estimator().estimate(["3", "1"]) fails :unknown_label("0", "3")
  expect fit.estimator().estimate(["1"]) fails :wrong_label_count(["1"])
}

test "holes between two separate blocks stay empty until a cell links the blocks" {
  var table = of_cells<F64>([([0, 0], 1.0), ([0, 1], 2.0), ([1, 0], 11.0), ([2, 2], 500.0)])
  expect polish(table).estimator().estimate(["1", "1"]) is :fitted(x) and (x - 12.0).abs() < 1e-9
  expect polish(table).estimator().estimate(["0", "2"]) == :disconnected
  expect polish(table).holes().filter(hole => hole.estimate is :disconnected).size == 4

  table.add(["2", "1"], 102.0)
  expect polish(table).estimator().estimate(["0", "2"]) is :fitted(x) and (x - 400.0).abs() < 1e-9
}

test "with three axes, connected labels aren't always enough" {
  var table = of_cells<Int>([([0, 0, 0], 10), ([0, 1, 1], 30)])
  expect polish(table).estimator().estimate(["0", "0", "1"]) == :undetermined
  table.add(["0", "1", "0"], 14)
  expect polish(table).estimator().estimate(["0", "0", "1"]) is :fitted(_)
}

test "a Latin square determines every hole, though no two of its cells share two labels" {
  var table = empty_table<F64>(3)
  for a in 0..5 {
    for b in 0..5 {
      table.add(names([a, b, (a + b) % 5]), F64(100 * a + 10 * b + (a + b) % 5))
    }
  }

  fit = polish(table)
  expect fit.holes().count() == 100
  for hole in fit.holes() {
    var expected = fit.overall()
    for axis, label in hole.labels { expected += fit.effect("{axis}", label) }
    expect hole.estimate == :fitted(expected)
  }

  expect hole_error(fit, place => F64(100 * place[0] + 10 * place[1] + place[2])) < 1e-9
}

test "a fitted value that doesn't fit is reported" {
  large = Int.max_value() / 4 * 3
  fit = polish(of_rows<Int>([[0, 0, large], [0, 0, large], [large, large]]))
  expect fit.estimator().estimate(["2", "2"]) fails Overflow {}
  expect fit.holes().list() fails Overflow {}
}

test "the first of 10^30 holes comes at once" {
  var table = empty_table<Int>(30)
  for label in 0..10 { table.add(names(List.filled(30, label)), label) }
  fit = polish(table)
  expect fit.holes().first()?.labels == names(List.filled(29, 0) + [1])
}

fn with_zeros(axis_count: FewAxes, places: [[FewLabels; 4]]) -> Table<Int> {
  of_drawn(axis_count, places.map(place => Drawn { place, value: 0 }))
}

// Spreads out from the first label, a cell at a time.
fn is_reached(labels: [Text], cells: [List<Text>]) -> Bool {
  var reached = Set.of([(0, labels[0])].list())
  for _ in 0..16 {
    for cell in cells {
      keys = List.filled_by(cell.size, axis => (axis, cell[axis]))
      if keys.any(key => reached.has(key)) { reached.extend(keys) }
    }
  }

  List.filled_by(labels.size, axis => (axis, labels[axis])).all(key => reached.has(key))
}

test "each hole is listed once, and is disconnected just when a search can't reach its labels" (
  axis_count: FewAxes,
  places: List<[FewLabels; 4]>,
) {
  if places.is_empty() { return }
  table = with_zeros(axis_count, places.first_items(8))
  fit = polish(table)
  cells = fit.cells().map(cell => cell.labels)
  holes = fit.holes().list()
  estimator = fit.estimator()

  var size = 1
  for axis in table.axes { size *= table.labels(axis).size }
  expect holes.size + cells.size == size
  expect Set.of(holes.map(hole => hole.labels) + cells).size == size
  for hole in holes {
    expect hole.estimate == estimator.estimate(hole.labels)
    expect (hole.estimate is :disconnected) == not is_reached(hole.labels, cells)
    expect axis_count > 2 or hole.estimate is not :undetermined
  }
}
