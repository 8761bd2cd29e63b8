import ../tests/helpers/draws { Drawn, FewAxes, FewLabels, of_drawn }
import ../tests/helpers/tables { of_rows }

test "a cell's weight is its share in the mean" {
  layout = of_rows<Int>([[0, 0], [0, 0]]).layout

  // The last cell wants 1 and the rest want 0. The misfit is shared in inverse proportion to
  // weight.
  amounts = solve(layout, [1.0, 1.0, 1.0, 0.5], [0.0, 0.0, 0.0, 0.5])
  sums = layout.cells.map(labels => sum_at(labels, amounts))
  expect sums.map(sum => sum.to_fixed(6)) == ["-0.200000", "0.200000", "0.200000", "0.600000"]
}

// That's what it means for the weighted squares to be least.
test "the pulls on each label end up balanced" (
  axis_count: FewAxes,
  cells: List<([FewLabels; 4], (u8, i8))>,
) {
  drawn = cells.map(((place, _)) => Drawn { place, value: 0 })
  layout = of_drawn(axis_count, drawn).layout
  weights = List.filled_by(layout.cells.size, cell => 1.0 / (1.0 + F64(cells[cell].1.0).powi(3)))
  pulls = List.filled_by(layout.cells.size, cell => F64(cells[cell].1.1) / 128.0)

  amounts = solve(layout, weights, pulls)
  for its_cells in layout.cells_of {
    var unbalanced = 0.0
    for cell in its_cells {
      unbalanced += pulls[cell] - weights[cell] * sum_at(layout.cells[cell], amounts)
    }

    expect unbalanced.abs() < 1e-5
  }
}
