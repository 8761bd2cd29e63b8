// What it means for the cells on a scale to connect some labels. Only claims use this.

import ./groups { are_connected, cuts_no_cell, is_on_one_side }
import ./scale { Scale, has_cells, is_on_scale, kept_cells }
import ./table { Table, share_labels }
import ./value { Value }

// With no scale, every cell is on it.
pub spec fn is_left_out<N: Value>(value: N, scale: Scale?) -> Bool {
  scale is some(chosen) and not is_on_scale(value, chosen)
}

pub spec fn cuts_none_on_scale<N: Value>(sides: [Size], table: Table<N>, scale: Scale?) -> Bool {
  every cell, place in table.layout.cells {
    is_left_out(table.values[cell], scale) or is_on_one_side(place, sides)
  }
}

// Whether there's no way to part these labels without cutting through a cell that's on the scale.
pub spec fn are_linked<N: Value>(place: [Size], table: Table<N>, scale: Scale?) -> Bool {
  every sides: List<Size> {
    if cuts_none_on_scale(sides, table, scale) { is_on_one_side(place, sides) }
  }
}

// Labels that are connected in a rescaled table, which numbers them afresh, are linked in the
// first.
pub proof fn links_carry_back<N: Value>(
  table: Table<N>,
  scale: Scale,
  scaled: Table<F64>,
  labels: [Text],
  place: [Size],
  scaled_place: [Size],
) {
  require has_cells(scaled, kept_cells(table.values, scale, table.values.size), table, scale)
  require table.is_named(place, labels), scaled.is_named(scaled_place, labels)
  require are_connected(scaled_place, scaled.layout.cells)
  claim are_linked(place, table, scale)

  prove every sides: List<Size> {
    if cuts_none_on_scale(sides, table, scale) { is_on_one_side(place, sides) }
  } by {
    stays_on_one_side(table, scale, scaled, labels, place, scaled_place, sides)
  }
}

proof fn stays_on_one_side<N: Value>(
  table: Table<N>,
  scale: Scale,
  scaled: Table<F64>,
  labels: [Text],
  place: [Size],
  scaled_place: [Size],
  sides: [Size],
) {
  require has_cells(scaled, kept_cells(table.values, scale, table.values.size), table, scale)
  require table.is_named(place, labels), scaled.is_named(scaled_place, labels)
  require are_connected(scaled_place, scaled.layout.cells)
  require cuts_none_on_scale(sides, table, scale)
  claim is_on_one_side(place, sides)

  // The rescaled table's labels are parted by whether they're on the side of the first one here.
  first = place[0]
  moved: [Size] = range_list(0, scaled.label_names.size).map(label => {
    if is_beside(table, sides, first, scaled.layout.axis_of[label], scaled.label_names[label]) {
      1
    } else {
      0
    }
  })

  kept = kept_cells(table.values, scale, table.values.size)
  prove every at, cell in kept {
    every axis, label in table.layout.cells[cell] {
      moved.get(scaled.layout.cells[at][axis])
        == if sides.get(label) == sides.get(first) { 1 } else { 0 }
    }
  }

  prove every cell in kept { is_on_one_side(table.layout.cells[cell], sides) }
  prove cuts_no_cell(moved, scaled.layout.cells)
  prove is_on_one_side(scaled_place, moved)
  prove every axis, label in place {
    moved.get(scaled_place[axis]) == if sides.get(label) == sides.get(first) { 1 } else { 0 }
  }
}

// Whether the label with this axis and name is on the same side as `other`.
spec fn is_beside<N: Value>(
  table: Table<N>,
  sides: [Size],
  other: Size,
  axis: Int,
  name: Str,
) -> Bool {
  any label in 0..table.label_names.size {
    table.is_label(label, axis, name) and sides.get(label) == sides.get(other)
  }
}
