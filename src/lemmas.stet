// Steps for the proofs in proved.stet that need to see inside a fit.

import ./estimator { Estimate, is_justified }
import ./fit { Cell, Fit }
import ./groups { cuts_no_cell, is_on_one_side }
import ./scale { Scale, has_cells, is_on_scale, kept_cells }
import ./table { Table }
import ./value { Value }

pub spec fn has_effects(fit: Fit<Int>, place: [Size], effects: [Int]) -> Bool {
  effects.size == place.size and every axis, label in place {
    label < fit.parts.effects.size and effects[axis] == fit.parts.effects[label]
  }
}

pub proof fn fitted_is_sum(fit: Fit<Int>, place: [Size], effects: [Int]) {
  require has_effects(fit, place, effects)
  claim fit.parts.exact_fitted(place) == fit.overall() + effects.sum()
}

// Whether some of these labels are in the block, and some aren't.
pub spec fn is_partly_in(block: Set<Text>, labels: [Text]) -> Bool {
  any label in labels { block.has(label) != block.has(labels[0]) }
}

pub proof fn a_cell_links<N: Value>(
  fit: Fit<N>,
  cells: [Cell<N>],
  block: Set<Text>,
  place: [Size],
  labels: [Text],
  estimate: Estimate<N>,
) {
  require cells.size == fit.table.values.size,
    every number, cell in cells { fit.is_cell(number, cell) }
  require fit.table.is_named(place, labels), is_justified(estimate, place, fit)
  claim estimate is :disconnected
    or not is_partly_in(block, labels)
    or any cell in cells { is_partly_in(block, cell.labels) }

  sides: [Size] = fit.table.label_names.map(name => if block.has(name) { 1 } else { 0 })
  prove is_on_one_side(place, sides) != is_partly_in(block, labels)
  prove every number, cell in fit.table.layout.cells {
    is_on_one_side(cell, sides) or is_partly_in(block, cells[number].labels)
  }

  prove cuts_no_cell(sides, fit.table.layout.cells)
    or any cell in cells { is_partly_in(block, cell.labels) }
}

pub proof fn has_just_kept_cells<N: Value>(
  scaled: Table<F64>,
  table: Table<N>,
  scale: Scale,
  labels: [Text],
) {
  require has_cells(scaled, kept_cells(table.values, scale, table.values.size), table, scale)
  claim scaled.is_observed(labels) == any cell, value in table.values {
    table.is_labeled(cell, labels) and is_on_scale(value, scale)
  }

  kept = kept_cells(table.values, scale, table.values.size)
  prove every at, cell in kept {
    scaled.is_labeled(at, labels) == table.is_labeled(cell, labels)
  }

  prove every cell in kept {
    0 <= cell < table.values.size and is_on_scale(table.values[cell], scale)
  }

  prove every cell, value in table.values {
    if is_on_scale(value, scale) { kept.has(cell) }
  } by {
    prove range_list(0, table.values.size)[cell] == cell
  }

  prove every at in 0..scaled.values.size {
    if scaled.is_labeled(at, labels) {
      table.is_labeled(kept[at], labels) and is_on_scale(table.values[kept[at]], scale)
    }
  }
}
