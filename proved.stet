// The package's promises, stated in terms of the calls that a user makes.

import ./oddities { Options, Table, polish }
import ./src/value { Value }

// A whole-number table's parts add up exactly. This holds for any `max_sweeps`, and so after every
// sweep.
pub fn parts_add_up(table: Table<Int>, options: Options) -> ProofOnly<Bool> {
  claim if succeeds { result }

  fit = polish(table, options)
  cells = fit.cells()
  proof_only(
    cells.size == table.values.size and every at,
    cell in cells {
      cell.value == table.values[at]
        and cell.value == fit.overall() + cell.effects.sum() + cell.leftover
    },
  )
}

pub data Entry<N: Value> { labels: List<Text>, value: N }

// A table holds just the cells that were added, in order, each with its own labels and value.
fn table_of<N: Value>(axes: [Text], entries: [Entry<N>]) -> Table<N> {
  claim if succeeds { result.axes == axes and holds(result, entries) }

  var table = Table<N>.new(axes)
  for at, entry in entries {
    invariant table.axes == axes and holds(table, entries[..at])

    table.add(entry.labels, entry.value)
  }

  table
}

spec fn holds<N: Value>(table: Table<N>, entries: [Entry<N>]) -> Bool {
  table.values.size == entries.size and every at, entry in entries {
    table.is_labeled(at, entry.labels) and identical(table.values[at], entry.value)
  }
}

// A cell is found by the labels that it was added with. Its effects are the ones that `effect` and
// `effects` give for those labels.
fn finds_by_labels<N: Value>(
  axes: [Text],
  entries: [Entry<N>],
  options: Options,
) -> ProofOnly<Bool> {
  claim if succeeds { result }

  fit = polish(table_of(axes, entries), options)
  cells = fit.cells()
  proof_only(
    cells.size == entries.size and every at,
    cell in cells {
      cell.labels == entries[at].labels
        and identical(cell.value, entries[at].value)
        and fit.cell(entries[at].labels) is some(found)
        and identical(found, cell)
        and cell.effects.size == axes.size
        and every axis, amount in cell.effects {
          identical(fit.effect(axes[axis], cell.labels[axis]), amount)
            and any effect in fit.effects(axes[axis]) {
              effect.label == cell.labels[axis] and identical(effect.amount, amount)
            }
        }
    },
  )
}

// A generic function is only proved for the types that it's called with.
pub fn hold_for_both_types(
  axes: [Text],
  whole: [Entry<Int>],
  floats: [Entry<F64>],
  options: Options,
) {
  _ = finds_by_labels(axes, whole, options)
  _ = finds_by_labels(axes, floats, options)
}
