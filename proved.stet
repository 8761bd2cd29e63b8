// The package's promises, stated in terms of the calls that a user makes.

import ./oddities { Options, Table, polish }

// A whole-number table's parts add up exactly. This holds for any `max_sweeps`, and so after every
// sweep.
pub fn parts_add_up(table: Table<Int>, options: Options) -> ProofOnly<Bool> {
  claim if succeeds { result }

  fit = polish(table, options)
  cells = fit.cells()
  proof_only(
    cells.size == table.values.size and every at,
    cell in cells {
      cell.value == table.values[at]
        and cell.value == fit.overall() + cell.effects.sum() + cell.leftover
    },
  )
}
