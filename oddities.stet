// Splits a multiway table into overall, per-axis and leftover parts by median polish.

pub module

import ./src/table
import ./src/value

pub type Table<N: value.Value> = table.Table<N>
pub type TableError = table.TableError
pub type Overflow = value.Overflow
