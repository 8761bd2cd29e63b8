// Splits a multiway table into overall, per-axis and leftover parts by median polish.

pub module

import ./src/value

pub type Overflow = value.Overflow
