pub type Tolerance = F64 where 0.0 <= it <= 1.0

pub data Options {
  // Sweeping stops once a sweep of every axis has moved no median that's larger than this fraction
  // of a typical leftover. At 0, it goes on until nothing moves at all.
  tolerance: Tolerance = 0.001,
  // Sweeping stops after this many sweeps, of one axis each, even if the table is still changing.
  max_sweeps: Size = 1000,
}
