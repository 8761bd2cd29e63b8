// Finds the tables with no holes in which one wild cell stalls the sweeps.
//
// In the first round, a wild cell tips the median of each of its labels by a step. With three axes
// of three labels each, the cells that those steps leave off can be just enough to hold every
// median where it is. Trials of the other shapes found none that one cell can hold like that.

import ./groups { Groups }
import ./layout { Layout }
import ./options { Options }
import ./sweeps
import ./value { Value, sizes }

// Ordinary scatter seldom lets the refit do this many times better than the sweeps.
const times_better_if_stalled = 3.0

// Whether this is a cube in which the refit does far better on every cell but the worst. It doesn't
// depend on the caller's options, so a lower limit on the sweeps only cuts the same ones short.
pub fn is_stalled_cube<N: Value>(values: [N], layout: Layout) -> Bool {
  proved require values.size == layout.cells.size
  claim terminates

  if not is_cube(layout) { return false }
  plain = sweeps.run(values, layout, Options {}) catch _ { return false }
  refitted = sweeps.run_with_refit(values, layout, Groups.new(layout), Options {}) catch _ {
    return false
  }

  second_largest(plain.parts.leftovers)
    > times_better_if_stalled * max(second_largest(refitted.parts.leftovers), refitted.noise)
}

// An axis with a single label makes no difference to the sweeps.
fn is_cube(layout: Layout) -> Bool {
  sides = List.filled_by(layout.axis_count, axis => layout.labels_on(axis).size)
  sides.filter(side => side > 1) == [3, 3, 3] and not layout.has_holes()
}

fn second_largest<N: Value>(leftovers: [N]) -> F64 { sizes(leftovers).sorted_by(size => -size)[1] }
