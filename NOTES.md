# Notes

## Open questions about the spec
- **Is being connected enough to fill a hole?** With two axes it is. With three or more, labels can
  be connected and the hole still have no single answer: (north, jan, tea) and (north, feb, coffee)
  say nothing about (north, jan, coffee). The spec says "only when", so such a hole stays empty, and
  the answer says why.

## Rules that must always hold
1. In a table of whole numbers, the overall value, a cell's effects and its leftover add up exactly
   to the number that I put in, after every sweep.
2. Polishing always stops. If the sweeps go round in a cycle, it's noticed and I'm told.
3. A hole gets a value only if observed cells connect its labels to each other.
4. One wild cell among well-observed labels is exposed, and doesn't distort the rest.
5. I'm told to change scale when my effects multiply, and not when they already add up.
6. A cell that's refused leaves my table as it was, and a number that's too large is never wrapped.
