# Notes

## Rules that must always hold
1. In a table of whole numbers, the overall value, a cell's effects and its leftover add up exactly
   to the number that I put in, after every sweep.
2. Polishing always stops. If the sweeps go round in a cycle, it's noticed and I'm told.
3. A hole gets a value only if observed cells connect its labels to each other. In a report that goes
   for cells too, and only cells on the scale count. A hole that's connected but undetermined stays
   empty, and the answer says why.
4. A cell that's refused leaves my table as it was, and a number that's too large is never wrapped.
5. If my table adds up, I get the values that it implies for its holes, wherever they are, and whole
   numbers with no holes get leftovers of 0. Even if it only adds up but for rounding, no sound cell
   is called odd, and there's no advice. Following advice never makes a cell odd for its own rounding.
   README.md says how much rounding is forgiven, and where it can pile up beyond that.
6. One wild cell among well-observed labels is exposed, and doesn't distort the rest, even if my
   figures are rounded or I follow the advice. That isn't promised with only two cells to spare.
   - In whole numbers with no holes that otherwise add up, it's the only outlier, with no advice, if
     it's off by 2 or more and each of its labels has three cells or more.
   - In a rounded sum, it brings no scale on which it's still a mistake.
   - It never puts exact products on a scale that fits fewer cells exactly than the logarithm does.
     They can get the logarithm even if their sound cells would pass for a rounded sum.
7. I'm told to change scale when my effects multiply, whether my figures are all positive or all
   negative, unless they're rounded and pass for a rounded sum. I'm told to take logarithms when my
   scatter plainly grows in proportion to my figures, unless they fit clearly worse or another scale
   fits clearly better. Even scatter brings no advice. README.md says what a small table can't show.
8. Every cell that I added is in the report once, as I added it, and never as a hole. In whole
   numbers, its expected value and difference add up exactly to it.
9. In a report, a cell that has a range is called odd just when it's outside that range.
10. No hole is expected beyond a report's floor or ceiling, and no hole's range reaches beyond them.
    An odd cell that its range takes in, once the ends are moved to them, is ordinary. This comes
    ahead of rules 5 and 6.

## Other rules
### Tables and sweeps
- Labels and axis names are compared exactly, so "Jan" and "jan" differ. A label exists only once a
  cell has it, so a wholly missing month isn't listed among the holes.
- A polish's own arithmetic has a *noise* of half a unit for whole numbers, and 1e-12 of a typical
  value for floats. With holes it can be larger. If the cells add up, it's at least what rounding the
  effects to whole numbers cost. For floats it's at least 1e-15 of the largest effect, up to a
  thousandth of a typical value.
- The sweeps have settled when no median in a round is more than `tolerance` times the median size
  of the leftovers, or times the noise if that's larger.
- A cycle whose changes are within the tolerance counts as settled.
- A 3 by 3 by 3 table has stalled if, at the default options, the refit cuts its second largest
  leftover to under a third, and by more than noise. Further axes of one label make no difference.
- The exact finish only takes a cell for wild if it's off by 2 or more.
- A limit of one round or less leaves out the refit and the exact finish, so it gives the plain
  sweeps' answer.

### Outliers and rounding
- The spread is 1.4826 times the median size of the leftovers, after dropping the smallest one for
  each free effect. With none to spare, there's no spread, no outlier and no advice. An effect that
  others could stand in for isn't free, so naming each branch's manager adds none.
- An outlier has to be more than `cutoff` times the noise off, even if the spread is 0.
- A decimal place writes a float if it's within 1e-13 of it, as a fraction of that float or of a
  typical value, whichever is larger. So 0.1 + 0.2 needs one place, and 0.1 + 0.2 - 0.3 needs none.
- A rescaled table's original unit comes from all of the original cells, even those left out. If
  it's rescaled again, the original is still the first table. A cell that I add after rescaling is
  one that I converted myself, and is forgiven no rounding. The advice takes no account of that unit.

### Advice
- The scales are the powers -1, -1/2, 1/2 and 2, and the natural logarithm. The negative powers are
  negated, to keep the values in order. None of those takes a negative value. Each has a mirror for
  negatives, which takes x to -f(-x), and no positive value.
- A few cells that are off a scale don't rule it out.
- An error below 1e-12 of a typical value isn't there to be cut, even in whole numbers. In rounded
  floats, a cut of half a unit or less only counts if the average error, without the worst tenth,
  doesn't rise.
- With holes, the logarithm is tried first, and another scale has to be clearly better to displace
  it.
- When scatter is compared, a cell is a plain mistake if it has no logarithm, or is odd both ways. A
  figure's size is its fitted value on the logarithm, and scatter counts as at least half a unit. The
  logarithm clears most outliers if, apart from mistakes, it leaves a third as many or fewer.
- A scale fits a cell exactly if it's within 1e-13, as a fraction of that cell or of a typical
  value, whichever is larger. A cell that's off the scale doesn't fit.
- With holes, whole numbers can be rounded differently when their signs are flipped. The advice on
  losses goes by the flipped table's leftovers, for its errors and for the two and a half units. If
  flipping would overflow, it goes by the table's own.

### Reports
- A figure that would come back from the scale as an infinity is an overflow, and not `:no_way_back`.
- On a square or a square root, a figure that's past 0 by no more than the noise comes back as 0.
- A figure that comes back within 1e-13 of a half, as a fraction of its size, is rounded as a half
  is. It also has to be within a millionth. So the hole in (2, 5) and (1, -) is 3 on the logarithm.
- If six places don't write my floats, they have no unit, and no value off the scale is ordinary.
- Where a float's last digits would put a cell on the wrong side of its range's end, the fit's
  verdict on the cell stands, and the end moves.
- On a table that I've already rescaled, "my table's unit" is the first table's, for cells off the
  scale and holes too.
- A cell's difference is an overflow if it's too large either before or after its expected value is
  moved to a limit. Outliers that are off the scale are ordered by the difference after.
- A bad floor or ceiling is reported ahead of anything that's wrong with the table.
