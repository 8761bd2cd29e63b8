# Notes

## Open questions about the spec
- **Do exact products with one mistake get the logarithm, if adding fits every other cell to within
  two and a half units?** The ticket says that exact products with one wild cell get it, and also that
  a scale has to fit such a table's one large leftover. I took it that they get it, as rules 4 and 5
  ask. Otherwise (2, 3, 3) times (1, 1, 1, 1, 3, 3, 3), with -999 at (1, 1), has sound cells called odd.

## Rules that must always hold
1. In a table of whole numbers, the overall value, a cell's effects and its leftover add up exactly
   to the number that I put in, after every sweep.
2. Polishing always stops. If the sweeps go round in a cycle, it's noticed and I'm told.
3. A hole gets a value only if observed cells connect its labels to each other. A hole that's
   connected but undetermined stays empty, and the answer says why.
4. One wild cell among well-observed labels is exposed, and doesn't distort the rest. That isn't
   promised with only two cells to spare.
5. I'm told to change scale when my effects multiply, whether my figures are positive or negative,
   and not when they already add up, or do but for rounding, wherever my holes are. Rounded
   products that adding fits to within two and a half units count as adding up. If it fits all but
   one cell that closely, a scale is only advised if it fits that cell as closely too, or it's the
   logarithm and fits all the others exactly. "Positive or negative" means one sign to a table.
6. A cell that's refused leaves my table as it was, and a number that's too large is never wrapped.
7. If my table adds up, I get the values that it implies for its holes, and no sound cell is called
   odd. A report moves such a value to my floor or ceiling, if it's beyond one.
8. A whole-number table with no holes that adds up gets leftovers of 0. If it adds up but for one
   wild cell among well-observed labels, that's the only outlier, and there's no advice. Any other
   table with no holes gets the plain sweeps' effects and leftovers, unless it's a stalled cube.
9. If my figures add up but for their rounding, no sound cell is called odd, and one wild cell still
   is. README.md says how floats are taken to be rounded. The noise doesn't grow with the number of
   axes, so with three or more, rounding that piles up may make a sound cell odd.
10. Following the advice never gets a cell called odd for its own rounding, and one wild cell is
    still exposed. README.md names the cells that are judged on the new scale alone.
11. In a report, a cell that has a range is called odd just when it's outside that range.
12. Every cell that I added is in the report once, as I added it, and never as a hole. In whole
    numbers, its expected value and difference add up exactly to it.
13. Nothing in a report gets an expected value unless cells on the scale connect its labels.
14. With no floor and no ceiling, a report moves none of its figures.
15. No hole is expected beyond a report's floor or ceiling, and no hole's range reaches beyond them.
16. One wild cell among well-observed labels never puts exact products on a scale that fits fewer
    cells exactly than the logarithm does.
17. I'm told to take logarithms when my scatter plainly grows in proportion to my figures, unless
    they fit clearly worse or another scale fits clearly better. Even scatter brings no advice.
    README.md gives the rule, and what a small table can't show.
18. An odd cell that its range takes in, once the ends are moved to my limits, is ordinary. It isn't
    wild under rules 4 and 7 to 10. Every other cell keeps its verdict.

## Other rules
- Labels and axis names are compared exactly, so "Jan" and "jan" differ. A label exists only once a
  cell has it, so a wholly missing month isn't listed among the holes.
- The sweeps have settled when no median in a round is more than `tolerance` times the median size
  of the leftovers, or times the rounding noise if that's larger.
- Rounding noise is half a unit for whole numbers, and 1e-12 of a typical value for floats. A cell
  has to be `cutoff` times further off than that to be an outlier, even if the spread is 0.
- A decimal place writes a float if it's within 1e-13 of it, as a fraction of that float or of a
  typical value, whichever is larger. So 0.1 + 0.2 needs one place, and 0.1 + 0.2 - 0.3 needs none.
- With holes, the noise can be larger. If the cells add up, it's at least what rounding the effects
  to whole numbers cost. For floats it's at least 1e-15 of the largest effect, up to a thousandth of
  a typical value.
- A rescaled table's original unit comes from all of the original cells, even those left out. If
  it's rescaled again, the original is still the first table. A cell that I add after rescaling is
  one that I converted myself.
- The advice on a rescaled table is the same as if I had converted its figures myself.
- In rule 8, a label is well observed if it has three cells or more, and a cell is wild if it's off
  by 2 or more.
- A stalled cube has no holes, three axes of three labels, and any others of one. At the default
  options, the refit cuts its second largest leftover to under a third, and by more than noise.
- A limit of one round or less leaves out the refit and the exact finish, so it gives the plain
  sweeps' answer. Sweeps that don't settle get no exact finish either.
- A cycle is reported within three times the rounds that it takes to close. If `max_sweeps` comes
  first, that's reported instead. A cycle whose changes are within the tolerance counts as settled.
- The spread is 1.4826 times the median size of the leftovers, after dropping the smallest one for
  each free effect. With none to spare, there's no spread, no outlier and no advice. An effect that
  others could stand in for isn't free, so naming each branch's manager adds none.
- The scales are the powers -1, -1/2, 1/2 and 2, and the natural logarithm. The negative powers are
  negated, to keep the values in order. None of those takes a negative value. Each has a mirror for
  negatives, which takes x to -f(-x), and no positive value.
- With holes, whole numbers can be rounded differently when their signs are flipped. The advice on
  losses goes by the flipped table's leftovers, for its errors and for the two and a half units. If
  flipping would overflow, it goes by the table's own.
- A scale is advised if it cuts the typical error by over a fifth, and by much more in a small
  table. A few cells that are off the scale don't rule it out. An error below 1e-12 of a typical
  value doesn't count, even in whole numbers. In rounded floats, a cut of half a unit or less only
  counts if the average error, without the worst tenth, doesn't rise.
- Failing that, with three outliers or more, a scale is advised if it cuts the typical error of that
  many worst cells in the same way. It mustn't raise the table's typical error by more than half, plus
  half a unit.
- When scatter is compared, a cell is a plain mistake if it has no logarithm, or is odd both ways. A
  figure's size is its fitted value on the logarithm, and scatter counts as at least half a unit. The
  logarithm clears most outliers if, apart from mistakes, it leaves a third as many or fewer.
- With every leftover under two and a half units, only exact scales compete. So small exact products
  get logarithms, even if an inexact root would have won.
- A scale fits a cell exactly if it's within 1e-13, as a fraction of that cell or of a typical
  value, whichever is larger. A cell that's off the scale doesn't fit.
- A whole-number table with no holes gets no advice if it adds up but for a few cells, however far
  off those are. They have to be fewer than half as many as any label has.
- With holes, the logarithm is tried first, and another scale has to be clearly better to displace
  it.
- In a report, a figure that would come back from the scale as an infinity is an overflow. It only
  has no way back if no number of any size corresponds to it.
- On a square or a square root, a figure that's past 0 by no more than the rounding noise comes back
  as 0 in a report.
- A figure that comes back within 1e-13 of a half, as a fraction of its size, is rounded as a half
  is. It also has to be within a millionth. So the hole in (2, 5) and (1, -) is 3 on the logarithm.
- If six places don't write my floats, they have no unit, and no value off the scale is ordinary.
- Where a float's last digits would put a cell on the wrong side of its range's end, today's verdict
  on the cell stands, and the end moves.
- In a report on a table that I've already rescaled, "my table's unit" is the first table's, for cells
  off the scale and holes too. A cell that I converted myself is forgiven no rounding. A floor and a
  ceiling are in the rescaled figures.
- A cell's difference is an overflow if it's too large either before or after its expected value is
  moved to a limit. Outliers that are off the scale are ordered by the difference after.
- An odd cell that has no range stays odd, even at a limit.
- A bad floor or ceiling is reported ahead of anything that's wrong with the table.
