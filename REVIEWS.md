# Reviews

## 2027-01-09, of commit 3d320d0
Tables are given row by row, labels count from 1, and a dash is a hole. They're whole numbers, and the
call is `report(table)` with its defaults, unless something else is said.

### What I tried
All of it went through a caller that isn't committed.
- Some 20,000 random tables on every scale, with limits and without, against trimming by hand. They had
  holes, wild cells and values at the ends of `Int` and `F64`. The only differences were those that
  NOTES.md describes, and six overflows. The two that I looked at had a limit at an end of `Int`.
- Tens of thousands of tables built from known sums and products, with two to five axes: exact, rounded
  or noisy, gains or losses, with holes and with one wild cell. No exact or rounded sum got advice or
  a wrong outlier.
- Many ties, empty and accented labels, an infinite cutoff, 0 to 3 sweeps, and limits on a rescaled table.
- Times on up to 240,000 cells and 16 axes, which were all under 2.5 s, and on long staircases.

I saw no panic, and no bug in the floor or the ceiling.

### Bugs
**1. Sales that double in one month get no advice if they vary a little.**

    (344, 356, 351, 355, 347, 692)
    (449, 448, 458, 456, 445, 888)
    (489, 498, 496, 499, 490, 969)
    (549, 536, 541, 536, 531, 1094)
    (1363, 1344, 1374, 1341, 1383, 2750)

Each cell is within 2% of one of (350, 450, 490, 540, 1360) times one of (1, 1, 1, 1, 1, 2).
- *Right:* the logarithm, and no outliers. Rule 5 says that I'm told to change scale when my effects
  multiply. README.md gives this very case, "as when sales only double in December", and only excuses
  it with fewer than three outliers. With the logarithm named, no cell is odd, (5, 6) is expected at
  2696, and no difference is over 54.
- *Seen:* no scale, and `fit.advice()` is none, though the slope is 1.10. Six sound cells are called odd,
  and (5, 6) is expected at 1842, with a difference of 908. Floats do the same.
- *With (5, 6) as a hole,* there's still no scale, and three sound cells are odd. The hole is expected at
  1822, with a range of 1797 to 1847, where about 2720 is right. Nothing warns of it.
- *How often:* of 1,000 tables of 10 branches by 12 months, with December doubled and each cell within
  5%, 57 got no scale, with 10.6 sound cells odd on average. None had an outlier on the logarithm.
  Within 3% it was 22, and with 50 branches it was none.

**2. Small rounded products get no advice, though adding fits them badly.** It may share a cause with 1.

    (3, 5, 6, 26), (4, 6, 6, 28), (4, 6, 7, 33), (5, 7, 8, 34), (9, 13, 15, 67)

These are (1.8, 2, 2.3, 2.4, 4.7) times (1.9, 2.8, 3.2, 14.2), rounded, with no other noise.
- *Right:* the logarithm, and no outliers, which is what naming it gives. Rule 5 only excuses rounded
  products that adding fits to within two and a half units, and here a leftover is 26.
- *Seen:* no scale, and four sound cells are odd. The 67 is expected at 41. With that cell as a hole, it's
  expected at 37, with a range of 32 to 42. The logarithm gives 65.
- *How often:* of 3,000 such tables of 5 by 4, with counts from 3 to 300, 57 got no scale though a
  leftover was 3 or more. In 50 of those a sound cell was odd, and in 4, three or more were.

### For the owner to decide
These follow from a ticket or look deliberate, but could hurt a user. In the first two, P stands for
the four rows (10, 20, 50, 200) times the columns (1, 2, 3, 5, 8). README.md doesn't warn of 1 or 5.

1. **Many zeros rule out the logarithm, without a word.** Take P with (4, 5) as a hole, and two closed
   branches that are all 0. There's no scale, two sound cells are odd, and the hole of 1600 is expected
   at 553, with a range of 330 to 776. With one closed branch it's right. With 10 of 20 branches closed,
   199 of 200 tables got no scale, and about 40 cells to a table were odd. Should a label that's all 0
   count against a scale?
2. **A label that's off the scale hides a wild cell, despite rules 4 and 10.** Under P, the row (0, 0,
   500, 0, 0) has its four zeros called odd, and the 500 is ordinary. The row (-10, -20, -3000, -50, -80)
   gets no outlier at all, since its cells are `:disconnected`. Should a report say that it couldn't
   judge a label?
3. **A capped rate is odd for being just what was expected.** Take (55, 60, 70, 80, 90) plus (0, 5, 10,
   20, 25), capped at 100, with a ceiling of 100. Three cells of 100 are odd, each expected at 100, with
   a difference of 0 and a range of 100 to 99. Meanwhile an impossible 110 is ordinary under that
   ceiling, if it adds up. This is the open question in NOTES.md, and any rates that reach 100 may meet it.
4. **Typical values mix blocks that nothing connects.** For (10, 11, 12, -, -, -), (12, 13, 14, -, -, -),
   (-, -, -, 1000, 1001, 1002) and (-, -, -, 1002, 1003, 1004), columns 1 and 4 both have a typical
   value of 506, and the report doesn't say that they mean nothing.
5. **A count can be odd for its neighbors' rounding.** In the rounded products (21, 298, 16, 11), (169,
   2380, 131, 90), (17, 234, 13, 9), (75, 1057, 58, 40) and (13, 176, 10, 7), the 176 is odd on the
   advised logarithm, with a range of 178 to 186. About 1% of such tables have one, whether they're
   5 by 4 or 30 by 12. Rule 10 only covers a cell's own rounding.
6. **Rounding is only forgiven in the last place that every cell needs.** In a sound 6 by 6 list of prices
   in cents, giving one price a third decimal made seven odd. Sums that are rounded to thousands also
   got seven.
7. **One wild link moves every hole between two blocks, with a narrow range and no outlier.** A link that
   was 5000 off put a hole of 14 at 5014, with a range of 5013 to 5015. A wild cell in a row of two does
   much the same, though both its cells are then odd. README.md warns of both, but a report doesn't.
