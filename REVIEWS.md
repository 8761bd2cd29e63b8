# Reviews

## 2027-01-09, of commit 3d320d0
Tables are given row by row, labels count from 1, and a dash is a hole. They're whole numbers, and the
call is `report(table)` with its defaults, unless something else is said.

### What I tried
All of it went through a caller that isn't committed.
- Some 20,000 random tables on every scale, with limits and without, against trimming by hand. They had
  holes, wild cells and values at the ends of `Int` and `F64`. The only differences were those that
  NOTES.md describes, and six overflows. The two that I looked at had a limit at an end of `Int`.
- Tens of thousands of tables built from known sums and products, with two to five axes: exact, rounded
  or noisy, gains or losses, with holes and with one wild cell. No exact or rounded sum got advice or
  a wrong outlier.
- Many ties, empty and accented labels, an infinite cutoff, 0 to 3 sweeps, and limits on a rescaled table.
- Times on up to 240,000 cells and 16 axes, which were all under 2.5 s, and on long staircases.

I saw no panic, and no bug in the floor or the ceiling.

### Bugs
**1. Sales that double in one month get no advice if they vary a little.**

    (344, 356, 351, 355, 347, 692)
    (449, 448, 458, 456, 445, 888)
    (489, 498, 496, 499, 490, 969)
    (549, 536, 541, 536, 531, 1094)
    (1363, 1344, 1374, 1341, 1383, 2750)

Each cell is within 2% of one of (350, 450, 490, 540, 1360) times one of (1, 1, 1, 1, 1, 2).
- *Right:* the logarithm, and no outliers. Rule 5 says that I'm told to change scale when my effects
  multiply. README.md gives this very case, "as when sales only double in December", and only excuses
  it with fewer than three outliers. With the logarithm named, no cell is odd, (5, 6) is expected at
  2696, and no difference is over 54.
- *Seen:* no scale, and `fit.advice()` is none, though the slope is 1.10. Six sound cells are called odd,
  and (5, 6) is expected at 1842, with a difference of 908. Floats do the same.
- *With (5, 6) as a hole,* there's still no scale, and three sound cells are odd. The hole is expected at
  1822, with a range of 1797 to 1847, where about 2720 is right. Nothing warns of it.
- *How often:* of 1,000 tables of 10 branches by 12 months, with December doubled and each cell within
  5%, 57 got no scale, with 10.6 sound cells odd on average. None had an outlier on the logarithm.
  Within 3% it was 22, and with 50 branches it was none.

**2. Small rounded products get no advice, though adding fits them badly.** It may share a cause with 1.

    (3, 5, 6, 26), (4, 6, 6, 28), (4, 6, 7, 33), (5, 7, 8, 34), (9, 13, 15, 67)

These are (1.8, 2, 2.3, 2.4, 4.7) times (1.9, 2.8, 3.2, 14.2), rounded, with no other noise.
- *Right:* the logarithm, and no outliers, which is what naming it gives. Rule 5 only excuses rounded
  products that adding fits to within two and a half units, and here a leftover is 26.
- *Seen:* no scale, and four sound cells are odd. The 67 is expected at 41. With that cell as a hole, it's
  expected at 37, with a range of 32 to 42. The logarithm gives 65.
- *How often:* of 3,000 such tables of 5 by 4, with counts from 3 to 300, 57 got no scale though a
  leftover was 3 or more. In 50 of those a sound cell was odd, and in 4, three or more were.

### For the owner to decide
These follow from a ticket or look deliberate, but could hurt a user. In the first two, P stands for
the four rows (10, 20, 50, 200) times the columns (1, 2, 3, 5, 8). README.md doesn't warn of 1 or 5.

1. **Many zeros rule out the logarithm, without a word.** Take P with (4, 5) as a hole, and two closed
   branches that are all 0. There's no scale, two sound cells are odd, and the hole of 1600 is expected
   at 553, with a range of 330 to 776. With one closed branch it's right. With 10 of 20 branches closed,
   199 of 200 tables got no scale, and about 40 cells to a table were odd. Should a label that's all 0
   count against a scale?
2. **A label that's off the scale hides a wild cell, despite rules 4 and 10.** Under P, the row (0, 0,
   500, 0, 0) has its four zeros called odd, and the 500 is ordinary. The row (-10, -20, -3000, -50, -80)
   gets no outlier at all, since its cells are `:disconnected`. Should a report say that it couldn't
   judge a label?
3. **A capped rate is odd for being just what was expected.** Take (55, 60, 70, 80, 90) plus (0, 5, 10,
   20, 25), capped at 100, with a ceiling of 100. Three cells of 100 are odd, each expected at 100, with
   a difference of 0 and a range of 100 to 99. Meanwhile an impossible 110 is ordinary under that
   ceiling, if it adds up. This is the open question in NOTES.md, and any rates that reach 100 may meet it.
4. **Typical values mix blocks that nothing connects.** For (10, 11, 12, -, -, -), (12, 13, 14, -, -, -),
   (-, -, -, 1000, 1001, 1002) and (-, -, -, 1002, 1003, 1004), columns 1 and 4 both have a typical
   value of 506, and the report doesn't say that they mean nothing.
5. **A count can be odd for its neighbors' rounding.** In the rounded products (21, 298, 16, 11), (169,
   2380, 131, 90), (17, 234, 13, 9), (75, 1057, 58, 40) and (13, 176, 10, 7), the 176 is odd on the
   advised logarithm, with a range of 178 to 186. About 1% of such tables have one, whether they're
   5 by 4 or 30 by 12. Rule 10 only covers a cell's own rounding.
6. **Rounding is only forgiven in the last place that every cell needs.** In a sound 6 by 6 list of prices
   in cents, giving one price a third decimal made seven odd. Sums that are rounded to thousands also
   got seven.
7. **One wild link moves every hole between two blocks, with a narrow range and no outlier.** A link that
   was 5000 off put a hole of 14 at 5014, with a range of 5013 to 5015. A wild cell in a row of two does
   much the same, though both its cells are then odd. README.md warns of both, but a report doesn't.

## 2027-01-09, a second review, of commit d8432d9
The code is as it was for the review above, so its two bugs are still open. Tables are written as they
are there.

### What I tried
All of it went through a caller that isn't committed. I looked most at how a wild cell bears on the
advice, and left the floor and the ceiling alone.
- Over 100,000 sums and products with one wild cell, most of them also without it. They were exact,
  rounded or noisy, and many had repeated factors. The wild cells were zeros, wrong signs, extra digits
  and fill values such as -999, 9.97e36 and 1e300.
- Layouts that people use: triangles, round robins, Latin squares, half fractions, calendars, nested
  axes, and age by period by cohort.
- Tables that add up on each of the other four powers. Nearly all got their own scale, though 15 of
  some 1,300 on the square root got none or the logarithm.
- Exact tables with up to four wild cells, with their cells shuffled and their axes reversed. All 4,386
  got the right scale and outliers, whatever the order.
- Times on 14 layouts of 36,000 to 100,000 cells. Workers by firms by years took 20 s, and the rest
  under 7 s.

I saw no panic.

### Bugs
**1. One wild cell can put exact products on the wrong scale, which may then hide that cell.**

    (10, 10, 20, 20, 20)
    (20, 20, 40, 40, 40)
    (0, 30, 60, 60, 60)
    (300, 300, 600, 600, 600)
    (300, 300, 600, 600, 600)

These are exactly (10, 20, 30, 300, 300) times (1, 1, 2, 2, 2), but for the 0, which should be 30.
- *Right:* the logarithm, with (3, 1) as the only outlier, expected at 30. Naming the logarithm gives
  just that, and it's advised when the 30 is there. Rules 4 and 10 say that one wild cell is exposed
  and doesn't distort the rest. Every label has five cells, and README.md names no such gap.
- *Seen:* the square root. The 0 is ordinary, and is expected at 0. Six sound cells are odd: the 300 at
  (4, 2) is expected at 494, with a range of 493 to 495, and (1, 1) and (2, 1) have no way back.
  `fit.advice()` gives an error after of 6e-14, as if the fit were perfect. Floats do the same.
- *With no two rows alike:* take (183, 188, 39, 162, 157) times (1, 2, 1, 2, 1, 1), with -39 at (3, 5).
  It gets the square root, and eight sound cells are odd beside the wild one.
- *With a fill value:* take (20, 20, 500, 500, 500) times (1, 1, 1, 3, 3, 3, 5), with -999 at (4, 7).
  It gets the reciprocal, ten sound cells are odd, and the -999 isn't. Naming the logarithm gets both of
  these tables right.
- *How often:* 51 of 30,000 tables of 5 by 5 to 7 by 7, whose factors came from a few round numbers.
  They had 8.6 sound cells odd on average, and 3 hid the wild cell. The logarithm was right for all 51.
  In other trials it also hit a table of 10 by 12.

**2. One wild cell brings advice on a rounded sum, and sound cells are then odd.**

    (123, 107, 74, 105), (137, 122, 89, 120), (160, 144, 0, 143), (130, 115, 81, 113)

These are (43.4, 58.3, 80.6, 51.2) plus (79.11, 63.76, 30.29, 62.05), rounded, but for the 0, which
should be 111.
- *Right:* no scale, with (3, 3) as the only outlier, expected at 111. That's what `:unscaled` gives,
  and there's no advice when the 111 is there. Rule 9 says of a rounded sum that no sound cell is called
  odd, and one wild cell still is. Rules 4 and 5 are against the advice too.
- *Seen:* the square root. The sound 89 and 123 are odd, with ranges of 85 to 88 and 120 to 122. The 0
  is odd, but is expected at 105, with a range of 104 to 106, which leaves out its true value.
- *In cents:* (0.44, 0.30, 2.90, 0.28, 0.29), (0.61, 0.48, 0.46, 0.45, 0.47), (0.55, 0.42, 0.40, 0.39,
  0.41), (0.63, 0.49, 0.48, 0.47, 0.48) and (0.43, 0.29, 0.28, 0.27, 0.28), where the 2.90 should be
  0.29. It gets the logarithm, and (1, 1) and (5, 1) are odd too. The 0.43 is expected at 0.38.
- *How often:* 401 of 24,000 rounded sums of 4 by 4 to 10 by 12 got advice, and in 13 a sound cell was
  odd. Advice came for 5% of whole 4 by 4 tables, and for 1.5% of 10 by 12 tables in cents. Without
  its wild cell, none of the 24,000 got advice or an outlier.

### For the owner to decide
These follow from the rules as they're written, but could hurt a user. README.md only warns of 2.

1. **If branches differ in size and months hardly do, the large branches are odd and a small one's wild
   cell is missed.** This is close to the example in SPEC.md, and far commoner than either bug.

       (101, 98, 0, 102, 99, 100)
       (1020, 985, 1010, 990, 1025, 975)
       (1960, 2050, 1970, 2040, 1990, 2030)
       (3090, 2930, 3050, 2950, 2920, 3070)
       (4900, 5120, 5080, 4880, 5100, 4950)
       (20500, 19500, 19600, 20400, 20300, 19700)

   Each cell but the 0 is within 3% of its branch's usual figure. There's no scale, four cells of the
   last row are odd, and the 0 is ordinary, with a range of -292 to 454. On the logarithm only the 0 is
   odd. I tried 300 tables of 20 branches from 100 to 10,000, by 12 months that differ by up to 3%, with
   5% of noise. Of those, 189 got no scale, with 33 sound cells odd on average, where the logarithm
   gave none. With the smallest cell doubled, 71 missed it, and the logarithm never did. Should scatter
   that grows with the figures bring advice, or should README.md say to name the logarithm?
2. **In a small table of products, a wild cell can block the advice and be missed.** Put (150, 60, 240, 0)
   above three rows of (250, 100, 400, 100). There's no scale, the 60 and the 240 are odd, and the 0 is
   ordinary. On the logarithm only the 0 is odd. README.md says that such a table gets no advice, but not
   that the wrong cells are then blamed.
3. **Products of both signs get no scale and no warning.** Take (10, -20, 50, -70, 200) times (1, 2, 3, 5,
   8), as for the profits of five branches, with (5, 5) as a hole. It's 1600, but is expected at 479, with
   a range of -55 to 1013. Rule 5 says "positive or negative". Does that cover both in one table?
4. **Figures that come out round on the scale are forgiven a rounding that they never had.** Square each
   of (50, 55, 70, 90) plus (0, 10, 30, 50). The square root is advised, and (3, 3) should be 10000.
   There 10005 is odd, with a range of 9999 to 10001. But 10201, which is 101 squared, is ordinary, with
   a range of 9654 to 10353.
5. **Plain noise often gives an outlier.** Of sums with normal noise and no wild cell, from 3 by 3 to 6 by
   12, between 5% and 17% had one. A user who takes the cutoff as 3.5 standard deviations would expect
   0.4% to 3%. Should README.md give that rate?
