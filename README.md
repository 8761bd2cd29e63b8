# oddities

A Stet package that splits a table of two or more dimensions by median polish:

    cell = overall + one effect for each of its labels + leftover

It uses medians, so a wild cell ends up in its own leftover and doesn't distort the rest. You get
the effects, fitted values for the holes, the outlying cells, and advice to change scale if the
effects multiply.

Sweeps alone can stall when there are holes, as when branches open or close during the year. So after
its first round of sweeps, a table with holes is *refitted*: all its effects are moved at once, in a
way that also resists wild cells. The sweeps then go on from there. The refit isn't counted as a
sweep, and a table with no holes doesn't get one.

Sweeps of whole numbers can also stall on a median of one half. So once they've settled, a
whole-number table with no holes gets an *exact finish* if it adds up, or does but for one wild cell
whose labels each have three cells or more. Every sound cell's leftover is then 0. That isn't counted
as a sweep either, and any other table with no holes is only swept.

## Using it
Add it to your project with `stet add PATH/TO/THIS/FOLDER stats/oddities`.

```stet
import stats/oddities { Table }

fn main() {
  var sales = Table<Int>.new(["branch", "month"])  // Or Table<F64>.
  months: List<Text> = ["Jan", "Feb", "Mar", "Apr"]
  for at, sold in [10, 12, 17, 15] { sales.add(["North", months[at]], sold) }
  for at, sold in [20, 22, 270, 25] { sales.add(["South", months[at]], sold) }
  for at, sold in [30, 32, 37, 35] { sales.add(["East", months[at]], sold) }
  for at, sold in [40, 42, 47] { sales.add(["West", months[at]], sold) }  // April is a hole.

  fit = oddities.polish(sales)
  if fit.stop is :sweep_limit { Console.print("The fit was still changing.") }
  if fit.advice() is some(advice) { Console.print("Try the {advice.scale.name} first.") }
  Console.print("overall {fit.overall()}, West {fit.effect("branch", "West")}")
  for cell in fit.outliers() { Console.print("{cell.labels.join(" ")} is off by {cell.leftover}") }
  for hole in fit.holes() { Console.print("{hole.labels.join(" ")}: {hole.estimate}") }
}
```
```text
overall 28, West 15
South Mar is off by 243
West Apr: fitted(45)
```

demo/main.stet goes further, and follows the advice on a table whose effects multiply. Build it with
`stet build demo/main.stet -o tmp/demo`, and run `tmp/demo`.

| Call | What it gives |
|-|-|
| `Table<N>.new(axes)`, `add(labels, value)` | A table of `Int` or `F64`. A repeated cell, a NaN, an infinity or the wrong number of labels fails with `TableError`, as does asking about an unknown name. |
| `polish(table, Options { tolerance, max_sweeps })` | A `Fit`. It fails with `EmptyTable`, or with `Overflow` if a part doesn't fit in `N`. The options default to 0.001 and 1000. |
| `fit.stop`, `fit.sweeps` | Why it stopped, which is `:settled`, `:cycle(rounds)` or `:sweep_limit`, and after how many sweeps. A round sweeps each axis once. |
| `fit.overall()`, `effects(axis)`, `effect(axis, label)` | The common part, and what each label adds. |
| `fit.cells()`, `cell(labels)` | Observed cells, each with its labels, value, effects and leftover. |
| `fit.holes()` | An iterator over the holes. Each one's estimate is `:fitted(value)`, `:disconnected` or `:undetermined`. |
| `fit.estimator().estimate(labels)` | The estimate for one hole or cell. Keep the estimator to ask about many. |
| `fit.outliers(cutoff = 3.5)`, `spread()` | The cells more than `cutoff` spreads from their fitted values, largest first. The spread is a robust standard deviation. |
| `fit.advice()`, `diagnostic_slope()` | A `Scale` on which the table clearly fits better, if any, with the typical error before and after. The slope is Tukey's: about 0 if effects add, and 1 if they multiply. With holes and large effects, it's only a rough guide. |
| `rescale(table, scale)`, `scale.undo(x)` | The table on that scale, and the way back. It fails with `OffScale` on a cell such as 0 under a logarithm, which `rescale_lossy` leaves out. |

## Reading the answers
- **Look at the advice first.** If effects multiply, the additive fit's outliers and holes are poor.
- **A hole may stay empty.** It's `:disconnected` if no chain of observed cells links its labels.
  With three or more axes it can also be `:undetermined`: linked, but any value would fit as well.
  Effects in disconnected blocks can't be compared with each other.
- **A median needs three cells to outvote one.** If a label has two, and one is wild, both stand out
  or neither does. If it has one, that cell always fits.
- **Wherever its holes lie, a table that adds up is fitted exactly,** apart from rounding, and gets no
  outliers and no advice. One that nearly adds up gets nearly the same answers, though a hole that's
  reached by a long chain of cells collects the errors of them all.
- **Whole numbers stay whole.** A median that ends in a half is rounded toward zero, so a fitted
  value can be a unit or more from what floats would give. A table that adds up is still exact if it
  has no holes, or two axes. Otherwise each effect is rounded, and a leftover or a hole may be off by
  a unit or two, or a little more with many axes.
- **Rounding isn't odd.** Floats are taken to be rounded to the fewest decimal places, from 0 to 6,
  that write every cell, to within a float's own rounding. For outliers, half a unit in that place is
  noise, as half a unit is for whole numbers. So at the default cutoff, a price in cents has to be
  more than 0.0175 off to be odd, and among floats that are all whole, a cell that's 1 off isn't.
  One cell with more decimals than the rest sets the place for them all, and if six places aren't
  enough, only a float's last digits are forgiven. The rule affects nothing but the outliers.
- **Median polish doesn't always find the best fit.** It stops once every label's median leftover is
  about zero, so the answer for noisy figures can depend on the order of the axes.

### Where the fit can still fall short
- **Blocks that only one or two cells link.** Like a label with one or two cells, they can't outvote
  a wild link, which then moves every hole between them.
- **A wild cell in a very sparse table with three or more axes,** with hardly more cells than labels.
  It can outweigh the rest and move the holes, even if each of its labels has three cells.
- **Few cells to spare,** as in a staircase two or three cells wide. Effects that multiply get no
  advice if adding them fits most of those cells to within rounding, and a wild cell may be missed.
- **Sums that were rounded, mostly with three or more axes.** Now and then their rounding piles up
  to make a sound cell odd, or happens to suit another scale. NOTES.md says how often.
- **Floats with labels over 10^12 times the typical value.** Their last digits can make a neighbor
  look odd.

Noisy floats in a long staircase or a very sparse table now and then reach `:sweep_limit`.

### Speed
A table of a million cells takes about four seconds and 600 MB, with its advice and holes. The refit
is slowest on a long staircase, where its time grows with the square of the length, and `max_sweeps`
doesn't shorten it. With four months to a branch and a wild cell, 1,000 branches take half a second,
and 10,000 take a minute. `holes` and `estimator` can take minutes if three or more axes each have
some 10,000 labels, with only a few cells to a label.

## What's proved and what's tested
Proved, for every table:
- In a whole-number fit, each cell that `cells()` returns has the value that was added, and the
  overall value, its effects and its leftover add up to that exactly. This holds wherever the sweeps
  are stopped, so after every sweep (proved.stet).
- The sweeps, the refit and the exact finish always end.
- A fitted value is given only if observed cells connect its labels to each other.
- A cell that's refused leaves the table as it was.

Only tested:
- That names lead to the right labels and cells, both ways, and that only extreme values cause `Overflow`.
- That what's swept is the median, against a textbook version and the example in R's manual.
- That the refit finds the true effects, on tables made from known ones with holes of many shapes.
  The proof only says that it keeps the parts adding up.
- That the exact finish clears the leftovers of the tables that it's for, and changes no others.
- That a cycle is noticed, against a full history of the rounds. The cycles that we know of all come
  from a float's rounding, and whole numbers go through the same check.
- That every other hole is filled if the cells determine it, against a plain search and exact
  elimination. The package eliminates modulo the prime 2^61 - 1, so a large layout that was built to
  defeat that prime could be misjudged.
- The outliers, the advice, and everything about floats, including the place they were rounded to.

Indexes and the ranges of `tolerance` and `cutoff` are checked at run time, and a value outside its
range panics.
