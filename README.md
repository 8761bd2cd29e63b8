# oddities

A Stet package that splits a table of two or more dimensions by median polish:

    cell = overall + one effect for each of its labels + leftover

It uses medians, so a wild cell ends up in its own leftover and doesn't distort the rest. One call
gives you a report in your own units: what to expect of every cell and hole, the range that would be
ordinary there, the cells that are odd, and what's typical of each label. If the effects multiply,
or the scatter grows with the figures, it changes scale for you.

## Using it
Add it to your project with `stet add PATH/TO/THIS/FOLDER stats/oddities`.

```stet
import stats/oddities { Table }

fn main() {
  var sales = Table<Int>.new(["branch", "month"])  // Or Table<F64>.
  months: List<Text> = ["Jan", "Feb", "Mar", "Apr", "May"]
  for at, sold in [402, 447, 606, 795, 1010] { sales.add(["North", months[at]], sold) }
  for at, sold in [99, 111, 1520, 198, 251] { sales.add(["South", months[at]], sold) }
  for at, sold in [203, 218, 297, 0, 497] { sales.add(["East", months[at]], sold) }
  for at, sold in [805, 884, 1195, 1610] { sales.add(["West", months[at]], sold) }  // May is a hole.

  report = oddities.report(sales)
  if report.scale is some(scale) { Console.print("fitted on the {scale.name}") }
  if report.stop is :sweep_limit { Console.print("The fit was still changing.") }
  for cell in report.outliers() {
    Console.print("{cell.labels.join(" ")} is odd at {cell.value}, expected {cell.expected}")
  }

  for hole in report.holes() {
    Console.print("{hole.labels.join(" ")} is missing, expected {hole.expected}")
    if hole.range is some(range) and (range.low, range.high) is (some(low), some(high)) {
      Console.print("  {low} to {high} would be ordinary")
    }
  }
}
```
```text
fitted on the logarithm
East Apr is odd at 0, expected value(391)
South Mar is odd at 1520, expected value(150)
West May is missing, expected value(2011)
  1947 to 2078 would be ordinary
```

**A range doesn't allow for error in the fit.** It says which values wouldn't be called odd if the fit
stayed as it is. It isn't a confidence interval: a hole that few cells bear on, or that's reached by a
long chain of them, gets as narrow a range as any other, and its true value may well lie outside.

If your figures can't go under or over some value, give a floor, a ceiling or both:

```stet
report = oddities.report(pass_rates, floor: 0, ceiling: 100)  // For floats, 0.0 and 100.0.
```

A missing rate that would be expected at 105, with 100 to 110 as ordinary, is then expected at 100,
with 100 to 100.

demo/main.stet prints a fuller report. Build it with `stet build demo/main.stet -o tmp/demo`, and run
`tmp/demo`.

| Call | What it gives |
|-|-|
| `Table<N>.new(axes)`, `add(labels, value)` | A table of `Int` or `F64`. A repeated cell, a NaN, an infinity or the wrong number of labels fails with `TableError`, as does asking about an unknown name. |
| `report(table, options, cutoff = 3.5, scaling = :advised, floor = none, ceiling = none)` | A `Report`. It follows the advice once, if there's any, unless `scaling` is `:named(scale)` or `:unscaled`. The options are those of `polish`, below. It fails with `EmptyTable` if no cell is on the scale, with `LimitError` if the floor is above the ceiling or either isn't finite, or with `Overflow`. |
| `report.scale`, `report.stop` | The scale that it used, or none, and why the sweeps on that scale stopped. |
| `report.cells()`, `cell(labels)` | Your cells in the order added, each with its `labels`, `value`, `is_off_scale`, `expected`, `difference` and `range`. |
| `report.outliers()` | The odd cells. First come those off the scale that are outside their ranges, with the largest difference first, and ties in the order added. Then come the outliers of the fit on that scale, apart from any that a limit makes ordinary. |
| `report.holes()` | An iterator over your table's own holes, each with its `labels`, `expected` and `range`. |
| `report.forecaster().forecast(labels)` | The same for one hole or cell. Keep the forecaster to ask about many. |
| `report.overall()`, `labels(axis)` | The overall value, and each label in your table's order, with its `typical` value. On either logarithm a label also has a `factor`, which is its typical value over the overall one, before rounding and limits. |

## Reading a report
- **It's all in your units.** For whole numbers, figures are rounded to the nearest, with halves away
  from zero. A cell's difference is its value minus its expected value.
- **A cell is *off the scale* if it has no place there,** as 0 has no logarithm. The fit is made
  without it, but it's still a cell, with an expected value, a difference and a range like any other.
- **`expected` is `:value(x)`, or says why there's none.** That's `:disconnected` or `:undetermined`,
  as for a fit's holes below, where only cells on the scale count. Or it's `:no_way_back`, as when a
  square root is fitted below zero. A label with no cell on the scale, or no way back, has no typical
  value and no factor. The overall value is none if it has no way back.
- **Whatever has an expected value has a range, unless there's no spread.** It runs from `low` to
  `high` and includes both, and `range.has(value)` tests a value. An end is none if there's no limit,
  or it's too large to hold. Whole ends are rounded inward, which can leave `low` above `high`.
- **A value on the scale is ordinary if `fit.outliers` wouldn't call it odd.** One that's off the scale
  has to be within `cutoff` times half your table's unit of the fitted value. So by default, a count
  of 0 is ordinary where 1 was expected.
- **Any other figure that's too large is an `Overflow`.** A cell's makes `report` fail. A label's only
  fails `labels` for its axis, and the overall value's only `overall`. A hole's fails `forecast`, and
  `holes` lists it as `:overflow` and goes on.

### When to name a scale yourself
The advice only goes by the figures, so pass `scaling: :named(:logarithm)` if you know that yours
multiply or vary by percentages. Do so above all if the table is small, if nearly all its labels are
alike, or if many cells are 0. Pass `:unscaled` if you know that they add. Naming a scale also keeps
this month's report on the same one as last month's.

### With a floor or a ceiling
- **They're in the units and the type of number of the table that you pass,** and may be equal.
- **A figure that's beyond a limit is moved to it,** even if your table adds up. That goes for expected
  values, typical values, the overall value and the ends of ranges. An open low end becomes the floor,
  and an open high end the ceiling. A cell's difference is taken from its expected value as moved.
- **The scale, the fit and the factors don't change.** Nor do your cells' own values. A figure that was
  missing still is, for the same reason, and an overflow is still one.
- **An odd cell becomes ordinary if its moved range takes it in.** So a rate of 100 under a ceiling of
  100 isn't odd, however far above that it was fitted. Every other cell keeps its verdict.
- **A cell is still odd just when it's outside its range.** So an ordinary cell that's itself beyond a
  limit has a range that reaches out to it. An impossible 110 is ordinary under 100, if it adds up.

## Step by step
A report is made of these calls, which you can make yourself to see the effects and the leftovers.
They take no floor or ceiling.

| Call | What it gives |
|-|-|
| `polish(table, Options { tolerance, max_sweeps })` | A `Fit`. It fails with `EmptyTable`, or with `Overflow` if a part doesn't fit in `N`. The options default to 0.001 and 1000. |
| `fit.stop`, `fit.sweeps` | Why it stopped, which is `:settled`, `:cycle(rounds)` or `:sweep_limit`, and after how many sweeps. A round sweeps each axis once. |
| `fit.overall()`, `effects(axis)`, `effect(axis, label)` | The common part, and what each label adds. |
| `fit.cells()`, `cell(labels)` | Observed cells, each with its labels, value, effects and leftover. |
| `fit.holes()` | An iterator over the holes. Each one's estimate is `:fitted(value)`, `:disconnected` or `:undetermined`. |
| `fit.estimator().estimate(labels)` | The estimate for one hole or cell. Keep the estimator to ask about many. |
| `fit.outliers(cutoff = 3.5)`, `spread()` | The cells more than `cutoff` spreads from their fitted values, largest first. The spread is a robust standard deviation. |
| `fit.advice()`, `diagnostic_slope()` | A `Scale` on which the table clearly fits better or scatters evenly, if any, with the typical error before and after. The slope is Tukey's: about 0 if effects add, and 1 if they multiply. With holes and large effects, it's only a rough guide. |
| `rescale(table, scale)`, `scale.undo(x)` | The table on that scale, and the way back. It fails with `OffScale` on a cell such as 0 under a logarithm, which `rescale_lossy` leaves out. |

Sweeps alone can stall when there are holes, as when branches open or close during the year. So after
its first round of sweeps, a table with holes is *refitted*: all its effects are moved at once, in a
way that also resists wild cells. The sweeps then go on from there. The refit isn't counted as a
sweep. A table with no holes only gets one if it's 3 by 3 by 3, where one wild cell can stall the
sweeps, and the refit does far better on the other cells.

Sweeps of whole numbers can also stall on a median of one half. So once they've settled, a
whole-number table with no holes gets an *exact finish* if it adds up, or does but for one wild cell
whose labels each have three cells or more. Every sound cell's leftover is then 0. That isn't counted
as a sweep either. Any other table with no holes is only swept.

## Reading a fit
- **Look at the advice first.** If effects multiply, the additive fit's outliers and holes are poor.
  If most labels are alike, as when sales only double in December, just a few cells show it. A scale
  is then advised if it explains three outliers or more, and its errors are those of the worst cells.
- **Scatter that grows in proportion to the figures brings the logarithm.** The third of the cells
  with the largest figures is compared with the smallest third, by their average leftovers, without
  the worst tenth or any plain mistakes. With n cells in a third, the large ones have to scatter
  1.5 + 50/n times as much: 5.7 times in a 6 by 6 table, and 2.1 times in one of 20 by 12. On the
  logarithm, the two have to differ by no more than the square root of that ratio. If the logarithm
  clears most of the outliers, that many cells are compared too, so one large branch is enough.
- **So do outliers that the logarithm explains.** If adding calls three cells odd or more, the
  logarithm is advised if it leaves at most a third as many, and halves their typical error. Two will
  do if a third cell is two and a half units off. Cells that are odd either way aren't counted.
- **Either kind of advice gives way** if the logarithm raises the typical error by more than half, or
  makes three cells odd that adding fits twice as closely. It also does to another scale that's good
  enough to be advised, if that cuts the logarithm's errors by 30% as fractions of the figures, or
  halves those of its outliers.
- **`error_before` and `error_after` needn't show a gain** with such advice. They're still the typical
  errors in your units, by adding and on the logarithm, and the one after may be half as large again,
  plus half a unit. The gain is in which cells are called odd.
- **One mistake doesn't put exact products on the wrong scale.** If the logarithm fits every cell but
  one exactly, the only other scale that can be advised is one that fits them all exactly.
- **Losses get scales of their own.** A table with more cells below zero than above is advised as it
  would be with every sign flipped. Its scale is one such as `:logarithm_for_negatives`, for which
  `scale.is_for_negatives` is true, and you follow it by the same calls. Larger values stay larger on
  it, `undo` gives negative values, and a positive cell has no place there.
- **A hole may stay empty.** It's `:disconnected` if no chain of observed cells links its labels.
  With three or more axes it can also be `:undetermined`: linked, but any value would fit as well.
  Effects in disconnected blocks can't be compared with each other. A report's typical values and
  overall value then mix the blocks, and it doesn't say that they mean nothing.
- **A median needs three cells to outvote one.** If a label has two, and one is wild, both stand out
  or neither does. If it has one, that cell always fits.
- **Wherever its holes lie, a table that adds up is fitted exactly,** apart from rounding, and gets no
  outliers and no advice. One that nearly adds up gets nearly the same answers, though a hole that's
  reached by a long chain of cells collects the errors of them all.
- **Whole numbers stay whole.** A median that ends in a half is rounded toward zero, so a fitted
  value can be a unit or more from what floats would give. A table that adds up is still exact if it
  has no holes, or two axes. Otherwise each effect is rounded, and a leftover or a hole may be off by
  a unit or two, or a little more with many axes.
- **Rounding isn't odd.** Floats are taken to be rounded to the fewest decimal places, from 0 to 6,
  that write every cell, to within a float's own rounding. For outliers, half a unit in that place is
  noise, as half a unit is for whole numbers. So at the default cutoff, a price in cents has to be
  more than 0.0175 off to be odd, and among floats that are all whole, a cell that's 1 off isn't.
  One cell with more decimals than the rest sets the place for them all, and if six places aren't
  enough, only a float's last digits are forgiven. Rounding to tens or thousands isn't forgiven, so
  divide such figures first. The fit itself isn't rounded.
- **Rounding brings no advice.** If every leftover is under two and a half units in that last place,
  a scale is only advised if it fits every cell exactly, to within a float's own rounding. So rounded
  products that adding already fits this closely get no advice either. If every leftover but one is
  that small, a scale is only advised if it fits that one cell to within two and a half units too, so
  a mistake in such a table brings no advice, unless all the other cells are exact products. Floats
  that six places don't write have no such limits.
- **`rescale` remembers the rounding.** On the new scale, an outlier also has to be more than
  `cutoff` times half the original table's unit from its fitted value, in the original units. So by
  default a count has to be more than 1.75 off. A cell is judged on the new scale alone if six places
  don't write the original floats, or if its fitted value has no way back.
- **Median polish doesn't always find the best fit.** It stops once every label's median leftover is
  about zero, so the answer for noisy figures can depend on the order of the axes.

### Where the fit can still fall short
- **Blocks that only one or two cells link.** Like a label with one or two cells, they can't outvote
  a wild link, which then moves every hole between them. A report gives no sign of that.
- **A wild cell in a very sparse table with three or more axes,** with hardly more cells than labels.
  It can outweigh the rest and move the holes, even if each of its labels has three cells.
- **Few cells to spare,** as in a staircase two or three cells wide. Effects that multiply get no
  advice if adding them fits most of those cells to within rounding, and a wild cell may be missed.
- **Only two cells to spare,** as in a 3 by 3 table with two holes. The spread averages those two, so
  a wild cell isn't promised to be exposed, even with a leftover of 5000.
- **Two wild cells in a 3 by 3 by 3 table.** They can mislead the fit, and gave the wrong outliers in
  16 of 1,000 trials.
- **Effects that multiply, with nearly all labels alike.** One odd cell is taken for a mistake, and
  brings no advice. So are two, if adding fits the rest to within two and a half units, and a few more,
  in whole numbers with no holes. Sound cells may then be blamed, and a wild one missed. Noise can
  hide the pattern too: if December doubles, branches are within 600 to 1,000 and cells vary by 5%,
  one table of 10 by 12 in twenty gets no advice.
- **Scatter that a table is too small to show.** With branches from 100 to 10,000 that vary by 5%,
  the logarithm came for over 99% of tables of 10 by 12, three quarters of 6 by 6 and under a third of
  4 by 4. It's also missed if sizes differ by less than about four times, or just one branch of many
  is small. With even scatter, up to 3% of tables of 6 by 6 or less get some advice by luck.
- **Many zeros.** They count against the logarithm, so a table with several closed branches may get no
  advice, without a word. Leave those branches out, or name the scale.
- **Products of both signs,** such as some branches' profits and others' losses. A scale takes one
  sign to a table, so they get no advice and no warning.
- **A label whose cells are mostly off the scale.** Those that are left set its effect, so in (0, 0,
  500, 0, 0) the zeros are odd and the 500 isn't. If none is left, none of its cells is judged.
- **False outliers.** Plain normal noise gives one in 5% to 20% of tables of up to a few hundred cells,
  since the spread is only an estimate. Small counts, and whole numbers that scatter by only a unit or
  two, get more: up to two to a table of 20 by 12. On the logarithm, about 1% of tables of rounded
  products have a count that's odd for its neighbors' rounding.
- **Figures that come out round on the scale,** as exact squares do on the square root. They're taken
  to be rounded there, so a cell can be a whole unit off on that scale and still be ordinary.
- **A very sparse table with some 500 labels or more on each of three axes.** It would be too slow to
  work out which of its effects could stand in for others. If many could, as when a fourth axis
  repeats the first, the spread comes out too wide, and outliers and advice may be missed.
- **Sums that were rounded, with three or more axes.** The noise stays at half a unit, but rounding
  can pile up to leave a sound cell two units off, which makes it odd. In trials, whole or in cents,
  that happened in up to 0.2% of tables with three axes, 2% with four and 11% with five. The
  last two are for three labels to each axis, which was the worst. With five axes, up to 0.1% of
  tables also got advice, which takes a leftover of two and a half units or more.
- **Rounded figures that you convert yourself.** Only `rescale` knows how they were rounded, so on
  your own logarithms the smallest cells can look odd for their rounding alone.
- **Floats that are mostly residues of about 1e-17,** as 0.1 + 0.2 - 0.3 is. Those are taken for the
  table's typical values, so now and then it gets an outlier or advice.
- **Floats with labels over 10^12 times the typical value.** Their last digits can make a neighbor
  look odd.

Noisy floats in a long staircase or a very sparse table now and then reach `:sweep_limit`. Other
floats rarely do, unless `tolerance` is 0.

### Speed
A table of a million cells takes about four seconds and 600 MB, with its advice and holes. The refit
is slowest on a long staircase, where its time grows with the square of the length, and `max_sweeps`
doesn't shorten it. With four months to a branch and a wild cell, 1,000 branches take half a second,
and 10,000 take a minute. It's also slow on a sparse table in which most cells add up exactly and
many don't: 60,000 floats, three to a row and a tenth of them off, take over 20 seconds. `holes` and
`estimator` can take minutes if three or more axes each have some 10,000 labels, with only a few
cells to a label. The advice on losses with holes takes one more polish than it does on gains, unless
they add up. A table that nearly fits another power also takes one, to check it against the logarithm.

A report takes about as long as its steps do by hand, with or without limits, and holes that you don't
list cost nothing. With three or more axes, `holes` and `forecaster` take as long as `estimator` does.
If any cell is off the scale, `report` spends that time instead, to see whether the cell is determined.

## What's proved and what's tested
### Proved
These hold for every table, of whole numbers or floats unless they say otherwise. proved.stet states
most of them in terms of the calls that you make.

- **The parts add up.** In a whole-number fit, the overall value, a cell's effects and its leftover
  add up exactly to the value that was added. This holds wherever the sweeps are stopped, so after
  every sweep.
- **Cells keep their labels.** `cells()` and `cell(labels)` give each cell with the labels and the
  value that it was added with. Its effects are the ones that `effect` and `effects` give for those
  labels. `effects` lists each of an axis's labels once, and each outlier is one of those cells.
- **`add` refuses just three things:** the wrong number of labels, a value that isn't finite, and a
  cell that's there already. The table is then as it was.
- **Polishing ends, and no cycle gets past it.** If the leftovers after some round are exactly those
  of an earlier one, the sweeps stop within three times that many rounds, unless `max_sweeps` comes
  first. If there's a refit, that's for the rounds after it. They stop as `:cycle` or `:settled`.
- **The reason for stopping is true.** After `:cycle(n)`, the leftovers equal those of n rounds
  before. After `:sweep_limit`, every allowed sweep was made. After `:settled` at a tolerance of 0,
  every median leftover in the last round was 0, once rounded toward zero for whole numbers.
- **`fit.holes()` lists every hole once,** and nothing else, unless it fails with `Overflow` on the way.
- **A hole is only filled if observed cells connect its labels,** in that list and by `estimate`. It's
  `:disconnected` just when they don't. With two axes, every connected hole is filled or overflows.
- **A fitted whole number is exactly the overall value plus its labels' effects.** It fails with
  `Overflow` only if that sum leaves the range of `Int` on the way.
- **Rescaling keeps the cells,** in order, each with its own labels and what `scale.apply` makes of
  its value. `rescale_lossy` leaves out just those that `apply` refuses, and `rescale` fails just
  when there's one.
- **A scale refuses every value of the wrong sign.** It takes every value of the right sign from 1e-25
  to 1e25 in size, though for the logarithms that's only tested.
- **In a report, a cell that has a range is among the outliers just when it's outside that range.**
  The report sees to that by moving an end wherever the two would disagree. So this doesn't prove that
  the right cells are odd, or that the ends are right.
- **A report lists every cell once, in order, as it was added,** and says rightly whether it's off the
  scale. In whole numbers, a cell's expected value, if it has one, and its difference add up exactly
  to it. `report.holes()` lists each of the table's own holes once, and never a cell.
- **A report only expects a value of a cell or a hole if cells on the scale connect its labels.** That
  doesn't go for typical values or the overall value, which are given even if the table falls into
  blocks that nothing connects.
- **A report keeps each hole's expected value and range between your floor and ceiling,** in the list
  and when you ask for one. The range isn't open on a side that has a limit.
- **Limits make no cell odd, and only one that's right at a limit becomes ordinary.** If a range took
  in its expected value, it still does once both are moved. Both are proved of the step that applies
  the limits, and only tested of a whole report.
- **With no floor and no ceiling, no figure is moved to a limit.** That's proved of the step that
  applies the limits, and only tested of a whole report.

No proof about a report says that a cell or a hole gets an expected value or a range at all, or that
it's the right one. That's only tested, and so is moving a figure to its limit and no further.

The proofs are about calls that return, so they don't rule out a panic or running out of memory.
Those about a fit or a report say nothing if `polish` or `report` fails.

### Only tested
- That only extreme values make `polish` fail with `Overflow`, or a float's estimate.
- That what's swept is the median of a label's leftovers, against a textbook version and the example
  in R's manual. That covers the sweeps on both sides of the refit.
- That the refit finds the true effects, on tables made from known ones with holes of many shapes.
  The proof only says that it keeps the parts adding up. Which tables get one is only tested too.
- That the exact finish clears the leftovers of the tables that it's for, and changes no others.
- That a `:settled` fit has the leftovers of its last sweep, unless it got an exact finish. The proof
  about `:settled` only says that the sweeps had come to rest, and that the parts add up.
- When the sweeps count as settled at a tolerance above 0, and that a cycle's reported length is its
  shortest. The cycles that we know of all come from a float's rounding, at a tolerance of 0.
- Which connected holes are `:undetermined` with three or more axes, and how many cells the spread
  sets aside, against exact elimination. The package eliminates modulo the prime 2^61 - 1, so a large
  layout that was built to defeat that prime could be misjudged.
- Which cells are outliers, the spread, the slope and the advice. That includes what a rescaled table
  remembers of its rounding, that losses are advised as their opposites would be, that a table which
  adds up gets no advice, and that one wild cell doesn't put exact products on the wrong scale.
- Arithmetic in floats: that their parts and fitted values add up to within rounding, each scale's
  formula, and the place that they were rounded to.
- A report's choice of scale, its expected and typical values, factors and ranges, and the order of
  its outliers, against the steps by hand. When it overflows is tested on examples.
- Which limits are refused, and that a report with limits is otherwise one without them, trimmed by
  hand. That covers its cells' figures, its typical and overall values, and which cells are still odd.
- The order of `effects`, `labels` and `holes`, and which `TableError` you get.

### Checked at run time
Indexes and the ranges of `tolerance` and `cutoff` are checked on each call, and a value outside its
range panics.
