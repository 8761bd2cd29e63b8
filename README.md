# oddities

This Stet package finds the odd cells in a table, and says what to expect in its holes. In a table of
sales by branch and month, one mistyped figure can distort every average around it. So the package
uses *median polish*, which sweeps medians out of each axis in turn, and splits every cell like this:

    cell = overall value + one effect for each of its labels + leftover

A wild cell ends up in its own leftover, and doesn't distort the rest. A table may have two axes or
more, and may hold whole numbers or floats. If its effects multiply instead of adding, the package
fits it on another *scale*, such as the logarithm, and still answers in your own units.

## Getting a report
Add the package to your project with `stet add PATH/TO/THIS/FOLDER stats/oddities`. Then fill a table,
and ask for a report on it. A cell that you don't add is a *hole*.

```stet
import stats/oddities { Table }

fn main() {
  var sales = Table<Int>.new(["branch", "month"])  // Or Table<F64>.
  months: List<Text> = ["Jan", "Feb", "Mar", "Apr", "May"]
  for at, sold in [402, 447, 606, 795, 1010] { sales.add(["North", months[at]], sold) }
  for at, sold in [99, 111, 1520, 198, 251] { sales.add(["South", months[at]], sold) }
  for at, sold in [203, 218, 297, 0, 497] { sales.add(["East", months[at]], sold) }
  for at, sold in [805, 884, 1195, 1610] { sales.add(["West", months[at]], sold) }  // May is a hole.

  report = oddities.report(sales)
  if report.scale is some(scale) { Console.print("fitted on the {scale.name}") }
  if report.stop is :sweep_limit { Console.print("The fit was still changing.") }
  for cell in report.outliers() {
    Console.print("{cell.labels.join(" ")} is odd at {cell.value}, expected {cell.expected}")
  }

  for hole in report.holes() {
    Console.print("{hole.labels.join(" ")} is missing, expected {hole.expected}")
    if hole.range is some(range) and (range.low, range.high) is (some(low), some(high)) {
      Console.print("  {low} to {high} would be ordinary")
    }
  }
}
```
```text
fitted on the logarithm
East Apr is odd at 0, expected value(391)
South Mar is odd at 1520, expected value(150)
West May is missing, expected value(2011)
  1947 to 2078 would be ordinary
```

Where the other cells allow it, the report gives each cell and hole an expected value, and a *range*
of values that wouldn't be odd there. The 0 has no logarithm, so it's *off the scale*: the fit is
made without it, but it's still judged. For a fuller report, run `stet run demo/main.stet` here.

**A range isn't a confidence interval.** It doesn't allow for error in the fit. A hole that few cells
bear on gets as narrow a range as any other, and its true value may well lie outside.

**If your figures have limits,** give a floor, a ceiling or both, as in
`oddities.report(pass_rates, floor: 0, ceiling: 100)`. No hole is then expected beyond them.

**If you know how your figures behave, name the scale,** since the package only goes by the figures.
That also keeps this month's report on the same scale as last month's.
- If they multiply, pass `scaling: :named(:logarithm)`. Do so above all if the table is small, if
  nearly all its labels are alike, or if many cells are 0.
- If they're small counts, such as faults in a month, pass `scaling: :named(:square_root)`.
- If they add, pass `scaling: :unscaled`.

## What's proved and what's only tested
The bookkeeping is proved: cells aren't lost or mislabeled, whole numbers add up exactly, the sweeps
stop, and a hole is only filled from cells that connect it. The statistics are only tested: which
scale is chosen, which cells are odd, and whether an expected value or a range is a good one.

### Proved
These hold for every table, and proved.stet states most of them in terms of the calls that you make.
They're about calls that return, so they don't rule out a panic or running out of memory. Those about
a fit or a report say nothing if `polish` or `report` fails.

- **`add` refuses just three things:** the wrong number of labels, a value that isn't finite, and a
  cell that's there already. The table is then as it was.
- **A report lists every cell once, in order, as it was added,** and says rightly whether it's off
  the scale. In whole numbers, a cell's expected value, if it has one, and its difference add up to
  it.
- **A report and a fit each list every hole once,** and nothing else. A fit's list may fail with
  `Overflow` on the way.
- **A report only expects a value of a cell or a hole if cells on the scale connect its labels.**
- **A cell that has a range is among a report's outliers just when it's outside that range.** The
  report sees to that by moving an end wherever the two would disagree, so this doesn't prove that
  the right cells are odd.
- **A hole's expected value and range stay between your floor and ceiling.** The range isn't open on
  a side that has a limit.
- **Limits make no cell odd, and only one that's right at a limit becomes ordinary.** A range that
  took in its expected value still does, and with no limits, nothing is moved. All of this is proved
  of the step that applies the limits, and only tested of a whole report.
- **The parts add up.** In a whole-number fit, the overall value, a cell's effects and its leftover
  add up exactly to the value that was added, after every sweep.
- **A fit's cells keep their labels and values.** A cell's effects are the ones that `effect` and
  `effects` give for its labels. `effects` lists each label once, and each outlier is one of the
  cells.
- **A fit only fills a hole if observed cells connect its labels,** and calls it `:disconnected`
  just when they don't. With two axes, every connected hole is filled or overflows. A fitted whole
  number is exactly the overall value plus its labels' effects, and only overflows if that sum does
  on the way.
- **Polishing ends, and no cycle gets past it.** If the leftovers after some round of sweeps repeat
  those of an earlier one, the sweeps stop as `:cycle` or `:settled` within three times that many
  rounds, unless `max_sweeps` comes first. If there's a refit, that's for the rounds after it.
- **The reason for stopping is true.** After `:cycle(n)`, the leftovers equal those of n rounds
  before. After `:sweep_limit`, every allowed sweep was made. After `:settled` at a tolerance of 0,
  every median leftover in the last round was 0, once rounded toward zero for whole numbers.
- **Rescaling keeps the cells,** in order, each with its labels and what `scale.apply` makes of its
  value. `rescale_lossy` leaves out just those that `apply` refuses, and `rescale` fails just when
  there's one.
- **A scale refuses every value of the wrong sign.** It takes every value of the right sign from
  1e-25 to 1e25 in size, though for the logarithms that's only tested.

### Only tested
- The advice, the outliers, the spread, the slope and all that's forgiven as rounding are only
  tested.
- A report is compared with the same steps taken by hand. No proof says that a cell or a hole gets
  an expected value or a range at all, or the right one. That goes for typical values and factors
  too.
- A report with limits is compared with one that's trimmed by hand. No proof says that a figure is
  moved to its limit and no further, or which limits are refused.
- The sweeps are compared with a textbook's and with R's example, to check that they take medians.
- The refit and the exact finish are tested on tables that are made from known effects. The proofs
  only say that they keep the parts adding up, and not which tables get them.
- Tests check when the sweeps settle at a tolerance above 0, that a settled fit with no exact finish
  has the leftovers of its last sweep, and that a cycle's reported length is its shortest.
- Which holes are `:undetermined`, and how many cells the spread sets aside, are compared with exact
  elimination. The package works modulo 2^61 - 1, so a layout built to defeat that could mislead it.
- Arithmetic in floats is only tested, including each scale's formula and that the parts add up.
- So are the order of each list but the cells, which `TableError` you get, and that only extreme
  values overflow.

Indexes and the ranges of `tolerance` and `cutoff` are checked on each call, and a bad one panics.

## Reports in detail
| Call | What it gives |
|-|-|
| `Table<N>.new(axes)`, `add(labels, value)` | A table of `Int` or `F64`. A cell that's refused fails with `TableError`, as does asking about an unknown name. |
| `report(table, options, cutoff = 3.5, scaling = :advised, floor = none, ceiling = none)` | A `Report`. By default it follows the advice once, if there's any. The options are those of `polish`. It fails with `EmptyTable` if no cell is on the scale, with `LimitError` if the floor is above the ceiling or either isn't finite, or with `Overflow`. |
| `report.scale`, `report.stop` | The scale that it used, or none, and why the sweeps on that scale stopped. |
| `report.cells()`, `cell(labels)` | Your cells, each with its `labels`, `value`, `is_off_scale`, `expected`, `difference` and `range`. The difference is the value minus the expected value. |
| `report.outliers()` | The odd cells. Those off the scale come first, with the largest difference first, and ties in the order added. The rest follow in the order of `fit.outliers` on that scale. |
| `report.holes()` | An iterator over the holes, each with its `labels`, `expected` and `range`. |
| `report.forecaster().forecast(labels)` | The same for one hole or cell. Keep the forecaster to ask about many. |
| `report.overall()`, `labels(axis)` | The overall value, and each label in your table's order, with its `typical` value. On either logarithm a label also has a `factor`, which is its typical value over the overall one, before rounding and limits. |

- **Whole figures are rounded to the nearest,** with halves away from zero.
- **`expected` is `:value(x)`, or says why there's none.** It's `:disconnected` if no chain of cells
  on the scale links its labels. With three or more axes it can be `:undetermined`, which means that
  they're linked, but any value would fit as well. It's `:no_way_back` if no value in your units
  matches the fitted one, as when a square root is fitted below zero. A label with no cell on the
  scale has no typical value and no factor. Nor has one with no way back, and the overall value can
  be none for that reason too.
- **Whatever has an expected value has a range, unless there's no spread.** It runs from `low` to
  `high` and includes both, and `range.has(value)` tests a value. An end is none if there's no
  limit, or it's too large to hold. Whole ends are rounded inward, which can leave `low` above
  `high`.
- **A value on the scale is ordinary if `fit.outliers` wouldn't call it odd.** One that's off the
  scale has to be within `cutoff` times half your table's unit of the fitted value. So by default, a
  count of 0 is ordinary where 1 was expected.
- **Any other figure that's too large is an `Overflow`.** A cell's makes `report` fail. A label's
  only fails `labels` for its axis, and the overall value's only `overall`. A hole's fails
  `forecast`, and `holes` lists it as `:overflow` and goes on.

### Floors and ceilings
- **They're in the units and the type of number of the table that you pass,** and may be equal.
- **A figure that's beyond a limit is moved to it,** even if your table adds up. That goes for
  expected values, typical values, the overall value and the ends of ranges, including open ones. A
  cell's difference is taken from its expected value as moved.
- **The scale, the fit, the factors and your own values don't change.** A figure that was missing
  still is, for the same reason, and an overflow is still one.
- **An odd cell becomes ordinary if its moved range takes it in.** So a rate of 100 under a ceiling
  of 100 isn't odd, however far above that it was fitted. Every other cell keeps its verdict, so an
  impossible 110 is still ordinary if it adds up, and its range reaches out to it.

## Fits in detail
A report is made of these calls, which you can make yourself to see the effects and the leftovers.
They take no floor or ceiling. Look at the advice first, since a fit by adding has poor outliers and
holes if the effects multiply.

| Call | What it gives |
|-|-|
| `polish(table, Options { tolerance, max_sweeps })` | A `Fit`. It fails with `EmptyTable`, or with `Overflow` if a part doesn't fit in `N`. The options default to 0.001 and 1000. |
| `fit.stop`, `fit.sweeps` | Why it stopped, which is `:settled`, `:cycle(rounds)` or `:sweep_limit`, and after how many sweeps. A round sweeps each axis once. |
| `fit.overall()`, `effects(axis)`, `effect(axis, label)` | The common part, and what each label adds. |
| `fit.cells()`, `cell(labels)` | Observed cells, each with its labels, value, effects and leftover. |
| `fit.holes()` | An iterator over the holes. Each one's estimate is `:fitted(value)`, `:disconnected` or `:undetermined`. |
| `fit.estimator().estimate(labels)` | The estimate for one hole or cell. Keep the estimator to ask about many. |
| `fit.outliers(cutoff = 3.5)`, `spread()` | The cells more than `cutoff` spreads from their fitted values, largest first. The spread is a robust standard deviation. |
| `fit.advice()` | A `Scale`, if one is advised, with the typical error in your units before and after. |
| `fit.diagnostic_slope()` | Tukey's slope, which is about 0 if effects add and 1 if they multiply. With holes and large effects, it's only a rough guide. |
| `rescale(table, scale)`, `scale.undo(x)` | The table on that scale, and the way back. It fails with `OffScale` on a cell that's off the scale, which `rescale_lossy` leaves out. |

- **A table that adds up is fitted exactly, wherever its holes lie,** apart from rounding, and gets
  no outliers and no advice. One that nearly adds up gets nearly the same answers.
- **A table with holes is *refitted* after its first round,** since sweeps alone can stall on it.
  All its effects are moved at once, in a way that also resists wild cells, and the sweeps then go
  on. A table with no holes is only refitted if it's 3 by 3 by 3, and one wild cell has stalled the
  sweeps.
- **Whole numbers stay whole.** A median that ends in a half is rounded toward zero, so a fitted
  value can be a unit or more from what floats would give. With holes and three or more axes, even a
  table that adds up may be off by a unit or two, or a little more with many axes.
- **Whole numbers with no holes get an *exact finish* once the sweeps have settled,** if they add
  up, or do but for one wild cell whose labels each have three cells or more. Every sound cell's
  leftover is then 0. Neither this nor the refit counts as a sweep, and any other table is only
  swept.

### Rounding
- **Floats are taken to be rounded** to the fewest decimal places, from 0 to 6, that write every
  cell. Your table's *unit* is one in that place, or 1 for whole numbers. One cell with more
  decimals than the rest sets the unit for them all. If six places aren't enough, only a float's
  last digits are forgiven.
- **Rounding isn't odd.** The spread counts as at least half a unit. So by default a price in cents
  has to be more than 0.0175 off to be odd, and a whole number more than 1.75. Rounding to tens or
  thousands isn't forgiven, so divide such figures first. The fit itself isn't rounded.
- **`rescale` remembers the unit.** On the new scale, an outlier also has to be more than `cutoff`
  times half of it from its fitted value, in the original units. A cell is judged on the new scale
  alone if the original had no unit, or if its fitted value has no way back.

## How a scale is chosen
The slope proposes scales, and the table is polished on each. Beside each rule is its name in
src/advice/. The first four can bring advice, and the next four can hold it back.

- **A scale is advised if it cuts the typical error** by over a fifth, and by much more in a small
  table (`on_typical_error`).
- **Failing that, it may cut the error of the worst cells** (`on_worst_cells`). If most labels are
  alike, as when sales only double in December, just a few cells show that the effects multiply. So
  with three outliers or more, the same test is made on that many cells, and the advice gives their
  errors.
- **Scatter that grows in proportion to the figures brings the logarithm** (`has_growing_scatter`).
  The third of the cells with the largest figures is compared with the smallest third, by their
  average leftovers, without the worst tenth or any plain mistakes. With n cells in a third, the
  large ones have to scatter 1.5 + 50/n times as much. On the logarithm, the two have to differ by
  no more than the square root of that ratio. If the logarithm clears most of the outliers, that
  many cells are compared too, so one large branch is enough.
- **So do outliers that the logarithm explains** (`explains_outliers`). If adding calls three cells
  odd or more, the logarithm has to leave at most a third as many, and halve their typical error.
  Two will do if a third cell is two and a half units off. Cells that are odd either way aren't
  counted.
- **A scale mustn't raise the typical error by more than half,** plus half a unit
  (`spares_the_rest`). Up to that, the two rules for the logarithm needn't show a gain from
  `error_before` to `error_after`.
- **Those two rules give way** if the logarithm makes three cells odd that adding fits twice as
  closely (`spoils_cells`). They also do to another scale that's good enough to be advised, if that
  cuts the logarithm's errors by 30% as fractions of the figures, or halves those of its outliers
  (`gives_way_to`).
- **Rounding brings no advice** (`may_only_suit_rounding`). If every leftover is under two and a
  half units, a scale has to fit every cell exactly, so rounded products that adding fits this
  closely get no advice either. If every leftover but one is that small, a scale has to fit that one
  as closely too. Floats that have no unit have no such limits.
- **Nor do a few mistakes among whole numbers with no holes that otherwise add up,** however far off
  they are (`nearly_adds_up`, in src/exact.stet). They have to be fewer than half as many as any
  label has.
- **One mistake doesn't put exact products on the wrong scale** (`standing_on_exact_products`). If
  the logarithm fits every cell but one exactly, any other scale has to fit them all exactly. The
  logarithm needn't fit that one cell, and with three cells to spare, it's let off `spares_the_rest`
  too.
- **Losses get scales of their own** (losses.stet). A table with more cells below zero than above is
  advised as it would be with every sign flipped. Its scale is one such as
  `:logarithm_for_negatives`, for which `scale.is_for_negatives` is true. Larger values stay larger
  on it, `undo` gives negative values, and a positive cell has no place there.

## Where it falls short
### Sound cells that are called odd
- **Plain normal noise** gives a false outlier in 5% to 20% of tables of up to a few hundred cells,
  since the spread is only an estimate. Whole numbers that scatter by only a unit or two get up to
  two to a table of 20 by 12.
- **Small counts get far more, unless you name the square root.** Poisson counts in tables of 20 by
  12 had 8 to a table with branches averaging 1 to 10, and 11 with branches of 1 to 150. With the
  square root named, both had under one.
- **Sums that vary by a percentage get no advice, and many sound cells are then odd.** With branches
  of 100 to 10,000, there were 17 to a table of 20 by 12. Naming the logarithm doesn't cure that.
- **Rounding can pile up with three or more axes,** and leave a cell of a rounded sum two units off.
  That happened in up to 0.2% of tables with three axes, 2% with four and 11% with five, at worst
  with three labels to each. With five axes, up to 0.1% also got advice.
- **A count can be odd for its neighbors' rounding,** in about 1% of tables of rounded products on
  the logarithm. If you take logarithms yourself, without `rescale`, it can be odd for its own.
- **A float's last digits can mislead.** A label over 10^12 times the typical value can make a
  neighbor look odd. If most cells are residues such as 0.1 + 0.2 - 0.3, those are taken for typical
  values, and now and then bring an outlier or advice.

### Advice that's missed or mistaken
- **If nearly all labels are alike, too few cells may show that the effects multiply,** and they're
  taken for mistakes. Sound cells may then be blamed, and a wild one missed. Noise can hide the
  pattern too: if December doubles, branches are within 600 to 1,000 and cells vary by 5%, one table
  of 10 by 12 in twenty gets no advice.
- **A small table may not show that its scatter grows.** With branches from 100 to 10,000 that vary
  by 5%, the logarithm came for over 99% of tables of 10 by 12, three quarters of 6 by 6 and under a
  third of 4 by 4. It's also missed if sizes differ by less than about four times, or just one
  branch of many is small.
- **A small table may get advice by luck.** With even scatter and no mistakes, up to 3% of tables of
  6 by 6 or less do. Several mistakes bring it far more often: sums of 4 by 4 with three got it one
  time in five.
- **Many zeros count against the logarithm,** so a table with several closed branches may get no
  advice, without a word. Leave those branches out, or name the scale.
- **Products of both signs get no advice and no warning,** as with some branches' profits and
  others' losses. A scale takes one sign to a table.

### Wild cells that are missed
- **A median needs three cells to outvote one.** If a label has two, and one is wild, both stand out
  or neither does. If it has one, that cell always fits. Likewise, if only one or two cells link two
  blocks, a wild link moves every hole between them, and a report gives no sign of that.
- **A label that's mostly off the scale goes by the cells that are left.** So in (0, 0, 500, 0, 0)
  the zeros are odd and the 500 isn't. If none is left, none of its cells is judged.
- **A table may have too few cells to spare,** as a staircase two or three cells wide does. A wild
  cell may be missed, and products get no advice if adding fits most spare cells to within rounding.
  With only two to spare, as in a 3 by 3 table with two holes, even a leftover of 5000 may not be
  exposed.
- **In a very sparse table with three or more axes, a wild cell can outweigh the rest** and move the
  holes, even if each of its labels has three cells. With some 500 labels or more on each of three
  axes, it's too slow to work out which effects could stand in for others. If many could, as when a
  fourth axis repeats the first, the spread comes out too wide, and outliers and advice may be
  missed.
- **Two wild cells can mislead a 3 by 3 by 3 table.** They gave the wrong outliers in 16 of 1,000
  trials.
- **Figures that come out round on the scale are taken to be rounded there,** as exact squares are
  on the square root. A cell can then be a whole unit off on that scale and still be ordinary.

### Figures that mean less than they seem to
- **Blocks that nothing connects can't be compared.** A report's typical values and overall value
  still mix them, and it doesn't say that they mean nothing.
- **A hole that's reached by a long chain of cells collects the errors of them all.**
- **Median polish doesn't always find the best fit.** It stops once every label's median leftover is
  about zero, so the answer for noisy figures can depend on the order of the axes.
- **Floats may not settle.** Noisy ones in a long staircase or a very sparse table now and then
  reach `:sweep_limit`. Others rarely do unless `tolerance` is 0, and only then have we seen a
  cycle.

## Speed
A table of a million cells takes about four seconds and 600 MB, with its advice and holes. A report
takes about as long as its steps do by hand, and holes that you don't list cost nothing. The advice
takes one more polish on losses with holes that don't add up, and on a table that nearly fits a power.

The refit's time on a staircase grows with the square of its length, and `max_sweeps` doesn't shorten
it. With four months to a branch and a wild cell, 1,000 branches take half a second, and 10,000 take a
minute. It's also slow on a sparse table in which most cells add up exactly and many don't: 60,000
floats, three to a row and a tenth of them off, take over 20 seconds.

`holes`, `estimator` and `forecaster` can take minutes if three or more axes each have some 10,000
labels, with only a few cells to a label. If any cell is off the scale, `report` spends that time
instead, to see whether the cell is determined.

## Working on the package
NOTES.md has the rules that must always hold, and the finest details. There are three kinds of tests.

- **tests/ checks the public calls,** and `stet test` runs it. Its folders fit/, rounding/, advice/
  and report/ have a file for each rule, and shortfalls.tests shows some of the limits above.
  tests/helpers/ holds no tests, only what they share.
- **The .tests files in src/** check what no public call can reach, or use it in a model.
- **test/ holds scripts,** which Stet only looks for under that name. They're programs that run the
  largest tables and check speed, and only `stet test --scripts` runs them.
