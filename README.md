# oddities

A Stet package that splits a table of two or more dimensions by median polish:

    cell = overall + one effect for each of its labels + leftover

It uses medians, so a wild cell ends up in its own leftover and doesn't distort the rest. You get
the effects, fitted values for the holes, the outlying cells, and advice to change scale if the
effects multiply.

## Using it
Add it to your project with `stet add PATH/TO/THIS/FOLDER stats/oddities`.

```stet
import stats/oddities { Table }

fn main() {
  var sales = Table<Int>.new(["branch", "month"])  // Or Table<F64>.
  months: List<Text> = ["Jan", "Feb", "Mar", "Apr"]
  for at, sold in [10, 12, 17, 15] { sales.add(["North", months[at]], sold) }
  for at, sold in [20, 22, 270, 25] { sales.add(["South", months[at]], sold) }
  for at, sold in [30, 32, 37, 35] { sales.add(["East", months[at]], sold) }
  for at, sold in [40, 42, 47] { sales.add(["West", months[at]], sold) }  // April is a hole.

  fit = oddities.polish(sales)
  if fit.stop is :sweep_limit { Console.print("The fit was still changing.") }
  if fit.advice() is some(advice) { Console.print("Try the {advice.scale.name} first.") }
  Console.print("overall {fit.overall()}, West {fit.effect("branch", "West")}")
  for cell in fit.outliers() { Console.print("{cell.labels.join(" ")} is off by {cell.leftover}") }
  for hole in fit.holes() { Console.print("{hole.labels.join(" ")}: {hole.estimate}") }
}
```
```text
overall 28, West 15
South Mar is off by 243
West Apr: fitted(45)
```

demo/main.stet goes further, and follows the advice on a table whose effects multiply. Build it with
`stet build demo/main.stet -o tmp/demo`, and run `tmp/demo`.

| Call | What it gives |
|-|-|
| `Table<N>.new(axes)`, `add(labels, value)` | A table of `Int` or `F64`. A repeated cell, a NaN, an infinity or the wrong number of labels fails with `TableError`, as does asking about an unknown name. |
| `polish(table, Options { tolerance, max_sweeps })` | A `Fit`. It fails with `EmptyTable`, or with `Overflow` if a part doesn't fit in `N`. The options default to 0.001 and 1000. |
| `fit.stop`, `fit.sweeps` | Why it stopped, which is `:settled`, `:cycle(rounds)` or `:sweep_limit`, and after how many sweeps. A round sweeps each axis once. |
| `fit.overall()`, `effects(axis)`, `effect(axis, label)` | The common part, and what each label adds. |
| `fit.cells()`, `cell(labels)` | Observed cells, each with its labels, value, effects and leftover. |
| `fit.holes()` | An iterator over the holes. Each one's estimate is `:fitted(value)`, `:disconnected` or `:undetermined`. |
| `fit.estimator().estimate(labels)` | The estimate for one hole or cell. Keep the estimator to ask about many. |
| `fit.outliers(cutoff = 3.5)`, `spread()` | The cells more than `cutoff` spreads from their fitted values, largest first. The spread is a robust standard deviation. |
| `fit.advice()`, `diagnostic_slope()` | A `Scale` on which the table clearly fits better, if any, with the typical error before and after. The slope is Tukey's: about 0 if effects add, and 1 if they multiply. |
| `rescale(table, scale)`, `scale.undo(x)` | The table on that scale, and the way back. It fails with `OffScale` on a cell such as 0 under a logarithm, which `rescale_lossy` leaves out. |

## Reading the answers
- **Look at the advice first.** If effects multiply, the additive fit's outliers and holes are poor.
- **A hole may stay empty.** It's `:disconnected` if no chain of observed cells links its labels.
  With three or more axes it can also be `:undetermined`: linked, but any value would fit as well.
  Effects in disconnected blocks can't be compared with each other.
- **A median needs three cells to outvote one.** If a label has two, and one is wild, both stand out
  or neither does. If it has one, that cell always fits.
- **Median polish doesn't always find the best fit.** It stops once every label's median leftover is
  about zero. In a sparse table, such as a Latin square or two blocks with few links, that can leave
  sound cells looking odd. The answer can also depend on the order of the axes.
- **Whole numbers stay whole.** A median that ends in a half is rounded toward zero, so a fitted
  value can be a unit or more from what floats would give.

A table of a million cells takes about two seconds and 600 MB, with its advice and holes. `holes` and
`estimator` can take minutes if three or more axes each have some 10,000 labels, with only a few
cells to a label.

## What's proved and what's tested
Proved, for every table:
- In a whole-number fit, each cell that `cells()` returns has the value that was added, and the
  overall value, its effects and its leftover add up to that exactly. This holds wherever the sweeps
  are stopped, so after every sweep (proved.stet).
- The sweeps always end.
- A fitted value is given only if observed cells connect its labels to each other.
- A cell that's refused leaves the table as it was.

Only tested:
- That names lead to the right labels and cells, both ways, and that only extreme values cause `Overflow`.
- That what's swept is the median, against a textbook version and the example in R's manual.
- That a cycle is noticed, against a full history of the rounds. The cycles that we know of all come
  from a float's rounding, and whole numbers go through the same check.
- That every other hole is filled if the cells determine it, against a plain search and exact
  elimination. The package eliminates modulo the prime 2^61 - 1, so a large layout that was built to
  defeat that prime could be misjudged.
- The outliers, the advice, and everything about floats.

Indexes and the ranges of `tolerance` and `cutoff` are checked at run time, and a value outside its
range panics.
