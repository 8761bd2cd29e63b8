// The two reasons to advise the logarithm even though it may not cut the typical error: scatter
// that grows with the figures, and outliers that it explains.
//
// Outliers are measured against one spread. If large figures scatter more than small ones, their
// sound cells look odd and the small ones' mistakes don't, however well the effects add up. And if
// only a few cells show that the effects multiply, the scatter can hide what's gained on them.

import ../advice { Advice }
import ../outliers { default_cutoff, least_odd_cells }
import ../value { median, trimmed_mean }
import ./baseline { Baseline }
import ./screen { Screen }
import ./trial { Trial, fraction_to_displace }

// Returns none unless the comparison favors the logarithm.
pub fn case_for(logs: Trial, sums: Baseline, screen: Screen) -> Comparison? {
  if screen.standing(logs) is not :for_any_reason { return none }
  both = Comparison.new(sums, logs)
  if both.spoils_cells() { return none }
  if both.explains_outliers() or both.has_growing_scatter() { both } else { none }
}

// A table's fit by adding, beside its fit on the logarithm. A cell that's off the scale, or odd
// either way, is taken for a mistake and left out.
pub type Comparison {
  sums: read Baseline,
  logs: read Trial,
  cells: List<Size>,
  odd_in_sums: List<Size>,
  odd_in_logs: List<Size>,
}

fn Comparison.new(sums: Baseline, logs: Trial) -> Comparison {
  least_odd_error = default_cutoff * sums.rounding.margin()
  in_sums = Set.of(sums.far_cells)
  in_logs = Set.of(logs.far_cells.filter(cell => logs.errors[cell] > least_odd_error))
  cells = List
    .filled_by(logs.errors.size, cell => Size(cell))
    .filter(cell => logs.errors[cell].is_finite() and not (in_logs.has(cell) and in_sums.has(cell)))
  Comparison {
    sums,
    logs,
    odd_in_sums: cells.filter(cell => in_sums.has(cell)),
    odd_in_logs: cells.filter(cell => in_logs.has(cell)),
    cells,
  }
}

pub fn Comparison.advice(self) -> Advice {
  Advice {
    scale: @logs.scale,
    error_before: @sums.typical_error,
    error_after: @sums.typical_error_in(@logs),
  }
}

// Whether this scale is kept out of the contests, in favor of the logarithm.
pub fn Comparison.holds_off(self, trial: Trial) -> Bool {
  not trial.scale.is_logarithm() and not @gives_way_to(trial)
}

// Whether another scale fits clearly better than the logarithm, as a whole or at its outliers.
fn Comparison.gives_way_to(self, other: Trial) -> Bool {
  far = @logs.far_cells
  @mean_fraction(@cells, other.errors) < fraction_to_displace * @mean_fraction(@cells, @logs.errors)
    or far.size >= least_odd_cells and is_halved(far, @logs.errors, other.errors)
}

// Whether adding explains the logarithm's outliers, as when just one month adds an amount.
fn Comparison.spoils_cells(self) -> Bool {
  @odd_in_logs.size >= least_odd_cells and is_halved(@odd_in_logs, @logs.errors, @sums.errors)
}

fn is_halved(cells: [Size], before: [F64], after: [F64]) -> Bool {
  median_at(cells, after) < median_at(cells, before) / 2.0
}

fn median_at(cells: [Size], numbers: [F64]) -> F64 {
  median(cells.map(cell => numbers[cell])) else panic("there are cells")
}

fn Comparison.clears_outliers(self) -> Bool { 3 * @odd_in_logs.size <= @odd_in_sums.size }

// Whether the logarithm fits the cells that adding calls odd, as when sales double in one month. A
// single odd cell is taken for a mistake, and two need the next worst to bear them out.
fn Comparison.explains_outliers(self) -> Bool {
  if @odd_in_sums.size < 2 or not @clears_outliers() { return false }
  var worst = @odd_in_sums
  if worst.size < least_odd_cells {
    next = @cells.filter(cell => not worst.has(cell)).max_by(cell => @sums.errors[cell])
      else return false
    if @sums.rounding.could_leave_with_noise(@sums.errors[next]) { return false }
    worst.push(next)
  }

  is_halved(worst, @sums.errors, @logs.errors)
}

fn Comparison.has_growing_scatter(self) -> Bool {
  by_size = @cells.sorted_by(cell => @logs.fitted_sizes[cell])
  (third, odd) = (by_size.size / 3, @odd_in_sums.size)
  if third > 0 and @grows_across(by_size, third) { return true }

  // One large branch among many is lost in a third of the table, but shows in the outliers.
  least_odd_cells <= odd < third and @clears_outliers() and @grows_across(by_size, odd)
}

// Whether the last `count` of these cells plainly scatter more than the first, and the logarithm
// takes away at least half of that, as a power. Scatter that grows as a square root would fail.
fn Comparison.grows_across(self, by_size: [Size], count: Size) -> Bool {
  (small, large) = (by_size.first_items(count), by_size.last_items(count))
  growth = @scatter(large) / @scatter(small)
  growth_in_logs = @relative_scatter(large) / @relative_scatter(small)
  growth >= growth_beyond_luck(count) and max(growth_in_logs, 1.0 / growth_in_logs) <= growth.sqrt()
}

// The constants come from simulating tables with even scatter, from 3 by 3 to 20 by 12.
fn growth_beyond_luck(count: Size) -> F64 { 1.5 + 50.0 / F64(count) }

fn Comparison.scatter(self, cells: [Size]) -> F64 {
  max(trimmed_mean(cells.map(cell => @sums.errors[cell])), @sums.rounding.margin())
}

// The same on the logarithm, as a fraction of the figures.
fn Comparison.relative_scatter(self, cells: [Size]) -> F64 {
  max(
    @mean_fraction(cells, @logs.errors),
    @sums.rounding.margin() / median_at(cells, @logs.fitted_sizes),
  )
}

fn Comparison.mean_fraction(self, cells: [Size], errors: [F64]) -> F64 {
  trimmed_mean(cells.map(cell => errors[cell] / @logs.fitted_sizes[cell]))
}
