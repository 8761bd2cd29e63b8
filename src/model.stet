// A table's fit on whichever scale was chosen, read in the table's own units.

import ./decimals { last_digits }
import ./fit { EmptyTable, Fit }
import ./options { Options }
import ./scale { Scale, rescale_lossy }
import ./slack { Slack }
import ./sweeps { Stop }
import ./table { Table }
import ./value { Overflow, Value }

// In a large figure, the last digits reach far enough to change how any fraction is rounded.
const most_below_half = 1e-6

// The scale that a report is to use.
pub type Scaling =
  | advised  // The one that `Fit.advice` gives, if any.
  | named(Scale)
  | unscaled

// The fitted value for a cell or a hole, in the table's own units, or the reason that there's none.
pub type Expected<N: Value> =
  | value(N)
  | disconnected  // No chain of cells on the scale connects its labels.
  | undetermined  // They're connected, but any value would suit those cells equally well.
  | no_way_back   // No value in the table's units corresponds to the fitted one.
  | overflow      // It's too large to hold. Only a list of holes says so, and other calls fail.

// A label with no cell on the scale, or no way back, has no typical value and no factor.
pub data ReportLabel<N: Value> {
  label: Text,
  typical: N? = none,   // The overall value plus the label's effect, in the table's own units.
  factor: F64? = none,  // On a logarithm, the typical value over the overall one, before rounding.
}

pub type Model<N: Value> =
  | unscaled(Fit<N>)
  | scaled(Table<N>, Scale, Fit<F64>)  // The fit is of just the cells that are on the scale.

pub fn Model.new(take table: Table<N>, options: Options, scaling: Scaling) -> Model<N>
    fails EmptyTable | Overflow {
  match scaling {
    :unscaled => :unscaled(fit.polish(table, options))
    :named(scale) => on_scale(table, options, scale)
    :advised => {
      sums = fit.polish(table, options)
      advice = sums.advice() else return :unscaled(sums)
      on_scale(sums.table, options, advice.scale)
    }
  }
}

fn on_scale<N: Value>(take table: Table<N>, options: Options, scale: Scale) -> Model<N>
    fails EmptyTable | Overflow {
  scaled = fit.polish(rescale_lossy(table, scale), options)
  :scaled(table, scale, scaled)
}

pub fn Model.table(self) -> read Table<N> {
  match self {
    :unscaled(sums) => sums.table
    :scaled(table, _, _) => table
  }
}

pub fn Model.scale(self) -> Scale? {
  match self {
    :unscaled(_) => none
    :scaled(_, scale, _) => scale
  }
}

pub fn Model.stop(self) -> Stop {
  match self {
    :unscaled(sums) => sums.stop
    :scaled(_, _, scaled) => scaled.stop
  }
}

pub fn Model.is_off_scale(self, cell: Size) -> Bool {
  self is :scaled(table, scale, _) and scale.apply(table.values[cell].to_float()) is none
}

pub fn Model.has_cells_off_scale(self) -> Bool {
  self is :scaled(table, _, scaled) and scaled.table.values.size < table.values.size
}

pub fn Model.overall(self) -> N? fails Overflow {
  match self {
    :unscaled(sums) => sums.overall()
    :scaled(_, scale, scaled) => brought_back<N>(scaled.overall(), scale, scaled.noise)
  }
}

// What's typical of the table's label with this number.
pub fn Model.describe(self, label: Size) -> ReportLabel<N> fails Overflow {
  name = @table().label_names[label]
  match self {
    :unscaled(sums) => ReportLabel { label: name, typical: sums.parts.fitted([label]) }
    :scaled(table, scale, scaled) => {
      in_fit = scaled.table.label_named(table.layout.axis_of[label], name) catch _ {
        return ReportLabel { label: name }  // All of its cells are off the scale.
      }

      ReportLabel {
        label: name,
        typical: brought_back<N>(scaled.parts.fitted([in_fit]), scale, scaled.noise),
        factor: factor_for(scaled.parts.effects[in_fit], scale),
      }
    }
  }
}

// It comes from the effect alone, since the two values may be too small for a float to divide.
fn factor_for(effect: F64, scale: Scale) -> F64? fails Overflow {
  if scale.power != Scale.logarithm.power { return none }
  (scale.undo(effect) else fail Overflow {}).abs()
}

// What `expect_gap` needs to know. That can take much longer to work out than the polish did.
pub fn Model.slack(self) -> Frozen<Slack>? {
  layout = match self {
    :unscaled(sums) => sums.table.layout
    :scaled(_, _, scaled) => scaled.table.layout
  }

  if layout.axis_count > 2 and layout.has_holes() { Frozen.of(Slack.new(layout)) } else { none }
}

// What's expected of the fit's cell with this number, which doesn't count those off the scale.
pub fn Model.expect_fitted(self, cell: Size) -> Expected<N> fails Overflow {
  match self {
    :unscaled(sums) => :value(fitted_value(sums, cell))
    :scaled(_, scale, scaled) => expect_scaled(fitted_value(scaled, cell), scale, scaled)
  }
}

// A wild float's leftover swallows the digits of its fitted value, so that has to be added up
// afresh. Whole numbers are exact either way, but their sum could overflow partway.
fn fitted_value<N: Value>(polished: Fit<N>, cell: Size) -> N fails Overflow {
  if N.is_whole() {
    return polished.table.values[cell].minus(polished.parts.leftovers[cell])
  }

  polished.parts.fitted(polished.table.layout.cells[cell])
}

// What's expected where the fit has no cell: at a hole, or at a cell that's off the scale.
pub fn Model.expect_gap(self, labels: [Text], slack: Frozen<Slack>?) -> Expected<N> fails Overflow {
  match self {
    :unscaled(sums) => if_determined(sums, labels, slack, place => :value(sums.parts.fitted(place)))
    :scaled(_, scale, scaled) => if_determined(
      scaled,
      labels,
      slack,
      place => expect_scaled(scaled.parts.fitted(place), scale, scaled),
    )
  }
}

fn if_determined<M: Value, N: Value>(
  polished: Fit<M>,
  labels: [Text],
  slack: Frozen<Slack>?,
  expect_at: fn([Size]) -> Expected<N> fails Overflow,
) -> Expected<N> fails Overflow {
  // The fit doesn't have a label whose cells are all off the scale.
  place = polished.table.place_named(labels) catch _ { return :disconnected }
  if not polished.groups.connect(place) { return :disconnected }
  if slack is some(known) and not known.determines(place) { return :undetermined }
  expect_at(place)
}

fn expect_scaled<N: Value>(fitted: F64, scale: Scale, scaled: Fit<F64>) -> Expected<N>
    fails Overflow {
  :value(brought_back<N>(fitted, scale, scaled.noise) else return :no_way_back)
}

// Returns none if there's no way back.
fn brought_back<N: Value>(fitted: F64, scale: Scale, noise: F64) -> N? fails Overflow {
  rounded<N>(try way_back(fitted, scale, noise))
}

// A zero is at the end of a root's or a square's scale, and its last digits may fall beyond that.
fn way_back(fitted: F64, scale: Scale, noise: F64) -> F64? {
  if scale.undo_unbounded(fitted) is some(figure) { return figure }
  if fitted.abs() <= noise { scale.undo(0.0) } else { none }
}

// A half that has been to another scale and back mustn't be rounded toward zero for its last
// digits.
fn rounded<N: Value>(figure: F64) -> N fails Overflow {
  if not N.is_whole() { return N.nearest(figure) }
  N.nearest(figure + min(last_digits * figure.abs(), most_below_half).copysign(figure))
}
