// A table's fit on whichever scale was chosen, read in the table's own units.

import ./decimals { last_digits }
import ./fit { EmptyTable, Fit }
import ./groups { are_connected }
import ./layout { Layout }
import ./links { are_linked, is_left_out, links_carry_back }
import ./options { Options }
import ./origin { Origin }
import ./outliers { Cutoff, Yardstick }
import ./range { Range }
import ./scale { Scale, has_cells, kept_cells, rescale_lossy }
import ./slack { Slack }
import ./sweeps { Stop }
import ./table { Table }
import ./value { Overflow, Value }

// In a large figure, the last digits reach far enough to change how any fraction is rounded.
const most_below_half = 1e-6

// The scale that a report is to use.
pub type Scaling =
  | advised  // The one that `Fit.advice` gives, if any.
  | named(Scale)
  | unscaled

// The fitted value for a cell or a hole, in the table's own units, or the reason that there's none.
pub type Expected<N: Value> =
  | value(N)
  | disconnected  // No chain of cells on the scale connects its labels.
  | undetermined  // They're connected, but any value would suit those cells equally well.
  | no_way_back   // No value in the table's units corresponds to the fitted one.
  | overflow      // It's too large to hold. Only a list of holes says so, and other calls fail.

// A label with no cell on the scale, or no way back, has no typical value and no factor.
pub data ReportLabel<N: Value> {
  label: Text,
  typical: N? = none,   // The overall value plus the label's effect, in the table's own units.
  factor: F64? = none,  // On a logarithm, the typical value over the overall one, before rounding.
}

// What's expected of a cell or a hole, and which values would be ordinary there.
pub data Outlook<N: Value> { expected: Expected<N>, range: Range<N>? = none }

type Basis<N: Value> =
  | unscaled(Fit<N>)
  | scaled(Table<N>, Scale, Fit<F64>)  // The fit is of just the cells that are on the scale.

pub type Model<N: Value> {
  basis: Basis<N>,
  yardstick: Yardstick?,
  origin: Origin?,  // How the table's figures were rounded, unless the yardstick covers that.
}
  claim if @basis is :scaled(table, scale, scaled) {
    has_cells(scaled.table, kept_cells(table.values, scale, table.values.size), table, scale)
  }

pub fn Model.new(
  take table: Table<N>,
  options: Options,
  cutoff: Cutoff,
  scaling: Scaling,
) -> Model<N> fails EmptyTable | Overflow {
  claim if succeeds { identical(result.table(), old table) }

  match scaling {
    :unscaled => with_no_scale(fit.polish(table, options), cutoff)
    :named(scale) => on_scale(table, scale, options, cutoff)
    :advised => {
      sums = fit.polish(table, options)
      advice = sums.advice() else return with_no_scale(sums, cutoff)
      on_scale(sums.table, advice.scale, options, cutoff)
    }
  }
}

fn with_no_scale<N: Value>(take sums: Fit<N>, cutoff: Cutoff) -> Model<N> {
  Model { yardstick: sums.yardstick(cutoff), origin: sums.table.origin, basis: :unscaled(sums) }
}

fn on_scale<N: Value>(
  take table: Table<N>,
  scale: Scale,
  options: Options,
  cutoff: Cutoff,
) -> Model<N> fails EmptyTable | Overflow {
  scaled = fit.polish(rescale_lossy(table, scale), options)
  Model {
    yardstick: scaled.yardstick(cutoff),
    origin: table.origin else Origin.new(table.values),
    basis: :scaled(table, scale, scaled),
  }
}

pub fn Model.table(self) -> read Table<N> {
  match @basis {
    :unscaled(sums) => sums.table
    :scaled(table, _, _) => table
  }
}

pub fn Model.scale(self) -> Scale? {
  match @basis {
    :unscaled(_) => none
    :scaled(_, scale, _) => scale
  }
}

pub fn Model.stop(self) -> Stop {
  match @basis {
    :unscaled(sums) => sums.stop
    :scaled(_, _, scaled) => scaled.stop
  }
}

pub fn Model.is_off_scale(self, cell: Size) -> Bool {
  claim if cell < @table().values.size { result == is_left_out(@table().values[cell], @scale()) }

  @basis is :scaled(table, scale, _) and scale.apply(table.values[cell].to_float()) is none
}

pub fn Model.has_cells_off_scale(self) -> Bool {
  @basis is :scaled(table, _, scaled) and scaled.table.values.size < table.values.size
}

// The fit's own outliers, by their numbers in the table.
pub fn Model.odd_cells(self, cutoff: Cutoff) -> List<Size> {
  claim every cell in result { cell < @table().values.size and not @is_off_scale(cell) }

  match @basis {
    :unscaled(sums) => sums.odd_cells(cutoff)
    :scaled(table, scale, scaled) => {
      kept = scale.cells_on_it(table.values)
      scaled.odd_cells(cutoff).map(cell => kept[cell])
    }
  }
}

pub fn Model.overall(self) -> N? fails Overflow {
  match @basis {
    :unscaled(sums) => sums.overall()
    :scaled(_, scale, scaled) => brought_back<N>(scaled.overall(), scale, scaled.noise)
  }
}

// What's typical of the table's label with this number.
pub fn Model.describe(self, label: Size) -> ReportLabel<N> fails Overflow {
  name = @table().label_names[label]
  match @basis {
    :unscaled(sums) => ReportLabel { label: name, typical: sums.parts.fitted([label]) }
    :scaled(table, scale, scaled) => {
      in_fit = scaled.table.label_named(table.layout.axis_of[label], name) catch _ {
        return ReportLabel { label: name }  // All of its cells are off the scale.
      }

      ReportLabel {
        label: name,
        typical: brought_back<N>(scaled.parts.fitted([in_fit]), scale, scaled.noise),
        factor: factor_for(scaled.parts.effects[in_fit], scale),
      }
    }
  }
}

// It comes from the effect alone, since the two values may be too small for a float to divide.
fn factor_for(effect: F64, scale: Scale) -> F64? fails Overflow {
  if not scale.is_logarithm() { return none }
  (scale.undo(effect) else fail Overflow {}).abs()
}

// The layout of the cells that were fitted. On a scale, it numbers the cells and labels afresh.
fn Model.fitted_layout(self) -> read Layout {
  match @basis {
    :unscaled(sums) => sums.table.layout
    :scaled(_, _, scaled) => scaled.table.layout
  }
}

// What `outlook_for_gap` needs to know. That can take much longer to work out than the polish did.
pub fn Model.slack(self) -> Frozen<Slack>? {
  layout = @fitted_layout()
  if layout.axis_count > 2 and layout.has_holes() { Frozen.of(Slack.new(layout)) } else { none }
}

// Whether a cell is forgiven its rounding, as one that was added after a `rescale` isn't.
pub fn Model.is_rounded(self, cell: Size) -> Bool {
  @origin is some(origin) and cell < origin.cell_count
}

// The outlook for the fit's cell with this number, which doesn't count those off the scale.
pub fn Model.outlook_for_fitted(self, cell: Size, is_rounded: Bool) -> Outlook<N> fails Overflow {
  @outlook_at(@fitted_layout().cells[cell], is_rounded)
}

// The outlook where the fit has no cell: at a hole, or at a cell that's off the scale.
pub fn Model.outlook_for_gap(
  self,
  labels: [Text],
  slack: Frozen<Slack>?,
  is_rounded: Bool,
) -> Outlook<N> fails Overflow {
  claim if succeeds and result.expected is :value(_) {
    every place: List<Size> {
      if @table().is_named(place, labels) { are_linked(place, @table(), @scale()) }
    }
  }

  connected = match @basis {
    :unscaled(sums) => connected_place(sums, labels)
    :scaled(_, _, scaled) => connected_place(scaled, labels)
  }

  place = connected else return Outlook { expected: :disconnected }
  prove every named: List<Size> {
    if @table().is_named(named, labels) { are_linked(named, @table(), @scale()) }
  } by {
    if @basis is :scaled(table, scale, scaled) {
      links_carry_back(table, scale, scaled.table, labels, named, place)
    }
  }

  if slack is some(known) and not known.determines(place) {
    return Outlook { expected: :undetermined }
  }

  @outlook_at(place, is_rounded)
}

fn connected_place<N: Value>(polished: Fit<N>, labels: [Text]) -> List<Size>? {
  claim if result is some(place) {
    polished.table.is_named(place, labels) and are_connected(place, polished.table.layout.cells)
  }

  // The fit doesn't have a label whose cells are all off the scale.
  place = polished.table.place_named(labels) catch _ { return none }
  if polished.groups.connect(place) { place } else { none }
}

fn Model.outlook_at(self, place: [Size], is_rounded: Bool) -> Outlook<N> fails Overflow {
  match @basis {
    :unscaled(sums) => {
      fitted = fitted_value(sums, place)
      expected: Expected<N> = :value(fitted)
      yardstick = @yardstick else return Outlook { expected }
      range = Range.around(fitted, yardstick.limit(place, sums.parts.effects))
      Outlook { expected, range: @widened(range, fitted.to_float(), yardstick.cutoff, is_rounded) }
    }
    :scaled(_, scale, scaled) => {
      fitted = fitted_value(scaled, place)
      figure = way_back(fitted, scale, scaled.noise) else return Outlook { expected: :no_way_back }
      expected: Expected<N> = :value(rounded<N>(figure))
      yardstick = @yardstick else return Outlook { expected }
      (low, high) = scale.undo_around(fitted, yardstick.limit(place, scaled.parts.effects))
      range = Range<N>.between(low, high)
      Outlook { expected, range: @widened(range, figure, yardstick.cutoff, is_rounded) }
    }
  }
}

// Takes in the values that rounding could explain. No others are ordinary if they're off the scale.
fn Model.widened(self, range: Range<N>, figure: F64, cutoff: Cutoff, is_rounded: Bool) -> Range<N> {
  if not is_rounded { return range }
  (low, high) = @origin?.forgiven_around(figure, cutoff) else return range
  range.joined(Range.between(low, high))
}

// A wild float's leftover swallows the digits of its fitted value, so subtracting that leftover is
// only for a cell whose effects overflow partway through their sum.
fn fitted_value<N: Value>(polished: Fit<N>, place: [Size]) -> N fails Overflow {
  polished.parts.fitted(place) catch overflow {
    cell = polished.table.cell_at(place) else fail overflow
    polished.table.values[cell].minus(polished.parts.leftovers[cell])
  }
}

// Returns none if there's no way back.
fn brought_back<N: Value>(fitted: F64, scale: Scale, noise: F64) -> N? fails Overflow {
  rounded<N>(try way_back(fitted, scale, noise))
}

// A zero is at the end of a root's or a square's scale, and its last digits may fall beyond that.
fn way_back(fitted: F64, scale: Scale, noise: F64) -> F64? {
  if scale.undo_unbounded(fitted) is some(figure) { return figure }
  if fitted.abs() <= noise { scale.undo(0.0) } else { none }
}

// A half that has been to another scale and back mustn't be rounded toward zero for its last
// digits.
fn rounded<N: Value>(figure: F64) -> N fails Overflow {
  if not N.is_whole() { return N.nearest(figure) }
  N.nearest(figure + min(last_digits * figure.abs(), most_below_half).copysign(figure))
}
