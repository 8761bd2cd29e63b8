// Fitted values, for the holes that the observed cells justify filling.

import ./fit { Fit }
import ./groups { are_connected }
import ./layout { Places }
import ./slack { Slack }
import ./table { TableError }
import ./value { Overflow, Value }

// What the fit says that a cell's value should be.
pub type Estimate<N: Value> =
  | fitted(N)     // The overall value plus the effects of its labels.
  | disconnected  // No chain of observed cells connects its labels.
  | undetermined  // They're connected, but any value would suit the observed cells equally well.

pub data Hole<N: Value> { labels: List<Text>, estimate: Estimate<N> }

// Whether the cells and the parts bear out this estimate for a place.
pub spec fn is_justified<N: Value>(estimate: Estimate<N>, place: [Size], fit: Fit<N>) -> Bool {
  is_connected = are_connected(place, fit.table.layout.cells)
  match estimate {
    :fitted(value) => is_connected and value.exact() == fit.parts.exact_fitted(place)
    :disconnected => not is_connected
    :undetermined => is_connected and fit.table.axes.size > 2
  }
}

pub type Estimator<N: Value> {
  internal readonly fit: read Fit<N>,
  // Two axes need none, since a chain of cells then determines any hole that it links.
  slack: Slack?,
}
  claim (@slack is not none) == (@fit.table.axes.size > 2)

pub fn of<N: Value>(fit: Fit<N>) -> Estimator<N> {
  claim identical(result.fit, fit)

  layout = fit.table.layout
  Estimator { fit, slack: if layout.axis_count > 2 { Slack.new(layout) } else { none } }
}

// Returns the fitted value for a hole or an observed cell, or the reason that there's none.
pub fn Estimator.estimate(self, labels: [Text]) -> Estimate<N> fails TableError | Overflow {
  claim if succeeds { is_justified(result, @fit.table.place_named(labels), @fit) }
  claim every place: List<Size> {
    if @fit.table.is_named(place, labels) and @fit.parts.has_room_at(place) { succeeds }
  }

  @estimate_at(@fit.table.place_named(labels))
}

fn Estimator.estimate_at(self, place: [Size]) -> Estimate<N> fails Overflow {
  proved require @fit.table.layout.is_place(place)
  claim if succeeds { is_justified(result, place, @fit) } else { not @fit.parts.has_room_at(place) }

  if not @fit.groups.connect(place) { return :disconnected }
  if @slack is some(slack) and not slack.determines(place) { return :undetermined }
  :fitted(@fit.parts.fitted(place))
}

pub type Holes<N: Value> { estimator: Estimator<N>, places: Places }
  claim @places.are_of(@estimator.fit.table.layout)

pub spec fn Holes.are_of(self, fit: Fit<N>) -> Bool { identical(@estimator.fit, fit) }

// Whether a place is a hole that's still to come.
pub spec fn Holes.has_ahead(self, place: [Size]) -> Bool {
  @places.has_ahead(place) and not @estimator.fit.table.layout.cells.has(place)
}

pub fn holes_of<N: Value>(fit: Fit<N>) -> Holes<N> {
  claim result.are_of(fit)
  claim every place: List<Size> { result.has_ahead(place) == fit.table.is_hole(place) }

  Holes { estimator: of(fit), places: fit.table.layout.places() }
}

pub Holes<N> is Iterator {
  fn next(edit self) -> Hole<N>? fails Overflow {
    spec fit = old @estimator.fit
    claim identical(@estimator, old @estimator)
    claim terminates

    // Each hole comes just once, with an estimate that's justified.
    claim if succeeds and result is some(hole) {
      any place: List<Size> {
        fit.table.is_named(place, hole.labels)
          and is_justified(hole.estimate, place, fit)
          and (old self).has_ahead(place)
          and every other: List<Size> {
            @has_ahead(other) == (other != place and (old self).has_ahead(other))
          }
      }
    }

    claim if succeeds and result is none {
      every place: List<Size> { not (old self).has_ahead(place) }
    }

    claim if fails {
      any place: List<Size> {
        (old self).has_ahead(place) and not fit.parts.has_room_at(place)
      }
    }

    table = @estimator.fit.table
    spec before = self
    loop {
      invariant every other: List<Size> { @has_ahead(other) == before.has_ahead(other) }
      decreases table.layout.cells.count(cell => @places.has_ahead(cell))

      place = try @places.next()
      if table.cell_at(place) is none {
        return Hole { labels: table.names_of(place), estimate: @estimator.estimate_at(place) }
      }
    }
  }
}
