// Fitted values, for the holes that the observed cells justify filling.

import ./fit { Fit }
import ./groups { are_connected }
import ./layout { Places }
import ./slack { Slack }
import ./table { TableError }
import ./value { Overflow, Value }

// What the fit says that a cell's value should be.
pub type Estimate<N: Value> =
  | fitted(N)     // The overall value plus the effects of its labels.
  | disconnected  // No chain of observed cells connects its labels.
  | undetermined  // They're connected, but any value would suit the observed cells equally well.

pub data Hole<N: Value> { labels: List<Text>, estimate: Estimate<N> }

pub type Estimator<N: Value> { fit: read Fit<N>, slack: Slack }

pub fn of<N: Value>(fit: Fit<N>) -> Estimator<N> {
  Estimator { fit, slack: Slack.new(fit.table.layout) }
}

// Returns the fitted value for a hole or an observed cell, or the reason that there's none.
pub fn Estimator.estimate(self, labels: [Text]) -> Estimate<N> fails TableError | Overflow {
  claim if succeeds {
    (result is :disconnected)
      == not are_connected(@fit.table.place_named(labels), @fit.table.layout.cells)
  }

  @estimate_at(@fit.table.place_named(labels))
}

fn Estimator.estimate_at(self, place: [Size]) -> Estimate<N> fails Overflow {
  claim if succeeds and result is :fitted(_) { are_connected(place, @fit.table.layout.cells) }
  claim if succeeds and result is :disconnected and @fit.table.layout.is_place(place) {
    not are_connected(place, @fit.table.layout.cells)
  }

  if not @fit.groups.connect(place) { return :disconnected }
  if not @slack.determines(place) { return :undetermined }
  :fitted(@fit.parts.fitted(place))
}

pub type Holes<N: Value> { estimator: Estimator<N>, places: Places }

pub fn holes_of<N: Value>(fit: Fit<N>) -> Holes<N> {
  Holes { estimator: of(fit), places: fit.table.layout.places() }
}

pub Holes<N> is Iterator {
  fn next(edit self) -> Hole<N>? fails Overflow {
    table = @estimator.fit.table
    loop {
      place = try @places.next()
      if table.cell_at(place) is none {
        return Hole { labels: table.names_of(place), estimate: @estimator.estimate_at(place) }
      }
    }
  }
}
