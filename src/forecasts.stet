// What a report expects of the table's holes.

import ./layout { Places }
import ./links { are_linked }
import ./model { Expected, Outlook }
import ./range { Range }
import ./report { Report }
import ./slack { Slack }
import ./table { TableError }
import ./value { Overflow, Value }

pub data Forecast<N: Value> {
  labels: List<Text>,
  expected: Expected<N>,
  range: Range<N>?,  // The values that would be ordinary here, if the fit stayed as it is.
}

// Whether a forecast is for this place, and only has a value if cells on the scale link its labels.
pub spec fn is_sound<N: Value>(forecast: Forecast<N>, place: [Size], report: Report<N>) -> Bool {
  report.table().is_named(place, forecast.labels)
    and if forecast.expected is :value(_) { are_linked(place, report.table(), report.scale) }
}

pub spec fn is_within_limits<N: Value>(forecast: Forecast<N>, report: Report<N>) -> Bool {
  report.limits.contain(forecast.expected, forecast.range)
}

pub type Forecaster<N: Value> { internal readonly report: read Report<N>, slack: Frozen<Slack>? }

pub fn of<N: Value>(report: Report<N>) -> Forecaster<N> {
  claim identical(result.report, report)

  Forecaster { report, slack: report.slack else report.model.slack() }
}

// Returns what's expected of one hole or cell.
pub fn Forecaster.forecast(self, labels: [Text]) -> Forecast<N> fails TableError | Overflow {
  claim if succeeds {
    is_sound(result, @report.table().place_named(labels), @report)
  }

  claim if succeeds and not @report.table().is_observed(labels) {
    is_within_limits(result, @report)
  }

  table = @report.table()
  cell = table.cell_at(table.place_named(labels)) else return @forecast_hole(labels)
  finding = @report.findings[cell]
  Forecast { labels, expected: finding.expected, range: finding.range }
}

fn Forecaster.forecast_hole(self, take labels: List<Text>) -> Forecast<N> fails Overflow {
  claim if succeeds { is_within_limits(result, @report) }
  claim if succeeds {
    every place: List<Size> {
      if @report.table().is_named(place, old labels) { is_sound(result, place, @report) }
    }
  }

  outlook = @report.model.outlook_for_gap(labels, @slack, is_rounded: true)
  Outlook { expected, range } = @report.limits.clamp_outlook(outlook)
  Forecast { labels, expected, range }
}

pub type Forecasts<N: Value> { forecaster: Forecaster<N>, places: Places }
  claim @places.are_of(@forecaster.report.table().layout)

pub spec fn Forecasts.are_of(self, report: Report<N>) -> Bool {
  identical(@forecaster.report, report)
}

// Whether a place is a hole that's still to come.
pub spec fn Forecasts.has_ahead(self, place: [Size]) -> Bool {
  @places.has_ahead(place) and not @forecaster.report.table().layout.cells.has(place)
}

pub fn holes_of<N: Value>(report: Report<N>) -> Forecasts<N> {
  claim result.are_of(report)
  claim every place: List<Size> { result.has_ahead(place) == report.table().is_hole(place) }

  Forecasts { forecaster: of(report), places: report.table().layout.places() }
}

pub Forecasts<N> is Iterator {
  fn next(edit self) -> Forecast<N>? {
    claim identical(@forecaster, old @forecaster)

    claim if result is some(hole) { is_within_limits(hole, @forecaster.report) }

    // Each hole comes just once.
    claim if result is some(hole) {
      any place: List<Size> {
        is_sound(hole, place, old @forecaster.report)
          and (old self).has_ahead(place)
          and every other: List<Size> {
            @has_ahead(other) == (other != place and (old self).has_ahead(other))
          }
      }
    }

    claim if result is none {
      every place: List<Size> { not (old self).has_ahead(place) }
    }

    table = @forecaster.report.table()
    spec before = self
    loop {
      invariant every other: List<Size> { @has_ahead(other) == before.has_ahead(other) }

      place = try @places.next()
      if table.cell_at(place) is not none { continue }

      // A failure would end the caller's loop, and lose the holes that come after this one.
      return @forecaster.forecast_hole(table.names_of(place)) catch _ {
        Forecast { labels: table.names_of(place), expected: :overflow, range: none }
      }
    }
  }
}
