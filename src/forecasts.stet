// What a report expects of the table's holes.

import ./layout { Places }
import ./model { Expected, Outlook }
import ./range { Range }
import ./report { Report }
import ./slack { Slack }
import ./table { TableError }
import ./value { Overflow, Value }

pub data Forecast<N: Value> {
  labels: List<Text>,
  expected: Expected<N>,
  range: Range<N>?,  // The values that would be ordinary here, if the fit stayed as it is.
}

pub type Forecaster<N: Value> { report: read Report<N>, slack: Frozen<Slack>? }

pub fn of<N: Value>(report: Report<N>) -> Forecaster<N> {
  Forecaster { report, slack: report.slack else report.model.slack() }
}

// Returns what's expected of one hole or cell.
pub fn Forecaster.forecast(self, labels: [Text]) -> Forecast<N> fails TableError | Overflow {
  table = @report.table()
  cell = table.cell_at(table.place_named(labels)) else return @forecast_hole(labels)
  finding = @report.findings[cell]
  Forecast { labels, expected: finding.expected, range: finding.range }
}

fn Forecaster.forecast_hole(self, take labels: List<Text>) -> Forecast<N> fails Overflow {
  Outlook { expected, range } = @report.model.outlook_for_gap(labels, @slack, is_rounded: true)
  Forecast { labels, expected, range }
}

pub type Forecasts<N: Value> { forecaster: Forecaster<N>, places: Places }

pub fn holes_of<N: Value>(report: Report<N>) -> Forecasts<N> {
  Forecasts { forecaster: of(report), places: report.table().layout.places() }
}

pub Forecasts<N> is Iterator {
  fn next(edit self) -> Forecast<N>? {
    table = @forecaster.report.table()
    loop {
      place = try @places.next()
      if table.cell_at(place) is not none { continue }

      // A failure would end the caller's loop, and lose the holes that come after this one.
      return @forecaster.forecast_hole(table.names_of(place)) catch _ {
        Forecast { labels: table.names_of(place), expected: :overflow, range: none }
      }
    }
  }
}
