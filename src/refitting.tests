// Lets a test run the refit by itself, which no public call does.

import ./fit { Fit }
import ./joint

pub data Refitted { overall: Int, effects: Map<(Int, Text), Int>, leftovers: Map<List<Text>, Int> }

// What the refit makes of a fit's parts. An effect's key is its axis and its label.
pub fn refitted(fit: Fit<Int>) -> Refitted {
  (table, layout) = (fit.table, fit.table.layout)
  var parts = copy fit.parts, effects = Map<(Int, Text), Int>()
  _ = joint.refit(edit parts, table.values, layout, fit.groups)
  for label, effect in parts.effects {
    effects[(layout.axis_of[label], table.label_names[label])] = effect
  }

  var leftovers = Map<List<Text>, Int>()
  for cell, place in layout.cells { leftovers[table.names_of(place)] = parts.leftovers[cell] }
  Refitted { overall: parts.overall, effects, leftovers }
}
