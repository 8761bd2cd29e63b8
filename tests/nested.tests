// Tables with axes that follow from others, as a branch's manager and town follow from the branch.

import ../oddities { polish }
import ./helpers/tables { Place, as_floats, filled, grid, names }

// The axes are the branch, the month, the manager and the town.
fn quarter_of_sales() -> List<Place> { grid([10, 3]).map(place => place + [place[0], place[0]]) }

test "naming each branch's manager and town doesn't hide a mistyped figure" {
  table = filled(quarter_of_sales(), place => {
    100 * place[0] + 10 * place[1] + if place == [1, 1, 1, 1] { 5000 } else { 0 }
  })

  expect polish(table).outliers().map(cell => cell.labels) == [names([1, 1, 1, 1])]
  expect polish(as_floats(table)).outliers().map(cell => cell.labels) == [names([1, 1, 1, 1])]
}

test "naming each branch's manager and town doesn't hide that the effects multiply" {
  table = filled(quarter_of_sales(), place => 100 * (place[0] + 1) * (place[1] + 1))
  expect polish(table).advice()?.scale == :logarithm
}
