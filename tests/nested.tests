// Tables with axes that follow from others, as a branch's manager and town follow from the branch.

import ../oddities { polish }
import ./helpers/examples
import ./helpers/tables { as_floats, filled, names }

test "naming each branch's manager and town doesn't hide a mistyped figure" {
  table = filled(examples.quarter_of_sales(), place => {
    100 * place[0] + 10 * place[1] + if place == [1, 1, 1, 1] { 5000 } else { 0 }
  })

  expect polish(table).outliers().map(cell => cell.labels) == [names([1, 1, 1, 1])]
  expect polish(as_floats(table)).outliers().map(cell => cell.labels) == [names([1, 1, 1, 1])]
}
