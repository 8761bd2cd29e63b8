// What the scripts in test/ share.

pub data Wrong { what: Text }

pub fn check(holds: Bool, what: Str) {
  if not holds { fail Wrong { what } }
}

// A cell's figure in a table that multiplies, whose labels are numbers.
pub fn product(labels: [Text]) -> Int {
  var product = 1
  for label in labels {
    product *= 10 + (label.to_int() else panic("the labels are numbers"))
  }

  product
}
