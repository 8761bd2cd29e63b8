import ../tests/helpers/tables { of_rows, sign_of }

test "each scale's value for 4, or for -4" {
  (positive, negative) = (Scale.all[..5], Scale.all[5..])
  expect positive.map(scale => scale.apply(4.0)) == [-0.25, -0.5, 4.0.ln(), 2.0, 16.0]
  expect negative.map(scale => scale.apply(-4.0)) == [0.25, 0.5, -(4.0.ln()), -2.0, -16.0]
  expect positive.map(scale => scale.mirrored()) == negative
}

test "a scale keeps values in order, and can be undone" {
  scale = each(Scale.all)
  value = sign_of(scale) * each(1e-9, 0.5, 1.0, 7.0, 1e12)
  expect scale.apply(value) is some(low)
    and scale.apply(value + 0.01 * value.abs()) is some(high)
    and low < high
  expect scale.apply(value) is some(y)
    and scale.undo(y) is some(x)
    and (x / value - 1.0).abs() < 1e-12
}

test "values that a scale has no place for" {
  scale = each(Scale.all)
  sign = sign_of(scale)
  expect scale.apply(-sign) is none
  expect (scale.apply(each(0.0, -0.0)) is none) == (scale.power <= 0.0)
  expect (scale.undo(sign) is none) == (scale.power < 0.0)
  expect (scale.undo(-sign) is none) == (scale.power > 0.0)
}

expect Scale.square.apply(1e200) is none
expect Scale.logarithm.undo(1000.0) is none

test "a cell that's off the scale is refused, unless it may become a hole" {
  table = of_rows<Int>([[1, 4], [0, 9]])
  var roots = of_rows<F64>([[1.0, 2.0], [0.0, 3.0]])
  roots.origin = Origin { unit: 1.0, scales: [:square_root], cell_count: 4 }
  expect rescale(table, :square_root) == roots
  expect rescale(table, :logarithm) fails OffScale { labels: ["1", "0"], scale: :logarithm }

  logs = rescale_lossy(table, :logarithm)
  expect logs.values == [0.0, 4.0.ln(), 9.0.ln()]
  expect logs.has(["1", "1"]) and not logs.has(["1", "0"])
}
