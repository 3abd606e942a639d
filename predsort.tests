import ./bench/shapes { Shape }

// Compares bits, so that -0.0 differs from 0.0 and a NaN equals itself.
fn is_sorted_form(actual: [F64], input: [F64]) -> Bool {
  actual.map(x => x.ordered_bits()) == input.map(x => x.ordered_bits()).sorted()
}

test "it sorts every shape" {
  input = shapes.generate(each(Shape.all), each(0, 1, 100, 33_000), 1)
  var values = copy input
  sort(edit values)
  expect is_sorted_form(values, input)
}
