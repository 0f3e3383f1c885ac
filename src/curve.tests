fn keys(points: [(F32, F32)]) -> List<SizeKey> { points.map(((at, size)) => SizeKey { at, size }) }

test "a curve joins its keys with lines, and is flat outside them" {
  curve = keys([(0.25, 2.0), (0.5, 10.0), (0.75, 4.0)])
  ages: [F32; 7] = [0.0, 0.25, 0.375, 0.5, 0.625, 0.75, 1.0]
  expect ages.map(age => size_at(curve, age)) == [2.0, 2.0, 6.0, 10.0, 7.0, 4.0, 4.0]
}

test "one key is a constant" {
  expect size_at(keys([(0.5, 3.0)]), each(0.0, 0.5, 1.0)) == 3.0
}

test "two keys at the same time make a step" {
  curve = keys([(0.5, 1.0), (0.5, 9.0)])
  expect size_at(curve, 0.499) == 1.0 and size_at(curve, 0.5) == 9.0
}

test "each channel of a color is blended" {
  curve = [
    ColorKey { at: 0.0, color: Color { r: 1.0, g: 0.0, b: 4.0, a: 1.0 } },
    ColorKey { at: 1.0, color: Color { r: 0.0, g: 1.0, b: 8.0, a: 0.5 } },
  ]

  expect color_at(curve, 0.25) == Color { r: 0.75, g: 0.25, b: 5.0, a: 0.875 }
}

test "keys have to be there, in order, and between 0 and 1" {
  expect are_in_order([0.0, 0.5, 0.5, 1.0])
  expect not are_in_order([]) and not are_in_order([0.6, 0.5])
  expect not are_in_order([each(-0.1, 1.1, F32.nan())])
}
