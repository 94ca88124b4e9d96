// Rounds down, to the nearest and up.
fn roundings(numerator: i128, denominator: i128) -> List<Text> {
  fraction = Fraction(Integer.from_i128(numerator), Integer.from_i128(denominator))
  [fraction.format(:floor), fraction.format(:half_up), fraction.format(:ceiling)]
}

test "a half is rounded away from zero" {
  expect roundings(1001, 2000) == ["0.500", "0.501", "0.501"]
  expect roundings(-1001, 2000) == ["-0.501", "-0.501", "-0.500"]
}

test "a tiny negative number keeps its sign, and zero has none" {
  expect roundings(-1, i128.max_value()) == ["-0.001", "-0.000", "-0.000"]
  expect roundings(0, 7) == ["0.000", "0.000", "0.000"]
}

test "the largest charge can be divided" {
  expect roundings(i128.max_value(), 3)[1] == "56713727820156410577229101238628035242.333"
}
