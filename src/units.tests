test "a decimal is read exactly" {
  expect read_scaled("12", 6) == 12_000_000
  expect read_scaled("0.35", 6) == 350_000
  expect read_scaled("007.000001000", 6) == 7_000_001
  expect read_scaled("9223372036854775807", 0) == Int.max_value()
}

test "a number that can't be kept exactly is refused" {
  expect read_scaled("0.0000001", 6) fails :too_fine
  expect read_scaled("9223372036854775808", 0) fails :too_large
  expect read_scaled("-0.5", 6) fails :negative
  expect read_scaled(
    each("", ".", "1.", ".5", "1.2.3", "1,5", "1e3", "+1", "1 2", "-"),
    6,
  ) fails :malformed
}

test "a time has a unit" {
  expect read_time(each("2.5 ms", "2.5ms", "0.0025 s", "2500 us", "2500 µs", "2500000 ns"))
    == 2_500_000
  expect read_time(each("10", "10 mA", "")) fails :no_time_unit
  expect read_time("ms") fails :malformed
}

test "any kind of space may come before a time's unit" {
  expect read_time(each("2.5\u{a0}ms", "2.5\u{202f}ms")) == 2_500_000
}

fn format_charges(charges: [Charge]) -> List<Text> {
  places = places_for(charges)
  charges.map(charge => format_charge(charge, places))
}

test "charges are written with the same number of places" {
  expect format_charges([3_000_000_000_000, 0]) == ["3", "0"]
  expect format_charges([10_000_000_000_000, -250_000_000_000, 0]) == ["10.00", "-0.25", "0.00"]
  expect format_charges([1]) == ["0.000000000001"]
}

test "a written charge reads back the same" (amounts: List<Int>) {
  for at, text in format_charges(amounts.map(amount => i128(amount))) {
    (whole, fraction) = text.cut('.')
    expect i128.parse(whole + (fraction else "").pad_end(12, '0')) == amounts[at]
  }
}

test "a time is written exactly, in milliseconds" {
  expect format_time(500_000_000) == "500 ms" and format_time(750_000) == "0.75 ms"
  expect format_time(1) == "0.000001 ms"
}
