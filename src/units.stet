// Currents, times and charges are whole numbers of very small units, so nothing is ever rounded.
import unicode

// In attocoulombs, which are nanoamperes times nanoseconds.
pub type Charge = i128

// What a chart's charges are divided by, such as its duration in nanoseconds.
pub type Divisor = i128 where it > 0

// A microcoulomb, which reports use, is 10^12 attocoulombs.
const charge_places = 12

// These two give the decimal places between a unit and its nano unit. Micro has two spellings that
// look alike: the micro sign and the Greek letter.
pub table current_places(unit: Str) -> Size? {
  "A"                             => 9
  "mA"                            => 6
  "uA" or "\u{b5}A" or "\u{3bc}A" => 3
  "nA"                            => 0
  else                            => none
}

table time_places(unit: Str) -> Size? {
  "s"                             => 9
  "ms"                            => 6
  "us" or "\u{b5}s" or "\u{3bc}s" => 3
  "ns"                            => 0
  else                            => none
}

pub table BadNumber | message: Str {
  malformed         | "isn't a number such as 12 or 0.35"
  negative          | "is negative"
  too_fine          | "has more decimal places than can be kept exactly"
  too_large         | "is too large"
  no_time_unit      | "doesn't end in s, ms, us or ns"
}

const decimal_chars = ascii_set("0123456789.-")

pub fn is_digits(text: Str) -> Bool {
  not text.is_empty() and text.bytes.all(byte => byte.is_digit())
}

// Returns a decimal's digits before its point, and those after it up to the last nonzero.
pub fn split_decimal(text: Str) -> (Str, Str) {
  (whole, after_point) = text.trim_prefix("-").cut('.')
  if not is_digits(whole) or not is_digits(after_point else "0") { fail BadNumber.malformed }
  if text.starts_with("-") { fail BadNumber.negative }
  (whole, (after_point else "").trim_end_chars("0"))
}

// Reads a decimal, and moves its point `places` to the right.
pub fn read_scaled(text: Str, places: Size) -> Int {
  claim if succeeds { result >= 0 }

  (whole, fraction) = split_decimal(text)
  if fraction.size > places { fail BadNumber.too_fine }
  "{whole}{fraction.pad_end(places, '0')}".parse_digits(10) else fail BadNumber.too_large
}

// Reads a time such as "2.5 ms", in nanoseconds.
pub fn read_time(text: Str) -> Int {
  unit = text.trim_start_chars(decimal_chars)
  places = time_places(unicode.trim(unit)) else fail BadNumber.no_time_unit
  read_scaled(text.trim_suffix(unit), places)
}

// Writes a time exactly, in milliseconds, with no needless decimal places.
pub fn format_time(nanoseconds: i128) -> Text {
  (whole, fraction) = split_at_point(nanoseconds, 6)
  if fraction.is_empty() { "{whole} ms" } else { "{whole}.{fraction} ms" }
}

// Returns the fewest decimal places that show all these charges exactly, in microcoulombs.
pub fn places_for(charges: [Charge]) -> Size {
  var places = 0, last_place = i128(Int(10).pow(charge_places))
  for charge in charges {
    while charge % last_place != 0 {
      places += 1
      last_place /= 10
    }
  }

  places
}

// Writes a charge exactly, in microcoulombs, with at least this many decimal places.
pub fn format_charge(charge: Charge, places: Size) -> Text {
  (whole, fraction) = split_at_point(charge, charge_places)
  if fraction.is_empty() and places == 0 {
    whole
  } else {
    "{whole}.{fraction.pad_end(places, '0')}"
  }
}

// Moves a number's point `places` to the left. Returns the whole part with its sign, and the
// decimals up to the last nonzero.
fn split_at_point(number: i128, places: Size) -> (Text, Text) {
  sign = if number < 0 { "-" } else { "" }
  digits = number.abs().text().pad_start(places + 1, '0')
  point = digits.size - places
  ("{sign}{digits[..point]}", digits[point..].trim_end_chars("0"))
}
