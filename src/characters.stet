// Says which characters are refused in a chart's rows and in names.

// A terminal would act on a control character, and a tab is one. An invisible character would make
// two different names look alike.
pub table Unprintable | description: Str {
  control             | "a control character"
  invisible           | "an invisible character"
}

// Returns none if the character is printable.
pub fn unprintable_kind(c: Char) -> Unprintable? {
  if c.is_unsafe_to_print() { :control } else if is_invisible(c) { :invisible } else { none }
}

fn is_invisible(c: Char) -> Bool {
  Int(c) is 0xad | 0x200b..=0x200f | 0x202a..=0x202e | 0x2060..=0x2069 | 0xfeff
}
