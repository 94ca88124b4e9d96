// Clips a name in any way that a chart may.

pub table Mark | text: Str {
  tilde        | "~"
  ellipsis     | "…"
  two_dots     | ".."
  three_dots   | "..."
}

// Cuts out each character whose bit is set in `cuts`, and puts a mark in each gap.
pub fn clip(name: Str, cuts: Int, mark: Mark) -> Text {
  var label = "", is_in_gap = false
  for at, c in name.char_list() {
    is_cut = (cuts >> at) % 2 == 1
    if not is_cut { label.push_char(c) } else if not is_in_gap { label.add(mark.text) }
    is_in_gap = is_cut
  }

  label
}
