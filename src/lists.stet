// Tells one name from a list of them. A list that was taken for one name would hide the others, so
// that an ambiguous label looked certain.
import ./clips { Clip }

const separators = ascii_set(",;|=")

// Says whether something in the text separates two names, as a comma or a wide gap does.
pub fn is_list(text: Str) -> Bool {
  outer = outline(text)
  outer.bytes.find_in(separators) is not none or outer.contains("  ")
}

// Says whether the text is several words, which could be one name or a name each.
pub fn is_several_words(text: Str) -> Bool { outline(text).has(' ') }

const symbol_ends = ascii_set("=|")

// A label may be its name clipped anywhere, as in "max(int, ~", or end in a symbol, as in "op==".
pub fn is_one_label(label: Str, name: Str) -> Bool {
  (Clip.read(label) is some(clip) and clip.fits(name))
    or not is_list(label.trim_end_chars(symbol_ends))
}

// Leaves out what's inside brackets, as in "max(int, int)", unless one is never closed. Every kind
// of space becomes a plain one.
fn outline(text: Str) -> Text {
  var whole = "", outer = "", depth = 0
  plain = without_operator_symbols(text)
  for c in plain.chars {
    shown = if c.is_space() { ' ' } else { c }
    whole.push_char(shown)
    if depth == 0 { outer.push_char(shown) }
    if c is '(' | '<' | '[' { depth += 1 }
    if c is ')' | '>' | ']' and depth > 0 { depth -= 1 }
  }

  if depth == 0 { outer } else { whole }
}

const operator_symbols = ascii_set("+-*/%^&|!=<>")

// The symbol in a C++ name such as "operator<=(Time)" is neither a bracket nor a separator.
fn without_operator_symbols(text: Str) -> Text {
  parts = text.split_text("operator")
  var kept = Text(parts[0])
  for part in parts[1..] {
    rest = part.trim_start_chars(operator_symbols)
    kept.add("operator")
    kept.add(if rest.is_empty() or rest[0] is '(' | ' ' { rest } else { part })
  }

  kept
}
