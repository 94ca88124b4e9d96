// Finds where a name in the legend begins and ends. A name that was cut in two, or a list that was
// taken for one name, would hide a routine, so that an ambiguous label looked certain.
import unicode
import ./clips { Clip }

const equals: Str = " = "

// Cuts "label = name" in two. A line with no label is returned whole.
pub fn cut_entry(entry: Str) -> (Str, Str?) {
  // A name may seem to close a bracket that its clipped label left open: "f<~ = f<fn() -> u8>".
  if entry.cut_text(equals) is (label, some(name))
      and is_clip_of(unicode.trim(label), unicode.trim(name)) {
    return (label, name)
  }

  at = find_outer_equals(entry) else return (entry, none)
  (entry[..at], entry[at + equals.size..])
}

// Finds the first " = " that isn't between a bracket and the one that closes it.
fn find_outer_equals(text: Str) -> Size? {
  var found: Size? = none, found_depth = 0, depth = 0
  plain = mask_operator_symbols(text)
  for (at, c) in unicode.char_indices(plain) {
    depth = depth_after(c, depth)
    if depth < found_depth { found = none }
    if found is none and plain[at..].starts_with(equals) {
      found = at
      found_depth = depth
    }
  }

  found
}

const separators = ascii_set(",;|=")

// Says whether something in the text separates two names, as a comma or a wide gap does.
pub fn is_list(text: Str) -> Bool {
  outer = outline(text)
  outer.bytes.find_in(separators) is not none or outer.contains("  ")
}

// Says whether the text is several words, which could be one name or a name each.
pub fn is_several_words(text: Str) -> Bool { outline(text).has(' ') }

const symbol_ends = ascii_set("=|")

// A label may be its name clipped anywhere, as in "max(int, ~", or end in a symbol, as in "op==".
pub fn is_one_label(label: Str, name: Str) -> Bool {
  is_clip_of(label, name) or not is_list(label.trim_end_chars(symbol_ends))
}

fn is_clip_of(label: Str, name: Str) -> Bool { Clip.read(label) is some(clip) and clip.fits(name) }

// Leaves out what's inside brackets, as in "max(int, int)", unless one is never closed. Every kind
// of space becomes a plain one.
fn outline(text: Str) -> Text {
  var whole = "", outer = "", depth = 0
  plain = mask_operator_symbols(text)
  for c in plain.chars {
    shown = if c.is_space() { ' ' } else { c }
    whole.push_char(shown)
    if depth == 0 { outer.push_char(shown) }
    depth = depth_after(c, depth)
  }

  if depth == 0 { outer } else { whole }
}

// Counts the brackets that are open. Any kind of bracket closes any other.
fn depth_after(c: Char, depth: Int) -> Int {
  match c {
    '(' | '<' | '[' => depth + 1
    ')' | '>' | ']' if depth > 0 => depth - 1
    else => depth
  }
}

const operator_symbols = ascii_set("+-*/%^&|!=<>")

// The symbol in a C++ name such as "operator<=(Time)" is neither a bracket nor a separator. This
// puts underscores in its place, so that nothing else moves.
fn mask_operator_symbols(text: Str) -> Text {
  parts = text.split_text("operator")
  var kept = Text(parts[0])
  for part in parts[1..] {
    rest = part.trim_start_chars(operator_symbols)
    kept.add("operator")
    is_symbol = rest.is_empty() or rest[0] is '(' | ' '
    kept.add(if is_symbol { "_".repeat(part.size - rest.size) + rest } else { part })
  }

  kept
}
