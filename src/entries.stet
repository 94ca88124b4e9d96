// Reads one line of the legend. A name that was cut in two, or a list that was taken for one name,
// would hide a routine, so that an ambiguous label looked certain.
import unicode
import ./clips { Clip }
import ./lines { Line }
import ./units

// The line "label = name", or just "name".
pub data Entry { label: Str?, name: Str }

pub fn Entry.read(line: Line) -> Entry {
  line.check_printable()
  content = unicode.trim(line.text)
  entry = split(content)

  // If a damaged row were taken for a name, its bars' charges would go to their callers.
  if content.cut('[').0.has(']') {
    fail line.rejected("this looks like a row of bars, but its first ] has no [")
  }

  if (entry.label else entry.name).replace("[]", "").has('[') {
    fail line.rejected(`this looks like a row of bars. If it's a name, write "label = name"`)
  }

  if content.starts_with("= ") or content.ends_with(" =") {
    fail line.rejected("expected a label before the = and a full name after it")
  }

  if clips.is_clipped(entry.name) {
    fail line.rejected("the legend's \"{entry.name}\" is itself clipped")
  }

  if is_list(entry.name) or (entry.label is some(label) and not is_one_label(label, entry.name)) {
    fail line.rejected(
      `put each of the legend's names on its own line, as "name" or "label = name"`
    )
  }

  if entry.label is none and is_several_words(entry.name) {
    fail line.rejected(`this could be several names. If it's one, write "label = name"`)
  }

  entry
}

// Says whether a trimmed line of the legend is a comment. One whose label is numbered, as in
// "#1 = ble_sync", is an entry.
pub fn is_comment(content: Str) -> Bool {
  content.starts_with("#") and not (split(content).label is some(label) and is_numbered(label))
}

fn is_numbered(label: Str) -> Bool {
  label.strip_prefix("#") is some(number) and units.is_digits(number)
}

const equals: Str = " = "

// Finds a trimmed line's label and name, without checking either.
fn split(content: Str) -> Entry {
  at = find_equals_after_clip(content)
    else find_outer_equals(content)
    else return Entry { label: none, name: content }

  Entry { label: unicode.trim(content[..at]), name: unicode.trim(content[at + equals.size..]) }
}

// Finds the first " = ", if it's between a clipped label and a name that fits. Brackets don't count
// then, since the name may seem to close one that the label left open: "f<~ = f<fn() -> u8>".
fn find_equals_after_clip(text: Str) -> Size? {
  (label, some(name)) = text.cut_text(equals) else return none
  if is_clip_of(unicode.trim(label), unicode.trim(name)) { label.size } else { none }
}

// Finds the first " = " that isn't between a bracket and the one that closes it.
fn find_outer_equals(text: Str) -> Size? {
  var found: Size? = none, found_depth = 0, depth = 0
  plain = mask_operator_symbols(text)
  for (at, c) in unicode.char_indices(plain) {
    depth = depth_after(c, depth)

    // An open bracket may never be closed, as in "lt< = less", so a " = " is noted at any depth. If
    // a bracket that was open there does close, that " = " was inside a pair after all.
    if depth < found_depth { found = none }
    if found is none and plain[at..].starts_with(equals) {
      found = at
      found_depth = depth
    }
  }

  found
}

const separators = ascii_set(",;|=")

// Says whether something in the text separates two names, as a comma or a wide gap does.
fn is_list(text: Str) -> Bool {
  outer = outline(text)
  outer.bytes.find_in(separators) is not none or outer.contains("  ")
}

// Says whether the text is several words, which could be one name or a name each.
fn is_several_words(text: Str) -> Bool { outline(text).has(' ') }

const symbol_ends = ascii_set("=|")

// A label may be its name clipped anywhere, as in "max(int, ~", or end in a symbol, as in "op==".
fn is_one_label(label: Str, name: Str) -> Bool {
  is_clip_of(label, name) or not is_list(label.trim_end_chars(symbol_ends))
}

fn is_clip_of(label: Str, name: Str) -> Bool { Clip.read(label) is some(clip) and clip.fits(name) }

// Leaves out what's inside brackets, as in "max(int, int)", unless one is never closed. Every kind
// of space becomes a plain one.
fn outline(text: Str) -> Text {
  var whole = "", outer = "", depth = 0
  plain = mask_operator_symbols(text)
  for c in plain.chars {
    shown = if c.is_space() { ' ' } else { c }
    whole.push_char(shown)
    if depth == 0 { outer.push_char(shown) }
    depth = depth_after(c, depth)
  }

  if depth == 0 { outer } else { whole }
}

// Counts the brackets that are open. Any kind of bracket closes any other.
fn depth_after(c: Char, depth: Int) -> Int {
  match c {
    '(' | '<' | '[' => depth + 1
    ')' | '>' | ']' if depth > 0 => depth - 1
    else => depth
  }
}

const operator_symbols = ascii_set("+-*/%^&|!=<>")

// The symbol in a C++ name such as "operator<=(Time)" is neither a bracket nor a separator. This
// puts underscores in its place, so that nothing else moves.
fn mask_operator_symbols(text: Str) -> Text {
  parts = text.split_text("operator")
  var kept = Text(parts[0])
  for part in parts[1..] {
    rest = part.trim_start_chars(operator_symbols)
    kept.add("operator")
    is_symbol = rest.is_empty() or rest[0] is '(' | ' '
    kept.add(if is_symbol { "_".repeat(part.size - rest.size) + rest } else { part })
  }

  kept
}
