// Recognizes a clipped name, and the full names that it could have come from.
import unicode

// The parts of a name that still show. Something was cut out between each part and the next, so
// "ble_s~" has the parts "ble_s" and "".
pub type Clip { parts: List<Text> } where parts.size >= 2

// Returns none if nothing in the label could be a clip mark.
pub fn Clip.read(label: Str) -> Clip? {
  var parts = List<Text>(), part_start = 0
  for (offset, c) in unicode.char_indices(label) {
    after = offset + c.utf8_size()
    if not is_mark(label[..offset], c, label[after..]) { continue }

    // A run of marks counts as one.
    if parts.is_empty() or offset > part_start { parts.push(label[part_start..offset]) }
    part_start = after
  }

  if parts.is_empty() { return none }
  parts.push(label[part_start..])
  Clip { parts }
}

// One dot, as in "draw.part.0", belongs to the name.
fn is_mark(before: Str, c: Char, after: Str) -> Bool {
  match c {
    '…' | '~' => true
    '.' => before.ends_with(".") or after.starts_with(".")
    else => false
  }
}

// Says whether the label can't be a full name. "~Face" and "Face::~Face" can, as C++ destructors,
// though their ~ could also be a mark.
pub fn is_clipped(label: Str) -> Bool {
  for (offset, c) in unicode.char_indices(label) {
    (before, after) = (label[..offset], label[offset + c.utf8_size()..])
    could_begin_destructor =
      c == '~' and not after.is_empty() and (before.is_empty() or before.ends_with("::"))
    if is_mark(before, c, after) and not could_begin_destructor { return true }
  }

  false
}

// Says whether `name` could have been clipped to this. Each mark stands for at least one character.
pub fn Clip.fits(self, name: Str) -> Bool {
  last = @parts.size - 1
  after_first = name.bytes.strip_prefix(@parts[0]) else return false
  var hidden = after_first.strip_suffix(@parts[last]) else return false
  for part in @parts[1..last] {
    if hidden.is_empty() { return false }
    (_, some(rest)) = hidden[1..].cut_bytes(part) else return false
    hidden = rest
  }

  not hidden.is_empty()
}
