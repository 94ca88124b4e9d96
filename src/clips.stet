// Recognizes a clipped name, and the full names that it could have come from.
part proofs/clips

// Says whether a byte of the label belongs to a clip mark. One dot, as in "draw.part.0", doesn't.
pub spec fn is_in_mark(label: [u8], at: Int) -> Bool {
  appears_at(label, "~", at)
    or appears_at(label, "..", at)
    or appears_at(label, "..", at - 1)
    or appears_at(label, "…", at)
    or appears_at(label, "…", at - 1)
    or appears_at(label, "…", at - 2)
}

// Says whether the label is the name, with a run of marks in place of each piece that was cut out.
pub spec fn could_be(label: [u8], name: [u8]) -> Bool { matches_from(label, 0, name, 0) }

spec fn matches_from(label: [u8], i: Int, name: [u8], j: Int) -> Bool {
  decreases label.size - i

  if i < 0 or j < 0 { return false }
  if i >= label.size { return j == name.size }
  if not is_in_mark(label, i) {
    return j < name.size and name[j] == label[i] and matches_from(label, i + 1, name, j + 1)
  }

  if is_in_mark(label, i + 1) { return matches_from(label, i + 1, name, j) }
  any next in j + 1..=name.size { matches_from(label, i + 1, name, next) }
}

// A label with no marks can't be any name but its own.
pub proof fn unmarked_is_itself(label: [u8], name: [u8]) {
  require every at in 0..label.size { not is_in_mark(label, at) }
  claim could_be(label, name) == (label == name)

  over_part(label, 0, label.size, name, 0)
}

pub spec fn is_piece_of(label: [u8], piece: [u8]) -> Bool {
  any start in 0..=label.size {
    is_shown(label, start, start + piece.size) and appears_at(label, piece, start)
  }
}

pub spec fn holds(name: [u8], piece: [u8]) -> Bool {
  any at in 0..=name.size { appears_at(name, piece, at) }
}

// What still shows of a name is in it.
pub proof fn piece_is_held(label: [u8], piece: [u8], name: [u8]) {
  require is_piece_of(label, piece), could_be(label, name)
  claim holds(name, piece)

  prove every start in 0..=label.size {
    if is_shown(label, start, start + piece.size) and appears_at(label, piece, start) {
      holds(name, piece)
    }
  } by {
    up_to_piece(label, 0, name, 0, piece, start)
  }
}

// The bytes start..end of a label.
data Part { start: Size, end: Size }

// `parts` are those of the name that still show. Something was cut out between each part and the
// next, so "ble_s~" has the parts "ble_s" and "".
pub type Clip { pub readonly label: Text, parts: List<Part> }
  claim @parts.size >= 2 and @parts[0].start == 0 and @parts[@parts.size - 1].end == @label.size
  claim every part in @parts { is_shown(@label, part.start, part.end) }
  claim every k in 1..@parts.size { is_gap(@label, @parts[k - 1].end, @parts[k].start) }

// Returns none if nothing in the label could be a clip mark.
pub fn Clip.read(label: Str) -> Clip? {
  claim (result is none) == every at in 0..label.size { not is_in_mark(label, at) }
  claim if result is some(clip) { clip.label == label }

  var parts = List<Part>(), start = 0
  for at in 0..label.size {
    invariant is_shown(label, start, at)
    invariant every k in 1..parts.size { is_gap(label, parts[k - 1].end, parts[k].start) }
    invariant if parts.last() is some(last) {
      parts[0].start == 0 and is_hidden(label, last.end, start)
    } else {
      start == 0
    }

    if not is_mark(label, at) { continue }

    // A run of marks counts as one.
    if parts.is_empty() or at > start { parts.push(Part { start, end: at }) }
    start = at + 1
  }

  if parts.is_empty() { return none }
  parts.push(Part { start, end: label.size })
  Clip { label, parts }
}

fn is_mark(label: [u8], at: Size) -> Bool {
  require at < label.size
  claim result == is_in_mark(label, at)

  match label[at] {
    '~' => true
    '.' => (at > 0 and label[at - 1] == '.') or label.get(at + 1) == '.'
    // These are the three bytes of an ellipsis.
    0xe2 => label[at..].starts_with("…")
    0x80 => at >= 1 and label[at - 1..].starts_with("…")
    0xa6 => at >= 2 and label[at - 2..].starts_with("…")
    else => false
  }
}

// Says whether the label can't be a full name. "~Face" and "Face::~Face" can, as C++ destructors,
// though their ~ could also be a mark.
pub fn is_clipped(label: [u8]) -> Bool {
  claim result
    == any at in 0..label.size { is_in_mark(label, at) and not is_destructor_at(label, at) }

  for at, byte in label {
    could_begin_destructor =
      byte == '~' and at + 1 < label.size and (at == 0 or label[..at].ends_with("::"))
    if is_mark(label, at) and not could_begin_destructor { return true }
  }

  false
}

pub spec fn is_destructor_at(label: [u8], at: Int) -> Bool {
  at + 1 < label.size
    and (if at == 0 { appears_at(label, "~", 0) } else { appears_at(label, "::~", at - 2) })
}

// Says whether `name` could have been clipped to this. Each mark stands for at least one character.
pub fn Clip.fits(self, name: [u8]) -> Bool {
  claim result == could_be(@label, name)

  last = @parts.size - 1
  proof part_then_gap(@label, 0, @parts[0].end, @parts[1].start, name, 0)
  if not name.starts_with(@shown(0)) { return false }

  // Each part is placed as early as it can be, which leaves the most room for the rest.
  var used = @parts[0].end
  for k in 1..last {
    invariant could_be(@label, name) == matches_after(@label, @parts[k].start, name, used)

    if used == name.size { return false }
    part = @shown(k)
    found = name[used + 1..].find_bytes(part)
    proof earliest_is_best(
      @label,
      @parts[k].start,
      @parts[k].end,
      @parts[k + 1].start,
      name,
      used,
      found,
    )
    skipped = found else return false
    used += 1 + skipped + part.size
  }

  ending = @shown(last)
  proof last_part(@label, @parts[last].start, name, used)
  ending.size < name.size - used and name.ends_with(ending)
}

// Returns each run of `size` bytes that still shows, and each part that's shorter than that.
pub fn Clip.pieces(self, size: Size) -> List<[u8]> {
  claim every piece in result { is_piece_of(@label, piece) }

  var pieces = List<[u8]>()
  for part in @parts {
    length = min(size, part.end - part.start)
    if length == 0 { continue }
    for at in part.start..part.end - length + 1 {
      prove is_shown(@label, at, at + length)
      pieces.push(@label.bytes[at..at + length])
    }
  }

  pieces
}

fn Clip.shown(self, k: Size) -> [u8] { @label.bytes[@parts[k].start..@parts[k].end] }
