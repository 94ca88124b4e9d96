fn fits(label: Str, name: Str) -> Bool {
  clip = Clip.read(label) else panic("the label is clipped")
  clip.fits(name)
}

test "each way of clipping a name is recognized" {
  expect fits(
    each("ble_s~", "ble_s…", "ble_s..", "ble_s...", "ble~nc", "…sync", "b…_…c", "~"),
    "ble_sync",
  )
  expect fits(each("Face::~", "Face::~F~"), "Face::~Face")
}

test "a destructor and a name with single dots are whole" {
  expect not is_clipped(each("draw", "draw.part.0", "~Face", "Face::~Face"))
  expect Clip.read(each("draw", "draw.part.0")) is none
}

test "a ~ where a destructor's would be may still be a mark" {
  expect fits(each("~sync", "~sy~", "ble::~nc"), "ble::sync")
  expect is_clipped(each("~", "Face::~", "~Fa~", "Face:~Face"))
}

test "a name has to have every part, with something in place of each mark" {
  expect not fits(each("ble_sc~", "Ble~", "…scan", "b…x…c", "b…s…l…"), "ble_sync")
  expect not fits(each("ble_sync~", "ble_…sync", "ble_s…sync", "b…le…c"), "ble_sync")
}

// Returns every text of up to `most` pieces.
fn texts_of(pieces: [Str], most: Int) -> List<Text> {
  if most == 0 { return [""] }
  [Text("")] + texts_of(pieces, most - 1).flat_map(text => pieces.map(piece => piece + text))
}

// The pattern has a * for each run of marks. This tries every way to fill them, in whole
// characters.
fn matches(pattern: [Char], name: [Char]) -> Bool {
  if pattern.is_empty() or name.is_empty() { return pattern.is_empty() and name.is_empty() }
  if pattern[0] != '*' {
    return pattern[0] == name[0] and matches(pattern[1..], name[1..])
  }

  matches(pattern[1..], name[1..]) or matches(pattern, name[1..])
}

// The bullet begins with the same two bytes as an ellipsis.
test "every short label fits just the names that it could be" {
  mark = each("~", "…", "..", "...", "~…")
  names = texts_of(["a", "•"], 6)
  for pattern in texts_of(["a", "•", "*"], 5) {
    if not pattern.has('*') or pattern.contains("**") { continue }
    for name in names {
      expect fits(pattern.replace("*", mark), name)
        == matches(pattern.char_list(), name.char_list())
    }
  }
}
