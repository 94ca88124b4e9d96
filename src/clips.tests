fn fits(label: Str, name: Str) -> Bool {
  clip = Clip.read(label) else panic("the label is clipped")
  clip.fits(name)
}

test "each way of clipping a name is recognized" {
  expect fits(
    each("ble_s~", "ble_s…", "ble_s..", "ble_s...", "ble~nc", "…sync", "b…_…c", "~"),
    "ble_sync",
  )
  expect fits(each("Face::~", "Face::~F~"), "Face::~Face")
}

test "a destructor and a name with single dots are whole" {
  expect not is_clipped(each("draw", "draw.part.0", "~Face", "Face::~Face"))
  expect Clip.read(each("draw", "draw.part.0")) is none
}

test "a ~ where a destructor's would be may still be a mark" {
  expect fits(each("~sync", "~sy~", "ble::~nc"), "ble::sync")
  expect is_clipped(each("~", "Face::~", "~Fa~", "Face:~Face"))
}

test "a name has to have every part, with something in place of each mark" {
  expect not fits(each("ble_sc~", "Ble~", "…scan", "b…x…c", "b…s…l…"), "ble_sync")
  expect not fits(each("ble_sync~", "ble_…sync", "ble_s…sync", "b…le…c"), "ble_sync")
}
