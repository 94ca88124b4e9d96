fn sample() -> Legend {
  var legend = Legend()
  for name in ["ble_sync", "ble_scan", "draw_face", "draw_face"] { legend.add(none, name) }
  legend.add("hr", "heart_rate")
  legend
}

fn Legend.meaning_among(self, label: Str, drawn: [Text]) -> Meaning {
  @meaning(label, NameIndex(@names.union(Set.of(drawn)).keys(), [Text(label)]))
}

test "a clipped name that fits one name is expanded" {
  expect sample().meaning_among("ble_sy~", []) == :certain("ble_sync")
  expect sample().meaning_among("dr…", ["draw_face", "main"]) == :certain("draw_face")
  expect sample().meaning_among(each("hr", "heart~"), []) == :certain("heart_rate")
}

test "a name with no clip mark is left alone" {
  expect sample().meaning_among("draw", []) == :certain("draw")
}

test "a clipped name that fits two is ambiguous, even if the legend has only one of them" {
  expect sample().meaning_among("ble_s~", []) == :ambiguous(["ble_sync", "ble_scan"])
  expect sample().meaning_among("dr~", ["drain"]) == :ambiguous(["draw_face", "drain"])
}

test "a destructor is ambiguous only if it could be one of the legend's other names, clipped" {
  var legend = sample()
  legend.add(none, "~Face")
  expect legend.meaning_among("~Face", []) == :certain("~Face")
  expect legend.meaning_among("~Timer", []) == :certain("~Timer")
  expect legend.meaning_among("~sync", []) == :ambiguous(["~sync", "ble_sync"])
  legend.add("~sync", "~sync")
  expect legend.meaning_among("~sync", []) == :certain("~sync")
}

test "only the legend expands a name" {
  expect sample().meaning_among("gps~", ["gps_fix"]) == :unlisted
}

test "an = line settles a clipped label, unless another gives it a second meaning" {
  var legend = sample()
  legend.add("ble_s~", "ble_scan")
  legend.add("ble_s~", "ble_scan")
  expect legend.meaning_among("ble_s~", []) == :certain("ble_scan")
  legend.add("ble_s~", "ble_sync")
  expect legend.meaning_among("ble_s~", []) == :ambiguous(["ble_scan", "ble_sync"])
}
