import ./chart

// Names a row of bars, each of which is 10 columns wide.
fn name_row(labels: [Str], legend_lines: Str) -> Naming {
  currents = "mA" + "|    1    ".repeat(labels.size) + "|"
  bars = labels.map(label => "[{label.pad_end(8)}]").join("")
  chart.read("slice: 1 s\n{currents}\n  {bars}\nlegend:\n{legend_lines}").naming
}

test "labels are expanded by the chart's legend" {
  naming = name_row(["main", "dr~", "hr", "hr"], "  draw_face\n  hr = heart_rate")
  expect naming.routines.map(routine => routine.title())
    == ["main", "draw_face", "heart_rate", "heart_rate"]
  expect naming.warnings == []
}

test "each bar with a doubtful label is unresolved, and the label gets one warning" {
  naming = name_row(["b~", "b~", "gps~"], "ble\nbuzz")
  expect naming.routines.map(routine => routine.title())
    == ["b~ (unresolved at 3:3)", "b~ (unresolved at 3:13)", "gps~ (unresolved at 3:23)"]
  expect naming.warnings.map(warning => warning.message) == [
    `"b~" could be "ble" or "buzz", so each such bar is counted by itself`,
    `"gps~" fits no name in the legend, so each such bar is counted by itself`,
  ]
}

test "a name that's drawn in full is a rival, and a label with an = line isn't" {
  expect name_row(["b~", "buzz"], "ble").routines[0] is :unresolved(_, _)
  expect name_row(["b~", "bz"], "ble\nbz = haptic").routines[0] == :named("ble")
}

test "a warning lists only the first few names" {
  expect name_row(["a~"], "a1\na2\na3\na4\na5\na6").warnings[0].message
    .contains(`could be "a1" or "a2" or "a3" or "a4" or 2 more,`)
}

test "a label that looks like a destructor is unresolved if it fits a name that's drawn" {
  naming = name_row(["~sync", "~sync", "ble_sync", "gps_sync"], "")
  expect naming.routines[0] is :unresolved(_, _)
  expect naming.warnings.map(warning => warning.message) == [
    `"~sync" could be "~sync" or "ble_sync" or "gps_sync", so each such bar is counted by itself`,
  ]
}

test "a routine that's only drawn clipped is a rival too" {
  expect name_row(["ble_s~", "ble_sc~"], "ble_sync").routines[0] is :unresolved(_, _)
  expect name_row(["ble_s~", "ble_sy~"], "ble_sync").routines[0] == :named("ble_sync")
}

test "a name that holds a clip mark is taken as clipped, unless an = line renames it" {
  top = "slice: 1 s\nA| 1       |\n [operator~]\nlegend:\noperator+"
  expect chart.read("{top}\noperator~") fails _
  expect chart.read(top).naming.routines == [:named("operator+")]
  expect chart.read("{top}\noperator~ = bit_not").naming.routines == [:named("bit_not")]
}
