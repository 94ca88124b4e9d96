import ./testing/reading { verdict }

const slice: Str = "slice: 2 ns"
const ruler: Str = "nA | 1  | 2  | 3  |"

test "a slice's charge is its current times its length" {
  chart = read("\u{feff}# A note\r\n{ruler}\r\n   [a       ]\r\n\r\n        [b  ]\r\n{slice}")
  expect chart.charges == [2, 4, 6]
  expect chart.tree.calls.map(call => call.caller) == [none, 0]
}

test "a bar that doesn't fit beneath one caller is rejected where it's drawn" {
  expect verdict([slice, ruler, "   [a  ][b  ]", "   [c       ]"])
    == `4:4: "c" straddles two callers, "a" and "b"`
  expect verdict([slice, ruler, "   [a  ]", "   [c       ]"])
    == `4:4: "c" reaches outside its caller, "a"`
  expect verdict([slice, ruler, "   [a  ]", "        [c  ]"])
    == `4:9: "c" has no caller in the row above`
}

test "a chart needs one slice length and one current row" {
  expect verdict([]) == `there's no current row, such as "mA | 0.4 | 12 |"`
  expect verdict([ruler]) == `there's no slice length, such as "slice: 10 ms"`
  expect verdict([slice, ruler, ruler]) == "3:1: a chart can only have one current row"
  expect verdict([slice, ruler, slice]) == "3:1: a chart can only have one slice length"
  expect verdict(["slice: 0 s"]) == "1:1: the slice length can't be zero"
  expect verdict(["slice: 10"]) == "1:1: the slice length doesn't end in s, ms, us or ns"
  expect verdict([slice, "   [a  ]", ruler]) == "2:4: the current row has to come before the bars"
}

test "a line that isn't understood is never skipped" {
  expect verdict([slice, ruler, "    a  ]"]).starts_with("3:5: expected")
}

test "the largest charge is kept, and one past it is rejected" {
  most = Int.max_value()
  expect read("slice: {most} ns\nnA|{most}|0|").charges == [i128(most) * most, 0]
  expect verdict([slice, "nA|{most}|1|"]) == "the readings are too large to add up"
}

test "the legend may come first, and its names may look like other lines" {
  chart = read("legend:\nslice::next\nor = operator|\n{slice}\n{ruler}\n   [sl~][or ]")
  expect chart.naming.routines == [:named("slice::next"), :named("operator|")]
}

test "the legend doesn't swallow bars or a second chart" {
  expect read("{slice}\n{ruler}\nlegend:\nabc\n   [a~ ]").naming.routines == [:named("abc")]
  expect verdict([slice, ruler, "legend:", ruler]) == "4:1: a chart can only have one current row"
  expect verdict(["legend:", slice, ruler, "    a  ]"]).starts_with("4:5: expected")
}

test "the legend doesn't swallow a row of bars that has lost its start" {
  expect verdict([slice, ruler, "legend:", "abc", each("    a  ]", "    a  ][b  ]")])
    == "5:5: this looks like a row of bars, but its first ] has no ["
  expect verdict([slice, ruler, "legend:", "   [a  ]", " > [b  ]"]).starts_with("5:2: expected")
  expect verdict([slice, ruler, "legend:", "at = operator[]", "d = -[Face draw]"]) == "accepted"
}

test "the legend doesn't swallow a row of bars that has text in its margin" {
  expect verdict([slice, ruler, "legend:", "abc", each("1: [a  ]", "  >[a  ][b  ]"), "   [c  ]"])
    .starts_with("5:")
  expect verdict([slice, ruler, "legend:", "-[Face draw]"])
    == `4:1: this looks like a row of bars. If it's a name, write "label = name"`
  expect verdict([slice, ruler, "legend:", "List::operator[]", "sum(int[])"]) == "accepted"
}

test "the legend has to give full names" {
  expect verdict(["legend:", each("ble_s~", "b = ble_s~")])
    == `2:1: the legend's "ble_s~" is itself clipped`
  expect verdict(["legend:", each("b = ", " = ble")])
    .ends_with("expected a label before the = and a full name after it")
}

const fence: Str = "```"

test "a chart is found in a bug report, among prose and other code" {
  report = [
    "The watch drains overnight.",
    "```inline``` code isn't a block.",
    "```log",
    "[boot] ok",
    fence,
    "```text",
    slice,
    ruler,
    "   [a  ]",
    fence,
    "[A link](elsewhere)",
  ]
  chart = read(report.join("\n"))
  expect chart.charges == [2, 4, 6]
  expect chart.tree.calls.map(call => call.bar.place.line) == [9]
}

test "a code block that quotes backticks, or is in a list, doesn't hide the chart" {
  log = each("````\n```\n````", "```\n```c\n```", "1. ```log\n   boot\n   ```")
  expect verdict(["See:", log, "And:", fence, slice, ruler, fence]) == "accepted"
}

test "a chart isn't cut short by backticks that don't close its block" {
  expect verdict(["````", slice, ruler, "   [a  ]", fence, "   [b  ]", "````"]).starts_with("5:1:")
}

test "a bug report with two charts, or one that's cut short, is rejected" {
  expect verdict([fence, slice, ruler, fence, fence, slice, ruler, fence])
    == "7:1: a chart can only have one current row"
  expect verdict(["See:", fence, slice, ruler]) == "2:1: this code block isn't closed"
}

test "a list of names isn't taken for one name" {
  expect verdict(["legend:", each("ble_sync, ble_scan", "b = ble_sync,ble_scan")])
    == `2:1: put each of the legend's names on its own line, as "name" or "label = name"`
  expect verdict([slice, ruler, "legend:", "max(int, int)", "Map<K, V>::get"]) == "accepted"
}

test "a second name on a legend line isn't overlooked" {
  line = each(
    "gps_fix ble_scan",
    "gps_fix(), ble_scan()",
    "gps_fix;ble_scan",
    "hr = heart_rate   bs = ble_scan",
    "bs=ble_scan",
    "- ble_scan",
  )
  expect verdict([slice, ruler, "   [ble_s~  ]", "legend:", "ble_sync", line]).starts_with("6:1:")
}

test "a name of several words needs a label, which may be the name itself" {
  expect verdict(["legend:", "heart rate"])
    == `2:1: this could be several names. If it's one, write "label = name"`
  entry = each("hr = heart rate", "heart rate = heart rate")
  expect read("{slice}\n{ruler}\n   [he~]\nlegend:\n{entry}").naming.routines
    == [:named("heart rate")]
}

test "a label with a symbol, or that's clipped among its parameters, isn't taken for a list" {
  entry = each("op== = operator==(a) const", "max(int, ~ = max(int, int)", "~, b) = max(a, b)")
  expect verdict([slice, ruler, "legend:", entry]) == "accepted"
}

test "a list isn't taken for one label because it ends in a clip mark" {
  names = ["legend:", "  ble_sync", "  ble_scan, hea~ = heart_rate"]
  expect verdict([slice, ruler, "   [ble_s~  ]"] + names)
    == `6:3: put each of the legend's names on its own line, as "name" or "label = name"`
}

test "only a comment below the current row gets a warning, in order with those about names" {
  comment = "#  [a  ][b  ]"
  chart = read([comment, slice, ruler, comment, "   [a~ ]", "legend:", comment].join("\n"))
  expect chart.warnings().map(warning => warning.place.line) == [4, 5, 7]
}

test "a stray row is rejected whatever its labels hold, unless a tab hides its columns" {
  expect verdict([fence, slice, ruler, fence, "   [a\u{200e}  ]"]).starts_with("5:4:")
  expect verdict([fence, slice, ruler, fence, each("   \t[a  ]", "   [a\t  ]")]) == "accepted"
}
