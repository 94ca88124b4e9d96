// Returns each bar's label and slices, or else the column and the message of the rejection.
fn read(currents: Str, bars: Str = "") -> Text {
  found = CurrentRow.read(Line { number: 1, text: currents })
      .read_bars(Line { number: 2, text: bars }, 0) catch e {
    return "{e.place?.column else 0}: {e.message}"
  }

  found.map(bar => "{bar.label} {bar.start}..{bar.end}").join(", ")
}

const ruler = "mA | 1  | 2  | 3  |"

test "readings may be aligned in any way, in cells of any width" {
  row = CurrentRow.read(Line { number: 1, text: "  µA|1|  2.5|30\u{a0}  | " })
  expect row.nanoamperes == [1000, 2500, 30_000]
}

test "a damaged current row is rejected" {
  expect read("mV | 1 |") == "1: the current row has to start with A, mA, uA or nA"
  expect read(each("mA | 1 | 2", "mA |")) == "1: the current row has to end with a reading and a |"
  expect read("mA | 1 |   | 3 |") == `8: the reading "" isn't a number such as 12 or 0.35`
  expect read("mA | -1 |") == `4: the reading "-1" is negative`
  expect read("mA |\t1 |") == "5: a tab has no fixed width, so use spaces"
}

test "a bracket stands beneath a boundary, or one column inward" {
  expect read(ruler, "   [a             ]") == "a 0..3"
  expect read(ruler, "    [a           ]") == "a 0..3"
  expect read(ruler, "   [a  ][ b c    ]") == "a 0..1, b c 1..3"
  expect read(ruler, "    [a  ]     [b  ]") == "a 0..1, b 2..3"
  expect read("A|1|2|3|", " [a] [b]") == "a 0..1, b 2..3"
}

test "columns are counted as they look on a screen" {
  expect read(ruler, "   [é…x][同步    ]") == "é…x 0..1, 同步 1..3"
  expect read(ruler, "   [e\u{301}  ][b  ]") == "e\u{301} 0..1, b 1..2"
}

test "a bar that ends inside a slice, or beyond the readings, is rejected" {
  open = "this [ has to be beneath a | of the current row, or just after one"
  close = "this ] has to be beneath a | of the current row, or just before one"
  expect read(ruler, "  [a    ]") == "3: {open}"
  expect read(ruler, "     [a ]") == "6: {open}"
  expect read(ruler, "   [a ]") == "7: {close}"
  expect read(ruler, "   [a              ]") == "20: {close}"
}

test "a damaged bar row is rejected" {
  expect read(ruler, each("   [a", "   [a   [b  ]")) == "4: this [ has no ]"
  expect read(ruler, "   [a  ]    ]") == "13: this ] has no ["
  expect read(ruler, "   [   ]") == "4: this bar has no name"
  expect read(ruler, "   [a  ] b") == `8: "b" is outside any bar`
  expect read(ruler, " x [a  ]") == `2: "x" is outside any bar`
  expect read(ruler, "   [a\u{1b} ]") == "6: U+001B is a control character"
}
