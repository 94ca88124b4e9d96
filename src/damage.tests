// Damages charts, and checks that each is read or rejected just as the plain reader says.
import ./chart
import ./comparison
import ./ranking
import ./report
import ./testing/drawing { Plan, play }
import ./testing/plain_reader { PlainBar, PlainChart }

table Damage | text: Str {
  nothing    | ""
  space      | " "
  open       | "["
  close      | "]"
  pipe       | "|"
  newline    | "\n"
  mark       | "…"
  wide       | "同"
  accent     | "\u{301}"
  digits     | "999999999999"
  point      | "."
  comment    | "#"
  tab        | "\t"
  invisible  | "\u{200b}"
  lone_cr    | "\r"
}

type Outcome = accepted(PlainChart) | rejected_at(Int?)

fn outcome(text: Str) -> Outcome {
  found = chart.read(text) catch e { return :rejected_at(e.place?.line) }
  bars = found.tree.calls.map(call => PlainBar {
    label: call.bar.label,
    line: call.bar.place.line,
    column: call.bar.place.column,
    depth: call.bar.depth,
    slices: List.filled_by(call.bar.end - call.bar.start, at => call.bar.start + at),
  })

  warned_comments = found.skipped.map(warning => warning.place.line)
  :accepted(PlainChart { charges: found.charges, bars, warned_comments })
}

fn plain_outcome(text: Str) -> Outcome {
  :accepted(plain_reader.read(text) catch e { return :rejected_at(e.line) })
}

fn damaged(text: Str, position: Int, damage: Damage, replaces: Bool) -> Text {
  var chars = text.char_list().map(c => "{c}")
  at = position % chars.size
  chars[at] = if replaces { damage.text } else { chars[at] + damage.text }
  chars.join("")
}

test "a damaged chart is rejected at the right line, or read as it's now drawn" (
  plan: Plan,
  edits: List<(u16, Damage, Bool)>,
) {
  original = play(plan).chart()
  var text = original
  for (position, damage, replaces) in edits.first_items(3) {
    // Generated numbers tend to be small, so they're spread out over the chart.
    text = damaged(text, Int(position) * 7919, damage, replaces)
    expect outcome(text) == plain_outcome(text)
  }

  found = chart.read(text) catch _ { return }
  expect report.ranking_table(ranking.rank(found)).ends_with("(total)\n")
  expect report.comparison_table(comparison.compare(chart.read(original), found))
    .ends_with("(total)\n")
}

const sample: Str = """
  ```
  slice: 2.5 ms
  mA | 1  |2| 0.3 |40|
      [main      ][b~]
     [a  ][c     ]
          [k]
  legend:
  k = ble
  #1 = n
  f(x = 0)
  g<y = 1> = h
  ```
  """

test "a sample with any one character damaged is read or rejected as the plain reader says" {
  expect outcome(sample) is :accepted(_)
  (damage, replaces) = (each(Damage.all), each(false, true))
  for position in 0..sample.char_count() {
    text = damaged(sample, position, damage, replaces)
    expect outcome(text) == plain_outcome(text)
  }
}

// One wrong character can make a piece of the chart from the text around it.
const report_with_near_misses: Str = """
  legend::
  ```
  #  [a  ]
  slice: 2.5 ms
  mA | 1  |2| 0.3 |40|
  #1 [a  ] [b]
  # ][    ][[c     ]
  ```
     [a  ][b].
  .  [a  ]
     [    ]
     [a ][b]
  """

test "a report with text that's nearly a piece of its chart is judged as the plain reader says" {
  expect outcome(report_with_near_misses) is :accepted(_)
  (damage, replaces) = (each(Damage.all), each(false, true))
  for position in 0..report_with_near_misses.char_count() {
    text = damaged(report_with_near_misses, position, damage, replaces)
    expect outcome(text) == plain_outcome(text)
  }
}

test "every short row of bars beneath the narrowest cells is judged as the plain reader says" {
  top = "slice: 1 s\nA|1|2 |\n{each("", " [a][b]\n", " [a   ]\n", "   [b ]\n")}"
  var rows: List<Text> = [""]
  for _ in 0..7 {
    rows = rows.flat_map(row => [" ", "[", "]", "k"].map(c => row + c))
  }

  for row in rows {
    expect outcome("{top} {row}") == plain_outcome("{top} {row}")
  }
}
