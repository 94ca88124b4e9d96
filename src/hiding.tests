// Puts characters that can't be seen in each place of a chart, and checks that none hides anything.
import unicode
import ./chart
import ./lines { Place }
import ./renames { Rename }
import ./testing/drawing { Plan, Style, play }
import ./testing/plain_reader { invisible_chars, is_refused }

// What a report is made from, or where the chart was rejected.
type Outcome = accepted(List<i128>, List<Text>) | rejected_at(Place?)

fn outcome(lines: [Text]) -> Outcome {
  found = chart.read(lines.join("\n")) catch e { return :rejected_at(e.place) }
  :accepted(found.charges, found.naming.routines.map(routine => routine.title()))
}

const sample: List<Text> = [
  "slice: 1 ms",
  "mA | 1   | 9   |",
  "   [同~ ][#1  ]",
  " # radio",
  "legend:",
  "  同a",
  "  同b",
  "",
  "  #1 = c",
]

fn with_line(index: Int, line: Text) -> List<Text> {
  sample[..index] + [line] + sample[index + 1..]
}

test "an invisible character is rejected anywhere but in a comment, or as a byte order mark" {
  expect outcome(sample) is :accepted(_, _)
  c = each(invisible_chars)
  for index, line in sample {
    for at in unicode.char_indices(line).map(((offset, _)) => offset) + [line.size] {
      lines = with_line(index, "{line[..at]}{c}{line[at..]}")
      if line[..at].starts_with(" #") or (c == '\u{feff}' and index == 0 and at == 0) {
        expect outcome(lines) == outcome(sample)
      } else if line.starts_with("  #1 = ") and 3 <= at <= 6 {
        // The line no longer has a label of digits and then " = ", so it's a comment.
        expect outcome(lines) == outcome(with_line(index, ""))
      } else if line[..at].has('[') or sample[..index].has("legend:") {
        place = Place { line: index + 1, column: 1 + unicode.display_width(line[..at]) }
        expect outcome(lines) == :rejected_at(place)
        _ = chart.read(lines.join("\n")) catch e {
          expect e.message.starts_with("U+{Int(c).hex(4).upper_ascii()} ")
        }
      } else {
        expect outcome(lines) is :rejected_at(some(place)) and place.line == index + 1
      }
    }
  }
}

test "a name in the legend and a rename refuse the same characters, and no others" {
  for code in 0x7f..0x1_0000 {
    c = Char.of(u32(code)) else continue
    name = "f({c})"
    is_listed = outcome(["slice: 1 s", "A|1|", "legend:", "{name} = g"]) is :accepted(_, _)
    expect is_listed == not is_refused(c)
    for value in ["{name} = g", "g = {name}"] {
      if is_refused(c) {
        expect Rename.read(value) fails _
      } else {
        expect Rename.read(value) succeeds
      }
    }
  }
}

test "a carriage return in place of a line's end never hides the next line" (plan: Plan) {
  style = Style { ..plan.style, is_in_report: false }
  lines = play(Plan { ..plan, style }).chart().lines().map(line => Text(line))
  for index, line in lines {
    if line.is_empty() { continue }
    joined = lines[..index] + ["# note\r{line}"] + lines[index + 1..]
    expect outcome(joined) == :rejected_at(Place { line: index + 1, column: 1 })
  }
}

test "a comment may end in carriage returns and spaces" {
  expect outcome(with_line(3, "# radio{each("\r", "\r\r", "\r \t")}")) == outcome(sample)
}

test "text outside the chart's code block may hold an invisible character or a carriage return" {
  prose = "# See{each(invisible_chars + ['\r'])}below"
  expect outcome([prose, "```"] + sample + ["```", prose])
    == outcome(["", "```"] + sample + ["```"])
}
