// Plays out a run of calls, draws it as a chart, and checks the printed reports against what
// happened. The expected figures come from the call stack of each slice, and not from the bars.
import ./chart
import ./comparison
import ./ranking
import ./report

const legend: Str = "legend:\nalpha\nbuzz\nk = beta"

// `routine` is empty for a label that can't be expanded.
table Label | text: Str | routine: Str {
  alpha     | "alpha"   | "alpha"
  clipped   | "al…"     | "alpha"
  beta      | "beta"    | "beta"
  key       | "k"       | "beta"
  ambiguous | "b~"      | ""
  unlisted  | "z.."     | ""
}

type Returns = Int where 0 <= it <= 3
type NewCalls = List<Label> where it.size <= 3

// Before each slice, some calls return and then some begin.
data Step { returns: Returns, calls: NewCalls, microamperes: u16 }

// `title` is what a report should call it. No two frames begin in the same place.
data Frame { label: Label, first_slice: Int, title: Text }

// A slice lasts 1 ms, so its current in µA is also its charge in nC.
data Sample { stack: List<Frame>, nanocoulombs: Int }

fn play(steps: [Step]) -> List<Sample> {
  var samples = List<Sample>(), stack = List<Frame>()
  for slice, step in steps {
    stack.truncate(max(stack.size - step.returns, 0))
    for label in step.calls {
      title: Text = if label.routine == "" {
        "{label.text} (unresolved at {3 + stack.size}:{3 + 8 * slice})"
      } else {
        label.routine
      }

      stack.push(Frame { label, first_slice: slice, title })
    }

    samples.push(Sample { stack, nanocoulombs: step.microamperes })
  }

  samples + [Sample { stack: [], nanocoulombs: 7 }]
}

fn draw(samples: [Sample]) -> Text {
  var text = "slice: 1 ms\nuA|"
  for sample in samples { text.add("{sample.nanocoulombs}".pad_start(7) + "|") }
  for depth in 0..(samples.map(sample => sample.stack.size).max() else 0) {
    text.add("\n  ")
    for slice, sample in samples {
      frame = sample.stack.get(depth) else {
        text.add(" ".repeat(8))
        continue
      }

      opening: Text = if frame.first_slice == slice { "[{frame.label.text}" } else { "" }
      goes_on = samples[slice + 1].stack.get(depth)?.first_slice == frame.first_slice
      text.add(opening + " ".repeat(7 - opening.char_count()) + if goes_on { " " } else { "]" })
    }
  }

  "{text}\n{legend}"
}

// Splits a table into the cells of each line below its heading.
fn cells(printed: Str) -> List<List<Text>> {
  printed.lines()[1..].map(line => {
    line.split_text("  ").filter(cell => not cell.is_blank()).map(cell => Text(cell.trim()))
  })
}

fn nanocoulombs(cell: Str) -> Int {
  (whole, fraction) = cell.cut('.')
  (whole + (fraction else "").pad_end(3, '0')).to_int() else panic("\"{cell}\" isn't a charge")
}

test "rank agrees with the run that was drawn" (steps: List<Step>) {
  samples = play(steps)
  var expected = Map<Text, (Int, Int, Int)>(), idle = 0
  for title in Set.of(samples.flat_map(sample => sample.stack.map(frame => frame.title))) {
    var own = 0, with_callees = 0, calls = 0
    for slice, sample in samples {
      if sample.stack.last()?.title == title { own += sample.nanocoulombs }
      if sample.stack.any(frame => frame.title == title) { with_callees += sample.nanocoulombs }
      calls += sample.stack.count(frame => frame.title == title and frame.first_slice == slice)
    }

    expected[title] = (own, with_callees, calls)
  }

  for sample in samples {
    if sample.stack.is_empty() { idle += sample.nanocoulombs }
  }

  lines = cells(report.ranking_table(ranking.rank(chart.read(draw(samples)))))
  rows = lines[..lines.size - 2]
  expect rows.size == expected.size
  expect Map.of(
    rows,
    row => (row[4], (nanocoulombs(row[0]), nanocoulombs(row[2]), row[3].to_int() else -1)),
  ) == expected
  expect rows.map(row => -nanocoulombs(row[0])).is_sorted()
  expect nanocoulombs(lines[rows.size][0]) == idle
  expect nanocoulombs(lines[rows.size + 1][0]) == samples.sum(sample => sample.nanocoulombs)
}

fn charges_by_path(samples: [Sample]) -> Map<Text, Int> {
  var charges = Map<Text, Int>()
  for sample in samples {
    var path = "(idle)"
    for depth, frame in sample.stack {
      path = if depth == 0 { frame.title } else { "{path} > {frame.title}" }
      charges.get_or_insert(path, 0) += 0
    }

    charges.get_or_insert(path, 0) += sample.nanocoulombs
    charges.get_or_insert("(total)", 0) += sample.nanocoulombs
  }

  charges
}

test "compare agrees with the two runs that were drawn" (
  shared: List<Step>,
  a: List<Step>,
  b: List<Step>,
) {
  (first, second) = (play(shared + a), play(shared + b))
  (before, after) = (charges_by_path(first), charges_by_path(second))
  var expected = List<(Text, Int?, Int?, Int?)>()
  for path in Set.of(before.keys() + after.keys()) {
    (earlier, later) = (before.get(path), after.get(path))
    if path.contains("unresolved") {
      if earlier is some(charge) { expected.push((path, charge, none, none)) }
      if later is some(charge) { expected.push((path, none, charge, none)) }
    } else {
      expected.push((path, earlier, later, (later else 0) - (earlier else 0)))
    }
  }

  compared = comparison.compare(chart.read(draw(first)), chart.read(draw(second)))
  rows = cells(report.comparison_table(compared))
    .map(row => (row[3], figure(row[0], "-"), figure(row[1], "-"), figure(row[2], "?")))
  expect rows.size == expected.size and Set.of(rows) == Set.of(expected)
  expect rows[..rows.size - 2]
    .map(row => if row.3 is some(change) { -change.abs() } else { 1 })
    .is_sorted()
}

fn figure(cell: Str, blank: Str) -> Int? {
  if cell == blank { none } else { nanocoulombs(cell) }
}

table Damage | text: Str {
  nothing    | ""
  space      | " "
  open       | "["
  close      | "]"
  pipe       | "|"
  newline    | "\n"
  mark       | "…"
  wide       | "同"
  accent     | "\u{301}"
  digits     | "999999999999"
}

test "a damaged chart is rejected or reported, and never panics" (
  steps: List<Step>,
  edits: List<(u16, Damage, Bool)>,
) {
  original = draw(play(steps))
  var chars = original.char_list().map(c => "{c}")
  for (position, damage, replaces) in edits.first_items(3) {
    at = Int(position) % chars.size
    chars[at] = if replaces { damage.text } else { chars[at] + damage.text }
  }

  damaged = chart.read(chars.join("")) catch _ { return }
  expect report.ranking_table(ranking.rank(damaged)).ends_with("(total)\n")
  expect report.comparison_table(comparison.compare(chart.read(original), damaged))
    .ends_with("(total)\n")
}
