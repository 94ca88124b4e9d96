// Checks the printed reports against what happened in a generated run. The expected figures come
// from the call stack of each slice, and not from the bars.
import ./chart
import ./comparison
import ./drawing { Plan, Sample, Step, play }
import ./ranking
import ./report

// Splits a table into the cells of each line below its heading.
pub fn cells(printed: Str) -> List<List<Text>> {
  printed.lines()[1..].map(line => {
    line.split_text("  ").filter(cell => not cell.is_blank()).map(cell => Text(cell.trim()))
  })
}

fn attocoulombs(cell: Str) -> Int {
  (whole, fraction) = cell.cut('.')
  (whole + (fraction else "").pad_end(12, '0')).to_int() else panic("\"{cell}\" isn't a charge")
}

pub fn share(part: Int, total: Int) -> Text {
  if total == 0 { return "-" }
  tenths = (i128(part) * 2000 + total) / (2 * total)
  "{tenths / 10}.{tenths % 10}%"
}

// Gives each routine's own charge, its charge with callees and its calls, from row `top` down.
pub fn figures_by_routine(samples: [Sample], top: Int = 0) -> Map<Text, (Int, Int, Int)> {
  frames = Set.of(samples.flat_map(sample => copy sample.stack[top..]))
  var figures = Map<Text, (Int, Int, Int)>()
  for title in Set.of(frames.map(frame => frame.title())) {
    var own = 0, with_callees = 0
    for sample in samples {
      if sample.stack.last()?.title() == title { own += sample.charge }
      if sample.stack[top..].any(frame => frame.title() == title) { with_callees += sample.charge }
    }

    figures[title] = (own, with_callees, frames.count(frame => frame.title() == title))
  }

  figures
}

test "rank agrees with the run that was drawn" (plan: Plan) {
  run = play(plan)
  samples = run.samples
  expected = figures_by_routine(samples)
  var idle = 0
  for sample in samples {
    if sample.stack.is_empty() { idle += sample.charge }
  }

  lines = cells(report.ranking_table(ranking.rank(chart.read(run.chart()))))
  rows = lines[..lines.size - 2]
  expect rows.size == expected.size
  expect Map.of(
    rows,
    row => (row[4], (attocoulombs(row[0]), attocoulombs(row[2]), row[3].to_int() else -1)),
  ) == expected
  expect rows.map(row => -attocoulombs(row[0])).is_sorted()
  expect attocoulombs(lines[rows.size][0]) == idle
  total = samples.sum(sample => sample.charge)
  expect attocoulombs(lines[rows.size + 1][0]) == total
  for line in lines { expect line[1] == share(attocoulombs(line[0]), total) }
}

pub fn charges_by_path(samples: [Sample]) -> Map<Text, Int> {
  var charges = Map<Text, Int>()
  charges["(idle)"] = 0
  for sample in samples {
    var path = "(idle)"
    for depth, frame in sample.stack {
      path = if depth == 0 { frame.title() } else { "{path} > {frame.title()}" }
      charges.get_or_insert(path, 0) += 0
    }

    charges.get_or_insert(path, 0) += sample.charge
    charges.get_or_insert("(total)", 0) += sample.charge
  }

  charges
}

// Adds up the charges of the unresolved paths that may be this one. Of the labels that can't be
// expanded, "b~" fits one name that's drawn, and "z.." fits none.
pub fn doubtful_charge(samples: [Sample], path: Str) -> Int {
  samples.sum(sample => {
    labels = sample.stack.map(frame => frame.call.label)
    names = labels.map(label => if label == :ambiguous { "beta" } else { label.routine })
    if labels.has(:ambiguous) and names.join(" > ") == path { sample.charge } else { 0 }
  })
}

// Sorts as a comparison's rows should.
pub fn order_of(change: (Int, Int)?) -> (Int, Int) {
  (low, high) = change else return (1, 1)
  least = if low <= 0 <= high { 0 } else { min(low.abs(), high.abs()) }
  (-least, -max(low.abs(), high.abs()))
}

test "compare agrees with the two runs that were drawn" (shared: List<Step>, a: Plan, b: Plan) {
  first = play(Plan { ..a, steps: shared + a.steps })
  second = play(Plan { ..b, steps: shared + b.steps })
  (before, after) = (charges_by_path(first.samples), charges_by_path(second.samples))
  var expected = List<(Text, Int?, Int?, (Int, Int)?)>()
  for path in Set.of(before.keys() + after.keys()) {
    (earlier, later) = (before.get(path), after.get(path))
    if path.contains("unresolved") {
      if earlier is some(charge) { expected.push((path, charge, none, none)) }
      if later is some(charge) { expected.push((path, none, charge, none)) }
    } else {
      change = (later else 0) - (earlier else 0)
      low = change - doubtful_charge(first.samples, path)
      expected.push((path, earlier, later, (low, change + doubtful_charge(second.samples, path))))
    }
  }

  compared = comparison.compare(chart.read(first.chart()), chart.read(second.chart()))
  rows = cells(report.comparison_table(compared))
    .map(row => (row[3], figure(row[0]), figure(row[1]), range_of(row[2])))
  expect rows.size == expected.size and Set.of(rows) == Set.of(expected)
  expect rows[..rows.size - 2].map(row => order_of(row.3)).is_sorted()
}

pub fn figure(cell: Str) -> Int? {
  if cell == "-" { none } else { attocoulombs(cell) }
}

// Reads the two ends of a change, which are the same if it's one figure.
pub fn range_of(cell: Str) -> (Int, Int)? {
  if cell == "?" { return none }
  (low, high) = cell.cut_text("..")
  (attocoulombs(low), attocoulombs(high else low))
}
