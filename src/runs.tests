// Checks the printed reports against what happened in a generated run.
import ./chart
import ./comparison
import ./ranking
import ./report
import ./testing/drawing { Plan, Step, play }
import ./testing/model { charges_by_path, doubtful_charge, figures_by_routine, order_of, share }
import ./testing/tables { attocoulombs, cells, figure, range_of }

test "rank agrees with the run that was drawn" (plan: Plan) {
  run = play(plan)
  samples = run.samples
  expected = figures_by_routine(samples)
  var idle = 0
  for sample in samples {
    if sample.stack.is_empty() { idle += sample.charge }
  }

  lines = cells(report.ranking_table(ranking.rank(chart.read(run.chart()))))
  rows = lines[..lines.size - 2]
  expect rows.size == expected.size
  expect Map.of(
    rows,
    row => (row[4], (attocoulombs(row[0]), attocoulombs(row[2]), row[3].to_int() else -1)),
  ) == expected
  expect rows.map(row => -attocoulombs(row[0])).is_sorted()
  expect attocoulombs(lines[rows.size][0]) == idle
  total = samples.sum(sample => sample.charge)
  expect attocoulombs(lines[rows.size + 1][0]) == total
  for line in lines { expect line[1] == share(attocoulombs(line[0]), total) }
}

test "compare agrees with the two runs that were drawn" (shared: List<Step>, a: Plan, b: Plan) {
  first = play(Plan { ..a, steps: shared + a.steps })
  second = play(Plan { ..b, steps: shared + b.steps })
  (before, after) = (charges_by_path(first.samples), charges_by_path(second.samples))
  var expected = List<(Text, Int?, Int?, (Int, Int)?)>()
  for path in Set.of(before.keys() + after.keys()) {
    (earlier, later) = (before.get(path), after.get(path))
    if path.contains("unresolved") {
      if earlier is some(charge) { expected.push((path, charge, none, none)) }
      if later is some(charge) { expected.push((path, none, charge, none)) }
    } else {
      change = (later else 0) - (earlier else 0)
      low = change - doubtful_charge(first.samples, path)
      expected.push((path, earlier, later, (low, change + doubtful_charge(second.samples, path))))
    }
  }

  compared = comparison.compare(chart.read(first.chart()), chart.read(second.chart()))
  rows = cells(report.comparison_table(compared))
    .map(row => (row[3], figure(row[0]), figure(row[1]), range_of(row[2])))
  expect rows.size == expected.size and Set.of(rows) == Set.of(expected)
  expect rows[..rows.size - 2].map(row => order_of(row.3)).is_sorted()
}
