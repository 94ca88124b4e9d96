// Draws a wrong bar in a generated chart, and checks that the chart is rejected at that bar.
import ./lines { Place, Rejected }
import ./testing/drawing { Plan, Run, Stroke, play }
import ./testing/reading { rejection }

// What's wrong with a bar "k" over the slices start..end, judging by the stacks in those slices.
fn misfit(run: Run, depth: Int, start: Int, end: Int) -> Text? {
  if depth == 0 { return none }
  above = run.samples[start..end].filter_map(sample => sample.stack.get(depth - 1))
  first = above.first() else return `"k" has no caller in the row above`
  caller = first.call.label.text
  if above.first_where(frame => frame != first) is some(second) {
    return "\"k\" straddles two callers, \"{caller}\" and \"{second.call.label.text}\""
  }

  if above.size < end - start { "\"k\" reaches outside its caller, \"{caller}\"" } else { none }
}

test "a bar is accepted just when one caller is above it in every slice" (
  plan: Plan,
  row_pick: u8,
  start_pick: u8,
  is_inward: Bool,
) {
  run = play(plan)
  rows = run.rows()
  depth = Int(row_pick) % (rows.size + 1)
  start = Int(start_pick) % run.samples.size
  inset = if is_inward { 1 } else { 0 }
  for end in start + 1..=run.samples.size {
    (open, close) = (run.pipes[start] + inset, run.pipes[end] - inset)
    if close - open < 2 { continue }  // There's no room for the label.

    text =
      run.chart_with(rows[..depth] + [[Stroke { label: :defined, label_indent: 0, open, close }]])
    place = Place { line: run.style.line_of_row(depth), column: open }
    expect rejection(text)
      == misfit(run, depth, start, end).map(message => Rejected { place, message })
  }
}

test "a [ that's moved off its boundary is rejected" (plan: Plan, pick: u8, shift: u8) {
  run = play(plan)
  for depth, row in run.rows() {
    at = Int(pick) % row.size
    (left, right) = (if at == 0 { 1 } else { row[at - 1].close + 1 }, row[at].close - 2)
    open = right - Int(shift) % (right - left + 1)
    if run.pipes.has(open) or run.pipes.has(open - 1) { continue }

    var rows = run.rows()
    rows[depth][at] = Stroke { label: :defined, label_indent: 0, open, close: row[at].close }
    expect rejection(run.chart_with(rows)) == Rejected {
      place: Place { line: run.style.line_of_row(depth), column: open },
      message: "this [ has to be beneath a | of the current row, or just after one",
    }
  }
}

test "a ] that's moved off its boundary is rejected" (plan: Plan, pick: u8, shift: u8) {
  run = play(plan)
  for depth, row in run.rows() {
    at = Int(pick) % row.size
    (left, right) = (row[at].open + 2, (row.get(at + 1)?.open else row[at].close + 20) - 1)
    close = left + Int(shift) % (right - left + 1)
    if run.pipes.has(close) or run.pipes.has(close + 1) { continue }

    var rows = run.rows()
    rows[depth][at] = Stroke { label: :defined, label_indent: 0, open: row[at].open, close }
    expect rejection(run.chart_with(rows)) == Rejected {
      place: Place { line: run.style.line_of_row(depth), column: close },
      message: "this ] has to be beneath a | of the current row, or just before one",
    }
  }
}

test "a row of bars with stray text in it is rejected, wherever the legend is" (
  plan: Plan,
  row_pick: u8,
  place_pick: u8,
) {
  run = play(plan)
  rows = run.rows()
  if rows.is_empty() { return }

  number = run.style.line_of_row(Int(row_pick) % rows.size)
  chart_text = run.chart()
  lines = chart_text.lines().map(line => Text(line))
  row = lines[number - 1]
  indent = row.size - row.trim_start().size
  at = Int(place_pick) % (indent + 1)
  for stray in ["x", "1:", "isr ", ">", "-", "|", "\"", "(", "\u{200b}"] {
    for ending in ["", stray] {
      damaged = row[..at] + stray + row[at..] + ending
      for above in ["# A note", "legend:"] {
        text = (lines[..number - 1] + [above, damaged] + lines[number..]).join("\n")
        expect rejection(text)?.place?.line == number + 1
      }
    }
  }
}
