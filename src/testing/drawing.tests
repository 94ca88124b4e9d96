// Plays out a generated run of calls, and draws it as a chart in any of the allowed styles.
import ../lines { Place }

const legend: List<Text> = ["legend:", "alpha", "buzz", "k = beta"]

// `routine` is empty for a label that can't be expanded. `width` is in columns.
pub table Label | text: Str  | routine: Str | width: Int {
  alpha         | "alpha"    | "alpha"      | 5
  clipped       | "al…"      | "alpha"      | 3
  beta          | "beta"     | "beta"       | 4
  defined       | "k"        | "beta"       | 1
  ambiguous     | "b~"       | ""           | 2
  unlisted      | "z.."      | ""           | 3
  wide          | "同 步"    | "同 步"      | 5
  accented      | "e\u{301}" | "e\u{301}"   | 1
}

// `places` is the number of decimal places between a unit and its nano unit.
pub table Prefix | text: Str | places: Int {
  whole          | ""        | 9
  milli          | "m"       | 6
  u              | "u"       | 3
  micro          | "\u{b5}"  | 3
  mu             | "\u{3bc}" | 3
  nano           | "n"       | 0
}

fn Prefix.write(self, nanos: Int) -> Text {
  digits = nanos.zero_pad(@places + 1)
  point = digits.size - @places
  "{digits[..point]}.{digits[point..]}".trim_end_chars("0").trim_suffix(".")
}

pub type Few = Int where 0 <= it <= 3
pub type Nanos = Int where 0 <= it <= 100_000_000

// A bracket that isn't inward stands beneath a |.
pub data Call { label: Label, opens_inward: Bool, closes_inward: Bool, label_indent: Few }
pub type NewCalls = List<Call> where it.size <= 3

// Before each slice, some calls return and then some begin. The reading has spaces on each side.
pub data Step { returns: Few, calls: NewCalls, nanoamperes: Nanos, left: Few, right: Few }

pub data Style {
  current_unit: Prefix,
  time_unit: Prefix,
  extra_nanoseconds: Nanos,  // a slice lasts 1 ns more than this
  indent: Few,
  is_legend_first: Bool,
  is_in_report: Bool,
  has_comments: Bool,
  has_crlf: Bool,
}

// A call on the stack, and where its [ is drawn.
pub data Frame { call: Call, first_slice: Int, place: Place }

// What a report should call it.
pub fn Frame.title(self) -> Text {
  if @call.label.routine != "" { return @call.label.routine }
  "{@call.label.text} (unresolved at {@place.line}:{@place.column})"
}

// `charge` is in attocoulombs.
pub data Sample { stack: List<Frame>, charge: Int }

// `pipes` has the column of each | in the current row.
pub data Run { style: Style, samples: List<Sample>, current_row: Text, pipes: List<Int> }

// A chart needs a slice, so there's always a `last` step.
pub data Plan { style: Style, steps: List<Step>, last: Step }

pub fn play(plan: Plan) -> Run {
  style = plan.style
  heading = "{" ".repeat(style.indent)}{style.current_unit.text}A|"
  var run = Run { style, samples: [], current_row: heading, pipes: [heading.char_count()] }
  var stack = List<Frame>()
  for slice, step in plan.steps + [plan.last] {
    pipe = run.pipes[slice]
    previous = copy stack
    stack.truncate(max(stack.size - step.returns, 0))
    var cell = " ".repeat(step.left) + style.current_unit.write(step.nanoamperes)
    cell.add(" ".repeat(step.right))
    for call in step.calls {
      is_pipe_taken = previous.get(stack.size)?.call.closes_inward == false
      column = if call.opens_inward or is_pipe_taken { pipe + 1 } else { pipe }
      label_end = column + call.label_indent + call.label.width
      cell = cell.pad_end(label_end - pipe + if call.closes_inward { 1 } else { 0 })
      place = Place { line: style.line_of_row(stack.size), column }
      stack.push(Frame { call, first_slice: slice, place })
    }

    run.current_row.add("{cell}|")
    run.pipes.push(pipe + cell.size + 1)
    run.samples.push(Sample { stack, charge: step.nanoamperes * (style.extra_nanoseconds + 1) })
  }

  run
}

// A bar as it's drawn, with the columns of its brackets.
pub data Stroke { label: Label, label_indent: Int, open: Int, close: Int }

// Returns the bars in each row, from the top.
pub fn Run.rows(self) -> List<List<Stroke>> {
  var rows = List<List<Stroke>>()
  for slice, sample in @samples {
    for depth, frame in sample.stack {
      rows.grow_to(depth + 1, [])
      if @samples.get(slice + 1) is some(next) and next.stack.get(depth) == frame { continue }
      rows[depth].push(Stroke {
        label: frame.call.label,
        label_indent: frame.call.label_indent,
        open: frame.place.column,
        close: @pipes[slice + 1] - if frame.call.closes_inward { 1 } else { 0 },
      })
    }
  }

  rows
}

pub fn Run.chart(self) -> Text { @chart_with(@rows()) }

// Draws the run's currents, with any bars beneath them.
pub fn Run.chart_with(self, rows: [List<Stroke>]) -> Text {
  var lines = @style.preamble() + [@current_row]
  for row in rows {
    if @style.has_comments { lines.append(["", "# [not a bar]"]) }
    lines.push(draw_row(row))
  }

  if not @style.is_legend_first { lines.extend(legend) }
  if @style.is_in_report { lines.append(["```", "[A link](elsewhere)"]) }
  lines.join(if @style.has_crlf { "\r\n" } else { "\n" })
}

// The lines before the current row.
fn Style.preamble(self) -> List<Text> {
  var lines = List<Text>()
  if @is_in_report { lines.append(["The watch drains overnight.", "```text"]) }
  if @is_legend_first { lines.extend(legend) }
  lines + ["slice: {@time_unit.write(@extra_nanoseconds + 1)} {@time_unit.text}s"]
}

pub fn Style.line_of_row(self, depth: Int) -> Int {
  @preamble().size + 1 + (depth + 1) * if @has_comments { 3 } else { 1 }
}

fn draw_row(row: [Stroke]) -> Text {
  var text = "", column = 1
  for bar in row {
    padding = bar.close - bar.open - 1 - bar.label_indent - bar.label.width
    text.add(" ".repeat(bar.open - column))
    text.add("[{" ".repeat(bar.label_indent)}{bar.label.text}{" ".repeat(padding)}]")
    column = bar.close + 1
  }

  text
}
