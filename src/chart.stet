// Reads a whole chart. README.md describes the format.
part proofs/chart

import unicode
import ./calls { Bar, CallTree, Misfit }
import ./entries { Entry }
import ./fences { find_chart }
import ./legend { Legend }
import ./lines { Line, Rejected, Warning }
import ./renames { Renames }
import ./routines { Naming, Routine }
import ./rows { CurrentRow, is_current_row }
import ./units { Charge }

pub data Chart {
  charges: List<Charge>,  // one for each slice
  slice_nanoseconds: Int,
  tree: CallTree,
  legend: Legend,
  naming: Naming,
  skipped: List<Warning>,         // one for each comment that holds a bar
  renames: Renames = Renames {},  // already applied to `naming`, but never to the legend
} where naming.routines.size == tree.calls.size and charges.all(charge => charge >= 0)

// In nanoseconds.
pub fn Chart.duration(self) -> i128 {
  claim result == @charges.size * @slice_nanoseconds

  i128(@charges.size) * @slice_nanoseconds
}

pub fn Chart.warnings(self) -> List<Warning> {
  (@skipped + @naming.warnings).sorted_by(warning => warning.place.line)
}

// Says whether an unresolved bar with this label may have this name, once it's renamed.
pub spec fn Chart.allows(self, label: Text, name: Text) -> Bool {
  any old_name: Text {
    @legend.allows(label, old_name) and @renames.apply(old_name) == name
  }
}

pub fn Chart.renamed(take self, renames: Renames) -> Chart {
  require @renames.new_names.is_empty()

  claim result.renames == renames and every at, routine in old @naming.routines {
    if routine is :named(name) {
      result.naming.routines[at] == :named(renames.apply(name))
    } else {
      result.naming.routines[at] == routine
    }
  }

  // Nothing changes but names, and with no renames nothing does.
  claim identical(result, Chart { ..old self, naming: result.naming, renames: result.renames })
  claim if renames.new_names.is_empty() { identical(result, old self) }

  if renames.new_names.is_empty() { return self }
  @naming.routines = @naming.routines.map(routine => renames.apply_to(routine))
  @renames = renames
  self
}

pub fn read(text: Str) -> Chart {
  claim if succeeds {
    is_read_from(result, find_chart(text).lines, find_chart(text).outside)
  }

  page = find_chart(text)
  read_lines(page.lines, page.outside)
}

fn read_lines(lines: [Line], outside: [Line]) -> Chart {
  claim if succeeds { is_read_from(result, lines, outside) }

  var draft = Draft {}
  for at, line in lines {
    invariant draft.has_read(lines[..at])

    spec before = draft
    draft.add(line)
    proof one_more_line(before, draft, lines[..at], line)
    prove identical(lines[..at + 1], lines[..at] + [line])
  }

  if draft.currents is some(currents) { reject_strays(outside, currents) }
  draft.finish()
}

// Says whether the chart has the charges and the bars that are drawn in these lines, and no piece
// of it is left outside them.
spec fn is_read_from(chart: Chart, lines: [Line], outside: [Line]) -> Bool {
  any currents: CurrentRow {
    (any line in lines { currents.is_drawn_in(line) })
      and has_every_bar(chart.tree, lines.filter(line => is_bar_row(line)), currents)
      and (every line in outside { not is_stray(line, currents) })
      and (any line in lines { gives_slice(line, chart.slice_nanoseconds) })
      and are_charges(chart.charges, currents, chart.slice_nanoseconds)
  }
}

spec fn is_stray(line: Line, currents: CurrentRow) -> Bool {
  unicode.trim(line.text) == "legend:" or currents.is_row_of_bars(line)
}

spec fn is_bar_row(line: Line) -> Bool { unicode.trim(line.text).starts_with("[") }

// Says whether the tree has the bars of each row, at that row's depth, and no others.
spec fn has_every_bar(tree: CallTree, rows: [Line], currents: CurrentRow) -> Bool {
  bars = tree.calls.map(call => call.bar)
  (every bar in bars { bar.depth < rows.size }) and every depth, row in rows {
    currents.are_bars_of(row, depth, bars.filter(bar => bar.depth == depth))
  }
}

spec fn gives_slice(line: Line, nanoseconds: Int) -> Bool {
  unicode.trim(line.text).strip_prefix("slice:") is some(time)
    and units.read_time(unicode.trim(time)) returns length
    and length == nanoseconds
}

spec fn are_charges(charges: [Charge], currents: CurrentRow, nanoseconds: Int) -> Bool {
  charges.size == currents.nanoamperes.size
    and every slice, charge in charges { charge == currents.nanoamperes[slice] * nanoseconds }
}

// If these were ignored like other text, their charges would go to the wrong routines.
fn reject_strays(outside: [Line], currents: CurrentRow) {
  claim succeeds == every line in outside { not is_stray(line, currents) }

  for line in outside {
    if unicode.trim(line.text) == "legend:" {
      fail line.rejected("this legend is outside the chart's code block")
    }

    if currents.has_only_bars(line) {
      fail line.rejected("this row of bars is outside the chart's code block")
    }
  }
}

// What the lines so far have said.
type Draft {
  slice_nanoseconds: Int? = none,
  currents: CurrentRow? = none,
  tree: CallTree = CallTree(),
  depth: Size = 0,  // of the next row of bars
  legend: Legend = Legend(),
  is_in_legend: Bool = false,
  skipped: List<Warning> = [],
}

fn Draft.add(edit self, line: Line) {
  claim if succeeds { is_step(old self, line, self) }

  content = unicode.trim(line.text)
  if content.is_empty() { return }

  // The chart's own lines are looked for first, so that the legend can never swallow one.
  if @is_comment(content) {
    @skip_comment(line)
  } else if content.starts_with("[") {
    @add_bars(line)
    @is_in_legend = false
  } else if content.strip_prefix("slice:") is some(time) and not time.starts_with(":") {
    @set_slice(line, unicode.trim(time))
  } else if is_current_row(line.text) {
    if @currents is not none { panic("find_chart rejects a second current row") }
    @currents = CurrentRow.read(line)
    @is_in_legend = false
  } else if content == "legend:" {
    @is_in_legend = true
  } else if @is_in_legend {
    entry = Entry.read(line)
    @legend.add(entry.label, entry.name)
  } else {
    fail line.rejected(unknown_line)
  }
}

const unknown_line: Str =
  `expected a row such as "mA | 12 |" or "[name]", "slice:", "legend:" or "#"`

fn Draft.is_comment(self, content: Str) -> Bool {
  if @is_in_legend { entries.is_comment(content) } else { content.starts_with("#") }
}

fn Draft.skip_comment(edit self, line: Line) {
  // An editor may show what follows as a line of its own.
  if unicode.trim(line.text).has('\r') {
    fail line.rejected("this comment has a carriage return with more text after it")
  }

  // A row may be commented out on purpose, or may only be numbered, as in "#1".
  if @currents is some(currents) and currents.has_bar(line) {
    message = "this line is a comment, so its bars are skipped"
    @skipped.push(Warning { place: line.start(), message })
  }
}

fn Draft.set_slice(edit self, line: Line, time: Str) {
  if @slice_nanoseconds is not none { fail line.rejected("a chart can only have one slice length") }
  nanoseconds = units.read_time(time) catch e { fail line.rejected("the slice length {e.message}") }
  if nanoseconds == 0 { fail line.rejected("the slice length can't be zero") }
  @slice_nanoseconds = nanoseconds
}

fn Draft.add_bars(edit self, line: Line) {
  claim if succeeds { adds_row(old self, line, self) }

  currents = @currents else fail line.rejected("the current row has to come before the bars")
  bars = currents.read_bars(line, @depth)
  for at, bar in bars {
    invariant @tree.calls.map(call => call.bar)
      == (old @tree).calls.map(call => call.bar) + bars[..at]

    @tree.add(bar) catch misfit {
      fail Rejected { place: bar.place, message: explain(bar, misfit) }
    }
  }

  @depth += 1
}

fn explain(bar: Bar, misfit: Misfit) -> Text {
  match misfit {
    :straddles(left, right) => "\"{bar.label}\" straddles two callers, \"{left}\" and \"{right}\""
    :sticks_out(caller) => "\"{bar.label}\" reaches outside its caller, \"{caller}\""
    :no_caller => "\"{bar.label}\" has no caller in the row above"
  }
}

fn Draft.finish(take self) -> Chart {
  claim if succeeds {
    result.tree.calls == (old @tree).calls
      and old @currents is some(currents)
      and old @slice_nanoseconds == result.slice_nanoseconds
      and are_charges(result.charges, currents, result.slice_nanoseconds)
  }

  currents = @currents else fail rejected("there's no current row, such as \"mA | 0.4 | 12 |\"")
  nanoseconds =
    @slice_nanoseconds else fail rejected("there's no slice length, such as \"slice: 10 ms\"")

  // Then the total is a product of two Ints, so it and every part of it fit in a Charge.
  if currents.nanoamperes.sum(current => i128(current)) > Int.max_value() {
    fail rejected("the readings are too large to add up")
  }

  charges = currents.nanoamperes.map(current => i128(current) * nanoseconds)
  naming = routines.identify(@tree.calls, @legend)

  // allow(slow-guard): it's one more pass over the slices, once for each chart.
  Chart {
    charges,
    slice_nanoseconds: nanoseconds,
    tree: @tree,
    legend: @legend,
    naming,
    skipped: @skipped,
  }
}

fn rejected(message: Str) -> Rejected { Rejected { place: none, message } }
