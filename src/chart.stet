// Reads a whole chart. README.md describes the format.
import unicode
import ./calls { Bar, CallTree, Misfit }
import ./rows { CurrentRow, Line, Rejected }
import ./units { Charge }

pub data Chart {
  charges: List<Charge>,  // one for each slice
  tree: CallTree,
}

pub fn read(text: Str) -> Chart {
  var draft = Draft {}
  for index, line in text.lines() { draft.add(Line { number: index + 1, text: line }) }
  draft.finish()
}

// What the lines so far have said.
type Draft {
  slice_nanoseconds: Int? = none,
  currents: CurrentRow? = none,
  tree: CallTree = CallTree(),
  depth: Size = 0,  // of the next row of bars
}

fn Draft.add(edit self, line: Line) {
  content = unicode.trim(line.text)
  if content.is_empty() or content.starts_with("#") { return }

  if content.starts_with("[") {
    @add_bars(line)
  } else if content.strip_prefix("slice:") is some(time) {
    @set_slice(line, unicode.trim(time))
  } else if content.has('|') {
    if @currents is not none { fail line.rejected("a chart can only have one current row") }
    @currents = CurrentRow.read(line)
  } else {
    fail line.rejected("expected \"slice:\", the current row, a row of bars or a # comment")
  }
}

fn Draft.set_slice(edit self, line: Line, time: Str) {
  if @slice_nanoseconds is not none { fail line.rejected("a chart can only have one slice length") }
  nanoseconds = units.read_time(time) catch e { fail line.rejected("the slice length {e.message}") }
  if nanoseconds == 0 { fail line.rejected("the slice length can't be zero") }
  @slice_nanoseconds = nanoseconds
}

fn Draft.add_bars(edit self, line: Line) {
  currents = @currents else fail line.rejected("the current row has to come before the bars")
  for bar in currents.read_bars(line, @depth) {
    @tree.add(bar) catch misfit {
      fail Rejected { place: bar.place, message: explain(bar, misfit) }
    }
  }

  @depth += 1
}

fn explain(bar: Bar, misfit: Misfit) -> Text {
  match misfit {
    :straddles(left, right) => "\"{bar.label}\" straddles two callers, \"{left}\" and \"{right}\""
    :sticks_out(caller) => "\"{bar.label}\" reaches outside its caller, \"{caller}\""
    :no_caller => "\"{bar.label}\" has no caller in the row above"
  }
}

fn Draft.finish(take self) -> Chart {
  currents = @currents else fail rejected("there's no current row, such as \"mA | 0.4 | 12 |\"")
  nanoseconds =
    @slice_nanoseconds else fail rejected("there's no slice length, such as \"slice: 10 ms\"")

  // Then the total is a product of two Ints, so it and every part of it fit in a Charge.
  if currents.nanoamperes.sum(current => i128(current)) > Int.max_value() {
    fail rejected("the readings are too large to add up")
  }

  Chart { charges: currents.nanoamperes.map(current => i128(current) * nanoseconds), tree: @tree }
}

fn rejected(message: Str) -> Rejected { Rejected { place: none, message } }
