// Reads the two kinds of row that are drawn: the currents, and the bars that line up beneath them.
import unicode
import ./calls { Bar }
import ./lines { Line, Piece, Rejected }
import ./units

pub type CurrentRow {
  pub readonly nanoamperes: List<Int>,  // one for each slice
  pub readonly pipes: List<Int>,  // the column of each |, so slice k is between pipes k and k + 1
  boundaries: Map<Int, Size>,  // from the column of each |, to the number of slices before it
}
  claim every k, pipe in @pipes { @boundaries.get(pipe) == k }
  claim every column, k in @boundaries { @pipes.get(k) == column }
  claim @pipes.size == @nanoamperes.size + 1
  claim every j in 0..@pipes.size {
    every i in 0..j { @pipes[i] < @pipes[j] }
  }

// Says whether a line is meant as the current row, however damaged the rest of it is.
pub fn is_current_row(text: Str) -> Bool {
  text.cut('|') is (unit, some(_)) and units.current_places(unicode.trim(unit)) is not none
}

// Reads a row such as "mA | 0.4 | 12 |".
pub fn CurrentRow.read(line: Line) -> CurrentRow {
  claim if succeeds { result.is_drawn_in(line) }

  line.check_printable()
  (unit, cells) = line.split("|")
  places = units.current_places(unit)
    else fail line.rejected("the current row has to start with A, mA, uA or nA")

  if cells.size < 2 or not cells[cells.size - 1].text.is_empty() {
    fail line.rejected("the current row has to end with a reading and a |")
  }

  var nanoamperes = List<Int>()
  for cell in cells[..cells.size - 1] {
    current = units.read_scaled(cell.text, places) catch e {
      fail Rejected { place: cell.place, message: "the reading \"{cell.text}\" {e.message}" }
    }

    nanoamperes.push(current)
  }

  pipes = cells.map(cell => cell.place.column)
  var boundaries = Map<Int, Size>()
  for k, pipe in pipes { boundaries[pipe] = k }
  CurrentRow { nanoamperes, pipes, boundaries }
}

// Says whether this has each | of the line, and the reading between each two.
pub spec fn CurrentRow.is_drawn_in(self, line: Line) -> Bool {
  places = units.current_places(line.text_before("|", 0)) else return false
  @pipes.size == line.found("|").size
    and (every k, pipe in @pipes { pipe == line.column_of("|", k) })
    and every slice, current in @nanoamperes {
      units.read_scaled(line.text_before("|", slice + 1), places) returns reading
        and reading == current
    }
}

// Two bars that meet can't both have a bracket beneath the | between them, so a bracket may also
// stand one column inward. No two boundaries are that close, since there's a reading between them.
fn CurrentRow.boundary_at(self, bracket: Piece) -> Size {
  claim succeeds == any k in 0..@pipes.size { @marks(k, bracket.delimiter, bracket.place.column) }
  claim if succeeds { @marks(result, bracket.delimiter, bracket.place.column) }

  column = bracket.place.column
  (inward, side) = if bracket.delimiter == '[' {
    (column - 1, "after")
  } else {
    (column + 1, "before")
  }

  @boundaries.get(column) else @boundaries.get(inward) else fail Rejected {
    place: bracket.place,
    message: "this {Char(bracket.delimiter)} has to be beneath a | of the current row, or just {side} one",
  }
}

// Says whether a bracket in this column stands beneath pipe k, or one column inward of it.
spec fn CurrentRow.marks(self, k: Int, bracket: u8, column: Int) -> Bool {
  pipe = @pipes.get(k) else return false
  column == pipe or column == if bracket == '[' { pipe + 1 } else { pipe - 1 }
}

const brackets = ascii_set("[]")

// Reads a row such as "[sync    ][draw]".
pub fn CurrentRow.read_bars(self, line: Line, depth: Size) -> List<Bar> {
  claim succeeds == ((line.check_printable() succeeds) and @is_well_drawn(line))
  claim if succeeds { @are_bars_of(line, depth, result) }

  line.check_printable()
  (before, pieces) = line.split(brackets)
  if not before.is_empty() { fail line.rejected(outside_a_bar(before)) }

  var bars = List<Bar>()
  for k in 0..pieces.size.ceil_div(2) {
    invariant bars.size == k and 2 * k <= pieces.size
    invariant every done, bar in bars { @is_bar_of(line, depth, done, bar) }
    invariant every done in 0..k { @is_well_drawn_bar(line, done) }

    open = pieces[2 * k]
    if open.delimiter != '[' {
      fail Rejected { place: open.place, message: "this ] has no [" }
    }

    if pieces.get(2 * k + 1)?.delimiter != ']' {
      fail Rejected { place: open.place, message: "this [ has no ]" }
    }

    close = pieces[2 * k + 1]
    if open.text.is_empty() {
      fail Rejected { place: open.place, message: "this bar has no name" }
    }

    if not close.text.is_empty() {
      fail Rejected { place: close.place, message: outside_a_bar(close.text) }
    }

    start = @boundary_at(open)
    end = @boundary_at(close)
    bars.push(Bar { label: open.text, place: open.place, depth, start, end })
  }

  bars
}

// These two look for bars in a line that isn't read as a row. A tab has no fixed width, so nothing
// after one lines up.
pub fn CurrentRow.has_only_bars(self, line: Line) -> Bool {
  claim result == @is_row_of_bars(line)

  (before, pieces) = line.split(brackets)
  if pieces.is_empty() or pieces.size % 2 == 1 or not before.is_empty() { return false }
  for k in 0..pieces.size / 2 {
    invariant every done in 0..k { @is_well_drawn_bar(line, done) }

    (open, close) = (pieces[2 * k], pieces[2 * k + 1])
    if not @is_bar(open, close) or not close.text.is_empty() { return false }
  }

  not line.text.cut_last(']').0.has('\t')
}

pub fn CurrentRow.has_bar(self, line: Line) -> Bool {
  (_, pieces) = Line { ..line, text: line.text.cut('\t').0 }.split(brackets)
  for k in 1..pieces.size {
    if @is_bar(pieces[k - 1], pieces[k]) { return true }
  }

  false
}

fn CurrentRow.is_bar(self, open: Piece, close: Piece) -> Bool {
  open.delimiter == '['
    and close.delimiter == ']'
    and not open.text.is_empty()
    and @lines_up(open)
    and @lines_up(close)
}

fn CurrentRow.lines_up(self, bracket: Piece) -> Bool {
  _ = @boundary_at(bracket) catch _ { return false }
  true
}

pub spec fn CurrentRow.is_row_of_bars(self, line: Line) -> Bool {
  line.found(brackets).size > 0 and @is_well_drawn(line) and not line.text.cut_last(']').0.has('\t')
}

// Says whether the line is nothing but named bars, whose brackets all line up with this row.
spec fn CurrentRow.is_well_drawn(self, line: Line) -> Bool {
  count = line.found(brackets).size
  line.text_before(brackets, 0) == ""
    and count % 2 == 0
    and every k in 0..count / 2 { @is_well_drawn_bar(line, k) }
}

spec fn CurrentRow.is_well_drawn_bar(self, line: Line, k: Int) -> Bool {
  line.found(brackets).get(2 * k) == '['
    and line.found(brackets).get(2 * k + 1) == ']'
    and line.text_before(brackets, 2 * k + 1) != ""
    and line.text_before(brackets, 2 * k + 2) == ""
    and (any pipe in 0..@pipes.size { @marks(pipe, '[', line.column_of(brackets, 2 * k)) })
    and (any pipe in 0..@pipes.size { @marks(pipe, ']', line.column_of(brackets, 2 * k + 1)) })
}

// Says whether there's a bar for each pair of the line's brackets, in order.
pub spec fn CurrentRow.are_bars_of(self, line: Line, depth: Int, bars: [Bar]) -> Bool {
  2 * bars.size == line.found(brackets).size
    and every k, bar in bars { @is_bar_of(line, depth, k, bar) }
}

spec fn CurrentRow.is_bar_of(self, line: Line, depth: Int, k: Int, bar: Bar) -> Bool {
  (open, close) = (line.column_of(brackets, 2 * k), line.column_of(brackets, 2 * k + 1))
  bar.label == line.text_before(brackets, 2 * k + 1)
    and bar.depth == depth
    and bar.place.line == line.number
    and bar.place.column == open
    and @marks(bar.start, '[', open)
    and @marks(bar.end, ']', close)
    and @is_active_between(bar, open, close)
}

// Says whether the columns open..=close take in the whole cell of each slice where the bar is
// active, and none of any other cell.
spec fn CurrentRow.is_active_between(self, bar: Bar, open: Int, close: Int) -> Bool {
  bar.end < @pipes.size and every slice in 0..@pipes.size - 1 {
    every column in @pipes[slice] + 1..@pipes[slice + 1] {
      bar.is_active(slice) == (open <= column <= close)
    }
  }
}

fn outside_a_bar(text: Str) -> Text { "\"{text}\" is outside any bar" }
