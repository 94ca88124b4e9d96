// Reads the two kinds of row that are drawn: the currents, and the bars that line up beneath them.
import unicode
import ./calls { Bar, Place }
import ./units

// Why a chart can't be read. It has no place if something is missing altogether.
pub data Rejected { place: Place?, message: Text }

// A line of the input, with its number.
pub data Line { number: Int, text: Str }

// The place of the line's first character that isn't a space.
pub fn Line.start(self) -> Place {
  (indent, _) = unicode.split_prefix_where(@text, c => c.is_space())
  Place { line: @number, column: 1 + unicode.display_width(indent) }
}

// Rejects the line as a whole.
pub fn Line.rejected(self, message: Str) -> Rejected { Rejected { place: @start(), message } }

// Leaves out tabs, whose width is unknown, the characters that a terminal would act on, and those
// that can't be seen, which would make two different names look alike.
pub fn is_printable(c: Char) -> Bool { not c.is_unsafe_to_print() and not is_invisible(c) }

fn is_invisible(c: Char) -> Bool {
  Int(c) is 0xad | 0x200b..=0x200f | 0x202a..=0x202e | 0x2060..=0x2069 | 0xfeff
}

pub fn Line.check_printable(self) {
  for (offset, c) in unicode.char_indices(@text) {
    if is_printable(c) { continue }
    place = Place { line: @number, column: 1 + unicode.display_width(@text[..offset]) }
    message: Text = if c == '\t' {
      "a tab has no fixed width, so use spaces"
    } else {
      kind = if c.is_unsafe_to_print() { "a control" } else { "an invisible" }
      "U+{Int(c).hex(4).upper_ascii()} is {kind} character"
    }

    fail Rejected { place, message }
  }
}

// A delimiter, and the trimmed text that follows it as far as the next one.
data Piece { delimiter: u8, place: Place, text: Str }

// These three describe a line that's split at some delimiters. The first lists them.
pub spec fn Line.found(self, delimiters: AsciiSet) -> [u8] {
  @text.bytes.filter(byte => delimiters.has(byte))
}

// The trimmed text just before delimiter k, or after the last one.
pub spec fn Line.text_before(self, delimiters: AsciiSet, k: Int) -> Str {
  unicode.trim(@text.split_in(delimiters).get(k) else "")
}

// The column of delimiter k, which is one column wide.
pub spec fn Line.column_of(self, delimiters: AsciiSet, k: Int) -> Int {
  decreases k + 1

  if k < 0 { return 0 }
  @column_of(delimiters, k - 1)
    + unicode.display_width(@text.split_in(delimiters).get(k) else "")
    + 1
}

// Returns the trimmed text before the first delimiter, and then the pieces.
fn Line.split(self, delimiters: AsciiSet) -> (Str, List<Piece>) {
  claim result.0 == @text_before(delimiters, 0) and result.1.size == @found(delimiters).size
  claim every k, piece in result.1 {
    piece.delimiter == @found(delimiters)[k]
      and piece.text == @text_before(delimiters, k + 1)
      and piece.place.line == @number
      and piece.place.column == @column_of(delimiters, k)
  }

  claim every j in 0..result.1.size {
    every i in 0..j { result.1[i].place.column < result.1[j].place.column }
  }

  parts = @text.split_in(delimiters)
  var pieces = List<Piece>(), column = 0
  for k, delimiter in @text.bytes.filter(byte => delimiters.has(byte)) {
    invariant column == @column_of(delimiters, k - 1)

    column += unicode.display_width(parts[k]) + 1
    place = Place { line: @number, column }
    pieces.push(Piece { delimiter, place, text: unicode.trim(parts[k + 1]) })
  }

  (unicode.trim(parts[0]), pieces)
}

pub type CurrentRow {
  pub readonly nanoamperes: List<Int>,  // one for each slice
  pub readonly pipes: List<Int>,  // the column of each |, so slice k is between pipes k and k + 1
  boundaries: Map<Int, Size>,  // from the column of each |, to the number of slices before it
}
  claim every k, pipe in @pipes { @boundaries.get(pipe) == k }
  claim every column, k in @boundaries { @pipes.get(k) == column }
  claim @pipes.size == @nanoamperes.size + 1
  claim every j in 0..@pipes.size {
    every i in 0..j { @pipes[i] < @pipes[j] }
  }

// Reads a row such as "mA | 0.4 | 12 |".
pub fn CurrentRow.read(line: Line) -> CurrentRow {
  claim if succeeds { result.is_drawn_in(line) }

  line.check_printable()
  (unit, cells) = line.split("|")
  places = units.current_places(unit)
    else fail line.rejected("the current row has to start with A, mA, uA or nA")

  if cells.size < 2 or not cells[cells.size - 1].text.is_empty() {
    fail line.rejected("the current row has to end with a reading and a |")
  }

  var nanoamperes = List<Int>()
  for cell in cells[..cells.size - 1] {
    current = units.read_scaled(cell.text, places) catch e {
      fail Rejected { place: cell.place, message: "the reading \"{cell.text}\" {e.message}" }
    }

    nanoamperes.push(current)
  }

  pipes = cells.map(cell => cell.place.column)
  var boundaries = Map<Int, Size>()
  for k, pipe in pipes { boundaries[pipe] = k }
  CurrentRow { nanoamperes, pipes, boundaries }
}

// Says whether this has each | of the line, and the reading between each two.
pub spec fn CurrentRow.is_drawn_in(self, line: Line) -> Bool {
  places = units.current_places(line.text_before("|", 0)) else return false
  @pipes.size == line.found("|").size
    and (every k, pipe in @pipes { pipe == line.column_of("|", k) })
    and every slice, current in @nanoamperes {
      units.read_scaled(line.text_before("|", slice + 1), places) returns reading
        and reading == current
    }
}

// Two bars that meet can't both have a bracket beneath the | between them, so a bracket may also
// stand one column inward. No two boundaries are that close, since there's a reading between them.
fn CurrentRow.boundary_at(self, bracket: Piece) -> Size {
  claim succeeds == any k in 0..@pipes.size { @marks(k, bracket.delimiter, bracket.place.column) }
  claim if succeeds { @marks(result, bracket.delimiter, bracket.place.column) }

  column = bracket.place.column
  (inward, side) = if bracket.delimiter == '[' {
    (column - 1, "after")
  } else {
    (column + 1, "before")
  }

  @boundaries.get(column) else @boundaries.get(inward) else fail Rejected {
    place: bracket.place,
    message: "this {Char(bracket.delimiter)} has to be beneath a | of the current row, or just {side} one",
  }
}

// Says whether a bracket in this column stands beneath pipe k, or one column inward of it.
spec fn CurrentRow.marks(self, k: Int, bracket: u8, column: Int) -> Bool {
  pipe = @pipes.get(k) else return false
  column == pipe or column == if bracket == '[' { pipe + 1 } else { pipe - 1 }
}

const brackets = ascii_set("[]")

// Reads a row such as "[sync    ][draw]".
pub fn CurrentRow.read_bars(self, line: Line, depth: Size) -> List<Bar> {
  claim succeeds == ((line.check_printable() succeeds) and @is_well_drawn(line))
  claim if succeeds { @are_bars_of(line, depth, result) }

  line.check_printable()
  (before, pieces) = line.split(brackets)
  if not before.is_empty() { fail line.rejected(outside_a_bar(before)) }

  var bars = List<Bar>()
  for k in 0..pieces.size.ceil_div(2) {
    invariant bars.size == k and 2 * k <= pieces.size
    invariant every done, bar in bars { @is_bar_of(line, depth, done, bar) }
    invariant every done in 0..k { @is_well_drawn_bar(line, done) }

    open = pieces[2 * k]
    if open.delimiter != '[' {
      fail Rejected { place: open.place, message: "this ] has no [" }
    }

    if pieces.get(2 * k + 1)?.delimiter != ']' {
      fail Rejected { place: open.place, message: "this [ has no ]" }
    }

    close = pieces[2 * k + 1]
    if open.text.is_empty() {
      fail Rejected { place: open.place, message: "this bar has no name" }
    }

    if not close.text.is_empty() {
      fail Rejected { place: close.place, message: outside_a_bar(close.text) }
    }

    start = @boundary_at(open)
    end = @boundary_at(close)
    bars.push(Bar { label: open.text, place: open.place, depth, start, end })
  }

  bars
}

// These two look for bars in a line that isn't read as a row. A tab has no fixed width, so nothing
// after one lines up.
pub fn CurrentRow.has_only_bars(self, line: Line) -> Bool {
  claim result == @is_row_of_bars(line)

  (before, pieces) = line.split(brackets)
  if pieces.is_empty() or pieces.size % 2 == 1 or not before.is_empty() { return false }
  for k in 0..pieces.size / 2 {
    invariant every done in 0..k { @is_well_drawn_bar(line, done) }

    (open, close) = (pieces[2 * k], pieces[2 * k + 1])
    if not @is_bar(open, close) or not close.text.is_empty() { return false }
  }

  not line.text.cut_last(']').0.has('\t')
}

pub fn CurrentRow.has_bar(self, line: Line) -> Bool {
  (_, pieces) = Line { ..line, text: line.text.cut('\t').0 }.split(brackets)
  for k in 1..pieces.size {
    if @is_bar(pieces[k - 1], pieces[k]) { return true }
  }

  false
}

fn CurrentRow.is_bar(self, open: Piece, close: Piece) -> Bool {
  open.delimiter == '['
    and close.delimiter == ']'
    and not open.text.is_empty()
    and @lines_up(open)
    and @lines_up(close)
}

fn CurrentRow.lines_up(self, bracket: Piece) -> Bool {
  _ = @boundary_at(bracket) catch _ { return false }
  true
}

pub spec fn CurrentRow.is_row_of_bars(self, line: Line) -> Bool {
  line.found(brackets).size > 0 and @is_well_drawn(line) and not line.text.cut_last(']').0.has('\t')
}

// Says whether the line is nothing but named bars, whose brackets all line up with this row.
spec fn CurrentRow.is_well_drawn(self, line: Line) -> Bool {
  count = line.found(brackets).size
  line.text_before(brackets, 0) == ""
    and count % 2 == 0
    and every k in 0..count / 2 { @is_well_drawn_bar(line, k) }
}

spec fn CurrentRow.is_well_drawn_bar(self, line: Line, k: Int) -> Bool {
  line.found(brackets).get(2 * k) == '['
    and line.found(brackets).get(2 * k + 1) == ']'
    and line.text_before(brackets, 2 * k + 1) != ""
    and line.text_before(brackets, 2 * k + 2) == ""
    and (any pipe in 0..@pipes.size { @marks(pipe, '[', line.column_of(brackets, 2 * k)) })
    and (any pipe in 0..@pipes.size { @marks(pipe, ']', line.column_of(brackets, 2 * k + 1)) })
}

// Says whether there's a bar for each pair of the line's brackets, in order.
pub spec fn CurrentRow.are_bars_of(self, line: Line, depth: Int, bars: [Bar]) -> Bool {
  2 * bars.size == line.found(brackets).size
    and every k, bar in bars { @is_bar_of(line, depth, k, bar) }
}

spec fn CurrentRow.is_bar_of(self, line: Line, depth: Int, k: Int, bar: Bar) -> Bool {
  (open, close) = (line.column_of(brackets, 2 * k), line.column_of(brackets, 2 * k + 1))
  bar.label == line.text_before(brackets, 2 * k + 1)
    and bar.depth == depth
    and bar.place.line == line.number
    and bar.place.column == open
    and @marks(bar.start, '[', open)
    and @marks(bar.end, ']', close)
    and @is_active_between(bar, open, close)
}

// Says whether the columns open..=close take in the whole cell of each slice where the bar is
// active, and none of any other cell.
spec fn CurrentRow.is_active_between(self, bar: Bar, open: Int, close: Int) -> Bool {
  bar.end < @pipes.size and every slice in 0..@pipes.size - 1 {
    every column in @pipes[slice] + 1..@pipes[slice + 1] {
      bar.is_active(slice) == (open <= column <= close)
    }
  }
}

fn outside_a_bar(text: Str) -> Text { "\"{text}\" is outside any bar" }
