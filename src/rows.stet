// Reads the two kinds of row that are drawn: the currents, and the bars that line up beneath them.
import unicode
import ./calls { Bar, Place }
import ./units

// Why a chart can't be read. It has no place if something is missing altogether.
pub data Rejected { place: Place?, message: Text }

// A line of the input, with its number.
pub data Line { number: Int, text: Str }

// Rejects the line as a whole, at its first character that isn't a space.
pub fn Line.rejected(self, message: Str) -> Rejected {
  (indent, _) = unicode.split_prefix_where(@text, c => c.is_space())
  Rejected { place: Place { line: @number, column: 1 + unicode.display_width(indent) }, message }
}

// Refuses tabs, whose width is unknown, and the characters that a terminal would act on.
pub fn Line.check_printable(self) {
  for (offset, c) in unicode.char_indices(@text) {
    if not c.is_unsafe_to_print() { continue }
    place = Place { line: @number, column: 1 + unicode.display_width(@text[..offset]) }
    message: Text = if c == '\t' {
      "a tab has no fixed width, so use spaces"
    } else {
      "U+{Int(c).hex(4).upper_ascii()} is a control character"
    }

    fail Rejected { place, message }
  }
}

// A delimiter, and the trimmed text that follows it as far as the next one.
data Piece { delimiter: u8, place: Place, text: Str }

// Returns the trimmed text before the first delimiter, and then the pieces.
fn Line.split(self, delimiters: AsciiSet) -> (Str, List<Piece>) {
  parts = @text.split_in(delimiters)
  var pieces = List<Piece>(), offset = parts[0].size, column = 1 + unicode.display_width(parts[0])
  for part in parts[1..] {
    place = Place { line: @number, column }
    pieces.push(Piece { delimiter: @text[offset], place, text: unicode.trim(part) })
    offset += 1 + part.size
    column += 1 + unicode.display_width(part)
  }

  (unicode.trim(parts[0]), pieces)
}

pub type CurrentRow {
  pub readonly nanoamperes: List<Int>,  // one for each slice
  boundaries: Map<Int, Size>,  // from the column of each |, to the number of slices before it
}

// Reads a row such as "mA | 0.4 | 12 |".
pub fn CurrentRow.read(line: Line) -> CurrentRow {
  line.check_printable()
  (unit, cells) = line.split("|")
  places = units.current_places(unit)
    else fail line.rejected("the current row has to start with A, mA, uA or nA")

  if cells.size < 2 or not cells[cells.size - 1].text.is_empty() {
    fail line.rejected("the current row has to end with a reading and a |")
  }

  var row = CurrentRow { nanoamperes: [], boundaries: Map() }
  for slice, cell in cells { row.boundaries[cell.place.column] = slice }
  for cell in cells[..cells.size - 1] {
    current = units.read_scaled(cell.text, places) catch e {
      fail Rejected { place: cell.place, message: "the reading \"{cell.text}\" {e.message}" }
    }

    row.nanoamperes.push(current)
  }

  row
}

// Two bars that meet can't both have a bracket beneath the | between them, so a bracket may also
// stand one column inward. No two boundaries are that close, since there's a reading between them.
fn CurrentRow.boundary_at(self, bracket: Piece) -> Size {
  column = bracket.place.column
  (inward, side) = if bracket.delimiter == '[' {
    (column - 1, "after")
  } else {
    (column + 1, "before")
  }

  @boundaries.get(column) else @boundaries.get(inward) else fail Rejected {
    place: bracket.place,
    message: "this {Char(bracket.delimiter)} has to be beneath a | of the current row, or just {side} one",
  }
}

const brackets = ascii_set("[]")

// Reads a row such as "[sync    ][draw]".
pub fn CurrentRow.read_bars(self, line: Line, depth: Size) -> List<Bar> {
  line.check_printable()
  (before, pieces) = line.split(brackets)
  if not before.is_empty() { fail line.rejected(outside_a_bar(before)) }

  var bars = List<Bar>()
  for pair in pieces.chunks(2) {
    open = pair[0]
    if open.delimiter != '[' {
      fail Rejected { place: open.place, message: "this ] has no [" }
    }

    if pair.size < 2 or pair[1].delimiter != ']' {
      fail Rejected { place: open.place, message: "this [ has no ]" }
    }

    close = pair[1]
    if open.text.is_empty() {
      fail Rejected { place: open.place, message: "this bar has no name" }
    }

    if not close.text.is_empty() {
      fail Rejected { place: close.place, message: outside_a_bar(close.text) }
    }

    start = @boundary_at(open)
    end = @boundary_at(close)
    bars.push(Bar { label: open.text, place: open.place, depth, start, end })
  }

  bars
}

fn outside_a_bar(text: Str) -> Text { "\"{text}\" is outside any bar" }
