// A line of the input, and what the reader can say about a place in one.
import unicode
import ./characters

// A position in the input. Both numbers count from 1, and columns are as wide as on a screen.
pub data Place { line: Int, column: Int }

// Something that the user should know about a chart that was accepted.
pub data Warning { place: Place, message: Text }

// Why a chart can't be read. It has no place if something is missing altogether.
pub data Rejected { place: Place?, message: Text }

// A line of the input, with its number.
pub data Line { number: Int, text: Str }

// The place of the line's first character that isn't a space.
pub fn Line.start(self) -> Place {
  (indent, _) = unicode.split_prefix_where(@text, c => c.is_space())
  Place { line: @number, column: 1 + unicode.display_width(indent) }
}

// Rejects the line as a whole.
pub fn Line.rejected(self, message: Str) -> Rejected { Rejected { place: @start(), message } }

pub fn Line.check_printable(self) {
  for (offset, c) in unicode.char_indices(@text) {
    kind = characters.unprintable_kind(c) else continue
    place = Place { line: @number, column: 1 + unicode.display_width(@text[..offset]) }
    message: Text = if c == '\t' {
      "a tab has no fixed width, so use spaces"
    } else {
      "U+{Int(c).hex(4).upper_ascii()} is {kind.description}"
    }

    fail Rejected { place, message }
  }
}

// A delimiter, and the trimmed text that follows it as far as the next one.
pub data Piece { delimiter: u8, place: Place, text: Str }

// These three describe a line that's split at some delimiters. The first lists them.
pub spec fn Line.found(self, delimiters: AsciiSet) -> [u8] {
  @text.bytes.filter(byte => delimiters.has(byte))
}

// The trimmed text just before delimiter k, or after the last one.
pub spec fn Line.text_before(self, delimiters: AsciiSet, k: Int) -> Str {
  unicode.trim(@text.split_in(delimiters).get(k) else "")
}

// The column of delimiter k, which is one column wide.
pub spec fn Line.column_of(self, delimiters: AsciiSet, k: Int) -> Int {
  decreases k + 1

  if k < 0 { return 0 }
  @column_of(delimiters, k - 1)
    + unicode.display_width(@text.split_in(delimiters).get(k) else "")
    + 1
}

// Returns the trimmed text before the first delimiter, and then the pieces.
pub fn Line.split(self, delimiters: AsciiSet) -> (Str, List<Piece>) {
  claim result.0 == @text_before(delimiters, 0) and result.1.size == @found(delimiters).size
  claim every k, piece in result.1 {
    piece.delimiter == @found(delimiters)[k]
      and piece.text == @text_before(delimiters, k + 1)
      and piece.place.line == @number
      and piece.place.column == @column_of(delimiters, k)
  }

  claim every j in 0..result.1.size {
    every i in 0..j { result.1[i].place.column < result.1[j].place.column }
  }

  parts = @text.split_in(delimiters)
  var pieces = List<Piece>(), column = 0
  for k, delimiter in @text.bytes.filter(byte => delimiters.has(byte)) {
    invariant column == @column_of(delimiters, k - 1)

    column += unicode.display_width(parts[k]) + 1
    place = Place { line: @number, column }
    pieces.push(Piece { delimiter, place, text: unicode.trim(parts[k + 1]) })
  }

  (unicode.trim(parts[0]), pieces)
}
