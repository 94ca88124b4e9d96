// Finds Markdown's code blocks of backticks.
import unicode
import ./lines { Line }

const least_ticks = 3

// Returns the position of the fence that opens a block which is still open after these lines.
pub fn find_unclosed(lines: [Line]) -> Size? {
  var open: Size? = none
  for at, line in lines {
    if open is some(opening) {
      if closes(line, lines[opening]) { open = none }
    } else if opening_ticks(line) >= least_ticks {
      open = at
    }
  }

  open
}

// A shorter fence, or one with text beside it, is part of what the block holds.
pub fn closes(line: Line, opening: Line) -> Bool {
  content = unicode.trim(line.text)
  content.size >= least_ticks
    and content.bytes.all(byte => byte == '`')
    and content.size >= opening_ticks(opening)
}

// Code that's quoted within a line has more backticks after it, and opens nothing.
fn opening_ticks(line: Line) -> Int {
  content = without_list_marker(unicode.trim(line.text))
  rest = content.trim_start_chars("`")
  if rest.has('`') { 0 } else { content.size - rest.size }
}

const digits = ascii_set("0123456789")

// A block may be the first thing in an item of a list, after a "-" or a "1.".
fn without_list_marker(content: Str) -> Str {
  (word, some(rest)) = content.cut(' ') else return content
  is_number = word.size > 1 and word.trim_start_chars(digits) is "." | ")"
  if is_number or word is "-" | "*" | "+" { unicode.trim(rest) } else { content }
}
