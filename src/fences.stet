// Finds the chart in a bug report, by the fences of backticks around Markdown's code blocks.
import unicode
import ./lines { Line }
import ./rows { is_current_row }

// The chart's lines, and the rest of a bug report.
pub data Page { lines: List<Line>, outside: List<Line> = [] }

// If the current row is in a Markdown code block, the text is a bug report and that block is the
// chart. Otherwise all of the text is.
pub fn find_chart(text: Str) -> Page {
  var lines = List<Line>()
  for index, line in text.lines() { lines.push(Line { number: index + 1, text: line }) }

  at = lines.find_where(line => is_current_row(line.text)) else return Page { lines }
  if lines[at + 1..].first_where(line => is_current_row(line.text)) is some(second) {
    fail second.rejected("a chart can only have one current row")
  }

  start = find_unclosed(lines[..at]) else return Page { lines }
  (opening, inside) = (lines[start], lines[start + 1..])
  size = inside.find_where(line => closes(line, opening))
    else fail opening.rejected("this code block isn't closed")

  Page { lines: inside[..size], outside: lines[..start] + inside[size + 1..] }
}

const least_ticks = 3

// Returns the position of the fence that opens a block which is still open after these lines.
fn find_unclosed(lines: [Line]) -> Size? {
  var open: Size? = none
  for at, line in lines {
    if open is some(opening) {
      if closes(line, lines[opening]) { open = none }
    } else if opening_ticks(line) >= least_ticks {
      open = at
    }
  }

  open
}

// A shorter fence, or one with text beside it, is part of what the block holds.
fn closes(line: Line, opening: Line) -> Bool {
  content = unicode.trim(line.text)
  content.size >= least_ticks
    and content.bytes.all(byte => byte == '`')
    and content.size >= opening_ticks(opening)
}

// Code that's quoted within a line has more backticks after it, and opens nothing.
fn opening_ticks(line: Line) -> Int {
  content = without_list_marker(unicode.trim(line.text))
  rest = content.trim_start_chars("`")
  if rest.has('`') { 0 } else { content.size - rest.size }
}

const digits = ascii_set("0123456789")

// A block may be the first thing in an item of a list, after a "-" or a "1.".
fn without_list_marker(content: Str) -> Str {
  (word, some(rest)) = content.cut(' ') else return content
  is_number = word.size > 1 and word.trim_start_chars(digits) is "." | ")"
  if is_number or word is "-" | "*" | "+" { unicode.trim(rest) } else { content }
}
