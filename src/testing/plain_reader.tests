// A slow reader that follows README.md and NOTES.md a character at a time. It shares no code with
// the real one, so keep it that way.
import unicode

// `slices` lists each slice that the bar covers.
pub data PlainBar { label: Text, line: Int, column: Int, depth: Int, slices: List<Int> }
pub data PlainChart { charges: List<i128>, bars: List<PlainBar>, warned_comments: List<Int> }

// There's no line if something is missing altogether.
pub data Refused { line: Int? }

const prefixes: List<(Text, Int)> = [
  ("", 9),
  ("m", 6),
  ("u", 3),
  ("\u{b5}", 3),
  ("\u{3bc}", 3),
  ("n", 0),
]

fn places_of(unit: Str, base: Str) -> Int? {
  prefixes.first_where(((prefix, _)) => prefix + base == unit.trim())?.1
}

fn nanos(number: Str, places: Int) -> Int? {
  var value = i128(0), decimals: Int? = none
  for at, c in number.char_list() {
    if c == '.' and decimals is none and 0 < at < number.size - 1 {
      decimals = 0
      continue
    }

    digit = try c.to_digit(10)
    decimals = decimals.map(count => count + 1)
    if (decimals else 0) <= places { value = value * 10 + digit } else if digit != 0 { return none }
    if value > Int.max_value() { return none }
  }

  for _ in (decimals else 0)..places { value *= 10 }
  if number.is_empty() { none } else { Int.of(value) }
}

fn duration(text: Str) -> Int? {
  prefixes
    .filter_map(((prefix, places)) => {
      nanos((try text.strip_suffix("{prefix}s")).trim(), places)
    })
    .first()
}

pub const invisible_chars: List<Char> = [
  (0xad, 0xad),
  (0x200b, 0x200f),
  (0x202a, 0x202e),
  (0x2060, 0x2069),
  (0xfeff, 0xfeff),
]
  .flat_map(((first, last)) => List.filled_by(last - first + 1, k => first + k))
  .filter_map(code => Char.of(u32(code)))

pub fn is_refused(c: Char) -> Bool { c.is_unsafe_to_print() or invisible_chars.has(c) }

fn columns_of(line: Str, wanted: Char) -> List<Int> {
  var columns = List<Int>(), column = 1
  for c in line.chars {
    if c == wanted { columns.push(column) }
    column += unicode.char_width(c)
  }

  columns
}

fn bars_in(text: Str, line: Int, depth: Int, pipes: [Int]) -> List<PlainBar>? {
  var bars = List<PlainBar>(), open: Int? = none, label = "", column = 1
  for c in text.chars {
    match (open, c) {
      (none, ' ') => {}
      (none, '[') => open = column
      (none, _) | (some(_), '[') => return none
      (some(from), ']') => {
        if label.trim() == "" { return none }
        if not pipes.has(from) and not pipes.has(from - 1) { return none }
        if not pipes.has(column) and not pipes.has(column + 1) { return none }
        slices = List
          .filled_by(pipes.size - 1, slice => slice)
          .filter(slice => from <= pipes[slice] + 1 and pipes[slice + 1] - 1 <= column)
        bars.push(PlainBar { label: label.trim(), line, column: from, depth, slices })
        open = none
        label = ""
      }
      (some(_), _) => label.push_char(c)
    }

    column += unicode.char_width(c)
  }

  if open is none { bars } else { none }
}

// Tries each stretch of the line by itself, with spaces in place of what comes before it.
fn holds_bar(text: Str, pipes: [Int]) -> Bool {
  var stretch = "", column = 1
  for c in text.cut('\t').0.chars {
    if c == '[' { stretch = " ".repeat(column - 1) }
    stretch.push_char(c)
    if c == ']' and bars_in(stretch, 0, 0, pipes) is not none { return true }
    column += unicode.char_width(c)
  }

  false
}

fn is_piece_of_chart(text: Str, pipes: [Int]) -> Bool {
  row = text.trim_end()
  row.trim() == "legend:"
    or (row != "" and not row.has('\t') and bars_in(row, 0, 0, pipes) is not none)
}

// Returns where the bracket at `open` is closed. A damaged legend has no operator's name.
fn closing(text: Str, open: Int) -> Int? {
  for end in open + 1..text.size {
    stretch = text.bytes[open..end + 1]
    if stretch.count(c => "(<[".bytes.has(c)) == stretch.count(c => ")>]".bytes.has(c)) {
      return end
    }
  }

  none
}

fn openings(text: Str) -> List<Int> {
  List.filled_by(text.size, at => at).filter(at => text[at] is '(' | '<' | '[')
}

fn is_in_brackets(text: Str, at: Int) -> Bool {
  openings(text).any(open => closing(text, open) is some(close) and open < at < close)
}

// No damage makes a clipped label that fits its name and has a bracket which that name closes.
fn split_entry(entry: Str) -> (Str, Str?) {
  for at in 0..entry.size {
    if entry.bytes[at..].starts_with(" = ") and not is_in_brackets(entry, at) {
      return (entry[..at], entry[at + 3..])
    }
  }

  (entry, none)
}

fn could_be_list(text: Str, allows_words: Bool) -> Bool {
  are_all_closed = openings(text).all(open => closing(text, open) is not none)
  outer = List.filled_by(text.size, at => {
    if are_all_closed and is_in_brackets(text, at) { u8('_') } else { text[at] }
  })

  [",", ";", "|", "=", if allows_words { "  " } else { " " }].any(gap => outer.contains(gap))
}

fn is_legend_entry(entry: Str) -> Bool {
  if entry.starts_with("= ") or entry.ends_with(" =") { return false }
  if entry.char_list().first_where(c => c is '[' | ']') == ']' { return false }
  (front, back) = split_entry(entry)
  if front.count("[") != front.count("[]") { return false }
  name = (back else entry).trim()
  has_label = back is not none
  is_list = could_be_list(name, allows_words: has_label)
    or (has_label and could_be_list(front.trim().trim_end_chars("|"), allows_words: true))
  undestructed = "::{name}".replace("::~", "::")
  not is_list
    and not name.ends_with("~")
    and not ["~", "…", ".."].any(mark => undestructed.contains(mark))
}

fn is_numbered_entry(entry: Str) -> Bool {
  (front, some(_)) = split_entry(entry) else return false
  label = front.trim().char_list()
  label.size >= 2 and label[0] == '#' and label[1..].all(c => c is '0'..='9')
}

fn starts_with_unit(line: Str) -> Bool {
  line.has('|') and places_of(line.cut('|').0, "A") is not none
}

// Returns the numbers of the chart's first and last lines.
fn extent(lines: [Str]) -> (Int, Int) {
  var blocks = List<(Int, Int)>(), open: (Int, Int)? = none, current_line: Int? = none
  for index, line in lines {
    ticks = line.count("`")
    if open is some((first, length)) {
      if ticks >= length and line.trim() == "`".repeat(ticks) {
        blocks.push((first, index + 1))
        open = none
      }
    } else if ticks >= 3 and line.contains("`".repeat(ticks)) and may_lead(line.cut('`').0) {
      open = (index + 1, ticks)
    }

    if starts_with_unit(line) {
      if current_line is not none { fail Refused { line: index + 1 } }
      current_line = index + 1
    }
  }

  at = current_line else 0
  if open is some((first, _)) and first < at { fail Refused { line: first } }
  block = blocks.first_where(((first, last)) => first < at < last) else return (1, lines.size)
  (block.0 + 1, block.1 - 1)
}

// Says whether this may come before a fence. A number is the only list marker that damage can make.
fn may_lead(text: Str) -> Bool {
  (number, rest) = text.trim_start().cut('.')
  text.trim() == ""
    or (number != ""
      and number.bytes.all(byte => byte.is_digit())
      and rest is some(gap)
      and gap.starts_with(" ")
      and gap.trim() == "")
}

pub fn read(text: Str) -> PlainChart {
  lines = text.lines()
  (first, last) = extent(lines)
  var length: Int? = none, readings = List<Int>(), pipes = List<Int>()
  var bars = List<PlainBar>(), depth = 0, is_in_legend = false, warned_comments = List<Int>()
  for number in first..=last {
    (line, refused) = (lines[number - 1], Refused { line: number })
    content = line.trim()
    is_comment = content.starts_with("#") and not (is_in_legend and is_numbered_entry(content))
    if is_comment and (content.cut('\r').1 else "").trim() != "" { fail refused }
    if is_comment and holds_bar(line, pipes) { warned_comments.push(number) }
    if content == "" or is_comment { continue }

    is_printable = not line.char_list().any(is_refused)
    if content.starts_with("[") {
      if pipes.is_empty() or not is_printable { fail refused }
      for bar in bars_in(line, number, depth, pipes) else fail refused {
        has_caller = bars.any(above => {
          above.depth == depth - 1 and bar.slices.all(slice => above.slices.has(slice))
        })

        if depth > 0 and not has_caller { fail refused }
        bars.push(bar)
      }

      depth += 1
      is_in_legend = false
    } else if content.starts_with("slice:") and not content.starts_with("slice::") {
      if length is not none { fail refused }
      length = duration(content.trim_prefix("slice:"))
      if (length else 0) == 0 { fail refused }
    } else if starts_with_unit(line) {
      cells = content.split('|').list()
      if cells.size < 3 or not content.ends_with("|") or not is_printable { fail refused }
      places = places_of(cells[0], "A") else fail refused
      for cell in cells[1..cells.size - 1] {
        readings.push(nanos(cell.trim(), places) else fail refused)
      }

      pipes = columns_of(line, '|')
      is_in_legend = false
    } else if content == "legend:" {
      is_in_legend = true
    } else if not (is_in_legend and is_printable and is_legend_entry(content)) {
      fail refused
    }
  }

  for index, line in lines {
    is_outside = index + 1 < first or last < index + 1
    if is_outside and is_piece_of_chart(line, pipes) { fail Refused { line: index + 1 } }
  }

  nanoseconds = length else fail Refused { line: none }
  if readings.is_empty() or readings.sum(reading => i128(reading)) > Int.max_value() {
    fail Refused { line: none }
  }

  PlainChart {
    charges: readings.map(reading => i128(reading) * nanoseconds),
    bars,
    warned_comments,
  }
}
