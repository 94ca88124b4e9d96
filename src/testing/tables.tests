// Reads the figures back out of a printed table.

// Splits a table into the cells of each line below its heading.
pub fn cells(printed: Str) -> List<List<Text>> {
  printed.lines()[1..].map(line => {
    line.split_text("  ").filter(cell => not cell.is_blank()).map(cell => Text(cell.trim()))
  })
}

pub fn attocoulombs(cell: Str) -> Int {
  (whole, fraction) = cell.cut('.')
  (whole + (fraction else "").pad_end(12, '0')).to_int() else panic("\"{cell}\" isn't a charge")
}

pub fn thousandths(cell: Str) -> i128 {
  cell.replace(".", "").to_int() else panic("\"{cell}\" isn't an average")
}

pub fn figure(cell: Str) -> Int? {
  if cell == "-" { none } else { attocoulombs(cell) }
}

// Reads the two ends of a change, which are the same if it's one figure.
pub fn range_of(cell: Str) -> (Int, Int)? {
  if cell == "?" { return none }
  (low, high) = cell.cut_text("..")
  (attocoulombs(low), attocoulombs(high else low))
}
