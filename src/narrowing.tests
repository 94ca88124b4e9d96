// Draws two captures of known routines with some names clipped, and checks what compare prints
// against what really changed.
import ./averages { Basis }
import ./chart
import ./clips { Clip }
import ./comparison
import ./excerpts
import ./renames { Rename, Renames }
import ./report
import ./testing/clipping { Mark, clip }
import ./testing/drawing { Few }
import ./testing/model { order_of }
import ./testing/tables { cells, figure, range_of, thousandths }

table Name | text: Str {
  ble      | "ble"
  ble_sync | "ble_sync"
  ble_scan | "ble_scan"
  gps_sync | "gps_sync"
  accented | "écran"
}

// A label for either of two names has an = line for each.
type Drawn = whole | first(Few) | cut(u8) | either(Name)
data Frame { name: Name, drawn: Drawn }
type Stack = List<Frame> where it.size <= 3

// Each slice has bars of its own.
data Slice { stack: Stack, nanoamperes: Few }
type Slices = List<Slice> where 1 <= it.size <= 12
data Capture { slices: Slices, has_legend: Bool }

fn Capture.label(self, frame: Frame) -> Text {
  name = frame.name.text
  match frame.drawn {
    :whole => name
    :first(count) => clip(name, -1 << (2 * count), Mark.ellipsis)
    :cut(cuts) => clip(name, cuts, Mark.ellipsis)
    // This looks as if it were clipped from any name, but its = lines say otherwise.
    :either(other) => if @has_legend {
      "…".repeat(2 + 5 * Int(frame.name) + Int(other))
    } else {
      name
    }
  }
}

fn Capture.chart(self, copies: Int = 1) -> Text {
  var lines: List<Text> = ["slice: 1 ns", "nA|"], legend = Name.all.map(name => Text(name.text))
  lines.grow_to(5, "  ")
  for at in 0..copies * @slices.size {
    slice = @slices[at % @slices.size]
    lines[1].add("{slice.nanoamperes}".pad_start(29) + "|")
    for depth in 0..3 {
      frame = slice.stack.get(depth) else {
        lines[2 + depth].add(" ".repeat(30))
        continue
      }

      label = @label(frame)
      lines[2 + depth].add("[{label.pad_end(28)}]")
      if frame.drawn is :either(other) {
        legend.append(["{label} = {frame.name.text}", "{label} = {other.text}"])
      }
    }
  }

  (if @has_legend { lines + ["legend:"] + legend } else { lines }).join("\n")
}

fn Capture.true_charge(self, path: Str) -> Int {
  @slices
    .filter(slice => slice.stack.map(frame => frame.name.text).join(" > ") == path)
    .sum(slice => Int(slice.nanoamperes))
}

// Returns the cells of each path's row.
fn compared(before: Capture, after: Capture, given: [Rename] = []) -> List<List<Text>> {
  first = chart.read(before.chart()).renamed(Renames.of(given))
  found = comparison.compare(first, chart.read(after.chart()))
  rows = cells(report.comparison_table(found))
  copy rows[..rows.size - 2]
}

test "each path's true change lies within what's printed" (before: Capture, after: Capture) {
  for row in compared(before, after) {
    (low, high) = range_of(row[2]) else continue
    expect low <= after.true_charge(row[3]) - before.true_charge(row[3]) <= high
  }
}

test "a capture shows no change from itself, however it's clipped" (clipped: Capture) {
  var whole = copy clipped
  for edit slice in whole.slices {
    for edit frame in slice.stack { frame.drawn = :whole }
  }

  for row in compared(whole, clipped) + compared(clipped, whole) {
    (low, high) = range_of(row[2]) else continue
    expect low <= 0 <= high
  }
}

fn Capture.may_be(self, title: Str, name: Str) -> Bool {
  (label, some(_)) = title.cut(' ') else return title == name
  text = @chart()
  if text.contains("\n{label} = ") { return text.lines().has("{label} = {name}") }
  Clip.read(label) is some(pattern) and pattern.fits(name)
}

// Adds up the figures in the capture's column, for the ? rows that may be the path.
fn Capture.doubtful_charge(self, rows: [List<Text>], column: Int, path: Str) -> Int {
  names = path.split_text(" > ")
  rows.sum(row => {
    titles = row[3].split_text(" > ")
    may_be_path = titles.size == names.size
      and List.filled_by(names.size, at => at).all(at => @may_be(titles[at], names[at]))
    if row[2] == "?" and may_be_path { figure(row[column]) else 0 } else { 0 }
  })
}

test "a range is no wider than the ? rows make it, and sets its row's place" (
  before: Capture,
  after: Capture,
) {
  rows = compared(before, after)
  expect rows.map(row => order_of(range_of(row[2]))).is_sorted()
  for row in rows {
    (low, high) = range_of(row[2]) else continue
    change = (figure(row[1]) else 0) - (figure(row[0]) else 0)
    expect low == change - before.doubtful_charge(rows, 0, row[3])
    expect high == change + after.doubtful_charge(rows, 1, row[3])
    expect row[2].contains("..") == (low != high)
  }
}

// Returns the cells of every row, as --per prints them for a name in the top row, or as --average
// does.
fn averaged(before: Str, after: Str, per: Name?) -> List<List<Text>> {
  charts = [before, after].map(text => {
    whole = chart.read(text)
    if per is some(name) { excerpts.excerpt(whole, [name.text]) } else { whole }
  })

  basis: Basis = if per is some(name) { :per_call([name.text]) } else { :per_time }
  found = comparison.compare(charts[0], charts[1], basis.divisors(charts[0], charts[1]))
  copy cells(report.comparison_table(found, basis))[1..]
}

// What the capture's charges are really divided by, to give thousandths of the report's unit.
fn Capture.true_divisor(self, per: Name?) -> i128 {
  if per is none { return @slices.size }
  1_000_000_000 * @slices.count(slice => slice.stack.first()?.name == per)
}

test "a rounded range holds the true change" (before: Capture, after: Capture, per: Name?) {
  (first, second) = (before.true_divisor(per), after.true_divisor(per))
  rows = averaged(before.chart(), after.chart(), per) catch excerpts.Uncounted(_) { return }
  for row in rows {
    (low, some(high)) = row[2].cut_text("..") else continue
    change = first * after.true_charge(row[3]) - second * before.true_charge(row[3])
    expect thousandths(low) * first * second <= change <= thousandths(high) * first * second
  }
}

test "repeating a capture changes no resolved average" (capture: Capture, more: Few, per: Name?) {
  (once, repeated) = (capture.chart(), capture.chart(2 + more))
  rows = averaged(once, repeated, per) catch excerpts.Uncounted(_) {
    expect averaged(once, once, per) fails excerpts.Uncounted(_)
    return
  }

  for row in rows {
    (low, high) = range_of(row[2]) else continue
    expect row[0] == row[1] and low == -high
    expect row[2] == "0.000" or row[2].contains("..")
  }
}

// What each name becomes, in the table's order, or none if it isn't renamed.
data NewNames { names: [Name?; 5] }

fn NewNames.given(self) -> List<Rename> {
  Name.all.filter_map(name => {
    @names[Int(name)].map(to => Rename { old_name: name.text, new_name: to.text })
  })
}

fn NewNames.get(self, name: Name) -> Name { @names[Int(name)] else name }

// The same calls under their new names, all drawn whole.
fn Capture.redrawn(self, new_names: NewNames) -> Capture {
  var redrawn = copy self
  for edit slice in redrawn.slices {
    for edit frame in slice.stack {
      frame = Frame { name: new_names.get(frame.name), drawn: :whole }
    }
  }

  redrawn
}

test "a renamed path's true change lies within what's printed" (
  before: Capture,
  other: Capture,
  new_names: NewNames,
) {
  truth = before.redrawn(new_names)
  for after in [truth, other] {
    for row in compared(before, after, new_names.given()) {
      (low, high) = range_of(row[2]) else continue
      expect low <= after.true_charge(row[3]) - truth.true_charge(row[3]) <= high
    }
  }
}

test "renaming whole names is the same as redrawing the chart" (
  before: Capture,
  after: Capture,
  new_names: NewNames,
) {
  whole = before.redrawn(NewNames { names: [none; 5] })
  expect compared(whole, after, new_names.given()) == compared(before.redrawn(new_names), after)
}

test "a rename widens a range by just the bars that may get its name" (
  clipped: Capture,
  new_names: NewNames,
) {
  var flat = copy clipped
  for edit slice in flat.slices { slice.stack.truncate(1) }

  plain = compared(flat, flat)
  for row in compared(flat, flat.redrawn(new_names), new_names.given()) {
    (low, high) = range_of(row[2]) else continue
    old_names = Name.all.filter(name => new_names.get(name).text == row[3])
    doubted = plain.filter(bar => {
      bar[2] == "?" and old_names.any(name => flat.may_be(bar[3], name.text))
    })

    expect high - low == doubted.sum(bar => figure(bar[0]) else 0)
  }
}
