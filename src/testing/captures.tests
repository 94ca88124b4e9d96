// Draws a capture of known routines with some names clipped, and knows what each path really used.
import ../chart
import ../clips { Clip }
import ../comparison
import ../renames { Rename, Renames }
import ../report
import ./clipping { Mark, clip }
import ./drawing { Few }
import ./tables { cells }

pub table Name | text: Str {
  ble          | "ble"
  ble_sync     | "ble_sync"
  ble_scan     | "ble_scan"
  gps_sync     | "gps_sync"
  accented     | "écran"
}

// A label for either of two names has an = line for each.
pub type Drawn = whole | first(Few) | cut(u8) | either(Name)
pub data Frame { name: Name, drawn: Drawn }
pub type Stack = List<Frame> where it.size <= 3

// Each slice has bars of its own.
pub data Slice { stack: Stack, nanoamperes: Few }
pub type Slices = List<Slice> where 1 <= it.size <= 12
pub data Capture { slices: Slices, has_legend: Bool }

fn Capture.label(self, frame: Frame) -> Text {
  name = frame.name.text
  match frame.drawn {
    :whole => name
    :first(count) => clip(name, -1 << (2 * count), Mark.ellipsis)
    :cut(cuts) => clip(name, cuts, Mark.ellipsis)
    // This looks as if it were clipped from any name, but its = lines say otherwise.
    :either(other) => if @has_legend {
      "…".repeat(2 + 5 * Int(frame.name) + Int(other))
    } else {
      name
    }
  }
}

pub fn Capture.chart(self, copies: Int = 1) -> Text {
  var lines: List<Text> = ["slice: 1 ns", "nA|"], legend = Name.all.map(name => Text(name.text))
  lines.grow_to(5, "  ")
  for at in 0..copies * @slices.size {
    slice = @slices[at % @slices.size]
    lines[1].add("{slice.nanoamperes}".pad_start(29) + "|")
    for depth in 0..3 {
      frame = slice.stack.get(depth) else {
        lines[2 + depth].add(" ".repeat(30))
        continue
      }

      label = @label(frame)
      lines[2 + depth].add("[{label.pad_end(28)}]")
      if frame.drawn is :either(other) {
        legend.append(["{label} = {frame.name.text}", "{label} = {other.text}"])
      }
    }
  }

  (if @has_legend { lines + ["legend:"] + legend } else { lines }).join("\n")
}

pub fn Capture.true_charge(self, path: Str) -> Int {
  @slices
    .filter(slice => slice.stack.map(frame => frame.name.text).join(" > ") == path)
    .sum(slice => Int(slice.nanoamperes))
}

// Returns the cells of each path's row.
pub fn compared(before: Capture, after: Capture, given: [Rename] = []) -> List<List<Text>> {
  first = chart.read(before.chart()).renamed(Renames.of(given))
  found = comparison.compare(first, chart.read(after.chart()))
  rows = cells(report.comparison_table(found))
  copy rows[..rows.size - 2]
}

// Says whether a bar that a report gives this title has the name, or may have it.
pub fn Capture.may_be(self, title: Str, name: Str) -> Bool {
  (label, some(_)) = title.cut(' ') else return title == name
  text = @chart()
  if text.contains("\n{label} = ") { return text.lines().has("{label} = {name}") }
  Clip.read(label) is some(pattern) and pattern.fits(name)
}
