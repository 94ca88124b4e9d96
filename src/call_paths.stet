// Reads and writes a call path, such as "main > tick".
import ./chart { Chart }
import ./legend { Legend }
import ./renames { Renames }
import ./routines { Routine }

// Full names, from the top row down.
pub type CallPath = List<Text> where it.size > 0

const separator: Str = " > "

pub fn write(names: [Text]) -> Text { names.join(separator) }

// A C++ name may itself hold the separator, so the chart's own paths say where the text is split.
// A resolved path is tried first, since only its calls can be counted. If there's none, the chart
// will be rejected, and the split just decides the message: it points to a call that may have the
// path if there is one, and otherwise any split will do.
pub fn read(text: Str, chart: Chart) -> CallPath {
  // Here and below, `written` has a separator before each name, even the first.
  written = separator + text
  deepest_resolved_path(written, chart)
    else first_possible_path(written, chart)
    else text.split_text(separator).map(name => Text(name))
}

fn deepest_resolved_path(written: Str, chart: Chart) -> List<Text>? {
  // For each call whose path the text begins with, this has where that path ends.
  var ends = List<Size?>()
  for at, call in chart.tree.calls {
    start: Size? = if call.caller is some(caller) { ends[caller] } else { 0 }
    if start is some(used)
        and chart.naming.routines[at] is :named(name)
        and written[used..].strip_prefix(separator) is some(rest)
        and rest.starts_with(name) {
      ends.push(end_of(name, used))
    } else {
      ends.push(none)
    }
  }

  // The calls are listed a row at a time, so the last one that matches is the deepest.
  deepest = try ends.find_last_where(end => end == written.size)
  chart.tree.stack(deepest).map(call => chart.naming.routines[call].title()).reversed()
}

// Finds the first call whose path may be written this way, since that's the one that a rejection
// points to, and returns the names that it would then have.
fn first_possible_path(written: Str, chart: Chart) -> List<Text>? {
  candidates = candidates_in(written, chart)

  // For each call, this maps each offset where its name may end to that of the separator before it.
  var spans = List<Map<Size, Size>>()
  for at, call in chart.tree.calls {
    starts: List<Size> = if call.caller is some(caller) { spans[caller].keys() } else { [0] }
    spans.push(Map())
    for start in starts {
      for wanted in candidates.get(start) else continue {
        if wanted.admits(chart.naming.routines[at], chart.legend) {
          spans[at][end_of(wanted.name, start)] = start
        }
      }
    }

    if spans[at].has(written.size) { return split_by_spans(written, spans, chart.tree.stack(at)) }
  }

  none
}

// Follows the spans back from the end of the text, through a call and then its callers.
fn split_by_spans(written: Str, spans: [Map<Size, Size>], stack: [Size]) -> List<Text> {
  var names = List<Text>(), end = written.size
  for call in stack {
    start = spans[call][end]
    names.push(written[start + separator.size..end])
    end = start
  }

  names.reversed()
}

// Returns the offset where a name ends, given that of the separator before it.
fn end_of(name: Str, start: Size) -> Size { start + separator.size + name.size }

// Maps the offset of each separator to the names that may follow it. Only one that the chart knows
// can run past the next separator, or else a bar labeled "ma~" could be all of "main > tick".
fn candidates_in(written: Str, chart: Chart) -> Map<Size, List<WantedName>> {
  var known = chart.legend.names.union(Set.of(chart.renames.new_names.values()))
  for routine in chart.naming.routines {
    if routine is :named(name) { known.add(name) }
  }

  // A name may hold just part of a separator, as "f<T<u> >" does at its end.
  known.retain(name => name.has('>') and written.contains(name))
  var candidates = Map<Size, List<WantedName>>()
  for start in 0..written.size {
    if not written.bytes[start..].starts_with(separator) { continue }
    rest = written[start + separator.size..]
    var names = known.filter(name => rest.starts_with(name))
    names.add(rest.cut_text(separator).0)
    candidates[start] = names.map(name => WantedName(name, chart.renames))
  }

  candidates
}

// A name that's looked for in a chart. Labels are drawn before any rename, so they're fitted to
// `old_names`, which are those that become this one.
pub type WantedName { pub readonly name: Text, pub readonly old_names: List<Text> }

pub fn WantedName.new(name: Str, renames: Renames) -> WantedName {
  claim result.name == name
  claim every other: Text {
    result.old_names.has(other) == (renames.apply(other) == name)
  }

  WantedName { name, old_names: renames.old_names(name) }
}

// Says whether a bar's routine has this name, or is unresolved and may have it.
pub fn WantedName.admits(self, routine: Routine, legend: Legend) -> Bool {
  match routine {
    :named(name) => name == @name
    :unresolved(label, _) => legend.may_mean_any(label, @old_names)
  }
}
