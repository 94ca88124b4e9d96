// Cuts a chart down to the calls with one path and the bars beneath them, for --per.
import ./calls { Bar, CallTree, Place }
import ./chart { Chart }
import ./routines { Naming }
import ./units { Charge }

// Full names, from the top row down.
pub type CallPath = List<Text> where it.size > 0

// A C++ name may itself hold " > ", so the chart's own paths say where the text is split.
pub fn read_path(text: Str, chart: Chart) -> CallPath {
  written = " > {text}"

  // For each call whose path the text begins with, this has where that path ends.
  var ends = List<Size?>()
  for at, call in chart.tree.calls {
    start: Size? = if call.caller is some(caller) { ends[caller] } else { 0 }
    if start is some(used)
        and chart.naming.routines[at] is :named(name)
        and written[used..].starts_with(" > {name}") {
      ends.push(used + " > ".size + name.size)
    } else {
      ends.push(none)
    }
  }

  var names = List<Text>(), next: Size? = ends.find_last_where(end => end == written.size)
  if next is none { return text.split_text(" > ").map(name => Text(name)) }
  while next is some(call) {
    names.push(chart.naming.routines[call].title())
    next = chart.tree.calls[call].caller
  }

  names.reversed()
}

// Why a path's calls can't be counted. The place is that of the first call that may have the path.
pub type Uncounted = doubtful(Place) | no_call

// The path's calls become the top row, and the slices outside them have no charge.
pub fn excerpt(chart: Chart, path: CallPath) -> Chart {
  fits = fits_of(chart, path)
  top = path.size - 1
  var kept = List<Size>()
  for at, call in chart.tree.calls {
    if call.bar.depth == top and fits[at] is :possible { fail Uncounted.doubtful(call.bar.place) }
    if call.bar.depth >= top and fits[at] is :certain { kept.push(at) }
  }

  if kept.is_empty() { fail Uncounted.no_call }
  tree = raised(chart.tree, kept, top)
  Chart {
    ..chart,
    charges: charges_beneath(chart, tree),
    tree,
    naming: Naming { ..chart.naming, routines: kept.map(call => chart.naming.routines[call]) },
  }
}

// Whether a call's path agrees with the chosen one, as far down as both go.
type Fit = certain | possible | different

fn fits_of(chart: Chart, path: CallPath) -> List<Fit> {
  var fits = List<Fit>()
  for at, call in chart.tree.calls {
    above: Fit = if call.caller is some(caller) { fits[caller] } else { :certain }
    if above is not :different and path.get(call.bar.depth) is some(wanted) {
      fits.push(match chart.naming.routines[at] {
        :named(name) if name == wanted => above
        :unresolved(label, _) if chart.legend.may_mean(label, wanted) => :possible
        else => :different
      })
    } else {
      fits.push(above)
    }
  }

  fits
}

// Moves the kept calls up by some rows, and leaves out the others.
fn raised(tree: CallTree, kept: [Size], rows: Size) -> CallTree {
  var moved = CallTree()
  for call in kept {
    bar = tree.calls[call].bar
    moved.add(Bar { ..bar, depth: bar.depth - rows }) catch _ {
      panic("a bar below the path is kept along with its caller")
    }
  }

  moved
}

fn charges_beneath(chart: Chart, tree: CallTree) -> List<Charge> {
  var charges = List.filled(chart.charges.size, Charge(0))
  for call in tree.calls {
    if call.bar.depth > 0 { continue }
    for slice in call.bar.start..call.bar.end { charges[slice] = chart.charges[slice] }
  }

  charges
}
