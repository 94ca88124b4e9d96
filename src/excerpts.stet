// Cuts a chart down to the calls with one path and the bars beneath them, for --per.
part proofs/excerpts

import ./accounts { call_path, named_path }
import ./call_paths { CallPath, WantedName }
import ./calls { Bar, CallTree }
import ./chart { Chart }
import ./doubts { is_doubtful, is_possible, may_be, may_be_path }
import ./ledger
import ./lines { Place }
import ./routines { Naming, Routine }
import ./units { Charge }

// Why a path's calls can't be counted. The place is that of the first call that may have the path.
pub type Uncounted = doubtful(Place) | no_call

// The path's calls become the top row, and the slices outside them have no charge.
pub fn excerpt(chart: Chart, path: CallPath) -> Chart {
  spec all = range_list(0, chart.tree.calls.size)
  claim succeeds
    == ((any call in 0..chart.tree.calls.size { has_path(chart, path, call) })
      and every call in 0..chart.tree.calls.size { not may_have_path(chart, path, call) })
  claim if succeeds {
    has_just(result, chart, all.filter(call => is_covered(chart, path, call)), path.size - 1)
  }

  claim if succeeds {
    result.tree.calls.count(call => call.bar.depth == 0)
      == all.count(call => has_path(chart, path, call))
  }

  claim if succeeds {
    result.charges.size == chart.charges.size and every slice, charge in result.charges {
      is_theirs = any at, call in chart.tree.calls {
        has_path(chart, path, at) and call.bar.is_active(slice)
      }

      charge == if is_theirs { chart.charges[slice] } else { 0 }
    }
  }

  // So a report loses nothing by having no idle row.
  claim if succeeds { ledger.idle_charge(result) == 0 }

  fits = fits_of(chart, path)
  top = path.size - 1
  var kept = List<Size>()
  for at, call in chart.tree.calls {
    invariant kept == range_list(0, at).filter(done => is_covered(chart, path, done))

    if call.bar.depth == top and fits[at] is :possible { fail Uncounted.doubtful(call.bar.place) }
    if call.bar.depth >= top and fits[at] is :certain { kept.push(at) }
  }

  if kept.is_empty() { fail Uncounted.no_call }
  proof covered_has_path_above(chart, path, kept[0])
  tree = raised(chart.tree, kept, top)
  prove every at, call in tree.calls { (call.bar.depth == 0) == has_path(chart, path, kept[at]) }
  prove tree.calls.count(call => call.bar.depth == 0)
    == kept.count(call => has_path(chart, path, call))
  Chart {
    ..chart,
    charges: charges_beneath(chart, tree),
    tree,
    naming: Naming { ..chart.naming, routines: kept.map(call => chart.naming.routines[call]) },
  }
}

// Whichever names the unresolved bars turn out to have, the path's calls are those that were
// counted.
pub proof fn count_is_true(chart: Chart, path: CallPath, truth: [Routine], call: Size) {
  require is_possible(chart, truth), call < truth.size
  claim if excerpt(chart, path) returns _ {
    (named_path(chart, truth, call) == steps(path, path.size)) == has_path(chart, path, call)
  }

  doubts.true_path_is_possible(chart, truth, call)
}

// The path's first `count` names, listed from the last of them up to the top, as a call's path is.
spec fn steps(path: [Text], count: Int) -> [Routine] {
  claim if 0 <= count <= path.size { result.size == count }
  claim accounts.is_resolved(result)
  decreases count

  name = path.get(count - 1) else return []
  [Routine.named(name)] + steps(path, count - 1)
}

spec fn has_path(chart: Chart, path: [Text], call: Int) -> Bool {
  0 <= call < chart.tree.calls.size and call_path(chart, call) == steps(path, path.size)
}

// Says whether the call's path is unresolved, and may be this one.
spec fn may_have_path(chart: Chart, path: [Text], call: Size) -> Bool {
  is_doubtful(chart, call, steps(path, path.size))
}

// Says whether the call has the path, or is beneath one that does.
spec fn is_covered(chart: Chart, path: [Text], call: Int) -> Bool {
  decreases call

  found = chart.tree.calls.get(call) else return false
  has_path(chart, path, call) or (found.caller is some(caller) and is_covered(chart, path, caller))
}

// Says whether the excerpt has just the kept calls, named as they are in the whole chart.
spec fn has_just(cut: Chart, whole: Chart, kept: [Int], rows: Int) -> Bool {
  identical(cut.legend, whole.legend)
    and identical(cut.renames, whole.renames)
    and is_raised(cut.tree, whole.tree, kept, rows)
    and every at, call in kept {
      cut.naming.routines.get(at) == whole.naming.routines.get(call)
    }
}

spec fn is_raised(moved: CallTree, tree: CallTree, kept: [Int], rows: Int) -> Bool {
  moved.calls.size == kept.size and every at, call in moved.calls {
    tree.calls.get(kept[at]) is some(original)
      and call.bar.start == original.bar.start
      and call.bar.end == original.bar.end
      and call.bar.depth == original.bar.depth - rows
  }
}

// Whether a call's path agrees with the chosen one, as far down as both go.
type Fit = certain | possible | different

fn fits_of(chart: Chart, path: CallPath) -> List<Fit> {
  claim result.size == chart.tree.calls.size
  claim every call, fit in result { is_fit(chart, path, call, fit) }

  names = path.map(name => WantedName(name, chart.renames))
  var fits = List<Fit>()
  for at, call in chart.tree.calls {
    // Each fit follows from its caller's, which is all that the lemma below needs.
    invariant every done in 0..at { is_step(chart, path, fits, done) }

    above: Fit = if call.caller is some(caller) { fits[caller] } else { :certain }
    if above is not :different and names.get(call.bar.depth) is some(wanted) {
      routine = chart.naming.routines[at]
      fits.push(match routine {
        _ if not wanted.admits(routine, chart.legend) => :different
        :named(_) => above
        :unresolved(_, _) => :possible
      })
    } else {
      fits.push(above)
    }
  }

  prove every call, fit in fits { is_fit(chart, path, call, fit) } by {
    steps_give_fit(chart, path, fits, call)
  }

  fits
}

// Moves the kept calls up by some rows, and leaves out the others.
fn raised(tree: CallTree, kept: [Size], rows: Size) -> CallTree {
  claim is_raised(result, tree, kept, rows)

  var moved = CallTree()
  for call in kept {
    bar = tree.calls[call].bar
    moved.add(Bar { ..bar, depth: bar.depth - rows }) catch _ {
      panic("a bar below the path is kept along with its caller")
    }
  }

  moved
}

fn charges_beneath(chart: Chart, tree: CallTree) -> List<Charge> {
  claim result.size == chart.charges.size
  claim every slice, charge in result {
    is_theirs = any call in tree.calls { call.bar.depth == 0 and call.bar.is_active(slice) }
    charge == if is_theirs { chart.charges[slice] } else { 0 }
  }

  var charges = List.filled(chart.charges.size, Charge(0))
  for call in tree.calls {
    if call.bar.depth > 0 { continue }
    for slice in call.bar.start..call.bar.end { charges[slice] = chart.charges[slice] }
  }

  charges
}
