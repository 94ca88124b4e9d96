// Why matching a row at a time finds just the calls with a path, and the bars beneath them.
part of excerpts

proof fn size_is_depth(chart: Chart, call: Size) {
  require call < chart.tree.calls.size
  claim call_path(chart, call).size == chart.tree.calls[call].bar.depth + 1
  decreases call

  if chart.tree.calls[call].caller is some(caller) { size_is_depth(chart, caller) }
}

// Says whether a call's fit follows from its caller's.
spec fn is_step(chart: Chart, path: [Text], fits: [Fit], at: Int) -> Bool {
  call = chart.tree.calls.get(at) else return false
  fit = fits.get(at) else return false
  above: Fit = if call.caller is some(caller) { fits[caller] } else { :certain }
  wanted = path.get(call.bar.depth) else return fit == above
  routine = chart.naming.routines[at]
  (fit is :certain) == (above is :certain and routine == :named(wanted))
    and (fit is :different) == (above is :different or not may_be(chart, routine, :named(wanted)))
}

spec fn is_fit(chart: Chart, path: [Text], call: Size, fit: Fit) -> Bool {
  depth = chart.tree.calls.get(call)?.bar.depth else return false
  is_covered(chart, path, call) == (depth >= path.size - 1 and fit is :certain)
    and has_path(chart, path, call) == (depth == path.size - 1 and fit is :certain)
    and may_have_path(chart, path, call) == (depth == path.size - 1 and fit is :possible)
}

proof fn steps_match(chart: Chart, path: [Text], fits: [Fit], call: Size, count: Int) {
  require fits.size == chart.tree.calls.size, call < fits.size
  require every at in 0..fits.size { is_step(chart, path, fits, at) }
  require count == chart.tree.calls[call].bar.depth + 1, count <= path.size
  claim (fits[call] is :certain) == (call_path(chart, call) == steps(path, count))
  claim (fits[call] is not :different)
    == may_be_path(chart, call_path(chart, call), steps(path, count))
  decreases call

  if chart.tree.calls[call].caller is some(caller) {
    steps_match(chart, path, fits, caller, count - 1)
  }
}

proof fn steps_give_fit(chart: Chart, path: [Text], fits: [Fit], call: Size) {
  require fits.size == chart.tree.calls.size, call < fits.size, path.size > 0
  require every at in 0..fits.size { is_step(chart, path, fits, at) }
  claim is_fit(chart, path, call, fits[call])
  decreases call

  size_is_depth(chart, call)
  depth = chart.tree.calls[call].bar.depth
  if depth < path.size { steps_match(chart, path, fits, call, depth + 1) }
  if chart.tree.calls[call].caller is some(caller) { steps_give_fit(chart, path, fits, caller) }
}

proof fn covered_has_path_above(chart: Chart, path: [Text], call: Size) {
  require is_covered(chart, path, call)
  claim any above in 0..chart.tree.calls.size { has_path(chart, path, above) }
  decreases call

  if not has_path(chart, path, call) and chart.tree.calls[call].caller is some(caller) {
    covered_has_path_above(chart, path, caller)
  }
}
