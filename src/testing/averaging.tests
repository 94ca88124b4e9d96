// Works out what a report of averages should say of generated runs, from each slice's call stack.
// Their figures are small enough for an i128, so this shares no arithmetic with the tool.
import ./drawing { Run, Sample }
import ./model { charges_by_path, doubtful_charge, figures_by_routine, share }
import ./tables { cells }

// The slices that a report covers. `path` is that of --per, or is empty for --average.
pub data Covered { path: List<Text>, samples: List<Sample>, divisor: i128 }

// Picks a resolved path that the run has, or an empty one.
pub fn pick_path(run: Run, slice: u8, size: Int) -> List<Text> {
  stack = run.samples[Int(slice) % run.samples.size].stack.first_items(size)
  names = stack.map(frame => Text(frame.call.label.routine))
  copy names[..names.find("") else names.size]
}

// Returns none if the chart should be rejected. Of the labels that can't be expanded, only "b~"
// fits a name that's drawn.
pub fn cover(run: Run, path: [Text]) -> Covered? {
  if path.is_empty() {
    duration = run.samples.size * (run.style.extra_nanoseconds + 1)
    return Covered { path, samples: run.samples, divisor: duration }
  }

  var covered = Covered { path, samples: [], divisor: 0 }
  for slice, sample in run.samples {
    labels = sample.stack.first_items(path.size).map(frame => frame.call.label)
    names = labels.map(label => Text(if label == :ambiguous { "beta" } else { label.routine }))
    if names != path { continue }
    if labels.has(:ambiguous) { return none }
    covered.samples.push(sample)
    if sample.stack[path.size - 1].first_slice == slice { covered.divisor += 1 }
  }

  if covered.divisor == 0 { none } else { covered }
}

fn Covered.total(self) -> Int { @samples.sum(sample => sample.charge) }

// A thousandth of the report's unit: a nanoampere, or a nanocoulomb in attocoulombs.
fn Covered.step(self) -> i128 {
  if @path.is_empty() { 1 } else { 1_000_000_000 }
}

fn Covered.average(self, charge: Int) -> Text { nearest(charge, @divisor * @step()) }

fn decimal(thousandths: i128) -> Text {
  "{thousandths / 1000}.{Int(thousandths % 1000).zero_pad(3)}"
}

fn nearest(size: i128, step: i128) -> Text { decimal((2 * size + step) / (2 * step)) }

fn sign(change: i128) -> Text {
  if change > 0 { "+" } else if change < 0 { "-" } else { "" }
}

fn change_text(low: i128, high: i128, step: i128) -> Text {
  if low == high { return sign(low) + nearest(low.abs(), step) }
  down = (if low < 0 { step - 1 - low } else { low }) / step
  up = (if high > 0 { step - 1 + high } else { -high }) / step
  "{sign(low)}{decimal(down)}..{sign(high)}{decimal(up)}"
}

pub fn check_ranking(printed: Str, run: Covered) {
  total = run.total()
  var expected = List<List<Text>>()
  figures = figures_by_routine(run.samples, max(run.path.size - 1, 0))
  for title, (own, with_callees, calls) in figures {
    expected.push([
      run.average(own),
      share(own, total),
      run.average(with_callees),
      "{calls}",
      title,
    ])
  }

  if run.path.is_empty() {
    idle = charges_by_path(run.samples)["(idle)"]
    expected.push([run.average(idle), share(idle, total), "(idle)"])
  }

  expected.push([run.average(total), share(total, total), "(total)"])
  rows = cells(printed)[1..]
  expect rows.sorted() == expected.sorted()
  expect rows[..figures.size].map(row => (-figures[row[4]].0, -figures[row[4]].1)).is_sorted()
}

pub fn check_comparison(printed: Str, a: Covered, b: Covered) {
  (before, after) = (charges_by_path(a.samples), charges_by_path(b.samples))
  var expected = Map<List<Text>, (Bool, i128, i128)>()  // each row, and the key that orders it
  for path in Set.of(before.keys() + after.keys()) {
    if path != "(total)" and not path.starts_with(a.path.join(" > ")) { continue }
    (was, now) = ((before.get(path) else 0) * b.divisor, (after.get(path) else 0) * a.divisor)
    left = before.get(path).map(charge => a.average(charge)) else "-"
    right = after.get(path).map(charge => b.average(charge)) else "-"
    if path.contains("unresolved") {
      if before.has(path) { expected[[left, "-", "?", path]] = (true, -was, 0) }
      if after.has(path) { expected[["-", right, "?", path]] = (true, -now, 0) }
    } else {
      low = now - was - doubtful_charge(a.samples, path) * b.divisor
      high = now - was + doubtful_charge(b.samples, path) * a.divisor
      change = change_text(low, high, a.divisor * b.divisor * a.step())
      least = if low <= 0 <= high { 0 } else { min(low.abs(), high.abs()) }
      expected[[left, right, change, path]] = (false, -least, -max(low.abs(), high.abs()))
    }
  }

  rows = cells(printed)[1..]
  expect rows.sorted() == expected.keys().sorted()
  expect rows.filter(row => not row[3].starts_with("(")).map(row => expected[row]).is_sorted()
}

pub fn rises_by_more(a: Covered, b: Covered, percent: u8) -> Bool {
  a.divisor * b.total() * 100 > b.divisor * a.total() * (100 + Int(percent))
}
