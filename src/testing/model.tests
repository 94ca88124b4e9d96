// Works out what a report should say of a generated run. The figures come from the call stack of
// each slice, and not from the bars.
import ./drawing { Sample }

pub fn share(part: Int, total: Int) -> Text {
  if total == 0 { return "-" }
  tenths = (i128(part) * 2000 + total) / (2 * total)
  "{tenths / 10}.{tenths % 10}%"
}

// Gives each routine's own charge, its charge with callees and its calls, from row `top` down.
pub fn figures_by_routine(samples: [Sample], top: Int = 0) -> Map<Text, (Int, Int, Int)> {
  frames = Set.of(samples.flat_map(sample => copy sample.stack[top..]))
  var figures = Map<Text, (Int, Int, Int)>()
  for title in Set.of(frames.map(frame => frame.title())) {
    var own = 0, with_callees = 0
    for sample in samples {
      if sample.stack.last()?.title() == title { own += sample.charge }
      if sample.stack[top..].any(frame => frame.title() == title) { with_callees += sample.charge }
    }

    figures[title] = (own, with_callees, frames.count(frame => frame.title() == title))
  }

  figures
}

pub fn charges_by_path(samples: [Sample]) -> Map<Text, Int> {
  var charges = Map<Text, Int>()
  charges["(idle)"] = 0
  for sample in samples {
    var path = "(idle)"
    for depth, frame in sample.stack {
      path = if depth == 0 { frame.title() } else { "{path} > {frame.title()}" }
      charges.get_or_insert(path, 0) += 0
    }

    charges.get_or_insert(path, 0) += sample.charge
    charges.get_or_insert("(total)", 0) += sample.charge
  }

  charges
}

// Adds up the charges of the unresolved paths that may be this one. Of the labels that can't be
// expanded, "b~" fits one name that's drawn, and "z.." fits none.
pub fn doubtful_charge(samples: [Sample], path: Str) -> Int {
  samples.sum(sample => {
    labels = sample.stack.map(frame => frame.call.label)
    names = labels.map(label => if label == :ambiguous { "beta" } else { label.routine })
    if labels.has(:ambiguous) and names.join(" > ") == path { sample.charge } else { 0 }
  })
}

// Sorts as a comparison's rows should.
pub fn order_of(change: (Int, Int)?) -> (Int, Int) {
  (low, high) = change else return (1, 1)
  least = if low <= 0 <= high { 0 } else { min(low.abs(), high.abs()) }
  (-least, -max(low.abs(), high.abs()))
}
