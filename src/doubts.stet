// Finds how much of a chart's charge may belong to each call path, though an unresolved name keeps
// it from being counted there.
import ./accounts { Account, Accounts }
import ./chart { Chart }
import ./ledger
import ./name_index { NameIndex }
import ./units { Charge }

// Returns, for each account, the own charge of the chart's unresolved paths that may be its path.
// `numbers` gives the account of each of the chart's calls.
pub fn charges(chart: Chart, numbers: [Size], filed: Accounts) -> List<Charge> {
  if chart.naming.routines.all(routine => routine is :named(_)) {
    return List.filled(filed.list.size, Charge(0))
  }

  steps = steps_of(chart, names_in(filed.list))
  patterns = patterns_of(chart, steps.numbers)

  // The resolved paths are billed to a spare number, which matches no account.
  spare = patterns.known.size
  is_resolved = accounts.resolved_paths(filed.list)
  bills: List<Size> = List.filled_by(numbers.size, call => {
    if is_resolved[numbers[call]] { spare } else { patterns.numbers[call] }
  })

  balances = ledger.settle(chart, bills, spare + 1).balances
  patterns.match_paths(filed.list, steps.by_name)
    .map(matched => matched.keys().sum(pattern => balances[pattern]))
}

fn names_in(list: [Account]) -> List<Text> {
  var names = Set<Text>()
  for account in list {
    if account.routine is :named(name) { names.add(name) }
  }

  names.keys()
}

// A step is the list of names that a bar may have, so bars that can't be told apart share one.
// `numbers` gives the step of each call, and `by_name` the steps that have each name.
data Steps { numbers: List<Size>, by_name: Map<Text, Set<Size>> }

fn steps_of(chart: Chart, take names: List<Text>) -> Steps {
  var labels = Set<Text>()
  for routine in chart.naming.routines {
    if routine is :unresolved(label, _) { labels.add(label) }
  }

  index = NameIndex(names, labels.keys())
  var known = Set<List<Text>>(), by_label = Map<Text, Size>()
  for label in labels {
    by_label[label] = number_of(edit known, chart.legend.choices(label, index))
  }

  var numbers = List<Size>()
  for routine in chart.naming.routines {
    numbers.push(match routine {
      :named(name) => number_of(edit known, [name])
      :unresolved(label, _) => by_label[label]
    })
  }

  var by_name = Map<Text, Set<Size>>()
  for step, choices in known.into_list() {
    for name in choices { by_name.get_or_insert(name, Set()).add(step) }
  }

  Steps { numbers, by_name }
}

// A path of steps. `caller` is the number of the pattern without its last step.
data Pattern { step: Size, caller: Size? }

// `numbers` gives the pattern of each call, and `callees` the patterns that have each caller.
data Patterns { known: Set<Pattern>, numbers: List<Size>, callees: Map<Size?, List<Size>> }

fn patterns_of(chart: Chart, steps: [Size]) -> Patterns {
  var known = Set<Pattern>(), numbers = List<Size>()
  for at, call in chart.tree.calls {
    pattern = Pattern { step: steps[at], caller: call.caller.map(above => numbers[above]) }
    numbers.push(number_of(edit known, pattern))
  }

  var callees = Map<Size?, List<Size>>()
  for number in 0..known.size {
    callees.get_or_insert(known.key_at(number).caller, []).push(number)
  }

  Patterns { known, numbers, callees }
}

// Returns the key's position, and adds it if it's new.
fn number_of<K: Key + Copy>(edit known: Set<K>, key: K) -> Size {
  from key

  known.add(key)
  known.position(key) else panic("it was just added")
}

// Returns the patterns that each account's path matches. Each extends one that its caller's does.
fn Patterns.match_paths(self, list: [Account], by_name: Map<Text, Set<Size>>) -> List<Set<Size>> {
  var matches = List<Set<Size>>()
  for account in list {
    var matched = Set<Size>()
    if account.routine is :named(name) and by_name.get(name) is some(steps) {
      if account.caller is some(above) {
        for caller in matches[above] { @add_callees(edit matched, caller, steps) }
      } else {
        @add_callees(edit matched, none, steps)
      }
    }

    matches.push(matched)
  }

  matches
}

// Adds the patterns that have this caller and one of these steps. A caller may have very many
// callees, and a name very many steps, so this goes through whichever are fewer.
fn Patterns.add_callees(self, edit matched: Set<Size>, caller: Size?, steps: Set<Size>) {
  callees = @callees.get(caller) else return
  if callees.size <= steps.size {
    for number in callees {
      if steps.has(@known.key_at(number).step) { matched.add(number) }
    }
  } else {
    for step in steps {
      if @known.position(Pattern { step, caller }) is some(number) { matched.add(number) }
    }
  }
}
