// Finds how much of a chart's charge may belong to each call path, though an unresolved name keeps
// it from being counted there.
part proofs/doubts

import ./accounts {
  Account, Accounts, account_path, call_path, calls_in, is_filed, is_resolved, named_path,
}
import ./chart { Chart }
import ./ledger { own_charge }
import ./name_index { NameIndex }
import ./renames { Renames }
import ./routines { Routine }
import ./units { Charge }

// Says whether one of the chart's bars has the other's name or may be it.
pub spec fn may_be(chart: Chart, bar: Routine, other: Routine) -> Bool {
  :named(name) = other else return false
  match bar {
    :named(own) => own == name
    :unresolved(label, _) => chart.allows(label, name)
  }
}

pub spec fn may_be_path(chart: Chart, path: [Routine], other: [Routine]) -> Bool {
  path.size == other.size and every at in 0..path.size { may_be(chart, path[at], other[at]) }
}

pub spec fn is_doubtful(chart: Chart, call: Size, path: [Routine]) -> Bool {
  not is_resolved(call_path(chart, call)) and may_be_path(chart, call_path(chart, call), path)
}

spec fn doubtful_calls(chart: Chart, path: [Routine]) -> [Int] {
  range_list(0, chart.tree.calls.size).filter(call => is_doubtful(chart, call, path))
}

// The own charge of the chart's unresolved paths that may be this one.
pub spec fn doubtful_charge(chart: Chart, path: [Routine]) -> Int {
  own_charge(chart, doubtful_calls(chart, path))
}

// `truth` gives each bar of the chart a name that it has or may be.
pub spec fn is_possible(chart: Chart, truth: [Routine]) -> Bool {
  truth.size == chart.naming.routines.size
    and every call, routine in chart.naming.routines { may_be(chart, routine, truth[call]) }
}

// Renaming a chart never rules out what its bars really are, so its ranges still hold the truth.
pub proof fn renamed_truth_is_possible(chart: Chart, renames: Renames, truth: [Routine]) {
  require chart.renames.new_names.is_empty(), is_possible(chart, truth)
  claim is_possible(chart.renamed(renames), truth.map(routine => renames.apply_to(routine)))
}

// Whichever names the unresolved bars turn out to have, a path keeps the charge that it's known to
// have, and gains no more than what's in doubt.
pub proof fn truth_is_within_doubt(chart: Chart, truth: [Routine], path: [Routine]) {
  require is_possible(chart, truth), is_resolved(path)
  claim path_charge(chart, chart.naming.routines, path) <= path_charge(chart, truth, path)
  claim path_charge(chart, truth, path)
    <= path_charge(chart, chart.naming.routines, path) + doubtful_charge(chart, path)

  (known, doubtful) = (calls_on(chart, chart.naming.routines, path), doubtful_calls(chart, path))
  actual = calls_on(chart, truth, path)
  prove every call in 0..truth.size {
    (if known.has(call) { actual.has(call) })
      and (if actual.has(call) { known.has(call) or doubtful.has(call) })
      and not (known.has(call) and doubtful.has(call))
  } by {
    true_path_is_possible(chart, truth, call)
  }

  // The path's actual calls take in the known ones, and are all known or doubtful.
  ledger.own_charge_grows(chart, known, actual)
  ledger.own_charge_grows(chart, actual, known + doubtful)
  ledger.own_charges_add(chart, known, doubtful, known + doubtful)
}

// The own charge of a path, if the chart's bars had these names.
pub spec fn path_charge(chart: Chart, names: [Routine], path: [Routine]) -> Int {
  own_charge(chart, calls_on(chart, names, path))
}

pub spec fn calls_on(chart: Chart, names: [Routine], path: [Routine]) -> [Int] {
  range_list(0, chart.tree.calls.size).filter(call => named_path(chart, names, call) == path)
}

// Returns a charge for each account. `numbers` gives the account of each of the chart's calls.
pub fn charges(chart: Chart, numbers: [Size], filed: Accounts) -> List<Charge> {
  proved require is_filed(chart, numbers, filed.list)

  claim result.size == filed.list.size
  claim every number, charge in result {
    charge >= 0 and charge == doubtful_charge(chart, account_path(filed.list, number))
  }

  if chart.naming.routines.all(routine => routine is :named(_)) {
    prove every number in 0..filed.list.size {
      doubtful_charge(chart, account_path(filed.list, number)) == 0
    } by {
      no_doubt(chart, account_path(filed.list, number))
    }

    return List.filled(filed.list.size, Charge(0))
  }

  names = names_in(filed.list)
  steps = steps_of(chart, names)
  patterns = patterns_of(chart, steps.numbers)

  // The resolved paths are billed to a spare number, which matches no account.
  spare = patterns.known.size
  resolved = accounts.resolved_paths(filed.list)
  bills: List<Size> = List.filled_by(numbers.size, call => {
    if resolved[numbers[call]] { spare } else { patterns.numbers[call] }
  })

  matches = patterns.match_paths(filed.list, steps.by_name)
  prove every number, matched in matches {
    identical(billed_calls(bills, matched), doubtful_calls(chart, account_path(filed.list, number)))
  } by {
    prove every call, bill in bills {
      matched.has(bill) == is_doubtful(chart, call, account_path(filed.list, number))
    } by {
      accounts.filed_under_path(chart, numbers, filed.list, call)
      matched_is_possible(chart, filed, names, steps, patterns, matches, call, number)
    }
  }

  add_up(chart, bills, spare + 1, matches)
}

// Returns the own charge of the calls that are billed to each set of numbers.
fn add_up(chart: Chart, bills: [Size], count: Size, sets: [Set<Size>]) -> List<Charge> {
  proved require every set in sets {
    every number in set { number < count }
  }

  claim result.size == sets.size
  claim every at, charge in result {
    charge >= 0 and charge == own_charge(chart, billed_calls(bills, sets[at]))
  }

  balances = ledger.settle(chart, bills, count).balances
  var charges = List<Charge>()
  for at, set in sets {
    invariant charges.size == at
    invariant every done, charge in charges {
      charge >= 0 and charge == own_charge(chart, billed_calls(bills, sets[done]))
    }

    chosen = set.keys()
    charges.push(chosen.sum(number => balances[number]))
    proof bills_add(chart, bills, balances, chosen, billed_calls(bills, set))
  }

  charges
}

fn names_in(list: [Account]) -> List<Text> {
  claim every account in list {
    if account.routine is :named(name) { result.has(name) }
  }

  var names = Set<Text>()
  for at, account in list {
    invariant every done in 0..at {
      if list[done].routine is :named(name) { names.has(name) }
    }

    if account.routine is :named(name) { names.add(name) }
  }

  names.keys()
}

// A step is the list of names that a bar may have, so bars that can't be told apart share one.
// `numbers` gives the step of each call, and `by_name` the steps that have each name.
data Steps { numbers: List<Size>, by_name: Map<Text, Set<Size>> }

fn steps_of(chart: Chart, names: [Text]) -> Steps {
  claim result.are_those_of(chart, names)

  var labels = Set<Text>()
  for routine in chart.naming.routines {
    if routine is :unresolved(label, _) { labels.add(label) }
  }

  index = NameIndex(names + chart.renames.new_names.keys(), labels.keys())
  var known = Set<List<Text>>(), by_label = Map<Text, Size>(), numbers = List<Size>()
  for at, routine in chart.naming.routines {
    invariant numbers.size == at
    invariant every label, step in by_label {
      step < known.size
        and every name in names { known.key_at(step).has(name) == chart.allows(label, name) }
    }

    invariant every call, step in numbers {
      step < known.size and every name in names {
        known.key_at(step).has(name) == may_be(chart, chart.naming.routines[call], :named(name))
      }
    }

    match routine {
      :named(name) => numbers.push(number_of(edit known, [name]))
      :unresolved(label, _) => {
        if not by_label.has(label) {
          by_label[label] = number_of(edit known, choices_of(chart, label, index))
        }

        numbers.push(by_label[label])
      }
    }
  }

  Steps { numbers, by_name: steps_by_name(known) }
}

// A label is drawn in the old names, so it's fitted to those, and then they're renamed.
fn choices_of(chart: Chart, label: Text, known: NameIndex) -> List<Text> {
  proved require every old_name, _ in chart.renames.new_names { known.names.has(old_name) }

  claim every name in known.names { result.has(name) == chart.allows(label, name) }

  choices = chart.legend.choices(label, known)
  if chart.renames.new_names.is_empty() { return choices }
  choices.map(name => chart.renames.apply(name))
}

fn steps_by_name(known: Set<List<Text>>) -> Map<Text, Set<Size>> {
  claim every name: Text {
    every step: Size {
      is_listed(result, name, step) == (step < known.size and known.key_at(step).has(name))
    }
  }

  var by_name = Map<Text, Set<Size>>()
  for step in 0..known.size {
    invariant every name: Text {
      every other: Size {
        is_listed(by_name, name, other) == (other < step and known.key_at(other).has(name))
      }
    }

    spec before = by_name
    choices = known.key_at(step)
    for at, choice in choices {
      invariant every name: Text {
        every other: Size {
          is_listed(by_name, name, other)
            == (is_listed(before, name, other) or (other == step and choices[..at].has(name)))
        }
      }

      by_name.get_or_insert(choice, Set()).add(step)
    }
  }

  by_name
}

// A path of steps. `caller` is the number of the pattern without its last step.
data Pattern { step: Size, caller: Size? }

// `numbers` gives the pattern of each call, and `callees` the patterns that have each caller.
data Patterns { known: Set<Pattern>, numbers: List<Size>, callees: Map<Size?, List<Size>> }

fn patterns_of(chart: Chart, steps: [Size]) -> Patterns {
  claim result.are_those_of(chart, steps) and result.lists_callees()

  var known = Set<Pattern>(), numbers = List<Size>()
  for at, call in chart.tree.calls {
    pattern = Pattern { step: steps[at], caller: call.caller.map(above => numbers[above]) }
    numbers.push(number_of(edit known, pattern))
  }

  var callees = Map<Size?, List<Size>>()
  for number in 0..known.size {
    callees.get_or_insert(known.key_at(number).caller, []).push(number)
  }

  Patterns { known, numbers, callees }
}

// Returns the key's position, and adds it if it's new.
fn number_of<K: Key + Copy>(edit known: Set<K>, key: K) -> Size {
  from key

  claim result < known.size and known.key_at(result) == key
  claim (old known).size <= known.size
    and every at in 0..(old known).size { identical(known.key_at(at), (old known).key_at(at)) }

  known.add(key)
  known.position(key) else panic("it was just added")
}

// Returns the patterns that each account's path matches. Each extends one that its caller's does.
fn Patterns.match_paths(self, list: [Account], by_name: Map<Text, Set<Size>>) -> List<Set<Size>> {
  proved require @lists_callees()

  claim result.size == list.size
  claim every at, account in list { @are_matches(result[at], account, result[..at], by_name) }

  var matches = List<Set<Size>>()
  for at, account in list {
    invariant matches.size == at
    invariant every done in 0..at {
      @are_matches(matches[done], list[done], matches[..done], by_name)
    }

    var matched = Set<Size>()
    if account.routine is :named(name) and by_name.get(name) is some(steps) {
      if account.caller is some(above) {
        callers = matches[above].keys()
        for done, caller in callers {
          invariant every number: Size {
            matched.has(number)
              == (@is_match(number, account, matches, by_name)
                and @known.key_at(number).caller is some(other)
                and callers[..done].has(other))
          }

          @add_callees(edit matched, caller, steps)
        }
      } else {
        @add_callees(edit matched, none, steps)
      }
    }

    matches.push(matched)
  }

  matches
}

// Adds the patterns that have this caller and one of these steps. A caller may have very many
// callees, and a name very many steps, so this goes through whichever are fewer.
fn Patterns.add_callees(self, edit matched: Set<Size>, caller: Size?, steps: Set<Size>) {
  proved require @lists_callees()

  claim every number: Size {
    matched.has(number) == ((old matched).has(number) or @is_callee(number, caller, steps))
  }

  callees = @callees.get(caller) else return
  if callees.size <= steps.size {
    for at, number in callees {
      invariant every other: Size {
        matched.has(other)
          == ((old matched).has(other)
            or (callees[..at].has(other) and @is_callee(other, caller, steps)))
      }

      if steps.has(@known.key_at(number).step) { matched.add(number) }
    }
  } else {
    for step in steps {
      invariant every other: Size {
        matched.has(other)
          == ((old matched).has(other)
            or (@is_callee(other, caller, steps) and not _rest.has(@known.key_at(other).step)))
      }

      if @known.position(Pattern { step, caller }) is some(number) { matched.add(number) }
    }
  }
}
