// Why matching patterns a step at a time finds just the paths that may be each account's.
part of doubts

spec fn is_listed(by_name: Map<Text, Set<Size>>, name: Text, step: Size) -> Bool {
  by_name.get(name) is some(steps) and steps.has(step)
}

spec fn Steps.are_those_of(self, chart: Chart, names: [Text]) -> Bool {
  @numbers.size == chart.naming.routines.size and every call, step in @numbers {
    every name in names {
      is_listed(@by_name, name, step) == may_be(chart, chart.naming.routines[call], :named(name))
    }
  }
}

spec fn Patterns.are_those_of(self, chart: Chart, steps: [Size]) -> Bool {
  @numbers.size == chart.tree.calls.size and every call, number in @numbers {
    number < @known.size
      and steps.get(call) == @known.key_at(number).step
      and @known.key_at(number).caller
        == chart.tree.calls[call].caller.map(above => @numbers[above])
  }
}

spec fn Patterns.lists_callees(self) -> Bool {
  (every number in 0..@known.size {
    @callees.get(@known.key_at(number).caller) is some(callees) and callees.has(number)
  })
    and every caller, callees in @callees {
      every number in callees {
        number < @known.size and @known.key_at(number).caller == caller
      }
    }
}

spec fn Patterns.is_callee(self, number: Size, caller: Size?, steps: Set<Size>) -> Bool {
  number < @known.size
    and @known.key_at(number).caller == caller
    and steps.has(@known.key_at(number).step)
}

// `earlier` has the matches of the accounts before this one.
spec fn Patterns.are_matches(
  self,
  matched: Set<Size>,
  account: Account,
  earlier: [Set<Size>],
  by_name: Map<Text, Set<Size>>,
) -> Bool {
  every number: Size {
    matched.has(number) == @is_match(number, account, earlier, by_name)
  }
}

spec fn Patterns.is_match(
  self,
  number: Size,
  account: Account,
  earlier: [Set<Size>],
  by_name: Map<Text, Set<Size>>,
) -> Bool {
  if number >= @known.size { return false }
  pattern = @known.key_at(number)
  :named(name) = account.routine else return false
  by_name.get(name) is some(steps)
    and steps.has(pattern.step)
    and match (account.caller, pattern.caller) {
      (some(above), some(caller)) => above < earlier.size and earlier[above].has(caller)
      (none, none) => true
      else => false
    }
}

proof fn matched_is_possible(
  chart: Chart,
  filed: Accounts,
  names: [Text],
  steps: Steps,
  patterns: Patterns,
  matches: [Set<Size>],
  call: Size,
  number: Size,
) {
  require every account in filed.list {
    if account.routine is :named(name) { names.has(name) }
  }

  require steps.are_those_of(chart, names), patterns.are_those_of(chart, steps.numbers)
  require matches.size == filed.list.size, call < chart.tree.calls.size, number < matches.size
  require every at, account in filed.list {
    patterns.are_matches(matches[at], account, matches[..at], steps.by_name)
  }

  claim matches[number].has(patterns.numbers[call])
    == may_be_path(chart, call_path(chart, call), account_path(filed.list, number))
  decreases call

  (bar, account) = (chart.naming.routines[call], filed.list[number])
  if chart.tree.calls[call].caller is some(caller) and account.caller is some(above) {
    matched_is_possible(chart, filed, names, steps, patterns, matches, caller, above)
  }
}

spec fn billed_calls(bills: [Size], chosen: Set<Size>) -> [Int] {
  range_list(0, bills.size).filter(call => chosen.has(bills[call]))
}

spec fn billed_to(balances: [Charge], chosen: [Size]) -> Int {
  chosen.sum(number => balances.get(number) else 0)
}

// `calls` are those that are billed to one of the chosen numbers.
proof fn bills_add(chart: Chart, bills: [Size], balances: [Charge], chosen: [Size], calls: [Int]) {
  require bills.size == chart.tree.calls.size
  require every number, balance in balances {
    balance == own_charge(chart, calls_in(bills, number))
  }

  require every j, number in chosen {
    number < balances.size and every i in 0..j { chosen[i] != number }
  }

  require every call, number in bills { calls.has(call) == chosen.has(number) }
  claim billed_to(balances, chosen) == own_charge(chart, calls) and own_charge(chart, calls) >= 0
  decreases chosen.size

  if chosen.last() is some(last) {
    others = calls.filter(call => bills.get(call) != last)
    bills_add(chart, bills, balances, chosen[..chosen.size - 1], others)
    ledger.own_charges_add(chart, others, calls_in(bills, last), calls)
  }
}

proof fn no_doubt(chart: Chart, path: [Routine]) {
  require is_resolved(chart.naming.routines)
  claim doubtful_charge(chart, path) == 0

  prove every call in 0..chart.tree.calls.size { is_resolved(call_path(chart, call)) } by {
    path_is_resolved(chart, call)
  }
}

proof fn path_is_resolved(chart: Chart, call: Size) {
  require is_resolved(chart.naming.routines), call < chart.tree.calls.size
  claim is_resolved(call_path(chart, call))
  decreases call

  if chart.tree.calls[call].caller is some(caller) { path_is_resolved(chart, caller) }
}

pub proof fn true_path_is_possible(chart: Chart, truth: [Routine], call: Size) {
  require is_possible(chart, truth), call < truth.size
  claim may_be_path(chart, call_path(chart, call), named_path(chart, truth, call))
  claim if is_resolved(call_path(chart, call)) {
    call_path(chart, call) == named_path(chart, truth, call)
  }

  decreases call

  if chart.tree.calls[call].caller is some(caller) { true_path_is_possible(chart, truth, caller) }
}

pub proof fn only_resolved_is_doubted(chart: Chart, path: [Routine]) {
  claim is_resolved(path) or doubtful_charge(chart, path) == 0
}
