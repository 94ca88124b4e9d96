// Decides which calls are added together. This is the only place where calls are merged.
part proofs/accounts

import ./chart { Chart }
import ./routines { Routine }

// If calls are kept apart by their paths, `caller` is the number of the caller's account.
pub data Account { routine: Routine, caller: Size? = none }

pub type Accounts { pub readonly list: List<Account>, numbers: Map<Account, Size> }
  claim every account, number in @numbers { number < @list.size and @list[number] == account }

  // A caller's account comes before its callees'.
  claim every number, account in @list {
    if account.caller is some(caller) { caller < number }
  }

  // A named routine never has two accounts that are alike.
  claim every number, account in @list {
    if account.routine is :named(_) { @numbers.get(account) == number }
  }

pub fn Accounts.new() -> Accounts { Accounts { list: [], numbers: Map() } }

// Returns the account's number, and adds the account if it's new.
fn Accounts.open(edit self, account: Account) -> Size {
  require if account.caller is some(caller) { caller < @list.size }

  claim result < @list.size and @list[result] == account
  claim @list == old @list or (@list == old @list + [account] and result == (old @list).size)

  // An unresolved routine is always new, even if another chart has its label in the same place.
  claim if account.routine is :unresolved(_, _) { result == (old @list).size }

  if account.routine is :named(_) {
    if @numbers.get(account) is some(number) { return number }
    @numbers[account] = @list.size
  }

  @list.push(account)
  @list.size - 1
}

// Lists the calls in an account, where `numbers` gives the account of each call.
pub spec fn calls_in(numbers: [Size], account: Int) -> [Int] {
  claim every call, number in numbers { result.has(call) == (number == account) }

  range_list(0, numbers.size).filter(call => numbers[call] == account)
}

// Returns each account's first call, or none if it has no calls.
pub fn first_calls(numbers: [Size], account_count: Size) -> List<Size?> {
  claim result.size == account_count
  claim every call, number in numbers {
    number < account_count and result[number] is some(first) and first <= call
  }

  claim every account, first in result {
    if first is some(call) { call < numbers.size and numbers[call] == account }
  }

  var firsts: List<Size?> = List.filled(account_count, none)
  for call, number in numbers {
    invariant every done in 0..call {
      numbers[done] < account_count and firsts[numbers[done]] is some(first) and first <= done
    }

    if firsts[number] is none { firsts[number] = call }
  }

  firsts
}

// Says whether two of a chart's calls are known to be of the same routine.
pub spec fn is_same_routine(routines: [Routine], i: Int, j: Int) -> Bool {
  0 <= i < routines.size
    and 0 <= j < routines.size
    and (i == j or (routines[i] is :named(_) and routines[i] == routines[j]))
}

// `numbers` gives the account of each call.
pub data ByRoutine { accounts: Accounts, numbers: List<Size> }

pub fn by_routine(routines: [Routine]) -> ByRoutine {
  claim result.numbers.size == routines.size
  claim every call, number in result.numbers {
    number < result.accounts.list.size and result.accounts.list[number].routine == routines[call]
  }

  // Two calls share an account just when they're known to be the same routine.
  claim every i, left in result.numbers {
    every j, right in result.numbers { (left == right) == is_same_routine(routines, i, j) }
  }

  var accounts = Accounts(), numbers = List<Size>()
  for routine in routines { numbers.push(accounts.open(Account { routine })) }
  ByRoutine { accounts, numbers }
}

// `before` and `after` give the account of each call in the two charts.
pub data ByPath { accounts: Accounts, before: List<Size>, after: List<Size> }

pub fn by_path(before: Chart, after: Chart) -> ByPath {
  claim is_filed(before, result.before, result.accounts.list)
  claim is_filed(after, result.after, result.accounts.list)

  claim is_grouped(before, result.before) and is_grouped(after, result.after)
  claim every number in 0..result.accounts.list.size {
    result.before.has(number) or result.after.has(number)
  }

  // Calls in the two charts are matched just when their whole paths are known to be the same.
  claim every i, left in result.before {
    every j, right in result.after { (left == right) == is_same_path(before, i, after, j) }
  }

  var accounts = Accounts()
  in_before = accounts.open_paths(before)
  spec known = accounts.list.size
  in_after = accounts.open_paths(after)
  prove every i, left in in_before {
    every j, right in in_after { (left == right) == is_same_path(before, i, after, j) }
  } by {
    same_account_is_same_path(accounts, known, before, in_before, i, after, in_after, j)
  }

  // Within each chart, the accounts are its paths.
  prove every i, left in in_before {
    every j, right in in_before { (left == right) == shares_path(before, i, j) }
  } by {
    // This follows the two calls' callers up to the top.
    same_account_shares_path(accounts, before, in_before, i, j)
  }

  // The same goes for the second chart.
  prove every i, left in in_after {
    every j, right in in_after { (left == right) == shares_path(after, i, j) }
  } by {
    same_account_shares_path(accounts, after, in_after, i, j)
  }

  ByPath { accounts, before: in_before, after: in_after }
}

fn Accounts.open_paths(edit self, chart: Chart) -> List<Size> {
  claim is_filed(chart, result, @list) and are_kept_apart(chart, result)
  claim every number in (old @list).size..@list.size { result.has(number) }
  claim (old @list).size <= @list.size and every at, account in old @list { @list[at] == account }
  claim every call, number in result {
    if chart.naming.routines[call] is :unresolved(_, _) { number >= (old @list).size }
  }

  var numbers = List<Size>()
  for at, call in chart.tree.calls {
    caller = call.caller.map(above => numbers[above])
    numbers.push(@open(Account { routine: chart.naming.routines[at], caller }))
  }

  numbers
}

// Says whether each call's account has its routine, and its caller's account.
pub spec fn is_filed(chart: Chart, numbers: [Size], accounts: [Account]) -> Bool {
  numbers.size == chart.tree.calls.size and every at, number in numbers {
    number < accounts.size
      and accounts[number].routine == chart.naming.routines[at]
      and accounts[number].caller == chart.tree.calls[at].caller.map(above => numbers[above])
  }
}

// Says whether call i of one chart and call j of another have the same full names, up to the top.
pub spec fn is_same_path(a: Chart, i: Size, b: Chart, j: Size) -> Bool {
  decreases i

  if i >= a.tree.calls.size or j >= b.tree.calls.size { return false }
  routine = a.naming.routines[i]
  if routine is :unresolved(_, _) or routine != b.naming.routines[j] { return false }
  match (a.tree.calls[i].caller, b.tree.calls[j].caller) {
    (some(above_i), some(above_j)) => is_same_path(a, above_i, b, above_j)
    (none, none) => true
    else => false
  }
}

// The same for two calls in one chart, where their paths may also meet at one unresolved bar.
pub spec fn shares_path(chart: Chart, i: Size, j: Size) -> Bool {
  decreases i

  if not is_same_routine(chart.naming.routines, i, j) { return false }
  match (chart.tree.calls[i].caller, chart.tree.calls[j].caller) {
    (some(above_i), some(above_j)) => shares_path(chart, above_i, above_j)
    (none, none) => true
    else => false
  }
}

// These three list the routines on a path, from its end up to the top.
pub spec fn call_path(chart: Chart, call: Size) -> [Routine] {
  named_path(chart, chart.naming.routines, call)
}

pub spec fn named_path(chart: Chart, names: [Routine], call: Size) -> [Routine] {
  decreases call

  if call >= names.size or call >= chart.tree.calls.size { return [] }
  caller = chart.tree.calls[call].caller else return [names[call]]
  [names[call]] + named_path(chart, names, caller)
}

pub spec fn account_path(list: [Account], number: Size) -> [Routine] {
  decreases number

  account = list.get(number) else return []
  if account.caller is some(caller) and caller < number {
    [account.routine] + account_path(list, caller)
  } else {
    [account.routine]
  }
}

pub spec fn is_resolved(path: [Routine]) -> Bool { path.all(routine => routine is :named(_)) }

// Says for each account whether every name in its path is known. Callers come before callees.
pub fn resolved_paths(list: [Account]) -> List<Bool> {
  claim result.size == list.size
  claim every number in 0..list.size { result[number] == is_resolved(account_path(list, number)) }

  var resolved = List<Bool>()
  for account in list {
    is_caller_resolved = if account.caller is some(caller) { resolved[caller] } else { true }
    resolved.push(is_caller_resolved and account.routine is :named(_))
  }

  resolved
}

// Says whether two of the chart's calls share an account just when they share a path.
pub spec fn is_grouped(chart: Chart, numbers: [Size]) -> Bool {
  numbers.size == chart.tree.calls.size and every i, left in numbers {
    every j, right in numbers { (left == right) == shares_path(chart, i, j) }
  }
}

// There's a row for each account, so a test that picks out one account picks out one row.
pub proof fn only_one<T: Exact>(rows: [T], account: Int, f: fn(T) -> Bool) {
  require 0 <= account < rows.size, every number, row in rows { f(row) == (number == account) }
  claim rows.count(f) == 1
}
