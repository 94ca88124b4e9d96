// Why filing each call under its routine and its caller's account groups the calls by whole paths.
part of accounts

// `known` is the number of accounts that there were before the second chart was filed.
proof fn same_account_is_same_path(
  accounts: Accounts,
  known: Int,
  a: Chart,
  in_a: [Size],
  i: Size,
  b: Chart,
  in_b: [Size],
  j: Size,
) {
  require is_filed(a, in_a, accounts.list), is_filed(b, in_b, accounts.list)
  require i < in_a.size, j < in_b.size, every number in in_a { number < known }
  require every call, number in in_b {
    if b.naming.routines[call] is :unresolved(_, _) { number >= known }
  }

  claim (in_a[i] == in_b[j]) == is_same_path(a, i, b, j)
  decreases i

  if a.tree.calls[i].caller is some(above_i) and b.tree.calls[j].caller is some(above_j) {
    same_account_is_same_path(accounts, known, a, in_a, above_i, b, in_b, above_j)
  }
}

// Says whether each unresolved call has an account that no other call has.
spec fn are_kept_apart(chart: Chart, numbers: [Size]) -> Bool {
  every i, left in numbers {
    every j, right in numbers {
      if i != j and left == right { chart.naming.routines.get(i) is some(:named(_)) }
    }
  }
}

proof fn same_account_shares_path(
  accounts: Accounts,
  chart: Chart,
  numbers: [Size],
  i: Size,
  j: Size,
) {
  require is_filed(chart, numbers, accounts.list), are_kept_apart(chart, numbers)
  require i < numbers.size, j < numbers.size
  claim (numbers[i] == numbers[j]) == shares_path(chart, i, j)
  decreases i

  if chart.tree.calls[i].caller is some(above_i) and chart.tree.calls[j].caller is some(above_j) {
    same_account_shares_path(accounts, chart, numbers, above_i, above_j)
  }
}

pub proof fn filed_under_path(chart: Chart, numbers: [Size], list: [Account], call: Size) {
  require is_filed(chart, numbers, list), call < numbers.size
  require every number, account in list {
    if account.caller is some(caller) { caller < number }
  }

  claim account_path(list, numbers[call]) == call_path(chart, call)
  decreases call

  if chart.tree.calls[call].caller is some(caller) {
    filed_under_path(chart, numbers, list, caller)
  }
}

pub proof fn resolved_path_has_one_account(filed: Accounts, i: Size, j: Size) {
  require i < filed.list.size, j < filed.list.size, is_resolved(account_path(filed.list, i))
  claim (account_path(filed.list, i) == account_path(filed.list, j)) == (i == j)
  decreases i

  if filed.list[i].caller is some(above_i) and filed.list[j].caller is some(above_j) {
    resolved_path_has_one_account(filed, above_i, above_j)
  }
}
