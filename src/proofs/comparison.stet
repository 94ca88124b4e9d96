// Why the figures for an account are those of a call path.
part of comparison

// Says whether `first` is one of the account's calls, or is none and the account has no calls.
spec fn is_first(numbers: [Size], account: Int, first: Size?) -> Bool {
  if first is some(call) {
    numbers.get(call) == account
  } else {
    every number in numbers { number != account }
  }
}

proof fn account_is_path(chart: Chart, numbers: [Size], account: Int, first: Size?) {
  require is_grouped(chart, numbers), is_first(numbers, account, first)
  claim identical(
    calls_in(numbers, account),
    range_list(0, chart.tree.calls.size).filter(call => is_on_path(chart, first, call)),
  )
}

proof fn resolved_account_is_path(chart: Chart, numbers: [Size], filed: Accounts, account: Size) {
  require is_filed(chart, numbers, filed.list), account < filed.list.size
  claim if accounts.is_resolved(account_path(filed.list, account)) {
    own_charge(chart, calls_in(numbers, account))
      == path_charge(chart, chart.naming.routines, account_path(filed.list, account))
  }

  path = account_path(filed.list, account)
  if accounts.is_resolved(path) {
    prove every call, number in numbers {
      (number == account) == (call_path(chart, call) == path)
    } by {
      accounts.filed_under_path(chart, numbers, filed.list, call)
      accounts.resolved_path_has_one_account(filed, account, number)
    }

    prove identical(calls_in(numbers, account), doubts.calls_on(chart, chart.naming.routines, path))
  }
}
