// Why the figures for an account are those of a call path.
part of comparison

// Says whether `first` is one of the account's calls, or is none and the account has no calls.
spec fn is_first(numbers: [Size], account: Int, first: Size?) -> Bool {
  if first is some(call) {
    numbers.get(call) == account
  } else {
    every number in numbers { number != account }
  }
}

proof fn account_is_path(chart: Chart, numbers: [Size], account: Int, first: Size?) {
  require is_grouped(chart, numbers), is_first(numbers, account, first)
  claim identical(
    calls_in(numbers, account),
    range_list(0, chart.tree.calls.size).filter(call => is_on_path(chart, first, call)),
  )
}

proof fn filed_under_path(chart: Chart, numbers: [Size], list: [Account], call: Size) {
  require is_filed(chart, numbers, list), call < numbers.size
  require every number, account in list {
    if account.caller is some(caller) { caller < number }
  }

  claim account_path(list, numbers[call]) == call_path(chart, call)
  decreases call

  if chart.tree.calls[call].caller is some(caller) {
    filed_under_path(chart, numbers, list, caller)
  }
}
