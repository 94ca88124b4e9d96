// Why the sum that's billed to an account is the own charge of its calls.
part of ledger

// Says whether each slice is billed to the account of the call that pays for it.
spec fn are_bills(chart: Chart, numbers: [Size], paying: [Size?], bills: [Size?]) -> Bool {
  numbers.size == chart.tree.calls.size
    and paying.size == chart.charges.size
    and bills.size == paying.size
    and every slice, payer in paying {
      is_payer(chart.tree.calls, slice, payer) and bills[slice] == payer.map(call => numbers[call])
    }
}

proof fn billed_is_idle(chart: Chart, numbers: [Size], paying: [Size?], bills: [Size?]) {
  require are_bills(chart, numbers, paying, bills)
  claim billed(chart.charges, bills, none) == idle_charge(chart)
}

proof fn billed_is_own(
  chart: Chart,
  numbers: [Size],
  paying: [Size?],
  bills: [Size?],
  account: Int,
) {
  require are_bills(chart, numbers, paying, bills)
  claim billed(chart.charges, bills, account) == own_charge(chart, calls_in(numbers, account))

  // A slice has only one payer.
  prove every slice, payer in paying {
    every call in 0..numbers.size { is_payer(chart.tree.calls, slice, call) == (payer == call) }
  }

  prove every slice, bill in bills {
    (bill == account) == any call in 0..chart.tree.calls.size {
      calls_in(numbers, account).has(call) and is_payer(chart.tree.calls, slice, call)
    }
  }
}
