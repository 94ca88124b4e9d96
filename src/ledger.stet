// Charges each time slice to the call that's responsible for it.
import ./calls { Call }
import ./chart { Chart }
import ./units { Charge }

// Says whether `payer` is the deepest call that's active in the slice, or is none and no call is.
spec fn is_payer(calls: [Call], slice: Int, payer: Size?) -> Bool {
  if payer is some(chosen) {
    chosen < calls.size and calls[chosen].bar.is_active(slice) and every at, call in calls {
      if at != chosen and call.bar.is_active(slice) { call.bar.depth < calls[chosen].bar.depth }
    }
  } else {
    every call in calls { not call.bar.is_active(slice) }
  }
}

// Returns the call that pays for each slice, or none for a slice that's idle.
pub fn payers(chart: Chart) -> List<Size?> {
  claim result.size == chart.charges.size
  claim every slice, payer in result { is_payer(chart.tree.calls, slice, payer) }

  // The calls are in reading order, so a deeper one paints over its callers.
  var painted: List<Size?> = List.filled(chart.charges.size, none)
  for at, call in chart.tree.calls {
    for slice in call.bar.start..call.bar.end { painted[slice] = at }
  }

  painted
}

// `balances` has a charge for each account.
pub data Ledger { balances: List<Charge>, idle: Charge }

// Adds up the slices that are billed to an account, or to idle if it's none.
pub spec fn billed(charges: [Charge], bills: [Size?], account: Int?) -> Int {
  range_list(0, charges.size).sum(slice => {
    if bills.get(slice) is some(bill) and bill == account { charges[slice] } else { 0 }
  })
}

// Returns the account that each slice is billed to. `accounts` gives each call's.
pub fn bills(chart: Chart, accounts: [Size]) -> List<Size?> {
  claim result.size == chart.charges.size
  claim every slice, payer in payers(chart) {
    if payer is some(call) { result[slice] == accounts[call] } else { result[slice] is none }
  }

  payers(chart).map(payer => payer.map(call => accounts[call]))
}

pub fn settle(chart: Chart, accounts: [Size], account_count: Size) -> Ledger {
  claim result.balances.size == account_count
  claim every account, balance in result.balances {
    balance == billed(chart.charges, bills(chart, accounts), account)
  }

  claim result.idle == billed(chart.charges, bills(chart, accounts), none)

  // No charge is lost, and none is counted twice.
  claim result.balances.sum() + result.idle == chart.charges.sum()

  var balances = List.filled(account_count, Charge(0)), idle = Charge(0)
  for slice, bill in bills(chart, accounts) {
    charge = chart.charges[slice]
    if bill is some(account) { balances[account] += charge } else { idle += charge }
  }

  Ledger { balances, idle }
}
