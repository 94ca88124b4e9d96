// Charges each time slice to the call that's responsible for it.
part proofs/ledger

import ./accounts { calls_in }
import ./calls { Call }
import ./chart { Chart }
import ./renames { Renames }
import ./units { Charge }

// Says whether `payer` is the deepest call that's active in the slice, or is none and no call is.
spec fn is_payer(calls: [Call], slice: Int, payer: Size?) -> Bool {
  if payer is some(chosen) {
    chosen < calls.size and calls[chosen].bar.is_active(slice) and every at, call in calls {
      if at != chosen and call.bar.is_active(slice) { call.bar.depth < calls[chosen].bar.depth }
    }
  } else {
    every call in calls { not call.bar.is_active(slice) }
  }
}

// The charge of the slices where the deepest active call is one of the group.
pub spec fn own_charge(chart: Chart, group: [Int]) -> Int {
  range_list(0, chart.charges.size).sum(slice => {
    is_theirs = any call in 0..chart.tree.calls.size {
      group.has(call) and is_payer(chart.tree.calls, slice, call)
    }

    if is_theirs { chart.charges[slice] } else { 0 }
  })
}

// The charge of the slices where no call is active.
pub spec fn idle_charge(chart: Chart) -> Int {
  range_list(0, chart.charges.size).sum(slice => {
    if is_payer(chart.tree.calls, slice, none) { chart.charges[slice] } else { 0 }
  })
}

// Adding calls to a group never lowers its charge.
pub proof fn own_charge_grows(chart: Chart, few: [Int], more: [Int]) {
  require every call in 0..chart.tree.calls.size {
    if few.has(call) { more.has(call) }
  }

  claim 0 <= own_charge(chart, few) <= own_charge(chart, more)
}

// No slice is charged to two groups that have no call in common.
pub proof fn own_charges_add(chart: Chart, a: [Int], b: [Int], both: [Int]) {
  require every call in 0..chart.tree.calls.size {
    both.has(call) == (a.has(call) or b.has(call)) and not (a.has(call) and b.has(call))
  }

  claim own_charge(chart, both) == own_charge(chart, a) + own_charge(chart, b)
}

// A rename moves no charge from one bar to another, nor to or from idle.
pub proof fn renaming_moves_no_charge(chart: Chart, renames: Renames, group: [Int]) {
  require chart.renames.new_names.is_empty()
  claim own_charge(chart.renamed(renames), group) == own_charge(chart, group)
  claim idle_charge(chart.renamed(renames)) == idle_charge(chart)
}

// Returns the call that pays for each slice, or none for a slice that's idle.
pub fn payers(chart: Chart) -> List<Size?> {
  claim result.size == chart.charges.size
  claim every slice, payer in result { is_payer(chart.tree.calls, slice, payer) }

  // The calls are in reading order, so a deeper one paints over its callers.
  var painted: List<Size?> = List.filled(chart.charges.size, none)
  for at, call in chart.tree.calls {
    for slice in call.bar.start..call.bar.end { painted[slice] = at }
  }

  painted
}

// `balances` has a charge for each account.
pub data Ledger { balances: List<Charge>, idle: Charge }

// `numbers` gives each call's account.
pub fn settle(chart: Chart, numbers: [Size], account_count: Size) -> Ledger {
  require numbers.size == chart.tree.calls.size

  claim result.balances.size == account_count
  claim every account, balance in result.balances {
    balance == own_charge(chart, calls_in(numbers, account))
  }

  claim result.idle == idle_charge(chart)

  // No charge is lost, and none is counted twice.
  claim result.balances.sum() + result.idle == chart.charges.sum()

  paying = payers(chart)
  bills = paying.map(payer => payer.map(call => numbers[call]))
  ledger = add_up(chart.charges, bills, account_count)
  proof billed_is_idle(chart, numbers, paying, bills)
  prove every account in 0..account_count {
    billed(chart.charges, bills, account) == own_charge(chart, calls_in(numbers, account))
  } by {
    billed_is_own(chart, numbers, paying, bills, account)
  }

  ledger
}

// `bills` gives the account that each slice is billed to.
fn add_up(charges: [Charge], bills: [Size?], account_count: Size) -> Ledger {
  require bills.size == charges.size

  claim result.balances.size == account_count
  claim every account, balance in result.balances { balance == billed(charges, bills, account) }
  claim result.idle == billed(charges, bills, none)
  claim result.balances.sum() + result.idle == charges.sum()

  var balances = List.filled(account_count, Charge(0)), idle = Charge(0)
  for slice, bill in bills {
    charge = charges[slice]
    if bill is some(account) { balances[account] += charge } else { idle += charge }
  }

  Ledger { balances, idle }
}

// Adds up the slices that are billed to an account, or to idle if it's none.
spec fn billed(charges: [Charge], bills: [Size?], account: Int?) -> Int {
  range_list(0, charges.size).sum(slice => {
    if bills.get(slice) is some(bill) and bill == account { charges[slice] } else { 0 }
  })
}
