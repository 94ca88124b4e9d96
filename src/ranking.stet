// Ranks a chart's routines by the charge that they used.
part proofs/ranking

import ./accounts { calls_in, is_same_routine }
import ./chart { Chart }
import ./ledger { idle_charge, own_charge }
import ./routines { Routine }
import ./units { Charge }

// `own` is the charge of the slices where the routine is deepest, and `with_callees` is that of the
// slices where it's active at all. `first_call` is a position in the chart's calls.
pub data Row { routine: Routine, first_call: Size, own: Charge, with_callees: Charge, calls: Size }

pub data Ranking { rows: List<Row>, idle: Charge, total: Charge }

pub fn rank(chart: Chart) -> Ranking {
  claim result.total == chart.charges.sum()
  claim result.rows.sum(row => row.own) + result.idle == result.total
  claim every i in 1..result.rows.size { result.rows[i - 1].own >= result.rows[i].own }
  claim result.idle == idle_charge(chart)
  claim every row in result.rows { is_true_of(chart, row) }

  // Each call is in exactly one row.
  claim every call in 0..chart.tree.calls.size {
    result.rows.count(row => is_same_routine(chart.naming.routines, row.first_call, call)) == 1
  }

  grouped = accounts.by_routine(chart.naming.routines)
  count = grouped.accounts.list.size
  settled = ledger.settle(chart, grouped.numbers, count)
  activity = activities(chart, grouped.numbers, count)
  firsts = accounts.first_calls(grouped.numbers, count)
  var rows = List.filled_by(count, number => Row {
    routine: grouped.accounts.list[number].routine,
    first_call: firsts[number] else panic("an account is only opened for a call"),
    own: settled.balances[number],
    with_callees: activity[number].charge,
    calls: activity[number].calls,
  })

  prove every call, number in grouped.numbers {
    rows.count(row => is_same_routine(chart.naming.routines, row.first_call, call)) == 1
  } by {
    accounts.only_one(
      rows,
      number,
      row => is_same_routine(chart.naming.routines, row.first_call, call),
    )
  }

  rows.sort_by(row => (-row.own, -row.with_callees))
  Ranking { rows, idle: settled.idle, total: chart.charges.sum() }
}

// Lists the calls that are known to be of the row's routine.
spec fn calls_of(chart: Chart, row: Row) -> [Int] {
  range_list(0, chart.tree.calls.size)
    .filter(call => is_same_routine(chart.naming.routines, row.first_call, call))
}

// Says whether the row's figures are those of the routine that it names.
spec fn is_true_of(chart: Chart, row: Row) -> Bool {
  chart.naming.routines.get(row.first_call) == row.routine
    and row.own == own_charge(chart, calls_of(chart, row))
    and row.with_callees == active_charge(chart, calls_of(chart, row))
    and row.calls == calls_of(chart, row).size
}

// The charge of the slices where any of the group's calls is active.
spec fn active_charge(chart: Chart, group: [Int]) -> Int {
  range_list(0, chart.charges.size).sum(slice => {
    is_active = any at, call in chart.tree.calls { group.has(at) and call.bar.is_active(slice) }
    if is_active { chart.charges[slice] } else { 0 }
  })
}

// `counted_to` is where the slices that are in `charge` end.
data Activity { calls: Size = 0, charge: Charge = 0, counted_to: Size = 0 }

// A call of an account's routine, in the slices start..end.
data Visit { account: Size, start: Size, end: Size } where start < end

fn activities(chart: Chart, numbers: [Size], count: Size) -> List<Activity> {
  require numbers.size == chart.tree.calls.size

  claim result.size == count
  claim every account, activity in result {
    activity.calls == calls_in(numbers, account).size
      and activity.charge == active_charge(chart, calls_in(numbers, account))
  }

  var visits = List.filled_by(numbers.size, call => {
    bar = chart.tree.calls[call].bar
    Visit { account: numbers[call], start: bar.start, end: bar.end }
  })

  spec unsorted = visits
  visits.sort_by(visit => visit.start)
  found = tally(chart.charges, visits, count)
  prove every account in 0..count {
    visits.count(visit => visit.account == account) == calls_in(numbers, account).size
      and visited_charge(chart.charges, visits, account, chart.charges.size)
        == active_charge(chart, calls_in(numbers, account))
  } by {
    visits_are_calls(chart, numbers, unsorted, visits, account)
  }

  found
}

fn tally(charges: [Charge], visits: [Visit], count: Size) -> List<Activity> {
  proved require every j in 0..visits.size {
    every i in 0..j { visits[i].start <= visits[j].start }
  }

  claim result.size == count
  claim every account, activity in result { is_tally(activity, charges, visits, account) }

  var found = List.filled(count, Activity {})
  for at, visit in visits {
    invariant every account, activity in found {
      is_tally(activity, charges, visits[..at], account)
    }

    spec before = found
    edit activity = found[visit.account]
    activity.calls += 1

    // The slices of a recursive call are only counted once.
    if visit.end > activity.counted_to {
      activity.charge += charges[max(visit.start, activity.counted_to)..visit.end].sum()
      activity.counted_to = visit.end
    }

    prove every account in 0..count {
      is_tally(found[account], charges, visits[..at + 1], account)
    } by {
      one_more_visit(before[account], found[account], charges, visits[..at], visit, account)
    }
  }

  found
}
