// Ranks a chart's routines by the charge that they used.
import ./accounts { calls_in, is_same_routine }
import ./chart { Chart }
import ./ledger { idle_charge, own_charge }
import ./routines { Routine }
import ./units { Charge }

// `own` is the charge of the slices where the routine is deepest, and `with_callees` is that of the
// slices where it's active at all. `first_call` is a position in the chart's calls.
pub data Row { routine: Routine, first_call: Size, own: Charge, with_callees: Charge, calls: Size }

pub data Ranking { rows: List<Row>, idle: Charge, total: Charge }

pub fn rank(chart: Chart) -> Ranking {
  claim result.total == chart.charges.sum()
  claim result.rows.sum(row => row.own) + result.idle == result.total
  claim every i in 1..result.rows.size { result.rows[i - 1].own >= result.rows[i].own }
  claim result.idle == idle_charge(chart)
  claim every row in result.rows { is_true_of(chart, row) }

  // Each call is in exactly one row.
  claim every call in 0..chart.tree.calls.size {
    result.rows.count(row => is_same_routine(chart.naming.routines, row.first_call, call)) == 1
  }

  grouped = accounts.by_routine(chart.naming.routines)
  count = grouped.accounts.list.size
  settled = ledger.settle(chart, grouped.numbers, count)
  activity = activities(chart, grouped.numbers, count)
  firsts = accounts.first_calls(grouped.numbers, count)
  var rows = List.filled_by(count, number => Row {
    routine: grouped.accounts.list[number].routine,
    first_call: firsts[number] else panic("an account is only opened for a call"),
    own: settled.balances[number],
    with_callees: activity[number].charge,
    calls: activity[number].calls,
  })

  prove every number, row in rows {
    row.first_call < grouped.numbers.size and grouped.numbers[row.first_call] == number
  }

  prove every number, row in rows {
    identical(calls_of(chart, row), calls_in(grouped.numbers, number))
  } by {
    filter_same(
      range_list(0, chart.tree.calls.size),
      call => is_same_routine(chart.naming.routines, row.first_call, call),
      call => grouped.numbers[call] == number,
    )
  }

  prove every row in rows { is_true_of(chart, row) }
  prove every call, number in grouped.numbers {
    rows.count(row => is_same_routine(chart.naming.routines, row.first_call, call)) == 1
  } by {
    accounts.only_one(
      rows,
      number,
      row => is_same_routine(chart.naming.routines, row.first_call, call),
    )
  }

  rows.sort_by(row => (-row.own, -row.with_callees))
  Ranking { rows, idle: settled.idle, total: chart.charges.sum() }
}

// Lists the calls that are known to be of the row's routine.
spec fn calls_of(chart: Chart, row: Row) -> [Int] {
  range_list(0, chart.tree.calls.size)
    .filter(call => is_same_routine(chart.naming.routines, row.first_call, call))
}

// Says whether the row's figures are those of the routine that it names.
spec fn is_true_of(chart: Chart, row: Row) -> Bool {
  chart.naming.routines.get(row.first_call) == row.routine
    and row.own == own_charge(chart, calls_of(chart, row))
}

// `counted_to` is where the slices that are in `charge` end.
data Activity { calls: Size = 0, charge: Charge = 0, counted_to: Size = 0 }

fn activities(chart: Chart, numbers: [Size], count: Size) -> List<Activity> {
  var visits = List.filled_by(numbers.size, call => {
    (chart.tree.calls[call].bar.start, chart.tree.calls[call].bar.end, numbers[call])
  })

  // A stable sort keeps a caller ahead of a callee that starts with it.
  visits.sort_by(((start, _, _)) => start)
  var found = List.filled(count, Activity {})
  for (start, end, number) in visits {
    edit activity = found[number]
    activity.calls += 1

    // The slices of a recursive call were counted with the outer one.
    if start < activity.counted_to { continue }
    activity.charge += chart.charges[start..end].sum()
    activity.counted_to = end
  }

  found
}
