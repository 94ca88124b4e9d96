// Ranks a chart's routines by the charge that they used.
import ./accounts
import ./chart { Chart }
import ./ledger
import ./routines { Routine }
import ./units { Charge }

// `own` is the charge of the slices where the routine is deepest, and `with_callees` is that of the
// slices where it's active at all.
pub data Row { routine: Routine, own: Charge, with_callees: Charge, calls: Size }

pub data Ranking { rows: List<Row>, idle: Charge, total: Charge }

pub fn rank(chart: Chart) -> Ranking {
  claim result.total == chart.charges.sum()
  claim result.rows.sum(row => row.own) + result.idle == result.total
  claim every i in 1..result.rows.size { result.rows[i - 1].own >= result.rows[i].own }

  grouped = accounts.by_routine(chart.naming.routines)
  count = grouped.accounts.list.size
  settled = ledger.settle(chart, grouped.numbers, count)
  activity = activities(chart, grouped.numbers, count)
  var rows = List.filled_by(count, number => Row {
    routine: grouped.accounts.list[number].routine,
    own: settled.balances[number],
    with_callees: activity[number].charge,
    calls: activity[number].calls,
  })

  rows.sort_by(row => (-row.own, -row.with_callees))
  Ranking { rows, idle: settled.idle, total: chart.charges.sum() }
}

// `counted_to` is where the slices that are in `charge` end.
data Activity { calls: Size = 0, charge: Charge = 0, counted_to: Size = 0 }

fn activities(chart: Chart, numbers: [Size], count: Size) -> List<Activity> {
  var visits = List.filled_by(numbers.size, call => {
    (chart.tree.calls[call].bar.start, chart.tree.calls[call].bar.end, numbers[call])
  })

  // A stable sort keeps a caller ahead of a callee that starts with it.
  visits.sort_by(((start, _, _)) => start)
  var found = List.filled(count, Activity {})
  for (start, end, number) in visits {
    edit activity = found[number]
    activity.calls += 1

    // The slices of a recursive call were counted with the outer one.
    if start < activity.counted_to { continue }
    activity.charge += chart.charges[start..end].sum()
    activity.counted_to = end
  }

  found
}
