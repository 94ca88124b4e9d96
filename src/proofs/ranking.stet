// Why one pass over the calls, in order of their starts, finds each routine's charge with callees.
part of ranking

spec fn is_visited(visits: [Visit], account: Int, slice: Int) -> Bool {
  any visit in visits {
    visit.account == account and visit.start <= slice < visit.end
  }
}

// The charge of those of the first `size` slices that the account has visited.
spec fn visited_charge(charges: [Charge], visits: [Visit], account: Int, size: Int) -> Int {
  range_list(0, min(size, charges.size))
    .sum(slice => if is_visited(visits, account, slice) { charges[slice] } else { 0 })
}

spec fn is_tally(activity: Activity, charges: [Charge], visits: [Visit], account: Int) -> Bool {
  opaque

  activity.calls == visits.count(visit => visit.account == account)
    and activity.charge == visited_charge(charges, visits, account, charges.size)
    and (every visit in visits { visit.account != account or visit.end <= activity.counted_to })
    and (activity.counted_to == 0 or any visit in visits {
      visit.account == account and visit.end == activity.counted_to
    })
}

// Visiting the slices from..to for the first time adds their charges.
proof fn newly_visited(
  charges: [Charge],
  before: [Visit],
  after: [Visit],
  account: Int,
  from: Int,
  to: Int,
  size: Int,
) {
  require 0 <= from <= to, 0 <= size <= charges.size
  require every slice in 0..size {
    is_visited(after, account, slice) == (is_visited(before, account, slice) or from <= slice < to)
      and not (is_visited(before, account, slice) and from <= slice < to)
  }

  claim visited_charge(charges, after, account, size)
    == visited_charge(charges, before, account, size)
      + charges[min(from, size)..min(to, size)].sum()
  decreases size

  if size > 0 {
    newly_visited(charges, before, after, account, from, to, size - 1)
  }
}

proof fn one_more_visit(
  before: Activity,
  after: Activity,
  charges: [Charge],
  done: [Visit],
  visit: Visit,
  account: Int,
) {
  require is_tally(before, charges, done, account),
    every earlier in done { earlier.start <= visit.start }
  require after.calls == before.calls + if visit.account == account { 1 } else { 0 }
  require if visit.account == account and visit.end > before.counted_to {
    visit.end <= charges.size
      and after.counted_to == visit.end
      and after.charge
        == before.charge + charges[max(visit.start, before.counted_to)..visit.end].sum()
  } else {
    after.counted_to == before.counted_to and after.charge == before.charge
  }

  claim is_tally(after, charges, done + [visit], account)

  // No earlier visit starts later, so from here on the counted slices have no gaps.
  prove every slice in visit.start..charges.size {
    is_visited(done, account, slice) == (slice < before.counted_to)
  }

  if visit.account == account and visit.end > before.counted_to {
    newly_visited(
      charges,
      done,
      done + [visit],
      account,
      max(visit.start, before.counted_to),
      visit.end,
      charges.size,
    )
  }
}

proof fn visits_are_calls(
  chart: Chart,
  numbers: [Size],
  unsorted: [Visit],
  visits: [Visit],
  account: Int,
) {
  require numbers.size == chart.tree.calls.size,
    unsorted.size == numbers.size,
    is_permutation(visits, unsorted)
  require every call, visit in unsorted {
    visit.account == numbers[call]
      and visit.start == chart.tree.calls[call].bar.start
      and visit.end == chart.tree.calls[call].bar.end
  }

  claim visits.count(visit => visit.account == account) == calls_in(numbers, account).size
  claim visited_charge(chart.charges, visits, account, chart.charges.size)
    == active_charge(chart, calls_in(numbers, account))

  prove every slice in 0..chart.charges.size {
    is_visited(visits, account, slice) == is_visited(unsorted, account, slice)
  }

  prove every slice in 0..chart.charges.size {
    is_visited(unsorted, account, slice) == any at, call in chart.tree.calls {
      calls_in(numbers, account).has(at) and call.bar.is_active(slice)
    }
  }
}
