// Compares the charge that each call path used in two charts.
part proofs/comparison

import big { Integer, Nat }
import ./accounts {
  Account, Accounts, account_path, call_path, calls_in, is_filed, is_grouped, is_same_path,
  shares_path,
}
import ./call_paths
import ./chart { Chart }
import ./doubts { doubtful_charge, is_possible, path_charge }
import ./ledger { idle_charge, own_charge }
import ./routines { Routine }
import ./units { Charge, Divisor }

pub data Pair { before: Charge, after: Charge }

// What each chart's charges are divided by.
pub data Divisors { before: Divisor = 1, after: Divisor = 1 }

// The change from one average to the other is this, divided by the product of the divisors. All of
// a comparison's changes have that denominator, so they can be ordered as whole numbers.
pub spec fn Divisors.difference(self, before: Int, after: Int) -> Int {
  after * @before - before * @after
}

pub fn Divisors.change(self, before: Charge, after: Charge) -> Integer {
  claim result.value() == @difference(before, after)

  // Nearly every change fits in an i128, which is much quicker.
  if after.checked_mul(@before) is some(later)
      and before.checked_mul(@after) is some(earlier)
      and later.checked_sub(earlier) is some(change) {
    return Integer.from_i128(change)
  }

  times(after, @before).sub(times(before, @after))
}

fn times(a: i128, b: i128) -> Integer { Integer.from_i128(a).mul(Integer.from_i128(b)) }

// The least and the most that a change can be, as numerators over the product of the divisors.
pub data Range { low: Integer, high: Integer }

pub fn Divisors.range(self, own: Pair, doubtful: Pair = Pair { before: 0, after: 0 }) -> Range {
  claim result.low.value() == @difference(own.before + doubtful.before, own.after)
  claim result.high.value() == @difference(own.before, own.after + doubtful.after)

  Range {
    low: @change(own.before + doubtful.before, own.after),
    high: @change(own.before, own.after + doubtful.after),
  }
}

// A path is comparable unless it has an unresolved name, when the other chart may or may not have
// it. `first_before` and `first_after` are its first call in each chart, if it has any there.
// `doubtful` has the own charges of each chart's unresolved paths that may be this one.
pub data Row {
  account: Size,
  own: Pair,
  doubtful: Pair,
  change: Range,
  first_before: Size?,
  first_after: Size?,
  is_comparable: Bool,
}

const zero: Nat = Nat.zero()

fn Range.least_size(self) -> read Nat {
  if not @low.negative { @low.magnitude } else if @high.negative { @high.magnitude } else { zero }
}

fn Range.greatest_size(self) -> read Nat {
  if @low.magnitude.compare(@high.magnitude) > 0 { @low.magnitude } else { @high.magnitude }
}

fn Row.outranks(self, other: Row) -> Bool {
  claim if low(self) <= high(self) and low(other) <= high(other) {
    result == not may_precede(other, self)
  }

  if @is_comparable != other.is_comparable { return @is_comparable }
  by_least = @change.least_size().compare(other.change.least_size())
  if by_least != 0 { return by_least > 0 }
  @change.greatest_size().compare(other.change.greatest_size()) > 0
}

pub data Comparison {
  accounts: List<Account>,
  rows: List<Row>,
  idle: Pair,
  total: Pair,
  divisors: Divisors,
}

pub fn compare(before: Chart, after: Chart, divisors: Divisors = Divisors {}) -> Comparison {
  claim result.divisors == divisors
  claim result.total.before == before.charges.sum() and result.total.after == after.charges.sum()
  claim result.rows.sum(row => row.own.before) + result.idle.before == result.total.before
  claim result.rows.sum(row => row.own.after) + result.idle.after == result.total.after
  claim result.idle.before == idle_charge(before) and result.idle.after == idle_charge(after)
  claim every row in result.rows {
    is_own_charge(before, row.first_before, row.own.before)
      and is_own_charge(after, row.first_after, row.own.after)
  }

  // Each call is in exactly one row.
  claim every call in 0..before.tree.calls.size {
    result.rows.count(row => is_on_path(before, row.first_before, call)) == 1
  }

  claim every call in 0..after.tree.calls.size {
    result.rows.count(row => is_on_path(after, row.first_after, call)) == 1
  }

  claim every row in result.rows { is_matched(before, after, row) }
  claim every row in result.rows {
    is_labeled(before, row.first_before, result.accounts, row)
      and is_labeled(after, row.first_after, result.accounts, row)
  }

  claim every row in result.rows {
    has_range_of(before, after, account_path(result.accounts, row.account), row)
  }

  claim every row in result.rows { is_change_of(divisors, row) }

  // The change that's sure to be largest comes first, and the paths that can't be compared come
  // last.
  claim every i in 1..result.rows.size { may_precede(result.rows[i - 1], result.rows[i]) }

  grouped = accounts.by_path(before, after)
  count = grouped.accounts.list.size
  earlier = ledger.settle(before, grouped.before, count)
  later = ledger.settle(after, grouped.after, count)
  doubts_before = doubts.charges(before, grouped.before, grouped.accounts)
  doubts_after = doubts.charges(after, grouped.after, grouped.accounts)
  in_before = accounts.first_calls(grouped.before, count)
  in_after = accounts.first_calls(grouped.after, count)
  is_resolved = accounts.resolved_paths(grouped.accounts.list)
  var rows = List.filled_by(count, account => {
    own = Pair { before: earlier.balances[account], after: later.balances[account] }
    doubtful = Pair { before: doubts_before[account], after: doubts_after[account] }
    Row {
      account,
      own,
      doubtful,
      change: divisors.range(own, doubtful),
      first_before: in_before[account],
      first_after: in_after[account],
      is_comparable: is_resolved[account],
    }
  })

  prove every account, row in rows {
    is_first(grouped.before, account, row.first_before)
      and is_first(grouped.after, account, row.first_after)
  }

  prove every account, row in rows {
    is_own_charge(before, row.first_before, row.own.before)
      and is_own_charge(after, row.first_after, row.own.after)
  } by {
    account_is_path(before, grouped.before, account, row.first_before)

    // The same goes for the second chart.
    account_is_path(after, grouped.after, account, row.first_after)
  }

  prove every call, account in grouped.before {
    rows.count(row => is_on_path(before, row.first_before, call)) == 1
  } by {
    accounts.only_one(rows, account, row => is_on_path(before, row.first_before, call))
  }

  prove every call, account in grouped.after {
    rows.count(row => is_on_path(after, row.first_after, call)) == 1
  } by {
    accounts.only_one(rows, account, row => is_on_path(after, row.first_after, call))
  }

  prove every row in rows { is_matched(before, after, row) }
  prove every row in rows {
    is_labeled(before, row.first_before, grouped.accounts.list, row)
      and is_labeled(after, row.first_after, grouped.accounts.list, row)
  } by {
    if row.first_before is some(call) {
      accounts.filed_under_path(before, grouped.before, grouped.accounts.list, call)
    }

    if row.first_after is some(call) {
      // The same goes for the second chart.
      accounts.filed_under_path(after, grouped.after, grouped.accounts.list, call)
    }
  }

  prove every row in rows {
    has_range_of(before, after, account_path(grouped.accounts.list, row.account), row)
  } by {
    resolved_account_is_path(before, grouped.before, grouped.accounts, row.account)
    resolved_account_is_path(after, grouped.after, grouped.accounts, row.account)
    doubts.only_resolved_is_doubted(before, account_path(grouped.accounts.list, row.account))

    // The same goes for the second chart.
    doubts.only_resolved_is_doubted(after, account_path(grouped.accounts.list, row.account))
  }

  prove every row in rows { low(row) <= high(row) }
  rows.sort_with((a, b) => a.outranks(b))
  Comparison {
    accounts: grouped.accounts.list,
    rows,
    idle: Pair { before: earlier.idle, after: later.idle },
    total: Pair { before: before.charges.sum(), after: after.charges.sum() },
    divisors,
  }
}

// Whichever names the unresolved bars turn out to have, of those that they may be, each resolved
// path's true change lies within its range.
pub proof fn true_change_is_in_range(
  before: Chart,
  after: Chart,
  divisors: Divisors,
  was: [Routine],
  now: [Routine],
) {
  require is_possible(before, was), is_possible(after, now)
  claim if compare(before, after, divisors) returns compared {
    every row in compared.rows {
      path = account_path(compared.accounts, row.account)
      change = divisors.difference(path_charge(before, was, path), path_charge(after, now, path))
      if row.is_comparable { low(row) <= change <= high(row) }
    }
  }

  if compare(before, after, divisors) returns compared {
    prove every row in compared.rows {
      path = account_path(compared.accounts, row.account)
      change = divisors.difference(path_charge(before, was, path), path_charge(after, now, path))
      if row.is_comparable { low(row) <= change <= high(row) }
    } by {
      if row.is_comparable {
        doubts.truth_is_within_doubt(before, was, account_path(compared.accounts, row.account))
        doubts.truth_is_within_doubt(after, now, account_path(compared.accounts, row.account))
      }
    }
  }
}

// Says whether a row that's compared has its path's known and doubtful charges. Any other row
// has no doubtful charge, so it's ordered by its own.
spec fn has_range_of(before: Chart, after: Chart, path: [Routine], row: Row) -> Bool {
  if row.is_comparable {
    accounts.is_resolved(path)
      and row.own.before == path_charge(before, before.naming.routines, path)
      and row.own.after == path_charge(after, after.naming.routines, path)
      and row.doubtful.before == doubtful_charge(before, path)
      and row.doubtful.after == doubtful_charge(after, path)
  } else {
    row.doubtful.before == 0 and row.doubtful.after == 0
  }
}

// Says whether a call has the path whose first call is `first`.
spec fn is_on_path(chart: Chart, first: Size?, call: Int) -> Bool {
  first is some(at) and 0 <= call < chart.tree.calls.size and shares_path(chart, at, call)
}

// Says whether `charge` is that of the slices where the deepest call has that path.
spec fn is_own_charge(chart: Chart, first: Size?, charge: Charge) -> Bool {
  charge == own_charge(
    chart,
    range_list(0, chart.tree.calls.size).filter(call => is_on_path(chart, first, call)),
  )
}

// Says whether the row has some call, and pairs calls just when their whole paths are the same.
spec fn is_matched(before: Chart, after: Chart, row: Row) -> Bool {
  first = row.first_before else return row.first_after is not none
  every call in 0..after.tree.calls.size {
    is_on_path(after, row.first_after, call) == is_same_path(before, first, after, call)
  }
}

// Says whether the row is shown with that call's path, and is compared just if it has no doubtful
// name.
spec fn is_labeled(chart: Chart, first: Size?, list: [Account], row: Row) -> Bool {
  call = first else return true
  call < chart.tree.calls.size
    and account_path(list, row.account) == call_path(chart, call)
    and row.is_comparable == accounts.is_resolved(call_path(chart, call))
}

spec fn may_precede(a: Row, b: Row) -> Bool {
  if a.is_comparable != b.is_comparable { return a.is_comparable }
  if least(a) != least(b) { least(a) > least(b) } else { greatest(a) >= greatest(b) }
}

// These two give the sizes that a row's change can have.
spec fn least(row: Row) -> Int {
  if low(row) <= 0 <= high(row) { 0 } else { min(low(row).abs(), high(row).abs()) }
}

spec fn greatest(row: Row) -> Int { max(low(row).abs(), high(row).abs()) }

spec fn low(row: Row) -> Int { row.change.low.value() }

spec fn high(row: Row) -> Int { row.change.high.value() }

// Says whether the row's range is its change, widened by each chart's doubtful charge.
spec fn is_change_of(divisors: Divisors, row: Row) -> Bool {
  low(row) == divisors.difference(row.own.before + row.doubtful.before, row.own.after)
    and high(row) == divisors.difference(row.own.before, row.own.after + row.doubtful.after)
}

// Writes a row's path from the top, as in "main > draw". `callers` come before the chart's own
// bars.
pub fn Comparison.path(self, row: Row, callers: [Text]) -> Text {
  var titles = List<Text>(), next: Size? = row.account
  while next is some(number) {
    titles.push(@accounts[number].routine.title())
    next = @accounts[number].caller
  }

  titles.append(callers.reversed())
  titles.reverse()
  call_paths.write(titles)
}
