// Compares the charge that each call path used in two charts.
import ./accounts { Account }
import ./chart { Chart }
import ./ledger
import ./units { Charge }

pub data Pair { before: Charge, after: Charge }

pub fn Pair.change(self) -> Charge { @after - @before }

// A path is comparable unless it has an unresolved name, when the other chart may or may not have
// it.
pub data Row {
  account: Size,
  own: Pair,
  is_in_before: Bool,
  is_in_after: Bool,
  is_comparable: Bool,
}

pub data Comparison { accounts: List<Account>, rows: List<Row>, idle: Pair, total: Pair }

pub fn compare(before: Chart, after: Chart) -> Comparison {
  claim result.total.before == before.charges.sum() and result.total.after == after.charges.sum()
  claim result.rows.sum(row => row.own.before) + result.idle.before == result.total.before
  claim result.rows.sum(row => row.own.after) + result.idle.after == result.total.after

  grouped = accounts.by_path(before, after)
  count = grouped.accounts.list.size
  earlier = ledger.settle(before, grouped.before, count)
  later = ledger.settle(after, grouped.after, count)
  in_before = Set.of(grouped.before)
  in_after = Set.of(grouped.after)
  is_resolved = resolved_paths(grouped.accounts.list)
  var rows = List.filled_by(count, account => Row {
    account,
    own: Pair { before: earlier.balances[account], after: later.balances[account] },
    is_in_before: in_before.has(account),
    is_in_after: in_after.has(account),
    is_comparable: is_resolved[account],
  })

  rows.sort_by(row => (not row.is_comparable, -row.own.change().abs()))
  Comparison {
    accounts: grouped.accounts.list,
    rows,
    idle: Pair { before: earlier.idle, after: later.idle },
    total: Pair { before: before.charges.sum(), after: after.charges.sum() },
  }
}

// Says for each account whether every name in its path is known. Callers come before callees.
fn resolved_paths(list: [Account]) -> List<Bool> {
  var is_resolved = List<Bool>()
  for account in list {
    is_caller_resolved = if account.caller is some(caller) { is_resolved[caller] } else { true }
    is_resolved.push(is_caller_resolved and account.routine is :named(_))
  }

  is_resolved
}

// Writes a row's path from the top, as in "main > draw".
pub fn Comparison.path(self, row: Row) -> Text {
  var titles = List<Text>(), next: Size? = row.account
  while next is some(number) {
    titles.push(@accounts[number].routine.title())
    next = @accounts[number].caller
  }

  titles.reverse()
  titles.join(" > ")
}
