// Lays results out as tables.
import big { Integer }
import unicode
import ./averages { Basis }
import ./comparison { Comparison, Divisors, Pair, Range }
import ./ranking { Ranking }
import ./units { Charge, Divisor, format_charges }

pub fn ranking_table(ranked: Ranking, basis: Basis = :whole, divisor: Divisor = 1) -> Text {
  own = format_column(ranked.rows.map(row => row.own) + [ranked.idle, ranked.total], basis, divisor)
  with_callees = format_column(ranked.rows.map(row => row.with_callees), basis, divisor)
  var lines: List<List<Text>> = [
    ["own {basis.unit()}", "share", "with callees", "calls", "routine"],
  ]
  for at, row in ranked.rows {
    lines.push([
      own[at],
      share(row.own, ranked.total),
      with_callees[at],
      "{row.calls}",
      row.routine.title(),
    ])
  }

  count = ranked.rows.size
  if basis is not :per_call(_) {
    lines.push([own[count], share(ranked.idle, ranked.total), "", "", "(idle)"])
  }

  lines.push([own[count + 1], share(ranked.total, ranked.total), "", "", "(total)"])
  caption(basis, [divisor]) + unicode.format_table(lines, [:right, :right, :right, :right])
}

// The line above a table of averages.
fn caption(basis: Basis, divisors: [Divisor]) -> Text {
  amounts = match basis {
    :whole => return ""
    :per_time => divisors.map(duration => units.format_time(duration))
    :per_call(_) => divisors.map(count => "{count} {if count == 1 { "call" } else { "calls" }}")
  }

  "Average over {amounts.join(" and ")}\n"
}

fn format_column(charges: [Charge], basis: Basis, divisor: Divisor) -> List<Text> {
  if basis is :whole { return format_charges(charges) }
  charges.map(charge => basis.average(charge, divisor).format(:half_up))
}

// A part and its total have the same divisor, so their averages have the same share.
fn share(part: Charge, total: Charge) -> Text {
  if total == 0 { return "-" }
  tenths = part.mul_div(1000, total, :half_up) else panic("a part is no more than the total")
  "{tenths / 10}.{tenths % 10}%"
}

expect share(1, 3) == "33.3%" and share(2, 3) == "66.7%" and share(0, 0) == "-"
expect share(i128.max_value(), i128.max_value()) == "100.0%"

pub fn comparison_table(compared: Comparison, basis: Basis = :whole) -> Text {
  figures = format_figures(compared, basis)
  var lines: List<List<Text>> = [
    ["before {basis.unit()}", "after {basis.unit()}", "change", "call path"],
  ]
  for at, row in compared.rows {
    lines.push([
      if row.first_before is not none { figures[at].before } else { "-" },
      if row.first_after is not none { figures[at].after } else { "-" },
      if row.is_comparable { figures[at].change } else { "?" },
      compared.path(row, basis.callers()),
    ])
  }

  idle = figures[compared.rows.size]
  total = figures[compared.rows.size + 1]
  if basis is not :per_call(_) { lines.push([idle.before, idle.after, idle.change, "(idle)"]) }
  lines.push([total.before, total.after, total.change, "(total)"])
  caption(basis, [compared.divisors.before, compared.divisors.after])
    + unicode.format_table(lines, [:right, :right, :right])
}

data Figures { before: Text, after: Text, change: Text }

fn format_figures(compared: Comparison, basis: Basis) -> List<Figures> {
  divisors = compared.divisors
  pairs = compared.rows.map(row => row.own) + [compared.idle, compared.total]
  (idle, total) = (divisors.range(compared.idle), divisors.range(compared.total))
  var changes = List<read Range>()
  for row in compared.rows { changes.push(row.change) }
  changes.push(idle)
  changes.push(total)
  if basis is :whole { return exact_figures(pairs, changes) }
  List.filled_by(pairs.size, at => rounded_figures(pairs[at], changes[at], basis, divisors))
}

// All three columns get the same number of decimal places.
fn exact_figures(pairs: [Pair], changes: [read Range]) -> List<Figures> {
  var charges = List<Charge>()
  for at, pair in pairs {
    charges.extend([pair.before, pair.after, charge(changes[at].low), charge(changes[at].high)])
  }

  texts = format_charges(charges)
  List.filled_by(pairs.size, at => {
    var change = signed(changes[at].low, texts[4 * at + 2])
    if changes[at].high != changes[at].low {
      change.add("..{signed(changes[at].high, texts[4 * at + 3])}")
    }

    Figures { before: texts[4 * at], after: texts[4 * at + 1], change }
  })
}

fn charge(change: Integer) -> Charge {
  change.to_i128() else panic("with no divisors, a change is one charge less another")
}

fn rounded_figures(own: Pair, range: Range, basis: Basis, divisors: Divisors) -> Figures {
  (for_low, for_high) = averages.roundings(range)
  var change = signed(range.low, basis.change(range.low, divisors).format(for_low))
  if range.high != range.low {
    change.add("..{signed(range.high, basis.change(range.high, divisors).format(for_high))}")
  }

  Figures {
    before: basis.average(own.before, divisors.before).format(:half_up),
    after: basis.average(own.after, divisors.after).format(:half_up),
    change,
  }
}

fn signed(change: Integer, text: Str) -> Text {
  if change.sign() > 0 { "+{text}" } else { text }
}
