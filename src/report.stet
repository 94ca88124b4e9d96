// Lays results out as tables.
import big { Integer }
import unicode
import ./averages { Basis }
import ./comparison { Comparison, Divisors, Range }
import ./ranking { Ranking }
import ./units { Charge, Divisor, format_charge, places_for }

pub fn ranking_table(ranked: Ranking, basis: Basis = :whole, divisor: Divisor = 1) -> Text {
  // Each column has its own number of decimal places.
  own = notation_for(basis, ranked.rows.map(row => row.own) + [ranked.idle, ranked.total])
  with_callees = notation_for(basis, ranked.rows.map(row => row.with_callees))
  var lines: List<List<Text>> = [
    ["own {basis.unit()}", "share", "with callees", "calls", "routine"],
  ]
  for row in ranked.rows {
    lines.push([
      own.figure(row.own, divisor),
      share(row.own, ranked.total),
      with_callees.figure(row.with_callees, divisor),
      "{row.calls}",
      row.routine.title(),
    ])
  }

  for (title, charge) in summary_rows(basis, ranked.idle, ranked.total) {
    lines.push([own.figure(charge, divisor), share(charge, ranked.total), "", "", title])
  }

  caption(basis, [divisor]) + unicode.format_table(lines, [:right, :right, :right, :right])
}

pub fn comparison_table(compared: Comparison, basis: Basis = :whole) -> Text {
  // All three columns have the same number of decimal places. A change only adds and subtracts the
  // table's charges, so it never needs more than they do.
  notation = notation_for(basis, charges_in(compared))
  divisors = compared.divisors
  var lines: List<List<Text>> = [
    ["before {basis.unit()}", "after {basis.unit()}", "change", "call path"],
  ]
  for row in compared.rows {
    lines.push([
      if row.first_before is none { "-" } else { notation.figure(row.own.before, divisors.before) },
      if row.first_after is none { "-" } else { notation.figure(row.own.after, divisors.after) },
      if row.is_comparable { notation.range(row.change, divisors) } else { "?" },
      compared.path(row, basis.callers()),
    ])
  }

  for (title, pair) in summary_rows(basis, compared.idle, compared.total) {
    lines.push([
      notation.figure(pair.before, divisors.before),
      notation.figure(pair.after, divisors.after),
      notation.range(divisors.range(pair), divisors),
      title,
    ])
  }

  caption(basis, [divisors.before, divisors.after])
    + unicode.format_table(lines, [:right, :right, :right])
}

fn charges_in(compared: Comparison) -> List<Charge> {
  pairs = compared.rows.map(row => row.own) + [compared.idle, compared.total]
  pairs.map(pair => pair.before) + pairs.map(pair => pair.after)
}

// The rows that end a table. None of a call's cost is idle.
fn summary_rows<T: Plain>(basis: Basis, idle: T, total: T) -> List<(Text, T)> {
  if basis is :per_call(_) { [("(total)", total)] } else { [("(idle)", idle), ("(total)", total)] }
}

// The line above a table of averages.
fn caption(basis: Basis, divisors: [Divisor]) -> Text {
  amounts = match basis {
    :whole => return ""
    :per_time => divisors.map(duration => units.format_time(duration))
    :per_call(_) => divisors.map(count => "{count} {if count == 1 { "call" } else { "calls" }}")
  }

  "Average over {amounts.join(" and ")}\n"
}

// A part and its total have the same divisor, so their averages have the same share.
fn share(part: Charge, total: Charge) -> Text {
  if total == 0 { return "-" }
  tenths = part.mul_div(1000, total, :half_up) else panic("a part is no more than the total")
  "{tenths / 10}.{tenths % 10}%"
}

expect share(1, 3) == "33.3%" and share(2, 3) == "66.7%" and share(0, 0) == "-"
expect share(i128.max_value(), i128.max_value()) == "100.0%"

// How a column's figures are written: as charges with some decimal places, or as rounded averages.
type Notation = exact(Size) | rounded(Basis)

fn notation_for(basis: Basis, charges: [Charge]) -> Notation {
  if basis is :whole { :exact(places_for(charges)) } else { :rounded(basis) }
}

fn Notation.figure(self, charge: Charge, divisor: Divisor) -> Text {
  match self {
    :exact(places) => format_charge(charge, places)
    :rounded(basis) => basis.average(charge, divisor).format(:half_up)
  }
}

// Writes "+5..+70", or just one change if the two ends are the same.
fn Notation.range(self, range: Range, divisors: Divisors) -> Text {
  (for_low, for_high) = averages.roundings(range)
  var text = @change(range.low, divisors, for_low)
  if range.high != range.low { text.add("..{@change(range.high, divisors, for_high)}") }
  text
}

fn Notation.change(self, change: Integer, divisors: Divisors, rounding: Round) -> Text {
  text = match self {
    :exact(places) => format_charge(as_charge(change), places)
    :rounded(basis) => basis.change(change, divisors).format(rounding)
  }

  if change.sign() > 0 { "+{text}" } else { text }
}

fn as_charge(change: Integer) -> Charge {
  change.to_i128() else panic("with no divisors, a change is one charge less another")
}
