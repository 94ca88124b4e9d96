// Lays results out as tables.
import unicode
import ./averages { Basis }
import ./comparison { Comparison, Pair, Range }
import ./ranking { Ranking }
import ./units { Charge, Divisor, format_charges }

pub fn ranking_table(ranked: Ranking, basis: Basis = :whole, divisor: Divisor = 1) -> Text {
  own = format_column(ranked.rows.map(row => row.own) + [ranked.idle, ranked.total], basis, divisor)
  with_callees = format_column(ranked.rows.map(row => row.with_callees), basis, divisor)
  var lines: List<List<Text>> = [["own {basis.unit}", "share", "with callees", "calls", "routine"]]
  for at, row in ranked.rows {
    lines.push([
      own[at],
      share(row.own, ranked.total),
      with_callees[at],
      "{row.calls}",
      row.routine.title(),
    ])
  }

  count = ranked.rows.size
  lines.push([own[count], share(ranked.idle, ranked.total), "", "", "(idle)"])
  lines.push([own[count + 1], share(ranked.total, ranked.total), "", "", "(total)"])
  caption(basis, [divisor]) + unicode.format_table(lines, [:right, :right, :right, :right])
}

// The line above a table of averages.
fn caption(basis: Basis, divisors: [Divisor]) -> Text {
  amounts = match basis {
    :whole => return ""
    :per_time => divisors.map(duration => units.format_time(duration))
  }

  "Average over {amounts.join(" and ")}\n"
}

fn format_column(charges: [Charge], basis: Basis, divisor: Divisor) -> List<Text> {
  if basis is :whole { return format_charges(charges) }
  charges.map(charge => basis.average(charge, divisor).format(:half_up))
}

// A part and its total have the same divisor, so their averages have the same share.
fn share(part: Charge, total: Charge) -> Text {
  if total == 0 { return "-" }
  tenths = part.mul_div(1000, total, :half_up) else panic("a part is no more than the total")
  "{tenths / 10}.{tenths % 10}%"
}

expect share(1, 3) == "33.3%" and share(2, 3) == "66.7%" and share(0, 0) == "-"
expect share(i128.max_value(), i128.max_value()) == "100.0%"

pub fn comparison_table(compared: Comparison) -> Text {
  figures = format_figures(compared)
  var lines: List<List<Text>> = [["before µC", "after µC", "change", "call path"]]
  for at, row in compared.rows {
    lines.push([
      if row.first_before is not none { figures[at].before } else { "-" },
      if row.first_after is not none { figures[at].after } else { "-" },
      if row.is_comparable { figures[at].change } else { "?" },
      compared.path(row),
    ])
  }

  idle = figures[compared.rows.size]
  total = figures[compared.rows.size + 1]
  lines.push([idle.before, idle.after, idle.change, "(idle)"])
  lines.push([total.before, total.after, total.change, "(total)"])
  unicode.format_table(lines, [:right, :right, :right])
}

data Figures { before: Text, after: Text, change: Text }

// All three columns get the same number of decimal places.
fn format_figures(compared: Comparison) -> List<Figures> {
  pairs = compared.rows.map(row => row.own) + [compared.idle, compared.total]
  changes = compared.rows.map(row => row.change()) + [exact(compared.idle), exact(compared.total)]
  var charges = List<Charge>()
  for at, pair in pairs {
    charges.extend([pair.before, pair.after, changes[at].low, changes[at].high])
  }

  texts = format_charges(charges)
  List.filled_by(pairs.size, at => {
    var change = signed(changes[at].low, texts[4 * at + 2])
    if changes[at].high != changes[at].low {
      change.add("..{signed(changes[at].high, texts[4 * at + 3])}")
    }

    Figures { before: texts[4 * at], after: texts[4 * at + 1], change }
  })
}

fn exact(pair: Pair) -> Range { Range { low: pair.change(), high: pair.change() } }

fn signed(change: Charge, text: Str) -> Text {
  if change > 0 { "+{text}" } else { text }
}
