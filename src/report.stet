// Lays results out as tables.
import unicode
import ./ranking { Ranking }
import ./units { Charge, format_charges }

pub fn ranking_table(ranked: Ranking) -> Text {
  own = format_charges(ranked.rows.map(row => row.own) + [ranked.idle, ranked.total])
  with_callees = format_charges(ranked.rows.map(row => row.with_callees))
  var lines: List<List<Text>> = [["own µC", "share", "with callees", "calls", "routine"]]
  for at, row in ranked.rows {
    lines.push([
      own[at],
      share(row.own, ranked.total),
      with_callees[at],
      "{row.calls}",
      row.routine.title(),
    ])
  }

  count = ranked.rows.size
  lines.push([own[count], share(ranked.idle, ranked.total), "", "", "(idle)"])
  lines.push([own[count + 1], share(ranked.total, ranked.total), "", "", "(total)"])
  unicode.format_table(lines, [:right, :right, :right, :right])
}

// This is the only figure that's rounded.
fn share(part: Charge, total: Charge) -> Text {
  if total == 0 { return "-" }
  tenths = part.mul_div(1000, total, :half_up) else panic("a part is no more than the total")
  "{tenths / 10}.{tenths % 10}%"
}

expect share(1, 3) == "33.3%" and share(2, 3) == "66.7%" and share(0, 0) == "-"
expect share(i128.max_value(), i128.max_value()) == "100.0%"
