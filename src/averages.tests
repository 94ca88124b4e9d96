// Averages captures with some names clipped, and checks what's printed against what really changed.
import ./excerpts
import ./report
import ./testing/captures { Capture, Name }
import ./testing/drawing { Few }
import ./testing/tables { cells, range_of, thousandths }

// Returns the cells of every row, as --per prints them for a name in the top row, or as --average
// does.
fn averaged(before: Str, after: Str, per: Name?) -> List<List<Text>> {
  charts = [before, after].map(text => {
    whole = chart.read(text)
    if per is some(name) { excerpts.excerpt(whole, [name.text]) } else { whole }
  })

  basis: Basis = if per is some(name) { :per_call([name.text]) } else { :per_time }
  found = comparison.compare(charts[0], charts[1], basis.divisors(charts[0], charts[1]))
  copy cells(report.comparison_table(found, basis))[1..]
}

// What the capture's charges are really divided by, to give thousandths of the report's unit.
fn true_divisor(capture: Capture, per: Name?) -> i128 {
  if per is none { return capture.slices.size }
  1_000_000_000 * capture.slices.count(slice => slice.stack.first()?.name == per)
}

test "a rounded range holds the true change" (before: Capture, after: Capture, per: Name?) {
  (first, second) = (true_divisor(before, per), true_divisor(after, per))
  rows = averaged(before.chart(), after.chart(), per) catch excerpts.Uncounted(_) { return }
  for row in rows {
    (low, some(high)) = row[2].cut_text("..") else continue
    change = first * after.true_charge(row[3]) - second * before.true_charge(row[3])
    expect thousandths(low) * first * second <= change <= thousandths(high) * first * second
  }
}

test "repeating a capture changes no resolved average" (capture: Capture, more: Few, per: Name?) {
  (once, repeated) = (capture.chart(), capture.chart(2 + more))
  rows = averaged(once, repeated, per) catch excerpts.Uncounted(_) {
    expect averaged(once, once, per) fails excerpts.Uncounted(_)
    return
  }

  for row in rows {
    (low, high) = range_of(row[2]) else continue
    expect row[0] == row[1] and low == -high
    expect row[2] == "0.000" or row[2].contains("..")
  }
}
