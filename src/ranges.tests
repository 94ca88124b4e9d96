// Compares two captures with some names clipped, and checks each range against what really changed.
import ./testing/captures { Capture, compared }
import ./testing/model { order_of }
import ./testing/tables { figure, range_of }

test "each path's true change lies within what's printed" (before: Capture, after: Capture) {
  for row in compared(before, after) {
    (low, high) = range_of(row[2]) else continue
    expect low <= after.true_charge(row[3]) - before.true_charge(row[3]) <= high
  }
}

test "a capture shows no change from itself, however it's clipped" (clipped: Capture) {
  var whole = copy clipped
  for edit slice in whole.slices {
    for edit frame in slice.stack { frame.drawn = :whole }
  }

  for row in compared(whole, clipped) + compared(clipped, whole) {
    (low, high) = range_of(row[2]) else continue
    expect low <= 0 <= high
  }
}

// Adds up the figures in the capture's column, for the ? rows that may be the path.
fn doubtful_charge(capture: Capture, rows: [List<Text>], column: Int, path: Str) -> Int {
  names = path.split_text(" > ")
  rows.sum(row => {
    titles = row[3].split_text(" > ")
    may_be_path = titles.size == names.size
      and List.filled_by(names.size, at => at).all(at => capture.may_be(titles[at], names[at]))
    if row[2] == "?" and may_be_path { figure(row[column]) else 0 } else { 0 }
  })
}

test "a range is no wider than the ? rows make it, and sets its row's place" (
  before: Capture,
  after: Capture,
) {
  rows = compared(before, after)
  expect rows.map(row => order_of(range_of(row[2]))).is_sorted()
  for row in rows {
    (low, high) = range_of(row[2]) else continue
    change = (figure(row[1]) else 0) - (figure(row[0]) else 0)
    expect low == change - doubtful_charge(before, rows, 0, row[3])
    expect high == change + doubtful_charge(after, rows, 1, row[3])
    expect row[2].contains("..") == (low != high)
  }
}
