// Why reading a line at a time loses no bar.
part of chart

spec fn Draft.has_read(self, lines: [Line]) -> Bool {
  rows = lines.filter(line => is_bar_row(line))
  @depth == rows.size
    and (if @slice_nanoseconds is some(nanoseconds) {
      any line in lines { gives_slice(line, nanoseconds) }
    })
    and if @currents is some(currents) {
      (any line in lines { currents.is_drawn_in(line) }) and has_every_bar(@tree, rows, currents)
    } else {
      rows.size == 0 and @tree.calls.size == 0
    }
}

// Says whether a line has changed the draft only as a line of its kind should.
spec fn is_step(before: Draft, line: Line, after: Draft) -> Bool {
  (after.slice_nanoseconds == before.slice_nanoseconds
      or (after.slice_nanoseconds is some(nanoseconds) and gives_slice(line, nanoseconds)))
    and (identical(after.currents, before.currents)
      or (before.currents is none
        and after.currents is some(currents)
        and currents.is_drawn_in(line)))
    and if is_bar_row(line) {
      adds_row(before, line, after)
    } else {
      after.depth == before.depth and identical(after.tree, before.tree)
    }
}

spec fn adds_row(before: Draft, line: Line, after: Draft) -> Bool {
  currents = before.currents else return false
  bars = after.tree.calls.map(call => call.bar)
  above = before.tree.calls.size
  after.depth == before.depth + 1
    and above <= bars.size
    and identical(bars[..above], before.tree.calls.map(call => call.bar))
    and currents.are_bars_of(line, before.depth, bars[above..])
}

proof fn one_more_line(before: Draft, after: Draft, done: [Line], line: Line) {
  require before.has_read(done), is_step(before, line, after)
  claim after.has_read(done + [line])

  rows = done.filter(each => is_bar_row(each))
  if is_bar_row(line) and before.currents is some(currents) {
    prove identical((done + [line]).filter(each => is_bar_row(each)), rows + [line])
    bars = after.tree.calls.map(call => call.bar)
    (above, added) = (bars[..before.tree.calls.size], bars[before.tree.calls.size..])
    prove identical(bars, above + added)
    prove every depth in 0..rows.size {
      identical(bars.filter(bar => bar.depth == depth), above.filter(bar => bar.depth == depth))
    } by {
      filter_none(added, bar => bar.depth == depth)
    }

    filter_join(above, added, bar => bar.depth == rows.size)
    filter_none(above, bar => bar.depth == rows.size)
    filter_all(added, bar => bar.depth == rows.size)
    prove has_every_bar(after.tree, rows + [line], currents)
  } else {
    prove identical((done + [line]).filter(each => is_bar_row(each)), rows)
  }
}
