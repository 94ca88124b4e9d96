// Rebuilds who called whom from where the bars are drawn.
import ./lines { Place }

// A bar is active in the slices start..end. The top row has depth 0.
pub data Bar { label: Text, place: Place, depth: Size, start: Size, end: Size } where start < end

pub fn Bar.is_active(self, slice: Int) -> Bool { @start <= slice < @end }

// Says whether this bar comes first when the chart is read, and doesn't overlap the other.
pub fn Bar.precedes(self, other: Bar) -> Bool {
  @depth < other.depth or (@depth == other.depth and @end <= other.start)
}

// Says whether this bar is in the row just above the other, for at least one of its slices.
fn Bar.is_above(self, other: Bar) -> Bool {
  @depth + 1 == other.depth and @start < other.end and other.start < @end
}

pub spec fn encloses(caller: Bar, callee: Bar) -> Bool {
  caller.depth + 1 == callee.depth and caller.start <= callee.start and callee.end <= caller.end
}

// `caller` is a position in the same list of calls.
pub data Call { bar: Bar, caller: Size? }

// Why a bar has no place in the tree. The texts are the labels of the bars above it.
pub type Misfit = straddles(Text, Text) | sticks_out(Text) | no_caller

pub type CallTree { pub readonly calls: List<Call> }
  // The calls are in reading order, and no two in a row overlap.
  claim every j in 0..@calls.size {
    every i in 0..j { @calls[i].bar.precedes(@calls[j].bar) }
  }

  // Every bar below the top row lies within its caller.
  claim every at, call in @calls {
    if call.caller is some(caller) {
      caller < at and encloses(@calls[caller].bar, call.bar)
    } else {
      call.bar.depth == 0
    }
  }

pub fn CallTree.new() -> CallTree { CallTree { calls: [] } }

// Returns a call and then its callers, up to the top row.
pub fn CallTree.stack(self, call: Size) -> List<Size> {
  var stack = List<Size>(), next: Size? = call
  while next is some(at) {
    stack.push(at)
    next = @calls[at].caller
  }

  stack
}

// Adds the next bar in reading order.
pub fn CallTree.add(edit self, take bar: Bar) {
  require if @calls.last() is some(last) { last.bar.precedes(bar) }

  claim succeeds == (old bar.depth == 0 or any call in old @calls { encloses(call.bar, old bar) })
  claim if succeeds {
    @calls.map(call => call.bar) == (old @calls).map(call => call.bar) + [old bar]
  }

  // A bar that's beneath two others is never given to either.
  claim every j in 0..(old @calls).size {
    every i in 0..j {
      if (old @calls)[i].bar.is_above(old bar) and (old @calls)[j].bar.is_above(old bar) { fails }
    }
  }

  caller: Size? = if bar.depth == 0 { none } else { @find_caller(bar) }
  @calls.push(Call { bar, caller })
}

fn CallTree.find_caller(self, bar: Bar) -> Size {
  claim succeeds == any call in @calls { encloses(call.bar, bar) }
  claim if succeeds { result < @calls.size and encloses(@calls[result].bar, bar) }

  // This skips the higher rows, and the bars in the row above that end before this one starts.
  at = @calls.partition_point(call => {
    call.bar.depth + 1 < bar.depth
      or (call.bar.depth + 1 == bar.depth and call.bar.end <= bar.start)
  })

  first = @calls.get(at) else fail Misfit.no_caller
  if not first.bar.is_above(bar) { fail Misfit.no_caller }
  if @calls.get(at + 1) is some(second) and second.bar.is_above(bar) {
    fail Misfit.straddles(first.bar.label, second.bar.label)
  }

  if bar.start < first.bar.start or first.bar.end < bar.end {
    fail Misfit.sticks_out(first.bar.label)
  }

  at
}
