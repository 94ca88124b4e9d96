// Says what a report's figures are: charges, or charges divided by something of their chart's.
import big { Integer }
import ./call_paths { CallPath }
import ./chart { Chart }
import ./comparison { Divisors, Range }
import ./fractions { Fraction }
import ./units { Charge, Divisor }

// A report gives whole charges, their average over time, or their average over a path's calls.
pub type Basis = whole | per_time | per_call(CallPath)

pub fn Basis.unit(self) -> Str {
  match self {
    :whole => "µC"
    :per_time => "µA"
    :per_call(_) => "µC/call"
  }
}

// A charge over its divisor is this many times the figure in the report's unit. An attocoulomb for
// each nanosecond is a nanoampere.
pub fn Basis.scale(self) -> Int {
  match self {
    :whole | :per_call(_) => 1_000_000_000_000
    :per_time => 1_000
  }
}

// The names above the calls that are counted, which an excerpt leaves out.
pub fn Basis.callers(self) -> [Text] {
  if self is :per_call(path) { path[..path.size - 1] } else { [] }
}

// Divides exactly, and gives the answer in the report's unit.
pub fn Basis.average(self, charge: Charge, divisor: Divisor) -> Fraction {
  claim result.numerator.value() == charge and result.denominator.value() == divisor * @scale()

  Fraction(Integer.from_i128(charge), Integer.from_i128(divisor).mul_int(@scale()))
}

// Gives one of a comparison's changes in the report's unit.
pub fn Basis.change(self, change: Integer, divisors: Divisors) -> Fraction {
  claim result.numerator.value() == change.value()
  claim result.denominator.value() == divisors.before * divisors.after * @scale()

  both = Integer.from_i128(divisors.before).mul(Integer.from_i128(divisors.after))
  Fraction(change, both.mul_int(@scale()))
}

// Says how to round each end of a change.
pub fn roundings(change: Range) -> (Round, Round) {
  if change.low == change.high { (:half_up, :half_up) } else { (:floor, :ceiling) }
}

// Any change that's within a range is still within it once its ends are rounded.
pub proof fn rounding_keeps_range(basis: Basis, divisors: Divisors, range: Range, change: Int) {
  require range.low != range.high, range.low.value() <= change <= range.high.value()
  claim {
    (down, up) = roundings(range)
    low = basis.change(range.low, divisors).thousandths(down).value()
    high = basis.change(range.high, divisors).thousandths(up).value()
    denominator = divisors.before * divisors.after * basis.scale()
    low * denominator <= 1000 * change <= high * denominator
  }
}

// For a cost per call, the chart is an excerpt, whose top row has just the calls that are counted.
pub fn Basis.divisor(self, chart: Chart) -> Divisor {
  claim if self is :whole { result == 1 }
  claim if self is :per_time { result == chart.charges.size * chart.slice_nanoseconds }
  claim if self is :per_call(_) {
    result == chart.tree.calls.count(call => call.bar.depth == 0)
  }

  match self {
    :whole => 1
    :per_time => chart.duration()
    :per_call(_) => chart.tree.calls.count(call => call.bar.depth == 0)
  }
}

pub fn Basis.divisors(self, before: Chart, after: Chart) -> Divisors {
  claim result.before == @divisor(before) and result.after == @divisor(after)

  Divisors { before: @divisor(before), after: @divisor(after) }
}
