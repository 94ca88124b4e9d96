// Says what a report's figures are: charges, or charges divided by something of their chart's.
import big { Integer }
import ./chart { Chart }
import ./comparison { Divisors }
import ./fractions { Fraction }
import ./units { Charge, Divisor }

// A charge over its divisor is `scale` times the figure in this unit. An attocoulomb for each
// nanosecond is a nanoampere.
pub table Basis | unit: Str | scale: Int {
  whole         | "µC"      | 1_000_000_000_000
  per_time      | "µA"      | 1_000
  per_call      | "µC/call" | 1_000_000_000_000
}

// Divides exactly, and gives the answer in the report's unit.
pub fn Basis.average(self, charge: Charge, divisor: Divisor) -> Fraction {
  claim result.numerator.value() == charge and result.denominator.value() == divisor * @scale

  Fraction(Integer.from_i128(charge), Integer.from_i128(divisor).mul_int(@scale))
}

// Gives one of a comparison's changes in the report's unit.
pub fn Basis.change(self, change: Integer, divisors: Divisors) -> Fraction {
  claim result.numerator.value() == change.value()
  claim result.denominator.value() == divisors.before * divisors.after * @scale

  both = Integer.from_i128(divisors.before).mul(Integer.from_i128(divisors.after))
  Fraction(change, both.mul_int(@scale))
}

// For a cost per call, the chart is an excerpt, whose top row has just the calls that are counted.
pub fn Basis.divisor(self, chart: Chart) -> Divisor {
  claim if self is :whole { result == 1 }
  claim if self is :per_time { result == chart.charges.size * chart.slice_nanoseconds }
  claim if self is :per_call {
    result == chart.tree.calls.count(call => call.bar.depth == 0)
  }

  match self {
    :whole => 1
    :per_time => chart.duration()
    :per_call => chart.tree.calls.count(call => call.bar.depth == 0)
  }
}
