// Decides whether the total has risen by more than --limit allows.
import big { Integer, Nat }
import system
import ./averages { Basis }
import ./chart { Chart }
import ./fractions { Fraction }
import ./units

// The amount is in the report's unit, or else in percent of the first chart's total.
pub type Limit { pub readonly amount: Fraction, pub readonly is_percent: Bool, written: Text }

pub Limit is Shown, FromText {
  misfit = "must be a number such as 20, 0.5 or 5%"

  fn text(self) -> Text { @written }

  fn read(text: Str) -> Limit? {
    (whole, fraction) = units.split_decimal(text.trim_suffix("%")) catch _ { return none }
    digits = Nat.parse_decimal("{whole}{fraction}", system.no_limit)
      else panic("a decimal's parts are digits")
    Limit {
      amount: Fraction(digits.to_integer(), Integer.from_int(10).pow(fraction.size)),
      is_percent: text.ends_with("%"),
      written: text,
    }
  }
}

pub fn Limit.is_exceeded(self, before: Chart, after: Chart, basis: Basis) -> Bool {
  // Each side is multiplied by all the denominators, so nothing is rounded.
  claim result == {
    (was, now) = (before.charges.sum(), after.charges.sum())
    (first, second) = (basis.divisor(before), basis.divisor(after))
    rise = (now * first - was * second) * @amount.denominator.value()
    if @is_percent {
      100 * rise > @amount.numerator.value() * was * second
    } else {
      rise > @amount.numerator.value() * first * second * basis.scale()
    }
  }

  divisors = basis.divisors(before, after)
  (earlier, later) = (before.charges.sum(), after.charges.sum())
  change = divisors.change(earlier, later)
  if not @is_percent { return basis.change(change, divisors).is_above(@amount) }

  // This is the first total, over the same denominator as the change.
  base = Integer.from_i128(earlier).mul(Integer.from_i128(divisors.after))
  change.mul(@amount.denominator).mul_int(100).compare(@amount.numerator.mul(base)) > 0
}
