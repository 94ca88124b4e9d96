// Averages are kept as exact fractions, and only rounded to be printed. A charge can nearly fill an
// i128, so their parts have to be integers of any size.
import big { Integer }

pub type Fraction { pub readonly numerator: Integer, pub readonly denominator: Integer }
  claim @denominator.value() > 0

pub fn Fraction.new(take numerator: Integer, take denominator: Integer) -> Fraction {
  require denominator.sign() > 0

  Fraction { numerator, denominator }
}

pub fn Fraction.is_above(self, other: Fraction) -> Bool {
  claim result
    == (@numerator.value() * other.denominator.value()
      > other.numerator.value() * @denominator.value())

  @numerator.mul(other.denominator).compare(other.numerator.mul(@denominator)) > 0
}

// Rounds to a whole number of thousandths.
pub fn Fraction.thousandths(self, rounding: Round) -> Integer {
  claim big.is_rounded_quotient(
    result.value(),
    1000 * @numerator.value(),
    @denominator.value(),
    rounding,
  )

  @numerator.mul_int(1000).div_rounded(@denominator, rounding)
    else panic("a denominator isn't zero")
}

// Writes three decimal places. A negative number keeps its sign, even if it's rounded to zero.
pub fn Fraction.format(self, rounding: Round) -> Text {
  sign = if @numerator.negative { "-" } else { "" }
  digits = @thousandths(rounding).magnitude.decimal().pad_start(4, '0')
  point = digits.size - 3
  "{sign}{digits[..point]}.{digits[point..]}"
}
