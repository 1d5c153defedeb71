// Exact fractions of any size. They're never negative, since they stand for probabilities and
// shares.
part proofs/fraction

import big { Nat }
import decimal
import ./definitions/ratio { Ratio }

// A fraction is kept in lowest terms, so == compares values.
pub type Fraction { pub readonly numerator: Nat, pub readonly denominator: Nat }
  where not denominator.is_zero()

Fraction is Equal

// Prints as "1/20", or as "1" if it's a whole number.
pub Fraction is Shown {
  fn text(self) -> Text {
    if @denominator.to_u64() == 1 { "{@numerator}" } else { "{@numerator}/{@denominator}" }
  }
}

// Returns numerator / denominator, so Fraction(1, 20) is 0.05.
pub fn Fraction.new(numerator: Int, denominator: Int = 1) -> Fraction {
  require numerator >= 0, denominator > 0
  claim result.top() * denominator == numerator * result.bottom()

  Fraction.of(Nat.from_u64(u64(numerator)), Nat.from_u64(u64(denominator)))
}

// Returns numerator / denominator, for numbers of any size.
pub fn Fraction.of(numerator: Nat, denominator: Nat) -> Fraction {
  require not denominator.is_zero()
  claim result.top() * denominator.value() == numerator.value() * result.bottom()

  common = numerator.gcd(denominator)
  Fraction {
    numerator: divide_exactly(numerator, common),
    denominator: divide_exactly(denominator, common),
  }
}

// Divides by a factor that gcd found. The remainder is checked because gcd isn't proved.
internal fn divide_exactly(number: Nat, factor: Nat) -> Nat {
  claim factor.value() > 0 and result.value() * factor.value() == number.value()

  division = number.div_rem(factor) else panic("a common factor is zero")
  if not division.remainder.is_zero() { panic("a common factor leaves a remainder") }
  division.quotient
}

pub fn Fraction.is_zero(self) -> Bool {
  claim result == (@top() == 0)

  @numerator.is_zero()
}

pub fn Fraction.is_below_one(self) -> Bool {
  claim result == (@top() < @bottom())

  @numerator.compare(@denominator) < 0
}

pub fn Fraction.is_above_one(self) -> Bool {
  claim result == (@top() > @bottom())

  @numerator.compare(@denominator) > 0
}

// Whether this fraction is less than or equal to the other.
pub fn Fraction.is_at_most(self, other: Fraction) -> Bool {
  claim result == within(self, other)

  @numerator.mul(other.denominator).compare(other.numerator.mul(@denominator)) <= 0
}

pub fn Fraction.min(self, other: Fraction) -> Fraction {
  claim every limit: Fraction {
    within(result, limit) == (within(self, limit) or within(other, limit))
  }

  if @is_at_most(other) { self } else { other }
}

pub fn Fraction.max(self, other: Fraction) -> Fraction {
  claim every limit: Fraction {
    within(result, limit) == (within(self, limit) and within(other, limit))
  }

  if @is_at_most(other) { other } else { self }
}

pub fn Fraction.add(self, other: Fraction) -> Fraction {
  claim as_ratio(result).equals(as_ratio(self).plus(as_ratio(other)))

  Fraction.of(
    @numerator.mul(other.denominator).add(other.numerator.mul(@denominator)),
    @denominator.mul(other.denominator),
  )
}

// A fraction is never negative, so this fails with :negative if the other is larger.
pub fn Fraction.sub(self, other: Fraction) -> Fraction fails BadNumber {
  claim succeeds == within(other, self)
  claim if succeeds {
    as_ratio(result).plus(as_ratio(other)).equals(as_ratio(self))
  }

  if not other.is_at_most(self) { fail BadNumber.negative("{self} - {other}") }
  @sub_part(other)
}

// Subtracts a fraction that's proved to be no larger than this one, and so can't fail.
internal fn Fraction.sub_part(self, other: Fraction) -> Fraction {
  proved require within(other, self)
  claim as_ratio(result).equals(as_ratio(self).minus(as_ratio(other)))

  difference = @numerator.mul(other.denominator).checked_sub(other.numerator.mul(@denominator))
  Fraction.of(
    difference else panic("a difference is negative"),
    @denominator.mul(other.denominator),
  )
}

pub fn Fraction.mul(self, other: Fraction) -> Fraction {
  claim result.top() * (@bottom() * other.bottom()) == (@top() * other.top()) * result.bottom()

  Fraction.of(@numerator.mul(other.numerator), @denominator.mul(other.denominator))
}

pub fn Fraction.div(self, divisor: Fraction) -> Fraction {
  require not divisor.is_zero()
  claim result.top() * (@bottom() * divisor.top()) == (@top() * divisor.bottom()) * result.bottom()

  Fraction.of(@numerator.mul(divisor.denominator), @denominator.mul(divisor.numerator))
}

// Returns the nearest float, for printing or plotting. That's infinity if the fraction is too large
// for a float.
pub fn Fraction.to_float(self) -> F64 {
  @numerator.to_integer().divide_to_float(@denominator.to_integer()) else F64.infinity()
}

// Why some text, a float or a difference can't be a fraction. Each case holds what was given.
pub type BadNumber = not_a_number(Text) | negative(Text) | too_many_digits(Text)

pub BadNumber is Shown {
  fn text(self) -> LogLine {
    match self {
      :not_a_number(given) => "{given} isn't a number such as 0.05, 5e-8 or 1/20"
      :negative(given) => "{given} is negative"
      :too_many_digits(given) => "{given} has more digits, written out, than max_digits allows"
    }
  }
}

// Reads "0.05", "5e-8" or "1/20" exactly, with any spaces around it.
//
// Text as short as "1e-999999999" would fill the memory, so a number may have only max_digits
// digits, and its exponent may move the point only that far.
pub fn Fraction.parse(text: Str, max_digits: Size = big.max_decimal_digits) -> Fraction
    fails BadNumber {
  (above, below) = text.cut('/')
  numerator = parse_decimal(above, text, max_digits)
  denominator = parse_decimal(below else return numerator, text, max_digits)
  if denominator.is_zero() { fail BadNumber.not_a_number(text) }
  numerator.div(denominator)
}

// Reads one side of a fraction. A failure names the whole of what was given.
fn parse_decimal(side: Str, given: Str, max_digits: Size) -> Fraction {
  written = decimal.split(side.trim()) else fail BadNumber.not_a_number(given)
  (digits, exponent) = written.significant()
  if digits.is_empty() { return Fraction(0) }
  if written.is_negative { fail BadNumber.negative(given) }
  if exponent.abs() > max_digits { fail BadNumber.too_many_digits(given) }
  number = Nat.parse_decimal(digits, max_digits) else fail BadNumber.too_many_digits(given)

  scale = Nat.from_u64(10).pow(exponent.abs())
  if exponent < 0 {
    Fraction.of(number, scale)
  } else {
    Fraction.of(number.mul(scale), Nat.from_u64(1))
  }
}

// Returns the decimal that a float prints as, so 0.01 is exactly 1/100. The float's binary value is
// a little more than that, and would miss a threshold of 0.05 / 5.
//
// An F32 keeps its own type, since its 0.05 would print as 0.05000000074505806 if it were widened.
pub fn Fraction.from_float<T: Float + Shown>(number: T) -> Fraction fails BadNumber {
  Fraction.parse("{number}")
}

// The claims are written in terms of these definitions, which are never compiled.

pub spec fn Fraction.top(self) -> Int { @numerator.value() }
pub spec fn Fraction.bottom(self) -> Int { @denominator.value() }

pub spec fn as_ratio(fraction: Fraction) -> Ratio {
  Ratio { top: fraction.top(), bottom: fraction.bottom() }
}

// Whether the fraction is less than 1.
pub spec fn is_proper(fraction: Fraction) -> Bool { fraction.top() < fraction.bottom() }

// Whether a is less than or equal to b.
pub spec fn within(a: Fraction, b: Fraction) -> Bool {
  opaque
  a.top() * b.bottom() <= b.top() * a.bottom()
}
