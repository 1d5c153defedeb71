// Exact fractions of any size. They're never negative, since they stand for probabilities and
// shares.
import big { Nat }

// A fraction is kept in lowest terms, so == compares values.
pub type Fraction { pub readonly numerator: Nat, pub readonly denominator: Nat }
  claim @bottom() > 0

Fraction is Equal

// Prints as "1/20", or as "1" if it's a whole number.
pub Fraction is Shown {
  fn text(self) -> Text {
    if @denominator.to_u64() == 1 { "{@numerator}" } else { "{@numerator}/{@denominator}" }
  }
}

// Returns numerator / denominator, so Fraction(1, 20) is 0.05.
pub fn Fraction.new(numerator: Int, denominator: Int = 1) -> Fraction {
  require numerator >= 0, denominator > 0
  claim result.top() * denominator == numerator * result.bottom()

  Fraction.of(Nat.from_u64(u64(numerator)), Nat.from_u64(u64(denominator)))
}

// Returns numerator / denominator, for numbers of any size.
pub fn Fraction.of(numerator: Nat, denominator: Nat) -> Fraction {
  require not denominator.is_zero()
  claim result.top() * denominator.value() == numerator.value() * result.bottom()

  common = numerator.gcd(denominator)
  Fraction {
    numerator: divide_exactly(numerator, common),
    denominator: divide_exactly(denominator, common),
  }
}

// Divides by a factor that gcd found. The remainder is checked because gcd isn't proved.
internal fn divide_exactly(number: Nat, factor: Nat) -> Nat {
  claim factor.value() > 0 and result.value() * factor.value() == number.value()

  division = number.div_rem(factor) else panic("a common factor is zero")
  if not division.remainder.is_zero() { panic("a common factor leaves a remainder") }
  division.quotient
}

pub fn Fraction.is_zero(self) -> Bool {
  claim result == (@top() == 0)

  @numerator.is_zero()
}

pub fn Fraction.is_below_one(self) -> Bool {
  claim result == (@top() < @bottom())

  @numerator.compare(@denominator) < 0
}

pub fn Fraction.is_above_one(self) -> Bool {
  claim result == (@top() > @bottom())

  @numerator.compare(@denominator) > 0
}

// Whether this fraction is less than or equal to the other.
pub fn Fraction.is_at_most(self, other: Fraction) -> Bool {
  claim result == within(self, other)

  @numerator.mul(other.denominator).compare(other.numerator.mul(@denominator)) <= 0
}

pub fn Fraction.add(self, other: Fraction) -> Fraction {
  Fraction.of(
    @numerator.mul(other.denominator).add(other.numerator.mul(@denominator)),
    @denominator.mul(other.denominator),
  )
}

pub fn Fraction.mul(self, other: Fraction) -> Fraction {
  claim result.top() * (@bottom() * other.bottom()) == (@top() * other.top()) * result.bottom()

  Fraction.of(@numerator.mul(other.numerator), @denominator.mul(other.denominator))
}

pub fn Fraction.div(self, divisor: Fraction) -> Fraction {
  require not divisor.is_zero()
  claim result.top() * (@bottom() * divisor.top()) == (@top() * divisor.bottom()) * result.bottom()

  Fraction.of(@numerator.mul(divisor.denominator), @denominator.mul(divisor.numerator))
}

// Returns the nearest float, for printing or plotting. That's infinity if the fraction is too large
// for a float.
pub fn Fraction.to_float(self) -> F64 {
  @numerator.to_integer().divide_to_float(@denominator.to_integer()) else F64.infinity()
}

// The claims are written in terms of these definitions, which are never compiled.

pub spec fn Fraction.top(self) -> Int { @numerator.value() }
pub spec fn Fraction.bottom(self) -> Int { @denominator.value() }

// Whether a is less than or equal to b.
pub spec fn within(a: Fraction, b: Fraction) -> Bool {
  a.top() * b.bottom() <= b.top() * a.bottom()
}
