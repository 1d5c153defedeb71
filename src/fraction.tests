type Positive = u16 where it > 0

test "a fraction is kept in lowest terms" {
  expect Fraction(5, 100) == Fraction(1, 20)
  expect "{Fraction(5, 100)} {Fraction(0, 7)} {Fraction(9, 3)}" == "1/20 0 3"
}

test "arithmetic agrees with whole numbers" (a: u16, b: Positive, c: Positive, d: Positive) {
  x = Fraction(a, b)
  y = Fraction(c, d)
  expect x.add(y) == Fraction(Int(a) * d + Int(c) * b, Int(b) * d)
  expect x.add(y).sub_part(y) == x and y.sub_part(y) == Fraction(0)
  expect x.mul(y) == Fraction(Int(a) * c, Int(b) * d)
  expect x.div(y) == Fraction(Int(a) * d, Int(b) * c)
  expect x.is_at_most(y) == (Int(a) * d <= Int(c) * b)
  expect (x.is_zero(), x.is_below_one(), x.is_above_one()) == (a == 0, a < b, a > b)
  expect x.to_float() == F64(a) / F64(b)
}

test "fractions that no float can tell apart stay apart" {
  tiny = Fraction.of(Nat.from_u64(1), Nat.from_u64(10).pow(400))
  above = Fraction(1, 20).add(tiny)
  expect above.to_float() == 0.05 and tiny.to_float() == 0.0
  expect Fraction(1, 20).is_at_most(above) and not above.is_at_most(Fraction(1, 20))
  expect Fraction(1).div(tiny).to_float() == F64.infinity()
}

test "decimals, exponents and ratios are read exactly" {
  text = each("0.05", ".05", "+0.0500", "5e-2", "5E-02", "0.005e1", "1/20", " 1 / 20 ", "0.1/2")
  expect Fraction.parse(text) == Fraction(1, 20)
}

expect Fraction.parse("0") == Fraction(0) and Fraction.parse("-0.0") == Fraction(0)
expect Fraction.parse("1.2e3") == Fraction(1200)

test "what a fraction prints reads back the same" (a: u32, b: Positive) {
  expect Fraction.parse("{Fraction(a, b)}") == Fraction(a, b)
}

test "text that isn't a number is refused" {
  text = each("", " ", "NA", "<0.001", "0,05", "5%", "1/0", "1/", "/2", "1/2/3", "inf", "1e")
  expect Fraction.parse(text) fails :not_a_number(given) and given == text
}

test "a negative number is refused" {
  expect Fraction.parse(each("-0.05", "-1/2", "1/-2")) fails :negative(_)
}

test "a huge exponent is refused, unless the caller allows it" {
  expect Fraction.parse(
    each("1e-5001", "1e5001", "1e-99999999999999999999")
  ) fails :too_many_digits(_)
  expect Fraction.parse("0.1234", max_digits: 3) fails :too_many_digits(_)
  expect Fraction.parse("1e-5001", max_digits: 5001).denominator == Nat.from_u64(10).pow(5001)
}

test "a number may have 5,000 digits, or move its point that far, and no more" {
  expect Fraction.parse("1e-5000").denominator == Nat.from_u64(10).pow(5000)
  expect Fraction.parse("1e5000").numerator == Nat.from_u64(10).pow(5000)
  expect "{Fraction.parse("7".repeat(5000))}" == "7".repeat(5000)
  expect Fraction.parse("7".repeat(5001)) fails :too_many_digits(_)
}

test "it's the last significant digit that has to be within 5,000 places" {
  expect Fraction.parse("1.5e-5000") fails :too_many_digits(_)
  expect Fraction.parse("1.5e-4999") == Fraction.of(Nat.from_u64(15), Nat.from_u64(10).pow(5000))
  expect Fraction.parse("10e-5001") == Fraction.parse("1e-5000")
}

expect Fraction.from_float(0.01) == Fraction(1, 100)
expect Fraction.from_float(5e-324) == Fraction.parse("5e-324")
expect Fraction.from_float(F32(0.05)) == Fraction(1, 20)

// Even an F32 tells apart all decimals of up to six digits.
type SixDigits = Int where 0 <= it <= 999_999
type Places = Int where 0 <= it <= 30

test "a short decimal is the same whichever float held it" (digits: SixDigits, places: Places) {
  written = "{digits}e-{places}"
  exact = Fraction.of(Nat.from_u64(u64(digits)), Nat.from_u64(10).pow(places))
  expect written.to_float() is some(wide) and Fraction.from_float(wide) == exact
  expect written.to_f32() is some(narrow) and Fraction.from_float(narrow) == exact
}

test "a float is kept or refused, and never changed" (number: F64) {
  if not number.is_finite() {
    expect Fraction.from_float(number) fails :not_a_number(_)
  } else if number < 0.0 {
    expect Fraction.from_float(number) fails :negative(_)
  } else {
    expect Fraction.from_float(number).to_float() == number
  }
}
