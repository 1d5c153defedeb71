// These are here, and not beside src/fraction.stet, so that they see only what a caller can.
import manytests { Fraction }

test "fractions are subtracted exactly" {
  expect Fraction(1).sub(Fraction.parse("0.8")) == Fraction(1, 5)
  expect Fraction(1, 2).sub(Fraction(1, 6)) == Fraction(1, 3)
  expect Fraction(1, 3).sub(Fraction(1, 3)) == Fraction(0)
}

test "a negative difference is refused, however small it is" {
  expect Fraction(0).sub(Fraction.parse("1e-400")) fails :negative(_)
  expect Fraction(1, 5).sub(Fraction(1, 4)) fails number
    and number is :negative(_)
    and "{number}" == "\"1/5 - 1/4\" is negative"
}

type Positive = u16 where it > 0

test "subtracting agrees with whole numbers" (a: u16, b: Positive, c: u16, d: Positive) {
  top = Int(a) * d - Int(c) * b
  if top < 0 {
    expect Fraction(a, b).sub(Fraction(c, d)) fails :negative(_)
  } else {
    expect Fraction(a, b).sub(Fraction(c, d)) == Fraction(top, Int(b) * d)
  }
}

test "a difference that's too small for a float isn't lost" (a: u32, b: Positive, zeros: u8) {
  low = Fraction(a, b)
  hair = Fraction.parse("1e-{400 + Int(zeros)}")
  high = low.add(hair)
  expect high.sub(low) == hair and high.sub(hair) == low and high.sub(high) == Fraction(0)
  expect low.sub(high) fails :negative(_)
}
