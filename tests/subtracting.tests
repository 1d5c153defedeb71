// These are here, and not beside src/fraction.stet, so that they see only what a caller can.
import manytests { Fraction }

test "fractions are subtracted exactly" {
  expect Fraction(1).sub(Fraction.parse("0.8")) == Fraction(1, 5)
  expect Fraction(1, 2).sub(Fraction(1, 6)) == Fraction(1, 3)
  expect Fraction(1, 3).sub(Fraction(1, 3)) == Fraction(0)
}

test "a negative difference is refused, however small it is" {
  expect Fraction(0).sub(Fraction.parse("1e-400")) fails :negative(_)
  expect Fraction(1, 5).sub(Fraction(1, 4)) fails number
    and number is :negative(_)
    and "{number}" == "\"1/5 - 1/4\" is negative"
}
