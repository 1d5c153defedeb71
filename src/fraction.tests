type Positive = u16 where it > 0

test "a fraction is kept in lowest terms" {
  expect Fraction(5, 100) == Fraction(1, 20)
  expect "{Fraction(5, 100)} {Fraction(0, 7)} {Fraction(9, 3)}" == "1/20 0 3"
}

test "arithmetic agrees with whole numbers" (a: u16, b: Positive, c: Positive, d: Positive) {
  x = Fraction(a, b)
  y = Fraction(c, d)
  expect x.add(y) == Fraction(Int(a) * d + Int(c) * b, Int(b) * d)
  expect x.mul(y) == Fraction(Int(a) * c, Int(b) * d)
  expect x.div(y) == Fraction(Int(a) * d, Int(b) * c)
  expect x.is_at_most(y) == (Int(a) * d <= Int(c) * b)
  expect (x.is_zero(), x.is_below_one(), x.is_above_one()) == (a == 0, a < b, a > b)
  expect x.to_float() == F64(a) / F64(b)
}

test "fractions that no float can tell apart stay apart" {
  tiny = Fraction.of(Nat.from_u64(1), Nat.from_u64(10).pow(400))
  above = Fraction(1, 20).add(tiny)
  expect above.to_float() == 0.05 and tiny.to_float() == 0.0
  expect Fraction(1, 20).is_at_most(above) and not above.is_at_most(Fraction(1, 20))
  expect Fraction(1).div(tiny).to_float() == F64.infinity()
}
