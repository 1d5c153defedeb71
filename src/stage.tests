test "labels alone have equal weights" {
  expect Stage(["a", "b"], Fraction(1, 2))
    == Stage { weights: [("a", Fraction(1)), ("b", Fraction(1))], truncation: Fraction(1, 2) }
}

test "a stage passes on more with each rejection, and everything after the last" {
  untouched = Balance(Fraction(1, 2), Fraction(3), Fraction(3))
  expect (untouched.rate, untouched.passed) == (Fraction(1, 3), Fraction(0))

  partly = untouched.without(Fraction(1))
  expect (partly.rate, partly.passed) == (Fraction(5, 12), Fraction(1, 6))
  expect partly.without(Fraction(2)).passed == Fraction(1)
}

test "a stage starts with all of its weight, and loses that of the labels that are rejected" {
  half = Fraction(1, 2)
  stage = Stage { weights: [("a", Fraction(1)), ("b", Fraction(2))], truncation: Fraction(0) }
  expect Balance.at_start(stage, half) == Balance(half, Fraction(3), Fraction(3))
  expect Balance.of(stage, half, Set.of(stage.weights[..1].map(entry => entry.0)))
    == Balance(half, Fraction(3), Fraction(2))
}

test "an empty stage passes on everything" {
  expect Balance(Fraction(each(0..=2), 2), Fraction(0), Fraction(0)).passed == Fraction(1)
}

type Tenths = Int where 0 <= it <= 10

test "what a stage holds and what it passes on add up to what it got" (
  tenths: Tenths,
  left: u16,
  rejected: u16,
) {
  balance = Balance(Fraction(tenths, 10), Fraction(Int(left) + rejected, 7), Fraction(left, 7))
  expect balance.rate.mul(Fraction(left, 7)).add(balance.passed) == Fraction(1)
}
