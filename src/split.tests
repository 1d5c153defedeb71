fn split(shares: Str) -> Split { Split.of(shares.words().map(share => Fraction.parse(share))) }

test "shares may add up to 1, and not a hair more" {
  expect split("1/2 1/3 1/6").share(1) == Fraction(1, 3)
  expect split("1/2 1/3 1/6 1e-40") fails Excess { amount } and amount == Fraction.parse("1e-40")
}

test "what a place held is added to where its edges lead" {
  var shares = split("1/2 1/4 0")
  shares.pass_on(0, split("0 1/3 1/3"))
  expect shares == split("0 5/12 1/6")
  expect not shares.reaches(0) and shares.reaches(2)
}

test "an empty place passes nothing on" {
  var shares = split("0 1/4 0")
  shares.pass_on(0, split("0 0 1"))
  expect shares == split("0 1/4 0")
}

test "what would flow back to the owner is spread over the rest, unused part and all" {
  var edges = split("0 1/2 1/4 0")
  edges.pass_on(1, split("1/2 0 0 1/2"), owner: 0)
  expect edges == split("0 0 1/3 1/3")
}

test "two hypotheses that pass only to each other leave nothing for a third" {
  var edges = split("0 1 0")
  edges.pass_on(1, split("1 0 0"), owner: 0)
  expect edges == split("0 0 0")
}
