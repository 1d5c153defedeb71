// A stage of parallel gates, and how it divides the allowance that it gets.
import ./fraction { Fraction }

pub data Stage {
  // Each label with its weight, which is above 0. Weights are relative within their stage.
  weights: List<(Text, Fraction)>,
  // From 0 to 1. This part of the stage's allowance stays in it until all of it is rejected. Of the
  // rest, each rejection passes its weight's worth to the next stage.
  truncation: Fraction,
}

// Gives the labels equal weights, as in Stage(["pain", "function"], Fraction(1, 2)).
pub fn Stage.new(labels: [Text], take truncation: Fraction) -> Stage {
  Stage { weights: labels.map(label => (label, Fraction(1))), truncation }
}

// Adds up the weights of the labels that aren't rejected.
internal fn Stage.weight_left(self, rejected: Set<Text>) -> Fraction {
  var sum = Fraction(0)
  for (label, weight) in @weights {
    if not rejected.has(label) { sum = sum.add(weight) }
  }

  sum
}

// How a stage divides what it gets, while the weights that aren't yet rejected add up to `left`.
pub type Balance {
  truncation: Fraction,
  total: Fraction,
  left: Fraction,
  // The part that an unrejected hypothesis holds, for each unit of its weight.
  pub readonly rate: Fraction,
  // The part that goes on to the next stage.
  pub readonly passed: Fraction,
}

pub fn Balance.new(
  take truncation: Fraction,
  take total: Fraction,
  take left: Fraction,
) -> Balance {
  require not truncation.is_above_one(), left.is_at_most(total)

  if left.is_zero() {
    return Balance { truncation, total, left, rate: Fraction(0), passed: Fraction(1) }
  }

  fixed_rate = Fraction(1).sub(truncation).div(total)
  rate = truncation.div(left).add(fixed_rate)
  passed = fixed_rate.mul(total.sub(left))
  Balance { truncation, total, left, rate, passed }
}

// Returns the balance once a hypothesis of this weight is rejected too.
pub fn Balance.without(self, weight: Fraction) -> Balance {
  Balance(@truncation, @total, @left.sub(weight))
}
