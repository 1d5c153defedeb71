// A stage of parallel gates, and how it divides the allowance that it gets.
part proofs/stage

import ./definitions/parallel_gates as definition { part_passed, part_per_weight }
import ./definitions/ratio {
  Ratio, difference_is_smaller, equal_difference, equal_product, equal_quotient, equal_sum,
  equals_compare_alike, ratio, sum_of,
}
import ./fraction { Fraction, as_ratio, within }

pub data Stage {
  // Each label with its weight, which is above 0. Weights are relative within their stage.
  weights: List<(Text, Fraction)>,
  // From 0 to 1. This part of the stage's allowance stays in it until all of it is rejected. Of the
  // rest, each rejection passes its weight's worth to the next stage.
  truncation: Fraction,
}

// Gives the labels equal weights, as in Stage(["pain", "function"], Fraction(1, 2)).
pub fn Stage.new(labels: [Text], take truncation: Fraction) -> Stage {
  claim result.truncation == old truncation and result.weights.size == labels.size
  claim every at, entry in result.weights {
    entry.0 == labels[at] and entry.1.top() == entry.1.bottom()
  }

  Stage { weights: labels.map(label => (label, Fraction(1))), truncation }
}

fn Stage.total_weight(self) -> Fraction {
  claim as_ratio(result).equals(definition.left(self, []))

  spec counted = definition.weights_left(self, [])
  var sum = Fraction(0)
  for at, (_, weight) in @weights {
    invariant as_ratio(sum).equals(sum_of(counted[..at]))

    spec before = as_ratio(sum)
    sum = sum.add(weight)
    proof equal_sum(as_ratio(sum), before, counted[at], sum_of(counted[..at]), counted[at])
  }

  sum
}

// Adds up the weights of the labels that aren't rejected.
fn Stage.weight_left(self, rejected: Set<Text>) -> Fraction {
  claim as_ratio(result).equals(definition.left(self, rejected.keys()))

  spec counted = definition.weights_left(self, rejected.keys())
  var sum = Fraction(0)
  for at, (label, weight) in @weights {
    invariant as_ratio(sum).equals(sum_of(counted[..at]))

    spec before = as_ratio(sum)
    if not rejected.has(label) { sum = sum.add(weight) }
    proof equal_sum(as_ratio(sum), before, counted[at], sum_of(counted[..at]), counted[at])
  }

  sum
}

// How a stage divides what it gets, while the weights that aren't yet rejected add up to `left`.
pub type Balance {
  pub readonly truncation: Fraction,
  pub readonly total: Fraction,
  pub readonly left: Fraction,
  // The part that an unrejected hypothesis holds, for each unit of its weight.
  pub readonly rate: Fraction,
  // The part that goes on to the next stage.
  pub readonly passed: Fraction,
}
  claim @truncation.top() <= @truncation.bottom() and within(@left, @total)
  claim as_ratio(@rate)
    .equals(part_per_weight(as_ratio(@truncation), as_ratio(@total), as_ratio(@left)))
  claim as_ratio(@passed)
    .equals(part_passed(as_ratio(@truncation), as_ratio(@total), as_ratio(@left)))
  claim (@rate.top() == 0) == (@left.top() == 0)

pub fn Balance.new(
  take truncation: Fraction,
  take total: Fraction,
  take left: Fraction,
) -> Balance {
  proved require truncation.top() <= truncation.bottom(), within(left, total)
  claim result.truncation == old truncation
    and result.total == old total
    and result.left == old left

  if left.is_zero() {
    return Balance { truncation, total, left, rate: Fraction(0), passed: Fraction(1) }
  }

  free = Fraction(1).sub_part(truncation)
  fixed_rate = free.div(total)
  moving_rate = truncation.div(left)
  spent = total.sub_part(left)
  rate = moving_rate.add(fixed_rate)
  passed = fixed_rate.mul(spent)

  spec (t, w, l) = (as_ratio(truncation), as_ratio(total), as_ratio(left))
  spec fixed = ratio(1, 1).minus(t).over(w)
  proof equal_quotient(as_ratio(fixed_rate), as_ratio(free), w, ratio(1, 1).minus(t), w)
  proof equal_sum(as_ratio(rate), as_ratio(moving_rate), as_ratio(fixed_rate), t.over(l), fixed)
  proof equal_product(as_ratio(passed), as_ratio(fixed_rate), as_ratio(spent), fixed, w.minus(l))

  // This spares the prover a long search.
  proof something_is_held(as_ratio(rate), t, w, l)
  Balance { truncation, total, left, rate, passed }
}

// Returns a stage's balance before any rejection, if it uses this truncation.
pub fn Balance.at_start(stage: Stage, truncation: Fraction) -> Balance {
  proved require truncation.top() <= truncation.bottom()
  spec all = definition.left(stage, [])
  claim result.is_of(as_ratio(truncation), all, all)

  total = stage.total_weight()
  Balance(truncation, total, total)
}

// Returns a stage's balance once these labels are rejected, if it uses this truncation.
pub fn Balance.of(stage: Stage, truncation: Fraction, rejected: Set<Text>) -> Balance {
  proved require truncation.top() <= truncation.bottom()
  spec all = definition.left(stage, [])
  spec unrejected = definition.left(stage, rejected.keys())
  claim result.is_of(as_ratio(truncation), all, unrejected)

  total = stage.total_weight()
  left = stage.weight_left(rejected)
  proof definition.less_is_left(stage, [], rejected.keys())
  proof equals_compare_alike(as_ratio(left), as_ratio(total), unrejected, all)
  Balance(truncation, total, left)
}

// Returns the balance once a hypothesis of this weight is rejected too.
pub fn Balance.without(take self, weight: Fraction) -> Balance {
  proved require within(weight, @left)
  claim result.truncation == old @truncation and result.total == old @total
  claim as_ratio(result.left).equals(as_ratio(old @left).minus(as_ratio(weight)))

  Balance { truncation, total, left, .. } = take self
  rest = left.sub_part(weight)
  proof difference_is_smaller(as_ratio(rest), as_ratio(left), as_ratio(weight))
  Balance(truncation, total, rest)
}

// Whether the balance has this t, W and L.
pub spec fn Balance.is_of(self, truncation: Ratio, total: Ratio, left: Ratio) -> Bool {
  as_ratio(@truncation).equals(truncation)
    and as_ratio(@total).equals(total)
    and as_ratio(@left).equals(left)
}
