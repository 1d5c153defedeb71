// Parallel gatekeeping with weighted, truncated Holm, as README.md defines it. This is only for
// claims, which hold src/parallel_gates.stet to it, so keep it apart from that code.
part proofs/parallel_gates

import ../fraction { Fraction, as_ratio }
import ../hypothesis { Hypothesis, has_label }
import ../stage { Stage }
import ../step_down { Turn, held, tested }
import ./priority { goes_first }
import ./ratio {
  Ratio, equal_product, equal_sum, equals_is_transitive, fit_in_one, part_of_sum, plus_associates,
  plus_undoes_minus, ratio, smaller_sum, sum_of, sum_of_gains, sum_without, times_distributes,
  times_undoes_over, zero_sum,
}

// A hypothesis of weight w holds w times this part of what its stage gets: t/L + (1 - t)/W.
pub spec fn part_per_weight(truncation: Ratio, total: Ratio, left: Ratio) -> Ratio {
  opaque
  if left.top == 0 { return ratio(0, 1) }
  truncation.over(left).plus(ratio(1, 1).minus(truncation).over(total))
}

// A stage passes on (1 - t) (W - L)/W of what it gets, or all of it if nothing is left.
pub spec fn part_passed(truncation: Ratio, total: Ratio, left: Ratio) -> Ratio {
  opaque
  if left.top == 0 { return ratio(1, 1) }
  ratio(1, 1).minus(truncation).over(total).times(total.minus(left))
}

// L, once these labels are rejected. With none rejected, it's W.
pub spec fn left(stage: Stage, rejected: [Text]) -> Ratio {
  opaque
  sum_of(weights_left(stage, rejected))
}

pub spec fn weights_left(stage: Stage, rejected: [Text]) -> [Ratio] {
  stage.weights.map(entry => if rejected.has(entry.0) { ratio(0, 1) } else { as_ratio(entry.1) })
}

// The last stage that has any hypotheses uses 1. In the empty ones after it, t makes no difference.
pub spec fn truncation(stages: [Stage], number: Int) -> Ratio {
  opaque
  if not 0 <= number < stages.size { return ratio(1, 1) }
  is_last = not stages[number].weights.is_empty()
    and every later in number + 1..stages.size { stages[later].weights.is_empty() }
  if is_last { ratio(1, 1) } else { as_ratio(stages[number].truncation) }
}

// The share of the allowance that reaches a stage once these labels are rejected.
pub spec fn reached(stages: [Stage], rejected: [Text], number: Int) -> Ratio {
  decreases number

  if not 0 < number <= stages.size { return ratio(1, 1) }

  before = stages[number - 1]
  reached(stages, rejected, number - 1)
    .times(part_passed(truncation(stages, number - 1), left(before, []), left(before, rejected)))
}

// The share of the allowance that each unit of weight holds in a stage.
pub spec fn rate(stages: [Stage], rejected: [Text], number: Int) -> Ratio {
  if not 0 <= number < stages.size { return ratio(0, 1) }

  stage = stages[number]
  reached(stages, rejected, number)
    .times(part_per_weight(truncation(stages, number), left(stage, []), left(stage, rejected)))
}

// The share of the allowance that an unrejected label holds.
pub spec fn share(stages: [Stage], rejected: [Text], label: Text) -> Ratio {
  opaque
  number = stages.find_where(stage => names(stage, label)) else return ratio(0, 1)
  rate(stages, rejected, number).times(weight(stages[number], label))
}

// The share that order[at] holds once the first `now` are rejected.
pub spec fn share_in(stages: [Stage], order: [Hypothesis], now: Int, at: Int) -> Ratio {
  if 0 <= now <= at < order.size {
    share(stages, labels(order)[..now], order[at].label)
  } else {
    ratio(0, 1)
  }
}

// Whether the turns have the shares that the stages define.
pub spec fn are_turns(turns: [Turn], stages: [Stage]) -> Bool {
  opaque
  every at in 0..turns.size {
    every now in 0..=at {
      held(turns, now, at).equals(share_in(stages, tested(turns), now, at))
    }
  }
}

// Whether each turn goes to the lowest p-value for what it holds, with ties by label.
pub spec fn is_in_order(stages: [Stage], order: [Hypothesis]) -> Bool {
  opaque
  every at in 0..order.size {
    every now in 0..=at {
      goes_first(
        order[now],
        share_in(stages, order, now, now),
        order[at],
        share_in(stages, order, now, at),
      )
    }
  }
}

// Whether these are the amounts that reach the stages, once these labels are rejected.
pub spec fn are_allowances(
  amounts: [Fraction],
  stages: [Stage],
  rejected: [Text],
  allowance: Fraction,
) -> Bool {
  opaque
  amounts.size == stages.size and every number, amount in amounts {
    as_ratio(amount).equals(reached(stages, rejected, number).times(as_ratio(allowance)))
  }
}

pub spec fn labels(hypotheses: [Hypothesis]) -> [Text] { hypotheses.map(each => each.label) }

pub spec fn names(stage: Stage, label: Text) -> Bool {
  any entry in stage.weights { entry.0 == label }
}

// Whether the label is in one of the first `count` stages.
pub spec fn is_early(stages: [Stage], count: Int, label: Text) -> Bool {
  opaque
  any number, stage in stages { number < count and names(stage, label) }
}

// This is 0 if the label isn't in the stage.
pub spec fn weight(stage: Stage, label: Text) -> Ratio {
  opaque
  at = stage.weights.find_where(entry => entry.0 == label) else return ratio(0, 1)
  as_ratio(stage.weights[at].1)
}

// Whether these are valid stages of these hypotheses.
pub spec fn fit(stages: [Stage], hypotheses: [Hypothesis]) -> Bool {
  are_valid(stages) and cover(stages, hypotheses)
}

pub spec fn are_valid(stages: [Stage]) -> Bool {
  have_no_repeats(stages) and every stage in stages { is_in_range(stage) }
}

// Whether the stages name these hypotheses and no others.
pub spec fn cover(stages: [Stage], hypotheses: [Hypothesis]) -> Bool {
  opaque
  (every hypothesis in hypotheses {
    any stage in stages { names(stage, hypothesis.label) }
  })
    and every stage in stages {
      every entry in stage.weights { has_label(hypotheses, entry.0) }
    }
}

// Whether no label comes twice, either in one stage or in two.
pub spec fn have_no_repeats(stages: [Stage]) -> Bool {
  opaque
  every number, stage in stages {
    stage.weights.all_distinct(entry => entry.0) and every earlier in 0..number {
      every entry in stage.weights { not names(stages[earlier], entry.0) }
    }
  }
}

// Whether the truncation is at most 1, and each weight is above 0.
pub spec fn is_in_range(stage: Stage) -> Bool {
  stage.truncation.top() <= stage.truncation.bottom()
    and every entry in stage.weights { entry.1.top() > 0 }
}
