// Ordered gates, as README.md defines them. This is only for claims, which hold src/gates.stet to
// it, so keep it apart from that code.
part proofs/gates

import ../fraction { Fraction }
import ../hypothesis { Hypothesis, has_label }
import ../report { Step, traced }
import ../step_down { Turn, held, tested }
import ./ratio { Ratio, ratio }

// Whether the stages name each hypothesis once, and nothing else.
pub spec fn fit(stages: [List<Text>], hypotheses: [Hypothesis]) -> Bool {
  have_no_repeats(stages)
    and (every hypothesis in hypotheses {
      any stage in stages { stage.has(hypothesis.label) }
    })
    and every stage in stages {
      every label in stage { has_label(hypotheses, label) }
    }
}

// Whether no label comes twice, either in one stage or in two.
pub spec fn have_no_repeats(stages: [List<Text>]) -> Bool {
  every number, stage in stages {
    stage.all_distinct(label => label) and every earlier in 0..number {
      every label in stage { not stages[earlier].has(label) }
    }
  }
}

// Whether each hypothesis in this order comes after all those that the earlier stages name.
pub spec fn keeps_stages(order: [Hypothesis], stages: [List<Text>]) -> Bool {
  every at, hypothesis in order {
    every number, stage in stages {
      if stage.has(hypothesis.label) {
        every earlier in 0..number {
          every label in stages[earlier] {
            any before in 0..at { order[before].label == label }
          }
        }
      }
    }
  }
}

pub spec fn are_together(stages: [List<Text>], a: Hypothesis, b: Hypothesis) -> Bool {
  opaque
  any stage in stages { stage.has(a.label) and stage.has(b.label) }
}

// The share that order[at] holds once the first `now` are rejected. The open stage is that of
// order[now], and those that are left in it share the whole allowance equally.
pub spec fn share_in(stages: [List<Text>], order: [Hypothesis], now: Int, at: Int) -> Ratio {
  if not (0 <= now <= at < order.size and are_together(stages, order[now], order[at])) {
    return ratio(0, 1)
  }

  next = order[now]
  ratio(1, order[now..].count(other => are_together(stages, next, other)))
}

// Whether the turns have the shares that the stages define.
pub spec fn are_turns(turns: [Turn], stages: [List<Text>]) -> Bool {
  opaque
  every at in 0..turns.size {
    every now in 0..=at {
      held(turns, now, at).equals(share_in(stages, tested(turns), now, at))
    }
  }
}

// Whether each stage has the allowance, unless the first that was kept is in an earlier one.
pub spec fn are_allowances(
  amounts: [Fraction],
  stages: [List<Text>],
  trace: [Step],
  allowance: Fraction,
) -> Bool {
  opaque
  amounts.size == stages.size and every number, amount in amounts {
    is_shut = trace.find_where(step => not step.is_rejected) is some(at)
      and any earlier in 0..number { stages[earlier].has(trace[at].label) }
    if is_shut { amount.top() == 0 } else { amount == allowance }
  }
}
