// What it means to hand out no more allowance than was given. This is only for claims.
part proofs/budget

import ../fraction { Fraction, as_ratio }
import ../hypothesis { Hypothesis }
import ../report { Step, rejections }
import ../step_down { Turn, held, listed_share, share_equally, shows_shares, tested }
import ./ratio {
  Ratio, each_fits, equal_terms_fit, fit_in_one, order_keeps_fit, part_of, ratio, rest_fit,
  scaled_sum, sum_of, sum_of_parts,
}

// Whether no threshold is above the allowance, and those of the steps that were kept, which are
// all held at one time, add up to no more than it.
pub spec fn stays_within(trace: [Step], allowance: Fraction) -> Bool {
  opaque
  (every step in trace { faced(step).is_at_most(as_ratio(allowance)) })
    and sum_of(trace.filter(step => not step.is_rejected).map(faced))
      .is_at_most(as_ratio(allowance))
}

pub spec fn faced(step: Step) -> Ratio {
  if step.threshold is some(limit) { as_ratio(limit) } else { ratio(0, 1) }
}

// Whether at each turn, the shares of all that are left add up to at most 1.
pub spec fn held_shares_fit(turns: [Turn]) -> Bool {
  opaque
  every now in 0..turns.size { fit_in_one(held_at(turns, now)) }
}

pub spec fn held_at(turns: [Turn], now: Int) -> [Ratio] {
  range_list(now, turns.size).map(at => held(turns, now, at))
}

// What each of these hypotheses holds during a turn that lists the shares.
pub spec fn held_during(turn: Turn, hypotheses: [Hypothesis]) -> [Ratio] {
  hypotheses.map(hypothesis => held_by_label(turn, hypothesis.label))
}

pub spec fn held_by_label(turn: Turn, label: Text) -> Ratio {
  if label == turn.hypothesis.label { return as_ratio(turn.share) }
  if turn.waiting is :listed(shares) { listed_share(shares, label) } else { ratio(0, 1) }
}
