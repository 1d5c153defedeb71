// What it means to hand out no more allowance than was given, and why a trace doesn't if its turns
// don't. This is only for claims.
import ../fraction { Fraction, as_ratio }
import ../hypothesis { Hypothesis }
import ../report { Step, rejections }
import ../step_down { Turn, held, listed_share, share_equally, shows_shares, tested }
import ./ratio {
  Ratio, each_fits, fit_in_one, order_keeps_fit, part_of, ratio, rest_fit, scaled_sum, sum_of,
  sum_of_parts,
}

// Whether no threshold is above the allowance, and those of the steps that were kept, which are
// all held at one time, add up to no more than it.
pub spec fn stays_within(trace: [Step], allowance: Fraction) -> Bool {
  opaque
  (every step in trace { faced(step).is_at_most(as_ratio(allowance)) })
    and sum_of(trace.filter(step => not step.is_rejected).map(faced))
      .is_at_most(as_ratio(allowance))
}

pub spec fn faced(step: Step) -> Ratio {
  if step.threshold is some(limit) { as_ratio(limit) } else { ratio(0, 1) }
}

// Whether at each turn, the shares of all that are left add up to at most 1.
pub spec fn shares_fit(turns: [Turn]) -> Bool {
  opaque
  every now in 0..turns.size { fit_in_one(held_at(turns, now)) }
}

pub spec fn held_at(turns: [Turn], now: Int) -> [Ratio] {
  range_list(now, turns.size).map(at => held(turns, now, at))
}

// What each of these hypotheses holds during a turn that lists the shares.
pub spec fn held_during(turn: Turn, hypotheses: [Hypothesis]) -> [Ratio] {
  hypotheses.map(hypothesis => held_by_label(turn, hypothesis.label))
}

pub spec fn held_by_label(turn: Turn, label: Text) -> Ratio {
  if label == turn.hypothesis.label { return as_ratio(turn.share) }
  if turn.waiting is :listed(shares) { listed_share(shares, label) } else { ratio(0, 1) }
}

pub proof fn equal_shares_fit(turns: [Turn]) {
  require share_equally(turns)

  claim shares_fit(turns)

  prove every now in 0..turns.size { fit_in_one(held_at(turns, now)) } by {
    if turns[now].waiting is :equal(count) { one_run_fits(held_at(turns, now), count + 1) }
  }
}

proof fn one_run_fits(shares: [Ratio], run: Int) {
  require 0 < run <= shares.size
  require every at, share in shares {
    share.top * run == if at < run { share.bottom } else { 0 }
  }

  claim fit_in_one(shares)

  parts = range_list(0, run).map(_ => 1) + range_list(run, shares.size).map(_ => 0)
  sum_of_parts(shares, parts, run)
}

pub proof fn listed_shares_fit(turns: [Turn], hypotheses: [Hypothesis]) {
  require is_permutation(tested(turns), hypotheses), hypotheses.all_distinct(each => each.label)
  require every turn in turns {
    turn.waiting is :listed(_) and fit_in_one(held_during(turn, hypotheses))
  }

  claim shares_fit(turns)

  prove tested(turns).all_distinct(each => each.label)
  prove every now in 0..turns.size { fit_in_one(held_at(turns, now)) } by {
    permutation_map(tested(turns), hypotheses, each => held_by_label(turns[now], each.label))
    order_keeps_fit(held_during(turns[now], tested(turns)), held_during(turns[now], hypotheses))
    rest_fit(held_during(turns[now], tested(turns)), now)
    prove held_at(turns, now) == held_during(turns[now], tested(turns))[now..]
  }
}

pub proof fn thresholds_fit(trace: [Step], turns: [Turn], allowance: Fraction) {
  require trace.size == turns.size, shares_fit(turns), shows_shares(trace, turns, allowance)

  claim stays_within(trace, allowance)

  stop = rejections(trace)

  // Each threshold is a share times the allowance, and the shares add up to at most 1.
  prove every at, step in trace {
    faced(step).equals(held(turns, min(at, stop), at).times(as_ratio(allowance)))
  }

  prove every at, step in trace { faced(step).is_at_most(as_ratio(allowance)) } by {
    now = min(at, stop)
    each_fits(held_at(turns, now))
    prove held_at(turns, now)[at - now] == held(turns, now, at)
    part_of(faced(step), held(turns, now, at), as_ratio(allowance))
  }

  kept_come_last(trace, stop)
  scaled_sum(trace[stop..].map(faced), held_at(turns, stop), as_ratio(allowance))
  prove fit_in_one(held_at(turns, stop))
}

proof fn kept_come_last(trace: [Step], stop: Int) {
  require 0 <= stop <= trace.size, every at, step in trace { step.is_rejected == (at < stop) }

  claim trace.filter(step => not step.is_rejected) == trace[stop..]
}
