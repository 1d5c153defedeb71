// Why turns hand out no more allowance than was given, and nor does a trace that follows them.
part of budget

pub proof fn equal_shares_fit(turns: [Turn]) {
  require share_equally(turns)

  claim held_shares_fit(turns)

  prove every now in 0..turns.size { fit_in_one(held_at(turns, now)) } by {
    if turns[now].waiting is :equal(count) { one_run_fits(held_at(turns, now), count + 1) }
  }
}

proof fn one_run_fits(shares: [Ratio], run: Int) {
  require 0 < run <= shares.size
  require every at, share in shares {
    share.top * run == if at < run { share.bottom } else { 0 }
  }

  claim fit_in_one(shares)

  parts = range_list(0, run).map(_ => 1) + range_list(run, shares.size).map(_ => 0)
  sum_of_parts(shares, parts, run)
}

pub proof fn listed_shares_fit(turns: [Turn], hypotheses: [Hypothesis]) {
  require is_permutation(tested(turns), hypotheses), hypotheses.all_distinct(each => each.label)
  require every turn in turns {
    turn.waiting is :listed(_) and fit_in_one(held_during(turn, hypotheses))
  }

  claim held_shares_fit(turns)

  prove tested(turns).all_distinct(each => each.label)
  prove every now in 0..turns.size { fit_in_one(held_at(turns, now)) } by {
    permutation_map(tested(turns), hypotheses, each => held_by_label(turns[now], each.label))
    order_keeps_fit(held_during(turns[now], tested(turns)), held_during(turns[now], hypotheses))
    rest_fit(held_during(turns[now], tested(turns)), now)
    prove held_at(turns, now) == held_during(turns[now], tested(turns))[now..]
  }
}

pub proof fn equal_shares_fit_alike(turns: [Turn], now: Int, shares: [Ratio]) {
  require 0 <= now <= turns.size, shares.size == turns.size - now
  require every at in now..turns.size { held(turns, now, at).equals(shares[at - now]) }

  claim fit_in_one(held_at(turns, now)) == fit_in_one(shares)

  equal_terms_fit(held_at(turns, now), shares)
}

pub proof fn thresholds_fit(trace: [Step], turns: [Turn], allowance: Fraction) {
  require trace.size == turns.size, held_shares_fit(turns), shows_shares(trace, turns, allowance)

  claim stays_within(trace, allowance)

  stop = rejections(trace)

  // Each threshold is a share times the allowance, and the shares add up to at most 1.
  prove every at, step in trace {
    faced(step).equals(held(turns, min(at, stop), at).times(as_ratio(allowance)))
  }

  prove every at, step in trace { faced(step).is_at_most(as_ratio(allowance)) } by {
    now = min(at, stop)
    each_fits(held_at(turns, now))
    prove held_at(turns, now)[at - now] == held(turns, now, at)
    part_of(faced(step), held(turns, now, at), as_ratio(allowance))
  }

  kept_come_last(trace, stop)
  scaled_sum(trace[stop..].map(faced), held_at(turns, stop), as_ratio(allowance))
  prove fit_in_one(held_at(turns, stop))
}

proof fn kept_come_last(trace: [Step], stop: Int) {
  require 0 <= stop <= trace.size, every at, step in trace { step.is_rejected == (at < stop) }

  claim trace.filter(step => not step.is_rejected) == trace[stop..]
}
