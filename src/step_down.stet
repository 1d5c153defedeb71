// Tests hypotheses in turn, and stops at the first that misses its threshold. A procedure only has
// to give the turns, which don't depend on the allowance.
part proofs/step_down

import ./definitions/ratio { Ratio, ratio }
import ./fraction { Fraction, as_ratio, is_proper, within }
import ./hypothesis { Hypothesis }
import ./report { Step, goes_by_thresholds, rejections, rises_to_one, traced }
import ./threshold {
  clears, equal_shares_face_alike, is_threshold, lowest_allowance, meets, meets_by_share,
  needs_no_more, threshold,
}

pub data Turn {
  hypothesis: Hypothesis,
  // The part of the allowance that it holds once all the turns before this one have been rejected.
  share: Fraction,
  // Only parallel gates give a hypothesis one. The box keeps the other procedures' turns small.
  weighting: Box<Weighting>? = none,
  waiting: Waiting,
}

// The stage that a hypothesis is in, and its weight there.
pub data Weighting { stage: Size, weight: Fraction }

// What the later hypotheses hold during a turn.
pub type Waiting =
  // This many of the next ones hold the same share as this turn's, and the rest hold nothing.
  | equal(Size)
  // The shares of those that hold any, by label.
  | listed(Map<Text, Fraction>)
  // The share that a unit of weight holds in each open stage. Those with no weight in any of these
  // hold nothing.
  | rates(Map<Size, Fraction>)

// Once testing has stopped, no more allowance moves. So each hypothesis that's left faces the share
// that it held at that point, and not the one that its own turn would have brought.
pub fn trace(turns: [Turn], allowance: Fraction) -> List<Step> {
  claim traced(result) == tested(turns)
  claim every at, step in result { describes(step, turns, at, allowance) }
  claim rises_to_one(result)
  claim shows_shares(result, turns, allowance)
  claim if easiest_go_first(turns) { goes_by_thresholds(result) }

  var steps = List<Step>(), rejected: Size = 0, adjusted = Fraction(0)
  for at, turn in turns {
    invariant steps.size == at and rejected <= at
    invariant (rejected == at) == all_clear(turns, at, allowance)
    invariant every other: Fraction {
      if is_proper(other) { within(adjusted, other) == all_clear(turns, at, other) }
    }

    invariant every done, step in steps { describes(step, turns, done, allowance) }
    invariant rises_to_one(steps) and adjusted.top() <= adjusted.bottom()
    invariant at == 0 or steps[at - 1].adjusted == adjusted
    invariant rejected == rejections(steps)
    invariant all_clear(turns, rejected, allowance)
    invariant rejected == at
      or not clears(turns[rejected].hypothesis.p, as_ratio(turns[rejected].share), allowance)
    invariant every done, step in steps {
      step.is_rejected == (done < rejected)
        and is_threshold(step.threshold, held(turns, min(done, rejected), done), allowance)
    }

    Hypothesis { label, p } = turn.hypothesis
    adjusted = adjusted.max(lowest_allowance(p, turn.share))

    share = share_during(turns, rejected, at)
    faced = threshold(share, allowance)
    proof equal_shares_face_alike(faced, as_ratio(share), held(turns, rejected, at), allowance)
    is_rejected = rejected == at and meets(p, faced)
    if is_rejected { rejected += 1 }
    steps.push(Step { label, p, threshold: faced, adjusted, is_rejected })
  }

  prove every at, step in steps {
    (step.threshold is some(limit) and within(step.p, limit))
      == clears(step.p, held(turns, min(at, rejected), at), allowance)
  } by {
    meets_by_share(step.p, step.threshold, held(turns, min(at, rejected), at), allowance)
  }

  // The one that stopped the testing needed the least allowance, so all the rest miss too.
  prove if easiest_go_first(turns) {
    every at in rejected + 1..turns.size {
      needs_no_more(
        turns[rejected].hypothesis.p,
        as_ratio(turns[rejected].share),
        turns[at].hypothesis.p,
        held(turns, rejected, at),
      )
    }
  }

  prove if easiest_go_first(turns) {
    every at in rejected..turns.size {
      not clears(turns[at].hypothesis.p, held(turns, rejected, at), allowance)
    }
  }

  steps
}

// Returns the share that the hypothesis of turns[at] holds during turns[now].
fn share_during(turns: [Turn], now: Size, at: Size) -> Fraction {
  require now <= at < turns.size
  claim as_ratio(result).equals(held(turns, now, at))

  if at == now { return turns[now].share }
  match turns[now].waiting {
    :equal(count) => if at - now <= count { turns[now].share } else { Fraction(0) }
    :listed(shares) => shares.get(turns[at].hypothesis.label) else Fraction(0)
    :rates(rates) => if turns[at].weighting is some(own) and rates.get(own.stage) is some(rate) {
      rate.mul(own.weight)
    } else {
      Fraction(0)
    }
  }
}

pub spec fn tested(turns: [Turn]) -> [Hypothesis] { turns.map(turn => turn.hypothesis) }

// Whether each of the first `count` turns clears its own share.
pub spec fn all_clear(turns: [Turn], count: Int, allowance: Fraction) -> Bool {
  count <= turns.size and every at in 0..count {
    clears(turns[at].hypothesis.p, as_ratio(turns[at].share), allowance)
  }
}

// Whether this is the step for turns[at]. It's rejected if it and all before it clear their
// shares, and its adjusted value is within exactly those allowances at which they would.
pub spec fn describes(step: Step, turns: [Turn], at: Int, allowance: Fraction) -> Bool {
  0 <= at < turns.size
    and Hypothesis { label: step.label, p: step.p } == turns[at].hypothesis
    and step.is_rejected == all_clear(turns, at + 1, allowance)
    and every other: Fraction {
      if is_proper(other) {
        within(step.adjusted, other) == all_clear(turns, at + 1, other)
      }
    }
}

// The share that the hypothesis of turns[at] holds once the first `now` turns are rejected.
pub spec fn held(turns: [Turn], now: Int, at: Int) -> Ratio {
  if not (0 <= now <= at < turns.size) { return ratio(0, 1) }
  if at == now { return as_ratio(turns[now].share) }
  match turns[now].waiting {
    :equal(count) => if at - now <= count { as_ratio(turns[now].share) } else { ratio(0, 1) }
    :listed(shares) => listed_share(shares, turns[at].hypothesis.label)
    :rates(rates) => weighted_share(rates, turns[at])
  }
}

pub spec fn weighted_share(rates: Map<Size, Fraction>, turn: Turn) -> Ratio {
  opaque
  own = turn.weighting else return ratio(0, 1)
  listed_rate(rates, own.stage).times(as_ratio(own.weight))
}

pub spec fn listed_rate(rates: Map<Size, Fraction>, stage: Size) -> Ratio {
  if rates.get(stage) is some(rate) { as_ratio(rate) } else { ratio(0, 1) }
}

pub spec fn listed_share(shares: Map<Text, Fraction>, label: Text) -> Ratio {
  if shares.get(label) is some(share) { as_ratio(share) } else { ratio(0, 1) }
}

// Whether each turn goes to the hypothesis that needs the least allowance. If that one misses its
// threshold, so do all that are left.
pub spec fn easiest_go_first(turns: [Turn]) -> Bool {
  opaque
  every now, turn in turns {
    every at in now + 1..turns.size {
      needs_no_more(
        turn.hypothesis.p,
        as_ratio(turn.share),
        turns[at].hypothesis.p,
        held(turns, now, at),
      )
    }
  }
}

// Whether the hypotheses come in runs of rising p-values, and at each turn those that are left in
// its run share the allowance equally.
pub spec fn share_equally(turns: [Turn]) -> Bool {
  every now, turn in turns {
    turn.waiting is :equal(count)
      and now + count < turns.size
      and turn.share.top() * (count + 1) == turn.share.bottom()
      and every at in now + 1..=now + count { within(turn.hypothesis.p, turns[at].hypothesis.p) }
  }
}

// Whether the rejected steps come first, each with the share of its own turn, and the rest have
// the shares that they held when testing stopped.
pub spec fn shows_shares(trace: [Step], turns: [Turn], allowance: Fraction) -> Bool {
  opaque
  every at, step in trace {
    step.is_rejected == (at < rejections(trace))
      and is_threshold(step.threshold, held(turns, min(at, rejections(trace)), at), allowance)
  }
}
