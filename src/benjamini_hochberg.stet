// The Benjamini-Hochberg procedure. Of m p-values in rising order, the kth holds k/m of the
// allowance. The last one that meets its threshold is rejected, along with all those before it.
import ./fraction { Fraction, is_proper, within }
import ./hypothesis { Hypothesis }
import ./report { Step, rises_to_one, traced }
import ./threshold { is_within_share, lowest_allowance, meets, passes, passes_as, threshold }

// The hypotheses come in rising order of p. The search runs down from the largest, and the first
// threshold that's met is the one that all the smaller p-values face too.
pub fn trace(sorted: [Hypothesis], allowance: Fraction) -> List<Step> {
  claim traced(result) == sorted
  claim every at, step in result { describes(step, sorted, at, allowance) }
  claim rises_to_one(result)

  var steps = List<Step>(), rejected: Size = 0, adjusted = Fraction(1)
  for at, hypothesis in reverse sorted {
    invariant steps.size == sorted.size - at and rejected <= sorted.size
    invariant (rejected > 0) == any_passes(sorted, at, allowance)
    invariant every other: Fraction {
      if is_proper(other) { within(adjusted, other) == any_passes(sorted, at, other) }
    }

    invariant every done, step in steps {
      describes(step, sorted, sorted.size - 1 - done, allowance)
    }

    invariant adjusted.top() <= adjusted.bottom()
    invariant every step in steps { step.adjusted.top() <= step.adjusted.bottom() }
    invariant every done in 1..steps.size { within(steps[done].adjusted, steps[done - 1].adjusted) }
    invariant steps.is_empty() or steps[steps.size - 1].adjusted == adjusted

    Hypothesis { label, p } = hypothesis
    rank = at + 1
    share = Fraction(rank, sorted.size)
    prove every other: Fraction {
      passes(p, share, other) == is_within_share(p, rank, sorted.size, other)
    } by {
      passes_as(p, share, rank, sorted.size, other)
    }

    adjusted = adjusted.min(lowest_allowance(p, share))

    faced = threshold(if rejected > 0 { Fraction(rejected, sorted.size) } else { share }, allowance)
    if rejected == 0 and meets(p, faced) { rejected = rank }
    steps.push(Step { label, p, threshold: faced, adjusted, is_rejected: rejected > 0 })
  }

  steps.reverse()
  steps
}

// Whether any hypothesis from this position on is within the threshold of its rank.
pub spec fn any_passes(sorted: [Hypothesis], from: Int, allowance: Fraction) -> Bool {
  from >= 0 and any at in from..sorted.size {
    is_within_share(sorted[at].p, at + 1, sorted.size, allowance)
  }
}

// Whether this is the step for sorted[at]. It's rejected if it or any after it passes, and its
// adjusted value is within exactly those allowances at which one would.
pub spec fn describes(step: Step, sorted: [Hypothesis], at: Int, allowance: Fraction) -> Bool {
  0 <= at < sorted.size
    and step.label == sorted[at].label
    and step.p == sorted[at].p
    and step.is_rejected == any_passes(sorted, at, allowance)
    and every other: Fraction {
      if is_proper(other) {
        within(step.adjusted, other) == any_passes(sorted, at, other)
      }
    }
}
