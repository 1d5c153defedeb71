// The Benjamini-Hochberg procedure. Of m p-values in rising order, the kth holds k/m of the
// allowance. The last one that meets its threshold is rejected, along with all those before it.
import ./definitions/benjamini_hochberg { any_clears, describes, shows_ranks }
import ./definitions/ratio { ratio }
import ./fraction { Fraction, as_ratio, is_proper, within }
import ./hypothesis { Hypothesis, is_rising }
import ./report { Step, goes_by_thresholds, rejections, rises_to_one, traced }
import ./threshold {
  clears, clears_as, equal_shares_face_alike, is_threshold, is_within_share, lowest_allowance,
  meets, meets_by_share, threshold,
}

// The hypotheses come in rising order of p. The search runs down from the largest, and the first
// threshold that's met is the one that all the smaller p-values face too.
pub fn trace(sorted: [Hypothesis], allowance: Fraction) -> List<Step> {
  claim traced(result) == sorted
  claim every at, step in result { describes(step, sorted, at, allowance) }
  claim rises_to_one(result)
  claim shows_ranks(result, allowance)
  claim if is_rising(sorted) { goes_by_thresholds(result) }

  var steps = List<Step>(), rejected: Size = 0, adjusted = Fraction(1)
  for at, hypothesis in reverse sorted {
    invariant steps.size == sorted.size - at and rejected <= sorted.size
    invariant (rejected > 0) == any_clears(sorted, at, allowance)
    invariant every other: Fraction {
      if is_proper(other) { within(adjusted, other) == any_clears(sorted, at, other) }
    }

    invariant every done, step in steps {
      describes(step, sorted, sorted.size - 1 - done, allowance)
    }

    invariant adjusted.top() <= adjusted.bottom()
    invariant every step in steps { step.adjusted.top() <= step.adjusted.bottom() }
    invariant every done in 1..steps.size { within(steps[done].adjusted, steps[done - 1].adjusted) }
    invariant steps.is_empty() or steps[steps.size - 1].adjusted == adjusted
    invariant rejected == 0 or rejected > at
    invariant rejections(steps) == max(rejected - at, 0)
    invariant every done, step in steps {
      step.is_rejected == (sorted.size - done <= rejected)
        and is_threshold(
          step.threshold,
          ratio(max(sorted.size - done, rejected), sorted.size),
          allowance,
        )
    }

    invariant if rejected > 0 {
      clears(sorted[rejected - 1].p, ratio(rejected, sorted.size), allowance)
    }

    invariant if is_rising(sorted) {
      every step in steps {
        step.is_rejected == (step.threshold is some(limit) and within(step.p, limit))
      }
    }

    Hypothesis { label, p } = hypothesis
    rank = at + 1
    share = Fraction(rank, sorted.size)
    prove every other: Fraction {
      clears(p, as_ratio(share), other) == is_within_share(p, rank, sorted.size, other)
    } by {
      clears_as(p, share, rank, sorted.size, other)
    }

    adjusted = adjusted.min(lowest_allowance(p, share))

    held = if rejected > 0 { Fraction(rejected, sorted.size) } else { share }
    faced = threshold(held, allowance)
    proof equal_shares_face_alike(
      faced,
      as_ratio(held),
      ratio(max(rank, rejected), sorted.size),
      allowance,
    )
    proof meets_by_share(p, faced, ratio(max(rank, rejected), sorted.size), allowance)
    proof if rejected > 0 {
      meets_by_share(sorted[rejected - 1].p, faced, ratio(rejected, sorted.size), allowance)
    }

    if rejected == 0 and meets(p, faced) { rejected = rank }
    steps.push(Step { label, p, threshold: faced, adjusted, is_rejected: rejected > 0 })
  }

  steps.reverse()
  steps
}
