// Tests hypotheses in turn, and stops at the first that misses its threshold. A procedure only has
// to give the turns, which don't depend on the allowance.
import ./fraction { Fraction }
import ./hypothesis { Hypothesis }
import ./report { Step }
import ./threshold { lowest_allowance, meets, threshold }

// The share is the part of the allowance that the hypothesis holds once all the turns before this
// one have been rejected.
pub data Turn { hypothesis: Hypothesis, share: Fraction }

// Once testing has stopped, no more allowance moves. So each hypothesis that's left faces the share
// that it held at that point, and not the one that its own turn would have brought.
pub fn trace(turns: [Turn], allowance: Fraction) -> List<Step> {
  var steps = List<Step>(), rejected: Size = 0, adjusted = Fraction(0)
  for at, turn in turns {
    Hypothesis { label, p } = turn.hypothesis
    adjusted = adjusted.max(lowest_allowance(p, turn.share))

    has_stopped = rejected < at
    faced = threshold(if has_stopped { turns[rejected].share } else { turn.share }, allowance)
    is_rejected = not has_stopped and meets(p, faced)
    if is_rejected { rejected += 1 }
    steps.push(Step { label, p, threshold: faced, adjusted, is_rejected })
  }

  steps
}
