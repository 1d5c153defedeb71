// The Benjamini-Hochberg procedure. Of m p-values in rising order, the kth holds k/m of the
// allowance. The last one that meets its threshold is rejected, along with all those before it.
import ./fraction { Fraction }
import ./hypothesis { Hypothesis }
import ./report { Step }
import ./threshold { lowest_allowance, meets, threshold }

// The hypotheses come in rising order of p. The search runs down from the largest, and the first
// threshold that's met is the one that all the smaller p-values face too.
pub fn trace(sorted: [Hypothesis], allowance: Fraction) -> List<Step> {
  var steps = List<Step>(), rejected: Size = 0, adjusted = Fraction(1)
  for at, hypothesis in reverse sorted {
    Hypothesis { label, p } = hypothesis
    rank = at + 1
    adjusted = adjusted.min(lowest_allowance(p, Fraction(rank, sorted.size)))

    faced = threshold(Fraction(max(rank, rejected), sorted.size), allowance)
    if rejected == 0 and meets(p, faced) { rejected = rank }
    steps.push(Step { label, p, threshold: faced, adjusted, is_rejected: rejected > 0 })
  }

  steps.reverse()
  steps
}
