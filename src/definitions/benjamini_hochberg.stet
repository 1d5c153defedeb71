// The Benjamini-Hochberg procedure, as it's published, and the thresholds that README.md gives it.
// This is only for claims, which hold src/benjamini_hochberg.stet to it, so keep it apart from that
// code.
import ../fraction { Fraction, is_proper, within }
import ../hypothesis { Hypothesis }
import ../report { Step, rejections }
import ../threshold { is_threshold, is_within_share }
import ./ratio { ratio }

// Whether any hypothesis from this position on clears the share of its rank.
pub spec fn any_clears(sorted: [Hypothesis], from: Int, allowance: Fraction) -> Bool {
  from >= 0 and any at in from..sorted.size {
    is_within_share(sorted[at].p, at + 1, sorted.size, allowance)
  }
}

// Whether this is the step for sorted[at]. It's rejected if it or any after it clears its share,
// and its adjusted value is within exactly those allowances at which one would.
pub spec fn describes(step: Step, sorted: [Hypothesis], at: Int, allowance: Fraction) -> Bool {
  0 <= at < sorted.size
    and step.label == sorted[at].label
    and step.p == sorted[at].p
    and step.is_rejected == any_clears(sorted, at, allowance)
    and every other: Fraction {
      if is_proper(other) {
        within(step.adjusted, other) == any_clears(sorted, at, other)
      }
    }
}

// Whether the rejected steps come first and face the threshold of the last of them, and each of the
// rest faces that of its own rank.
pub spec fn shows_ranks(trace: [Step], allowance: Fraction) -> Bool {
  opaque
  every at, step in trace {
    step.is_rejected == (at < rejections(trace))
      and is_threshold(step.threshold, ratio(max(at + 1, rejections(trace)), trace.size), allowance)
  }
}
