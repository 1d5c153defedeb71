// Which of two hypotheses goes first, ties included. This is only for claims.
part proofs/priority

import ../fraction { Fraction, as_ratio }
import ../hypothesis { Hypothesis }
import ../threshold { clears, needs_no_more }
import ./ratio { Ratio }

// What a Priority stands for. It's kept apart from that code, and its amount is a Ratio.
pub spec data SpecPriority { amount: Ratio, label: Text }

pub spec fn priority_of(hypothesis: Hypothesis, share: Ratio) -> SpecPriority {
  SpecPriority { amount: as_ratio(hypothesis.p).over(share), label: hypothesis.label }
}

// The lower amount goes first, and ties go by label.
pub spec fn SpecPriority.precedes(self, other: SpecPriority) -> Bool {
  opaque
  if @label <= other.label {
    @amount.is_at_most(other.amount)
  } else {
    not other.amount.is_at_most(@amount)
  }
}

pub spec fn SpecPriority.equals(self, other: SpecPriority) -> Bool {
  @amount.equals(other.amount) and @label == other.label
}

pub spec fn SpecPriority.over(self, rate: Ratio) -> SpecPriority {
  SpecPriority { amount: @amount.over(rate), label: @label }
}

// Whether a holds something, and goes before b if that holds anything too.
pub spec fn goes_first(a: Hypothesis, share: Ratio, b: Hypothesis, other: Ratio) -> Bool {
  opaque
  share.top > 0 and (other.top == 0 or priority_of(a, share).precedes(priority_of(b, other)))
}
