// Which of two hypotheses goes first, ties included. This is only for claims.
part proofs/need

import ../fraction { Fraction, as_ratio }
import ../hypothesis { Hypothesis }
import ../threshold { clears, needs_no_more }
import ./ratio { Ratio }

// The amount is a p-value over what it holds.
pub spec data Need { amount: Ratio, label: Text }

pub spec fn need_of(hypothesis: Hypothesis, share: Ratio) -> Need {
  Need { amount: as_ratio(hypothesis.p).over(share), label: hypothesis.label }
}

// The lower amount goes first, and ties go by label.
pub spec fn Need.precedes(self, other: Need) -> Bool {
  opaque
  if @label <= other.label {
    @amount.is_at_most(other.amount)
  } else {
    not other.amount.is_at_most(@amount)
  }
}

pub spec fn Need.equals(self, other: Need) -> Bool {
  @amount.equals(other.amount) and @label == other.label
}

pub spec fn Need.over(self, rate: Ratio) -> Need {
  Need { amount: @amount.over(rate), label: @label }
}

// Whether a holds something, and goes before b if that holds anything too.
pub spec fn goes_first(a: Hypothesis, share: Ratio, b: Hypothesis, other: Ratio) -> Bool {
  opaque
  share.top > 0 and (other.top == 0 or need_of(a, share).precedes(need_of(b, other)))
}
