// Rules that compare two calls of `decide`. This file is only here for its proofs, and the
// package's users can't import it.
import ./manytests { Fraction, Hypothesis, Procedure, decide }
import ./src/fraction { within }
import ./src/hypothesis { are_valid, by_label }

// Listing the hypotheses in another order changes nothing in the report.
pub proof fn order_changes_nothing(
  a: [Hypothesis],
  b: [Hypothesis],
  allowance: Fraction,
  procedure: Procedure,
) {
  require is_permutation(a, b)

  claim if decide(a, allowance, procedure) returns report {
    decide(b, allowance, procedure) == report
  }

  same_once_sorted(a, b)
}

proof fn same_once_sorted(a: [Hypothesis], b: [Hypothesis]) {
  require is_permutation(a, b)

  claim if by_label(a) returns sorted { by_label(b) == sorted }

  permutation_distinct(a, b, hypothesis => hypothesis.label)
  permutation_has_same_items(a, b)
  prove are_valid(a) == are_valid(b)
  if by_label(a) returns first and by_label(b) returns second {
    prove is_permutation(first, second)
    prove first.sorted((x, y) => x.label < y.label)
    permutation_sorted(first, second, (x, y) => x.label < y.label)
  }
}

// Raising the allowance never removes a discovery.
pub proof fn more_allowance_keeps_discoveries(
  hypotheses: [Hypothesis],
  low: Fraction,
  high: Fraction,
  procedure: Procedure,
) {
  require within(low, high)

  claim if decide(hypotheses, low, procedure) returns few
      and decide(hypotheses, high, procedure) returns more {
    every label in few.discoveries { more.discoveries.has(label) }
  }

  if decide(hypotheses, low, procedure) returns few
      and decide(hypotheses, high, procedure) returns more {
    prove few.trace.size == more.trace.size
    prove every at, step in few.trace { more.trace[at].label == step.label }
    prove every at, step in few.trace {
      if step.is_rejected { within(step.adjusted, high) }
    }

    prove every at, step in few.trace {
      if step.is_rejected { more.trace[at].is_rejected }
    }
  }
}
