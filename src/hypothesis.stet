// Labeled p-values, and the orders that the procedures take them in.
import ./fraction { BadNumber, Fraction, within }
import ./problem { Problem }

pub data Hypothesis { label: Text, p: Fraction }

// Reads the p-value from text, as in Hypothesis("pain", "0.012").
pub fn Hypothesis.new(take label: Text, p: Str) -> Hypothesis fails BadNumber {
  Hypothesis { label, p: Fraction.parse(p) }
}

// Checks the hypotheses and sorts them by label. Every procedure starts from this list, so none can
// see the caller's order, and ties always go by label.
pub fn by_label(hypotheses: [Hypothesis]) -> List<Hypothesis> fails Problem {
  claim succeeds == are_valid(hypotheses)
  claim if succeeds { is_permutation(result, hypotheses) }
  claim if succeeds {
    every at in 1..result.size { result[at - 1].label < result[at].label }
  }

  sorted = hypotheses.sorted_by(hypothesis => hypothesis.label[..])
  for at, hypothesis in sorted {
    if at > 0 and sorted[at - 1].label == hypothesis.label {
      fail :repeated_label(hypothesis.label)
    }

    if hypothesis.p.is_above_one() { fail :p_above_one(hypothesis.label) }
  }

  sorted
}

// Checks that a procedure names these hypotheses and no others. A label on just one side is most
// likely misspelled, and would otherwise lose allowance or never be tested, without a word.
pub fn check_named(hypotheses: [Hypothesis], named: [Text]) fails Problem {
  claim succeeds
    == ((every label in named { has_label(hypotheses, label) })
      and every hypothesis in hypotheses { named.has(hypothesis.label) })
  claim if fails problem { problem is :unknown_label(_) | :left_out(_) }

  labels = Set.of(hypotheses.map(hypothesis => hypothesis.label))
  if named.first_where(label => not labels.has(label)) is some(label) { fail :unknown_label(label) }

  names = Set.of(named)
  for hypothesis in hypotheses {
    if not names.has(hypothesis.label) { fail :left_out(hypothesis.label) }
  }
}

// Sorts from the smallest p-value to the largest. Ties keep their order.
pub fn by_p(hypotheses: [Hypothesis]) -> List<Hypothesis> {
  claim is_permutation(result, hypotheses)
  claim is_rising(result)

  var sorted = copy hypotheses
  sorted.sort_with((a, b) => not b.p.is_at_most(a.p))

  // The prover can't follow a sort whose comparison allocates, so the order is checked instead.
  for at in 1..sorted.size {
    if not sorted[at - 1].p.is_at_most(sorted[at].p) { panic("the p-values aren't in order") }
  }

  sorted
}

// Whether the labels all differ, and no p-value is above 1.
pub spec fn are_valid(hypotheses: [Hypothesis]) -> Bool {
  hypotheses.all_distinct(hypothesis => hypothesis.label)
    and every hypothesis in hypotheses { hypothesis.p.top() <= hypothesis.p.bottom() }
}

// Whether the p-values go from the smallest to the largest.
pub spec fn is_rising(hypotheses: [Hypothesis]) -> Bool {
  every at in 0..hypotheses.size {
    every before in 0..at { within(hypotheses[before].p, hypotheses[at].p) }
  }
}

pub spec fn has_label(hypotheses: [Hypothesis], label: Text) -> Bool {
  any hypothesis in hypotheses { hypothesis.label == label }
}
