// Why rounding a trace can't change its stages' allowances.
part of allowances

// What reached each stage depends only on the labels and the verdicts in the trace.
pub proof fn verdicts_settle_allowances(
  amounts: [Fraction],
  procedure: Procedure,
  a: [Step],
  b: [Step],
  allowance: Fraction,
) {
  require are_stage_allowances(amounts, procedure, a, allowance)
  require a.size == b.size, rejected_labels(a) == rejected_labels(b)
  require every at, step in b {
    step.label == a[at].label and step.is_rejected == a[at].is_rejected
  }

  claim are_stage_allowances(amounts, procedure, b, allowance)
}
