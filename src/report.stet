// What a procedure returns.
import ./fraction { Fraction }

// What happened to one hypothesis.
pub data Step {
  label: Text,
  p: Fraction,
  // The p-value had to be at most this. It's none if no allowance reached the hypothesis.
  threshold: Fraction?,
  // The lowest allowance that rejects the hypothesis, or 1 if none below 1 does.
  adjusted: Fraction,
  is_rejected: Bool,
}

pub data Report {
  // The adjusted p-value for each label.
  adjusted: Map<Text, Fraction>,
  // The labels of the rejected hypotheses, in the order of the trace.
  discoveries: List<Text>,
  // A step for each hypothesis, from the lowest adjusted value to the highest.
  trace: List<Step>,
}

pub fn summarize(take trace: List<Step>) -> Report {
  adjusted = Map.of(trace, step => (step.label, step.adjusted))
  discoveries = trace.filter(step => step.is_rejected).map(step => step.label)
  Report { adjusted, discoveries, trace }
}
