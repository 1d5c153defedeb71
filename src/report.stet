// What a procedure returns.
import ./fraction { Fraction, within }
import ./hypothesis { Hypothesis }

// What happened to one hypothesis.
pub data Step {
  label: Text,
  p: Fraction,
  // The p-value had to be at most this. It's none if no allowance reached the hypothesis.
  threshold: Fraction?,
  // The lowest allowance that rejects the hypothesis, or 1 if none below 1 does. It's rounded if
  // `decide` was given a number of places.
  adjusted: Fraction,
  is_rejected: Bool,
}

pub data Report {
  // The adjusted p-value for each label.
  adjusted: Map<Text, Fraction>,
  // The labels of the rejected hypotheses, in the order of the trace.
  discoveries: List<Text>,
  // A step for each hypothesis, from the lowest adjusted value to the highest.
  trace: List<Step>,
  // The allowance that had reached each stage of gates when testing stopped, which is 0 for a shut
  // one. It's empty if the procedure has no stages.
  stage_allowances: List<Fraction> = [],
  // The labels whose adjusted value isn't the nearest number, since that's across the allowance, in
  // the order of the trace. It's empty unless `decide` was given a number of places.
  rounded_other_way: List<Text> = [],
}

pub fn summarize(
  take trace: List<Step>,
  take stage_allowances: List<Fraction>,
  take rounded_other_way: List<Text>,
) -> Report {
  claim result.trace == old trace and result.stage_allowances == old stage_allowances
  claim result.rounded_other_way == old rounded_other_way
  claim result.discoveries == rejected_labels(old trace)
  claim if (old trace).all_distinct(step => step.label) { sums_up_its_trace(result) }
  claim if (old trace).all_distinct(step => step.label) {
    every step in result.trace { result.discoveries.has(step.label) == step.is_rejected }
  }

  adjusted = Map.of(trace, step => (step.label, step.adjusted))
  discoveries = trace.filter(step => step.is_rejected).map(step => step.label)
  Report { adjusted, discoveries, trace, stage_allowances, rounded_other_way }
}

// The hypotheses that these steps are about.
pub spec fn traced(trace: [Step]) -> [Hypothesis] {
  trace.map(step => Hypothesis { label: step.label, p: step.p })
}

pub spec fn rejected_labels(trace: [Step]) -> [Text] {
  trace.filter(step => step.is_rejected).map(step => step.label)
}

// How many steps are rejected.
pub spec fn rejections(trace: [Step]) -> Int { trace.count(step => step.is_rejected) }

// Whether each step is rejected exactly when its p-value is within the threshold that it faced.
pub spec fn goes_by_thresholds(trace: [Step]) -> Bool {
  opaque
  every step in trace {
    step.is_rejected == (step.threshold is some(limit) and within(step.p, limit))
  }
}

// Whether each hypothesis is a discovery exactly when its adjusted value is within the allowance.
pub spec fn goes_by_adjusted_values(
  report: Report,
  hypotheses: [Hypothesis],
  allowance: Fraction,
) -> Bool {
  every given in hypotheses {
    report.adjusted.get(given.label) is some(adjusted)
      and report.discoveries.has(given.label) == within(adjusted, allowance)
  }
}

// Whether the adjusted values never fall, and stop at 1.
pub spec fn rises_to_one(trace: [Step]) -> Bool {
  (every step in trace { step.adjusted.top() <= step.adjusted.bottom() })
    and every at in 1..trace.size { within(trace[at - 1].adjusted, trace[at].adjusted) }
}

// Whether the adjusted values and the discoveries say what the trace does, and no more.
pub spec fn sums_up_its_trace(report: Report) -> Bool {
  report.discoveries == rejected_labels(report.trace)
    and report.adjusted.size == report.trace.size
    and every step in report.trace { report.adjusted.get(step.label) == some(step.adjusted) }
}
