// What it means for later stages of parallel gates not to affect earlier ones. This is only for
// claims. Here a label is early if it's in one of the first `count` stages.
part proofs/earlier_stages

import ../fraction { Fraction, as_ratio, is_proper, within }
import ../hypothesis { Hypothesis, has_label }
import ../report { Step, rejections, traced }
import ../stage { Stage }
import ../threshold { clears, is_threshold }
import ./parallel_gates as definition {
  fit, is_early, is_in_order, labels, names, reached, share, share_in,
}
import ./priority { first_needs_no_more, goes_first }
import ./ratio { Ratio }
import ./step_down { has_thresholds, is_adjusted }

// Whether the two lists give the same p-value to each early label.
pub spec fn differ_only_later(
  a: [Hypothesis],
  b: [Hypothesis],
  stages: [Stage],
  count: Int,
) -> Bool {
  every x in a {
    every y in b {
      if x.label == y.label and is_early(stages, count, x.label) { x.p == y.p }
    }
  }
}

// Whether two steps have the same verdict, adjusted value and threshold.
pub spec fn fare_alike(a: Step, b: Step) -> Bool {
  a.is_rejected == b.is_rejected
    and as_ratio(a.adjusted).equals(as_ratio(b.adjusted))
    and if a.threshold is some(own) {
      b.threshold is some(other) and as_ratio(own).equals(as_ratio(other))
    } else {
      b.threshold is none
    }
}

// Whether this is a trace that the definition gives.
pub spec fn is_run(trace: [Step], stages: [Stage], allowance: Fraction) -> Bool {
  is_order(traced(trace), stages)
    and is_adjusted(trace, (now, at) => share_in(stages, traced(trace), now, at))
    and has_thresholds(trace, allowance, (now, at) => share_in(stages, traced(trace), now, at))
    and every at, step in trace {
      step.is_rejected == (at < rejections(trace))
        and step.is_rejected == within(step.adjusted, allowance)
        and step.adjusted.top() <= step.adjusted.bottom()
    }
}

pub spec fn is_order(order: [Hypothesis], stages: [Stage]) -> Bool {
  order.all_distinct(each => each.label) and fit(stages, order) and is_in_order(stages, order)
}
