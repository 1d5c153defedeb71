// What a report has to be, given a definition of who holds which share. This is only for claims.
part proofs/step_down

import ../fraction { Fraction, as_ratio, is_proper, within }
import ../plan { Plan }
import ../report { Step, rejections }
import ../step_down { Turn, easiest_go_first, held, shows_shares }
import ../threshold {
  clears, equal_shares_clear_alike, equal_shares_face_alike, equal_shares_need_alike, is_threshold,
  needs_no_more,
}
import ./budget { equal_shares_fit_alike, held_shares_fit }
import ./ratio { Ratio, fit_in_one }

// `share(now, at)` is the part of the allowance that trace[at] holds once the first `now` steps are
// rejected. Apart from ties, only one trace meets all four of these.
pub spec fn steps_down(trace: [Step], allowance: Fraction, share: fn(Int, Int) -> Ratio) -> Bool {
  goes_in_order(trace, share)
    and is_adjusted(trace, share)
    and has_thresholds(trace, allowance, share)
    and never_overspends(trace, share)
}

// Of those that are left, the one that needs the least allowance goes next.
pub spec fn goes_in_order(trace: [Step], share: fn(Int, Int) -> Ratio) -> Bool {
  every at, step in trace {
    every now in 0..at {
      needs_no_more(trace[now].p, share(now, now), step.p, share(now, at))
    }
  }
}

// An adjusted value is the lowest level at which its step and all before it meet their shares.
pub spec fn is_adjusted(trace: [Step], share: fn(Int, Int) -> Ratio) -> Bool {
  every level: Fraction {
    if is_proper(level) {
      every at, step in trace {
        within(step.adjusted, level) == every k in 0..=at { clears(trace[k].p, share(k, k), level) }
      }
    }
  }
}

// A step faces the share that it held at its own turn, or else when testing stopped.
pub spec fn has_thresholds(
  trace: [Step],
  allowance: Fraction,
  share: fn(Int, Int) -> Ratio,
) -> Bool {
  every at, step in trace {
    is_threshold(step.threshold, share(min(at, rejections(trace)), at), allowance)
  }
}

// After any number of rejections, the shares of those that are left add up to at most 1.
pub spec fn never_overspends(trace: [Step], share: fn(Int, Int) -> Ratio) -> Bool {
  every now in 0..trace.size {
    fit_in_one(range_list(now, trace.size).map(at => share(now, at)))
  }
}
