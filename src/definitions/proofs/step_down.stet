// Why a trace that follows its turns meets their definition.
part of step_down

// A trace meets a definition if the turns that it follows have that definition's shares.
pub proof fn follows_its_turns(
  trace: [Step],
  turns: List<Turn>,
  allowance: Fraction,
  share: fn(Int, Int) -> Ratio,
) {
  require Plan.step_down(turns).is_followed(trace, allowance), shows_shares(trace, turns, allowance)
  require easiest_go_first(turns), held_shares_fit(turns)
  require every at in 0..turns.size {
    every now in 0..=at { held(turns, now, at).equals(share(now, at)) }
  }

  claim steps_down(trace, allowance, share)

  prove trace.size == turns.size and every at, step in trace { step.p == turns[at].hypothesis.p }
  prove every at, step in trace {
    every now in 0..at {
      needs_no_more(trace[now].p, share(now, now), step.p, share(now, at))
    }
  } by {
    equal_shares_need_alike(
      trace[now].p,
      held(turns, now, now),
      step.p,
      held(turns, now, at),
      share(now, now),
      share(now, at),
    )
  }

  prove every level: Fraction {
    every k, turn in turns {
      clears(turn.hypothesis.p, as_ratio(turn.share), level)
        == clears(trace[k].p, share(k, k), level)
    }
  } by {
    equal_shares_clear_alike(trace[k].p, held(turns, k, k), share(k, k), level)
  }

  prove is_adjusted(trace, share)

  stop = rejections(trace)
  prove every at, step in trace {
    is_threshold(step.threshold, share(min(at, stop), at), allowance)
  } by {
    equal_shares_face_alike(
      step.threshold,
      held(turns, min(at, stop), at),
      share(min(at, stop), at),
      allowance,
    )
  }

  prove every now in 0..trace.size {
    fit_in_one(range_list(now, trace.size).map(at => share(now, at)))
  } by {
    equal_shares_fit_alike(turns, now, range_list(now, trace.size).map(at => share(now, at)))
  }
}
