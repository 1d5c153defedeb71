// Holm's procedure, as it's published. This is only for claims, which hold src/holm.stet to it, so
// keep it apart from that code.
import ../hypothesis { is_rising }
import ../step_down { Turn, tested }

// Whether the p-values rise, and at each turn, all those that are left have equal shares.
pub spec fn are_turns(turns: [Turn]) -> Bool {
  is_rising(tested(turns)) and every at, turn in turns {
    turn.share.top() * (turns.size - at) == turn.share.bottom()
      and turn.waiting is :equal(count)
      and count == turns.size - at - 1
  }
}
