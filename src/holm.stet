// Holm's procedure: the hypotheses that are left share the allowance equally, and the one with the
// smallest p-value goes next.
import ./fraction { Fraction }
import ./hypothesis { Hypothesis, by_p, is_rising }
import ./step_down { Turn, share_equally, tested }

pub fn turns(hypotheses: [Hypothesis]) -> List<Turn> {
  claim is_permutation(tested(result), hypotheses)
  claim are_turns(result) and share_equally(result)

  sorted = by_p(hypotheses)
  List.filled_by(sorted.size, at => {
    left = sorted.size - at
    Turn { hypothesis: sorted[at], share: Fraction(1, left), waiting: :equal(left - 1) }
  })
}

// Whether the p-values rise, and at each turn, all those that are left have equal shares.
pub spec fn are_turns(turns: [Turn]) -> Bool {
  is_rising(tested(turns)) and every at, turn in turns {
    turn.share.top() * (turns.size - at) == turn.share.bottom()
      and turn.waiting is :equal(count)
      and count == turns.size - at - 1
  }
}
