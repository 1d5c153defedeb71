// Holm's procedure: the hypotheses that are left share the allowance equally, and the one with the
// smallest p-value goes next.
import ./definitions/holm as definition
import ./fraction { Fraction }
import ./hypothesis { Hypothesis, by_p }
import ./step_down { Turn, share_equally, tested }

pub fn turns(hypotheses: [Hypothesis]) -> List<Turn> {
  claim is_permutation(tested(result), hypotheses)
  claim definition.are_turns(result) and share_equally(result)

  sorted = by_p(hypotheses)
  List.filled_by(sorted.size, at => {
    left = sorted.size - at
    Turn { hypothesis: sorted[at], share: Fraction(1, left), waiting: :equal(left - 1) }
  })
}
