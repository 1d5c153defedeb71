// The hypotheses of one stage that wait for their turns. Each holds a share in proportion to its
// weight, so their order is the same whatever has been rejected, and they're only sorted once.
import ./fraction { Fraction }
import ./hypothesis { Hypothesis }
import ./stage { Balance, Stage }
import ./threshold { needed_allowance }

// `need` is the p-value for each unit of weight.
pub data Member { hypothesis: Hypothesis, weight: Fraction, need: Fraction }

// The last member goes first.
pub type Queue { pub readonly members: List<Member>, pub readonly balance: Balance }

pub fn Queue.new(stage: Stage, truncation: Fraction, p_values: Map<Text, Fraction>) -> Queue {
  var members = stage.weights.map(((label, weight)) => {
    p = p_values[label]
    Member { hypothesis: Hypothesis { label, p }, weight, need: needed_allowance(p, weight) }
  })

  members.sort_with((a, b) => goes_before(b.need, b.hypothesis.label, a.need, a.hypothesis.label))
  total = stage.weight_left(Set())
  Queue { members, balance: Balance(truncation, total, total) }
}

// Removes the member that needs the least allowance, and counts it as rejected.
pub fn Queue.reject_next(edit self) -> Member {
  require not @members.is_empty()

  member = @members.remove(@members.size - 1)
  @balance = @balance.without(member.weight)
  member
}

// The lower need goes first, and ties go by label.
pub fn goes_before(need: Fraction, label: Str, other_need: Fraction, other_label: Str) -> Bool {
  if label < other_label { need.is_at_most(other_need) } else { not other_need.is_at_most(need) }
}
