// The hypotheses of one stage that wait for their turns. Each holds a share in proportion to its
// weight, so their order is the same whatever has been rejected, and they're only sorted once.
part proofs/queue

import ./definitions/parallel_gates { is_in_range, left }
import ./definitions/priority as priority_definition { priority_of }
import ./definitions/ratio {
  Ratio, equals_is_transitive, minus_undoes_plus, order_keeps_sum, part_of_sum, ratio, sum_of,
  zero_sum,
}
import ./fraction { Fraction, as_ratio }
import ./hypothesis { Hypothesis }
import ./priority { Priority }
import ./stage { Balance, Stage }

// The priority is the one within the stage, and so goes by the p-value for each unit of weight.
pub data Member { hypothesis: Hypothesis, weight: Fraction, priority: Priority }

// The last member goes first.
pub type Queue { pub readonly members: List<Member>, pub readonly balance: Balance }
  claim every member in @members { has_its_priority(member) }
  claim end_with_easiest(@members)
  claim as_ratio(@balance.left).equals(weight_of(@members))

pub fn Queue.new(stage: Stage, truncation: Fraction, p_values: Map<Text, Fraction>) -> Queue {
  proved require is_in_range(stage), truncation.top() <= truncation.bottom()
  proved require every entry in stage.weights { p_values.has(entry.0) }
  claim result.balance.is_of(as_ratio(truncation), left(stage, []), left(stage, []))
  claim is_permutation(
    result.members.map(member => (member.hypothesis.label, member.weight)),
    stage.weights,
  )
  claim every member in result.members {
    p_values.get(member.hypothesis.label) == some(member.hypothesis.p)
  }

  unsorted = stage.weights.map(((label, weight)) => {
    p = p_values[label]
    priority = Priority { amount: p.div(weight), label }
    Member { hypothesis: Hypothesis { label, p }, weight, priority }
  })

  spec given = unsorted

  // This spares the prover a long search.
  prove every member in given { has_its_priority(member) }
  members = easiest_last(unsorted)
  balance = Balance.at_start(stage, truncation)

  prove given.map(member => (member.hypothesis.label, member.weight)) == stage.weights
  proof order_keeps_sum(
    given.map(member => as_ratio(member.weight)),
    members.map(member => as_ratio(member.weight)),
  )
  proof equals_is_transitive(as_ratio(balance.left), weight_of(given), weight_of(members))
  Queue { members, balance }
}

fn easiest_last(take members: List<Member>) -> List<Member> {
  claim is_permutation(result, old members)
  claim end_with_easiest(result)

  members.sort_with((a, b) => b.priority.goes_before(a.priority))

  // The prover can't follow a sort whose comparison allocates, so the order is checked instead.
  for at in 1..members.size {
    if members[at - 1].priority.goes_before(members[at].priority) {
      panic("a stage isn't in order")
    }
  }

  members
}

// Removes the member that needs the least allowance, and counts it as rejected.
pub fn Queue.reject_next(edit self) -> Member {
  require not @members.is_empty()
  claim old @members == @members + [result]
  claim @balance.truncation == old @balance.truncation and @balance.total == old @balance.total
  claim as_ratio(@balance.left).equals(as_ratio(old @balance.left).minus(as_ratio(result.weight)))

  spec before = as_ratio(@balance.left)
  member = @members.remove(@members.size - 1)
  proof part_of_sum(before, weight_of(@members), as_ratio(member.weight))
  @balance = @balance.without(member.weight)
  proof minus_undoes_plus(
    as_ratio(@balance.left),
    before,
    weight_of(@members),
    as_ratio(member.weight),
  )
  member
}

pub spec fn end_with_easiest(members: [Member]) -> Bool {
  every at, member in members {
    every before in 0..at {
      member.priority.as_spec().precedes(members[before].priority.as_spec())
    }
  }
}

pub spec fn has_its_priority(member: Member) -> Bool {
  member.weight.top() > 0
    and member.priority.as_spec().equals(priority_of(member.hypothesis, as_ratio(member.weight)))
}

pub spec fn weight_of(members: [Member]) -> Ratio {
  sum_of(members.map(member => as_ratio(member.weight)))
}
