// What follows from the claims on a queue.
part of queue

// Every weight is above 0, so a stage has none left just when it's wholly rejected.
pub proof fn passes_all_once_empty(queue: Queue) {
  claim (queue.balance.rate.top() == 0) == queue.members.is_empty()
  claim if queue.members.is_empty() { as_ratio(queue.balance.passed).equals(ratio(1, 1)) }

  zero_sum(queue.members.map(member => as_ratio(member.weight)))
}
