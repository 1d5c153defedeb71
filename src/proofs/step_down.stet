// Why equal shares take the hypotheses in order.
part of step_down

pub proof fn equal_shares_are_in_order(turns: [Turn]) {
  require share_equally(turns)

  claim easiest_go_first(turns)
}
