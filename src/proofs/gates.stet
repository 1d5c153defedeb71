// Why a run of Holm's turns for each stage gives the shares of the definition.
part of gates

proof fn runs_are_stages(turns: [Turn], stages: [List<Text>]) {
  require share_equally(turns)
  require every now, turn in turns {
    turn.waiting is :equal(count) and every at in now..turns.size {
      are_together(stages, turn.hypothesis, turns[at].hypothesis) == (at <= now + count)
    }
  }

  claim definition.are_turns(turns, stages)

  order = tested(turns)
  prove every at in 0..turns.size {
    every now in 0..=at {
      held(turns, now, at).equals(definition.share_in(stages, order, now, at))
    }
  } by {
    if turns[now].waiting is :equal(count) {
      next = order[now]
      count_of_run(order[now..], count + 1, other => are_together(stages, next, other))
    }
  }
}

proof fn count_of_run(order: [Hypothesis], run: Int, is_in: fn(Hypothesis) -> Bool) {
  require 0 <= run <= order.size, every at, each in order { is_in(each) == (at < run) }

  claim order.count(is_in) == run
}
