// Why the splits that `turns` keeps are the shares and edges that the paper defines.
part of graph

spec fn are_shares(
  shares: Split,
  rejected: [Hypothesis],
  hypotheses: [Hypothesis],
  graph: Graph,
) -> Bool {
  opaque
  shares.parts.size == hypotheses.size and every at, to in hypotheses {
    shares.part(at).equals(definition.share(graph, rejected, to.label))
  }
}

spec fn are_edges(
  row: Split,
  from: Int,
  rejected: [Hypothesis],
  hypotheses: [Hypothesis],
  graph: Graph,
) -> Bool {
  opaque
  0 <= from < hypotheses.size and row.parts.size == hypotheses.size and every at, to in hypotheses {
    row.part(at).equals(definition.edge(graph, rejected, hypotheses[from].label, to.label))
  }
}

// Whether the turn lists what the split gives to `next` and to those in `left`.
spec fn lists_shares(
  turn: Turn,
  next: Size,
  left: [Size],
  hypotheses: [Hypothesis],
  shares: Split,
) -> Bool {
  opaque
  every place, each in hypotheses {
    if place == next or left.has(place) {
      held_by_label(turn, each.label).equals(shares.part(place))
    }
  }
}

// Whether each hypothesis that's not yet rejected holds the paper's share during the turn.
spec fn is_turn(
  turn: Turn,
  rejected: [Hypothesis],
  hypotheses: [Hypothesis],
  graph: Graph,
) -> Bool {
  opaque
  every each in hypotheses {
    has_label(rejected, each.label)
      or held_by_label(turn, each.label).equals(definition.share(graph, rejected, each.label))
  }
}

// Whether each place in this row of edges is one that `from` or a turn that's been taken leads to.
spec fn leads_only_along_edges(
  row: Split,
  from: Text,
  hypotheses: [Hypothesis],
  taken: [Turn],
  graph: Graph,
) -> Bool {
  row.parts.size == hypotheses.size and every at, to in hypotheses {
    if row.holds(at) {
      graph.has_edge(from, to.label) or is_fed(taken, to.label, graph)
    }
  }
}

// Whether no hypothesis that waits during this turn needs less allowance than the turn's own.
spec fn is_easiest(turn: Turn, hypotheses: [Hypothesis]) -> Bool {
  turn.waiting is :listed(shares) and every other in hypotheses {
    needs_no_more(
      turn.hypothesis.p,
      as_ratio(turn.share),
      other.p,
      listed_share(shares, other.label),
    )
  }
}

proof fn turn_is_exact(
  turn: Turn,
  next: Size,
  left: [Size],
  shares: Split,
  rejected: [Hypothesis],
  hypotheses: [Hypothesis],
  graph: Graph,
) {
  require lists_shares(turn, next, left, hypotheses, shares),
    are_shares(shares, rejected, hypotheses, graph)
  require every place, each in hypotheses {
    place == next or left.has(place) or has_label(rejected, each.label)
  }

  claim is_turn(turn, rejected, hypotheses, graph)
}

proof fn turns_are_in_order(turns: [Turn], hypotheses: [Hypothesis]) {
  require is_permutation(tested(turns), hypotheses),
    every turn in turns { is_easiest(turn, hypotheses) }

  claim easiest_go_first(turns)

  // So what each turn says of all the hypotheses holds for those of the later turns.
  prove every at, turn in turns {
    tested(turns)[at] == turn.hypothesis and hypotheses.has(turn.hypothesis)
  }
}

proof fn turns_are_exact(turns: [Turn], hypotheses: [Hypothesis], graph: Graph) {
  require is_permutation(tested(turns), hypotheses), hypotheses.all_distinct(each => each.label)
  require every now, turn in turns {
    turn.waiting is :listed(_) and is_turn(turn, tested(turns)[..now], hypotheses, graph)
  }

  claim definition.are_turns(turns, graph)

  order = tested(turns)
  prove order.all_distinct(each => each.label)
  prove every at in 0..turns.size {
    every now in 0..=at {
      held(turns, now, at).equals(definition.share_in(graph, order, now, at))
    }
  } by {
    prove held(turns, now, at) == held_by_label(turns[now], order[at].label)
  }
}

proof fn no_edge_loops(
  row: Split,
  from: Size,
  rejected: [Hypothesis],
  hypotheses: [Hypothesis],
  graph: Graph,
) {
  require definition.names(graph, hypotheses), are_edges(row, from, rejected, hypotheses, graph)

  claim not row.holds(from)
}

proof fn shares_stay_exact(
  after: Split,
  before: Split,
  onward: Split,
  next: Size,
  rejected: [Hypothesis],
  hypotheses: [Hypothesis],
  graph: Graph,
) {
  require hypotheses.all_distinct(each => each.label),
    after.parts.size == hypotheses.size,
    next < hypotheses.size
  require are_shares(before, rejected, hypotheses, graph),
    are_edges(onward, next, rejected, hypotheses, graph)
  require is_passed_on(after, before, next, onward, none)

  claim are_shares(after, rejected + [hypotheses[next]], hypotheses, graph)

  last = hypotheses[next].label
  prove every at, to in hypotheses {
    after.part(at).equals(definition.share(graph, rejected + [hypotheses[next]], to.label))
  } by {
    if at != next {
      own = definition.share(graph, rejected, to.label)
      passed = definition.share(graph, rejected, last)
      edge = definition.edge(graph, rejected, last, to.label)
      gained = before.part(at).plus(before.part(next).times(onward.part(at)))
      nothing_is_lost(gained, before.part(next))
      equals_is_transitive(
        after.part(at),
        gained.over_rest(before.part(next).times(ratio(0, 1))),
        gained,
      )
      equal_gains(before.part(at), before.part(next), onward.part(at), own, passed, edge)
    }
  }
}

proof fn edges_stay_exact(
  after: Split,
  before: Split,
  from: Size,
  onward: Split,
  next: Size,
  rejected: [Hypothesis],
  hypotheses: [Hypothesis],
  graph: Graph,
) {
  require hypotheses.all_distinct(each => each.label),
    after.parts.size == hypotheses.size,
    next < hypotheses.size,
    from < hypotheses.size,
    from != next
  require are_edges(before, from, rejected, hypotheses, graph),
    are_edges(onward, next, rejected, hypotheses, graph)
  require is_passed_on(after, before, next, onward, from)

  claim are_edges(after, from, rejected + [hypotheses[next]], hypotheses, graph)

  start = hypotheses[from].label
  last = hypotheses[next].label
  through = definition.edge(graph, rejected, start, last)
  back = definition.edge(graph, rejected, last, start)
  lost = before.part(next).times(onward.part(from))
  equal_product(lost, before.part(next), onward.part(from), through, back)

  prove every at, to in hypotheses {
    after.part(at).equals(definition.edge(graph, rejected + [hypotheses[next]], start, to.label))
  } by {
    if at != next and at != from {
      own = definition.edge(graph, rejected, start, to.label)
      edge = definition.edge(graph, rejected, last, to.label)
      gained = before.part(at).plus(before.part(next).times(onward.part(at)))
      joined = own.plus(through.times(edge))
      equal_gains(before.part(at), before.part(next), onward.part(at), own, through, edge)
      equal_over_rest(after.part(at), gained, lost, joined, through.times(back))
    }
  }
}
