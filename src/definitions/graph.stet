// The graphical procedure as Bretz, Maurer, Brannath and Posch (2009) define it. This is only for
// claims, which hold src/graph.stet to it, so keep it apart from that code.
part proofs/graph

import ../fraction { as_ratio }
import ../graph { Graph }
import ../hypothesis { Hypothesis, has_label }
import ../problem { Problem }
import ../step_down { Turn, held, tested }
import ./ratio { Ratio, exceed_one_by, fit_in_one, order_keeps_excess, order_keeps_fit, ratio }

pub spec fn given_share(graph: Graph, label: Text) -> Ratio {
  if graph.shares.get(label) is some(share) { as_ratio(share) } else { ratio(0, 1) }
}

pub spec fn given_edge(graph: Graph, from: Text, to: Text) -> Ratio {
  if graph.edges.get((from, to)) is some(edge) { as_ratio(edge) } else { ratio(0, 1) }
}

// The share of the allowance that a label holds once these hypotheses are rejected. In the paper,
// rejecting j makes w[l] into w[l] + w[j] g[j][l].
pub spec fn share(graph: Graph, rejected: [Hypothesis], label: Text) -> Ratio {
  last = rejected.last() else return given_share(graph, label)
  if label == last.label { return ratio(0, 1) }

  before = rejected[..rejected.size - 1]
  share(graph, before, label)
    .plus(share(graph, before, last.label).times(edge(graph, before, last.label, label)))
}

// The edge between two labels once these hypotheses are rejected. In the paper, rejecting j makes
// g[l][k] into (g[l][k] + g[l][j] g[j][k]) / (1 - g[l][j] g[j][l]), or 0 if that divisor is 0.
pub spec fn edge(graph: Graph, rejected: [Hypothesis], from: Text, to: Text) -> Ratio {
  last = rejected.last() else return given_edge(graph, from, to)
  if from == to or from == last.label or to == last.label { return ratio(0, 1) }

  before = rejected[..rejected.size - 1]
  through = edge(graph, before, from, last.label)
  edge(graph, before, from, to)
    .plus(through.times(edge(graph, before, last.label, to)))
    .over_rest(through.times(edge(graph, before, last.label, from)))
}

// The share that order[at] holds once the first `now` are rejected.
pub spec fn share_in(graph: Graph, order: [Hypothesis], now: Int, at: Int) -> Ratio {
  if 0 <= now <= at < order.size {
    share(graph, order[..now], order[at].label)
  } else {
    ratio(0, 1)
  }
}

// Whether the turns have the shares that the paper defines.
pub spec fn are_turns(turns: [Turn], graph: Graph) -> Bool {
  opaque
  every at in 0..turns.size {
    every now in 0..=at {
      held(turns, now, at).equals(share_in(graph, tested(turns), now, at))
    }
  }
}

// Whether one of these turns has an edge to the label.
pub spec fn is_fed(taken: [Turn], label: Text, graph: Graph) -> Bool {
  any turn in taken { graph.has_edge(turn.hypothesis.label, label) }
}

// Whether each turn that has a share either started with one, or is fed by an earlier turn.
pub spec fn holds_only_what_arrived(turns: [Turn], graph: Graph) -> Bool {
  every at, turn in turns {
    if turn.share.top() > 0 {
      graph.starts_at(turn.hypothesis.label) or is_fed(turns[..at], turn.hypothesis.label, graph)
    }
  }
}

// Whether this is a valid graph of these hypotheses.
pub spec fn fits(graph: Graph, hypotheses: [Hypothesis]) -> Bool {
  opaque
  names(graph, hypotheses)
    and starting_shares_fit(graph, hypotheses)
    and every from in hypotheses { edges_fit(graph, from.label, hypotheses) }
}

// Whether the graph names these hypotheses and no others, and as in the paper, each g[l][l] is 0.
pub spec fn names(graph: Graph, hypotheses: [Hypothesis]) -> Bool {
  (every label, _ in graph.shares { has_label(hypotheses, label) })
    and (every ends, _ in graph.edges {
      has_label(hypotheses, ends.0) and has_label(hypotheses, ends.1)
    })
    and (every each in hypotheses { given_edge(graph, each.label, each.label).top == 0 })
    and every hypothesis in hypotheses {
      graph.shares.has(hypothesis.label)
        or any ends, _ in graph.edges { ends.0 == hypothesis.label or ends.1 == hypothesis.label }
    }
}

pub spec fn starting_shares_fit(graph: Graph, hypotheses: [Hypothesis]) -> Bool {
  fit_in_one(hypotheses.map(to => given_share(graph, to.label)))
}

pub spec fn edges_fit(graph: Graph, from: Text, hypotheses: [Hypothesis]) -> Bool {
  fit_in_one(hypotheses.map(to => given_edge(graph, from, to.label)))
}

// Whether any excess that this refusal gives is the sum of those shares or edges, less 1.
pub spec fn gives_exact_excess(problem: Problem, graph: Graph, hypotheses: [Hypothesis]) -> Bool {
  match problem {
    :shares_above_one(excess) =>
      exceed_one_by(hypotheses.map(to => given_share(graph, to.label)), as_ratio(excess))
    :edges_above_one(from, excess) =>
      exceed_one_by(hypotheses.map(to => given_edge(graph, from, to.label)), as_ratio(excess))
    else => true
  }
}
