// The graphical procedure of Bretz, Maurer, Brannath and Posch (2009). A rejected hypothesis passes
// its share of the allowance along its edges, and the edges that led to it are joined to those.
part proofs/graph

import ./definitions/budget { held_by_label, held_during, held_shares_fit, listed_shares_fit }
import ./definitions/graph as definition { holds_only_what_arrived, is_fed }
import ./definitions/ratio {
  equal_gains, equal_over_rest, equal_product, equals_is_transitive, fit_in_one, nothing_is_lost,
  ratio,
}
import ./fraction { Fraction, as_ratio, within }
import ./hypothesis { Hypothesis, check_named, has_label }
import ./problem { Problem }
import ./split { Split, is_passed_on, some_parts_fit }
import ./step_down { Turn, easiest_go_first, held, listed_share, tested }
import ./threshold {
  clears, equal_shares_clear_alike, equal_shares_need_alike, needed_allowance, needs_no_more,
}

// Each hypothesis has to be named somewhere in the graph. What isn't listed is 0.
pub data Graph {
  // The share of the allowance that each label starts with. They add up to at most 1.
  shares: Map<Text, Fraction> = Map(),
  // For (from, to), the part of its share that `from` passes on when it's rejected. The edges out
  // of one hypothesis add up to at most 1.
  edges: Map<(Text, Text), Fraction> = Map(),
}

pub fn turns(hypotheses: [Hypothesis], graph: Graph) -> List<Turn> fails Problem {
  proved require hypotheses.all_distinct(each => each.label)
  claim succeeds == definition.fits(graph, hypotheses)
  claim if fails problem { definition.gives_exact_excess(problem, graph, hypotheses) }
  claim if succeeds { easiest_go_first(result) and held_shares_fit(result) }
  claim if succeeds { is_permutation(tested(result), hypotheses) }
  claim if succeeds { definition.are_turns(result, graph) }
  claim if succeeds { holds_only_what_arrived(result, graph) }

  check_labels(hypotheses, graph)

  // A hypothesis's place in each split is its position in `hypotheses`.
  var shares = starting_shares(hypotheses, graph)
  var edges = starting_edges(hypotheses, graph)
  var left = List.filled_by(hypotheses.size, place => Size(place)), all = List<Turn>()
  while not left.is_empty() {
    invariant every place in left { place < hypotheses.size }
    invariant is_permutation(tested(all) + left.map(place => hypotheses[place]), hypotheses)

    // Shares and joined edges only ever reach a hypothesis along the graph's own edges.
    invariant holds_only_what_arrived(all, graph)
    invariant every at, to in hypotheses {
      if shares.holds(at) { graph.starts_at(to.label) or is_fed(all, to.label, graph) }
    }

    invariant every from, row in edges {
      leads_only_along_edges(row, hypotheses[from].label, hypotheses, all, graph)
    }

    // Each turn went to the one that needed the least allowance.
    invariant every turn in all { is_easiest(turn, hypotheses) }

    // No turn hands out more than the whole.
    invariant every turn in all { fit_in_one(held_during(turn, hypotheses)) }

    invariant left.all_distinct(place => place)

    // The splits hold exactly what the paper's formulas give.
    invariant are_shares(shares, tested(all), hypotheses, graph)
    invariant every place in left {
      are_edges(edges[place], place, tested(all), hypotheses, graph)
    }

    // So did each turn, when it was taken.
    invariant every now, turn in all { is_turn(turn, tested(all)[..now], hypotheses, graph) }

    spec rejected = tested(all)
    next = left.remove(first_to_meet(left, hypotheses, shares))
    all.push(turn_of(next, left, hypotheses, shares))
    prove tested(all) == rejected + [hypotheses[next]]
    proof turn_is_exact(all[all.size - 1], next, left, shares, rejected, hypotheses, graph)

    onward = edges[next]
    prove every at, to in hypotheses {
      if onward.holds(at) { is_fed(all, to.label, graph) }
    }

    spec shares_before = shares
    spec edges_before = edges
    proof no_edge_loops(onward, next, rejected, hypotheses, graph)
    shares.pass_on(next, onward)
    proof shares_stay_exact(shares, shares_before, onward, next, rejected, hypotheses, graph)

    for done, place in left {
      invariant every at, row in left {
        if at < done {
          are_edges(edges[row], row, tested(all), hypotheses, graph)
        } else {
          identical(edges[row], edges_before[row])
        }
      }

      proof no_edge_loops(edges[place], place, rejected, hypotheses, graph)
      edges[place].pass_on(next, onward, owner: place)
      proof edges_stay_exact(
        edges[place],
        edges_before[place],
        place,
        onward,
        next,
        rejected,
        hypotheses,
        graph,
      )
    }
  }

  // The first lemma isn't needed, but spares the prover a long search.
  proof turns_are_in_order(all, hypotheses)
  proof listed_shares_fit(all, hypotheses)
  proof turns_are_exact(all, hypotheses, graph)
  all
}

fn check_labels(hypotheses: [Hypothesis], graph: Graph) fails Problem {
  claim succeeds == definition.names(graph, hypotheses)
  claim if fails problem { problem is not :shares_above_one(_) | :edges_above_one(_, _) }

  var named = graph.shares.keys()
  for (from, to), edge in graph.edges {
    if from == to and not edge.is_zero() { fail :edge_to_itself(from) }
    named.push(from)
    named.push(to)
  }

  prove every ends, _ in graph.edges { named.has(ends.0) and named.has(ends.1) }
  check_named(hypotheses, named)
}

fn starting_shares(hypotheses: [Hypothesis], graph: Graph) -> Split fails Problem {
  claim succeeds == definition.starting_shares_fit(graph, hypotheses)
  claim if fails problem { definition.gives_exact_excess(problem, graph, hypotheses) }
  claim if succeeds { are_shares(result, [], hypotheses, graph) }
  claim if succeeds {
    result.parts.size == hypotheses.size
      and every at, to in hypotheses { result.holds(at) == graph.starts_at(to.label) }
  }

  shares = hypotheses.map(hypothesis => graph.shares.get(hypothesis.label) else Fraction(0))
  prove shares.map(share => as_ratio(share))
    == hypotheses.map(to => definition.given_share(graph, to.label))
  Split.of(shares) catch excess { fail :shares_above_one(excess.amount) }
}

fn starting_edges(hypotheses: [Hypothesis], graph: Graph) -> List<Split> fails Problem {
  claim succeeds == every from in hypotheses { definition.edges_fit(graph, from.label, hypotheses) }
  claim if fails problem { definition.gives_exact_excess(problem, graph, hypotheses) }
  claim if succeeds {
    result.size == hypotheses.size and every from, row in result {
      are_edges(row, from, [], hypotheses, graph)
        and leads_only_along_edges(row, hypotheses[from].label, hypotheses, [], graph)
    }
  }

  hypotheses.map(from => edges_from(from.label, hypotheses, graph))
}

fn edges_from(from: Text, hypotheses: [Hypothesis], graph: Graph) -> Split fails Problem {
  claim succeeds == definition.edges_fit(graph, from, hypotheses)
  claim if fails problem { definition.gives_exact_excess(problem, graph, hypotheses) }
  claim if succeeds {
    every at, to in hypotheses {
      result.part(at).equals(definition.given_edge(graph, from, to.label))
    }
  }

  claim if succeeds {
    result.parts.size == hypotheses.size
      and every at, to in hypotheses { result.holds(at) == graph.has_edge(from, to.label) }
  }

  edges = hypotheses.map(to => graph.edges.get((from, to.label)) else Fraction(0))
  prove edges.map(edge => as_ratio(edge))
    == hypotheses.map(to => definition.given_edge(graph, from, to.label))
  Split.of(edges) catch excess { fail :edges_above_one(from, excess.amount) }
}

// Returns the position in `left` of the hypothesis that needs the least allowance. If any can be
// rejected, that one can, so the order of the turns is the same for every allowance.
fn first_to_meet(left: [Size], hypotheses: [Hypothesis], shares: Split) -> Size {
  require shares.parts.size == hypotheses.size, every place in left { place < hypotheses.size }
  claim left.is_empty() or result < left.size
  claim every place in left {
    needs_no_more(
      hypotheses[left[result]].p,
      shares.part(left[result]),
      hypotheses[place].p,
      shares.part(place),
    )
  }

  var first: Size = 0, least: Fraction? = none
  for at, place in left {
    invariant if least is some(so_far) {
      every level: Fraction {
        within(so_far, level) == clears(hypotheses[left[first]].p, shares.part(left[first]), level)
      }
    }

    invariant every done in left[..at] {
      every level: Fraction {
        if clears(hypotheses[done].p, shares.part(done), level) {
          least is some(so_far) and within(so_far, level)
        }
      }
    }

    if not shares.reaches(place) { continue }
    p = hypotheses[place].p
    share = shares.share(place)
    needed = needed_allowance(p, share)
    prove every level: Fraction {
      within(needed, level) == clears(p, shares.part(place), level)
    } by {
      equal_shares_clear_alike(p, as_ratio(share), shares.part(place), level)
    }

    if least is some(so_far) and so_far.is_at_most(needed) { continue }
    first = at
    least = needed
  }

  first
}

// Returns the turn of the hypothesis at `next`, while those in `left` wait.
fn turn_of(next: Size, left: [Size], hypotheses: [Hypothesis], shares: Split) -> Turn {
  require shares.parts.size == hypotheses.size, every place in left { place < hypotheses.size }
  require next < hypotheses.size
  proved require hypotheses.all_distinct(each => each.label)
  proved require every place in left {
    needs_no_more(hypotheses[next].p, shares.part(next), hypotheses[place].p, shares.part(place))
  }

  claim result.hypothesis == hypotheses[next] and (result.share.top() > 0) == shares.holds(next)
  claim lists_shares(result, next, left, hypotheses, shares)
  claim is_easiest(result, hypotheses)
  claim fit_in_one(held_during(result, hypotheses))

  hypothesis = hypotheses[next]
  share = shares.share(next)
  waiting = held_by(left, hypotheses, shares)
  prove every place, other in hypotheses {
    needs_no_more(hypothesis.p, as_ratio(share), other.p, listed_share(waiting, other.label))
  } by {
    spec part = if left.has(place) { shares.part(place) } else { ratio(0, 1) }
    equal_shares_need_alike(
      hypothesis.p,
      as_ratio(share),
      other.p,
      listed_share(waiting, other.label),
      shares.part(next),
      part,
    )
  }

  turn = Turn { hypothesis, share, waiting: :listed(waiting) }
  proof some_parts_fit(shares, held_during(turn, hypotheses))
  turn
}

// Returns the shares of those in `left` that hold any, by label.
fn held_by(left: [Size], hypotheses: [Hypothesis], shares: Split) -> Map<Text, Fraction> {
  require shares.parts.size == hypotheses.size, every place in left { place < hypotheses.size }
  proved require hypotheses.all_distinct(each => each.label)
  claim every place, hypothesis in hypotheses {
    listed_share(result, hypothesis.label)
      .equals(if left.has(place) { shares.part(place) } else { ratio(0, 1) })
  }

  var held = Map<Text, Fraction>()
  for at, place in left {
    invariant every other, hypothesis in hypotheses {
      listed_share(held, hypothesis.label)
        .equals(if left[..at].has(other) { shares.part(other) } else { ratio(0, 1) })
    }

    if shares.reaches(place) { held[hypotheses[place].label] = shares.share(place) }
  }

  held
}

// The claims are written in terms of these definitions. A share or an edge of 0 doesn't count.

pub spec fn Graph.starts_at(self, label: Text) -> Bool {
  @shares.get(label) is some(share) and share.top() > 0
}

pub spec fn Graph.has_edge(self, from: Text, to: Text) -> Bool {
  @edges.get((from, to)) is some(edge) and edge.top() > 0
}
