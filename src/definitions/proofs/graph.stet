// What follows from the definition of a graph.
part of graph

pub proof fn fits_in_any_order(graph: Graph, a: [Hypothesis], b: [Hypothesis]) {
  require is_permutation(a, b)

  claim fits(graph, a) == fits(graph, b)

  prove names(graph, a) == names(graph, b)

  order_keeps_fit(
    a.map(to => given_share(graph, to.label)),
    b.map(to => given_share(graph, to.label)),
  )
  prove every from in a {
    edges_fit(graph, from.label, a) == edges_fit(graph, from.label, b)
  } by {
    order_keeps_fit(
      a.map(to => given_edge(graph, from.label, to.label)),
      b.map(to => given_edge(graph, from.label, to.label)),
    )
  }
}

pub proof fn excess_in_any_order(graph: Graph, a: [Hypothesis], b: [Hypothesis]) {
  require is_permutation(a, b)

  claim every problem: Problem {
    if gives_exact_excess(problem, graph, a) { gives_exact_excess(problem, graph, b) }
  } by {
    if problem is :shares_above_one(excess) {
      order_keeps_excess(
        a.map(to => given_share(graph, to.label)),
        b.map(to => given_share(graph, to.label)),
        as_ratio(excess),
      )
    }

    if problem is :edges_above_one(from, excess) {
      order_keeps_excess(
        a.map(to => given_edge(graph, from, to.label)),
        b.map(to => given_edge(graph, from, to.label)),
        as_ratio(excess),
      )
    }
  }
}
