// The procedures that a caller can choose from.
import ./graph { Graph }
import ./stage { Stage }

pub type Procedure =
  // Keeps the chance of even one false discovery within the allowance.
  | holm
  // Keeps the expected share of false discoveries within the allowance, if the tests are
  // independent or positively dependent.
  | benjamini_hochberg
  // Stages of labels, in order. Each is tested by Holm with the whole allowance, but only once all
  // the earlier ones are rejected in full. With one label in each, this is a fixed sequence.
  | gates(List<List<Text>>)
  // Each hypothesis is tested with its own share of the allowance, and passes that along its edges
  // when it's rejected.
  | graph(Graph)
  // Stages of weighted labels, in order. Each is tested by truncated Holm, and passes some of its
  // allowance to the next with each rejection.
  | parallel_gates(List<Stage>)
