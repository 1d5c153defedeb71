// Why the order of the hypotheses doesn't decide whether a request is valid.
part of request

pub proof fn valid_in_any_order(procedure: Procedure, a: [Hypothesis], b: [Hypothesis]) {
  require is_permutation(a, b)

  claim is_valid_procedure(procedure, a) == is_valid_procedure(procedure, b)

  if procedure is :graph(weights) { graph_definition.fits_in_any_order(weights, a, b) }
}
