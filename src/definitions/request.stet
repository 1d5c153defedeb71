// Which requests `decide` has to accept, as README.md lists their faults. This is only for claims.
part proofs/request

import ../fraction { Fraction, is_proper }
import ../hypothesis { Hypothesis, are_valid }
import ../procedure { Procedure }
import ./gates as gates_definition
import ./graph as graph_definition
import ./parallel_gates as parallel_gates_definition

pub spec fn is_valid_request(
  hypotheses: [Hypothesis],
  allowance: Fraction,
  procedure: Procedure,
  places: Int?,
) -> Bool {
  allowance.top() > 0
    and is_proper(allowance)
    and are_valid(hypotheses)
    and is_valid_procedure(procedure, hypotheses)
    and if places is some(count) { 1 <= count <= 15 }
}

// Whether the procedure's stages or graph, if it has any, are valid for these hypotheses.
pub spec fn is_valid_procedure(procedure: Procedure, hypotheses: [Hypothesis]) -> Bool {
  match procedure {
    :holm | :benjamini_hochberg => true
    :gates(stages) => gates_definition.fit(stages, hypotheses)
    :graph(weights) => graph_definition.fits(weights, hypotheses)
    :parallel_gates(stages) => parallel_gates_definition.fit(stages, hypotheses)
  }
}
