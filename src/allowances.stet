// The allowance that reached each stage, which a report lists for both kinds of gates.
part proofs/allowances

import ./definitions/gates as gates_definition
import ./definitions/parallel_gates as parallel_gates_definition
import ./fraction { Fraction }
import ./gates
import ./parallel_gates
import ./procedure { Procedure }
import ./report { Step, rejected_labels }

// Returns the allowance that had reached each stage when the testing in this trace stopped.
pub fn stage_allowances(
  procedure: Procedure,
  trace: [Step],
  allowance: Fraction,
) -> List<Fraction> {
  proved require if procedure is :parallel_gates(stages) {
    parallel_gates_definition.are_valid(stages)
  }

  claim are_stage_allowances(result, procedure, trace, allowance)

  match procedure {
    :holm | :benjamini_hochberg | :graph(_) => []
    :gates(stages) => gates.allowances(stages, trace, allowance)
    :parallel_gates(stages) => parallel_gates.allowances(stages, trace, allowance)
  }
}

pub spec fn are_stage_allowances(
  amounts: [Fraction],
  procedure: Procedure,
  trace: [Step],
  allowance: Fraction,
) -> Bool {
  match procedure {
    :holm | :benjamini_hochberg | :graph(_) => amounts.is_empty()
    :gates(stages) => gates_definition.are_allowances(amounts, stages, trace, allowance)
    :parallel_gates(stages) =>
      parallel_gates_definition.are_allowances(amounts, stages, rejected_labels(trace), allowance)
  }
}
