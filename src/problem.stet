// The ways in which a request can be wrong.
import ./fraction { Fraction }

// A case that holds text names the hypothesis by its label.
pub type Problem =
  | allowance_out_of_range(Fraction)
  | p_above_one(Text)
  | repeated_label(Text)
  | unknown_label(Text)
  | left_out(Text)
  | repeated_in_gates(Text)
  | zero_weight(Text)
  // The stages are counted from 1.
  | truncation_above_one(Int)
  | shares_above_one
  | edges_above_one(Text)
  | edge_to_itself(Text)
  | places_out_of_range(Int)

pub Problem is Shown {
  fn text(self) -> LogLine {
    match self {
      :allowance_out_of_range(given) => "the allowance must be above 0 and below 1, not {given}"
      :p_above_one(label) => "the p-value of {label} is above 1"
      :repeated_label(label) => "more than one hypothesis has the label {label}"
      :unknown_label(label) => "the procedure names {label}, but no hypothesis has that label"
      :left_out(label) => "the procedure doesn't name the hypothesis {label}"
      :repeated_in_gates(label) => "the gates name {label} more than once"
      :zero_weight(label) => "the weight of {label} must be above 0"
      :truncation_above_one(stage) => "the truncation of stage {stage} is above 1"
      :shares_above_one => "the graph's starting shares add up to more than 1"
      :edges_above_one(label) => "the edges out of {label} add up to more than 1"
      :edge_to_itself(label) => "the graph has an edge from {label} to itself"
      :places_out_of_range(given) => "the number of places must be from 1 to 15, not {given}"
    }
  }
}
