// The ways in which a request can be wrong.
import ./fraction { Fraction }

// A case that holds text names the hypothesis by its label.
pub type Problem =
  | allowance_out_of_range(Fraction)
  | p_above_one(Text)
  | repeated_label(Text)
  | unknown_label(Text)
  | left_out(Text)
  | repeated_in_gates(Text)
  | zero_weight(Text)
  // The stages are counted from 1.
  | truncation_above_one(Int)
  // In these two, the fraction is the excess, which is the sum less 1.
  | shares_above_one(Fraction)
  | edges_above_one(Text, Fraction)
  | edge_to_itself(Text)
  | places_out_of_range(Int)

pub Problem is Shown {
  fn text(self) -> LogLine {
    match self {
      :allowance_out_of_range(given) => "the allowance must be above 0 and below 1, not {given}"
      :p_above_one(label) => "the p-value of {label} is above 1"
      :repeated_label(label) => "more than one hypothesis has the label {label}"
      :unknown_label(label) => "the procedure names {label}, but no hypothesis has that label"
      :left_out(label) => "the procedure doesn't name the hypothesis {label}"
      :repeated_in_gates(label) => "the gates name {label} more than once"
      :zero_weight(label) => "the weight of {label} must be above 0"
      :truncation_above_one(stage) => "the truncation of stage {stage} is above 1"
      :shares_above_one(excess) =>
        "the graph's starting shares add up to more than 1, by {in_full("{excess}")}"
      :edges_above_one(label, excess) =>
        "the edges out of {label} add up to more than 1, by {in_full("{excess}")}"
      :edge_to_itself(label) => "the graph has an edge from {label} to itself"
      :places_out_of_range(given) => "the number of places must be from 1 to 15, not {given}"
    }
  }
}

// A log line cuts off a value at 1,000 bytes, and an excess has to be exact. So a printed fraction
// goes in as single digits, which are joined by halves to save copying.
fn in_full(printed: [u8]) -> LogLine {
  require not printed.is_empty()
  claim terminates

  if printed.size == 1 {
    return if printed[0].to_digit(10) is some(digit) { "{digit}" } else { "/" }
  }

  half = printed.size / 2

  // allow(deep-input): each level halves the text, so a million digits take 20 levels.
  "{in_full(printed[..half])}{in_full(printed[half..])}"
}
