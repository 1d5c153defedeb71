// Which of two hypotheses goes first in parallel gates.
import ./definitions/priority { SpecPriority }
import ./fraction { Fraction, as_ratio }

// The amount is a hypothesis's p-value over what it holds. That's its weight when it's compared
// within a stage, and its share of the allowance when it's compared with other stages.
pub data Priority { amount: Fraction, label: Text }

// The lower amount goes first, and ties go by label.
pub fn Priority.goes_before(self, other: Priority) -> Bool {
  spec own = @as_spec()
  spec rival = other.as_spec()
  claim if result { own.precedes(rival) } else { rival.precedes(own) }

  if @label < other.label {
    @amount.is_at_most(other.amount)
  } else {
    not other.amount.is_at_most(@amount)
  }
}

// Turns a priority within a stage into one among stages, given the stage's rate.
pub fn Priority.over(self, rate: Fraction) -> Priority {
  require not rate.is_zero()
  claim result.as_spec().equals(@as_spec().over(as_ratio(rate)))

  Priority { amount: @amount.div(rate), label: @label }
}

pub spec fn Priority.as_spec(self) -> SpecPriority {
  SpecPriority { amount: as_ratio(@amount), label: @label }
}
