// Parallel gatekeeping with weighted, truncated Holm. Each rejection passes some allowance to the
// next stage, so several stages can be open at once.
import ./fraction { Fraction }
import ./gates
import ./hypothesis { Hypothesis }
import ./problem { Problem }
import ./queue { Queue, goes_before }
import ./report { Step }
import ./stage { Balance, Stage }
import ./step_down { Turn, Weighted }
import ./threshold { needed_allowance }

pub fn turns(hypotheses: [Hypothesis], stages: [Stage]) -> List<Turn> fails Problem {
  check_stages(hypotheses, stages)
  var queues = starting_queues(hypotheses, stages)

  // The positions of the stages that have any hypotheses left. They're listed backward, since the
  // early ones finish first, and so are cheap to remove.
  var unfinished = List.filled_by(stages.size, at => Size(stages.size - 1 - at))
  unfinished.retain(number => not queues[number].members.is_empty())

  var all = List<Turn>()
  while not unfinished.is_empty() {
    rates = open_rates(queues, unfinished)
    stage = first_to_meet(queues, rates)
    member = queues[stage].reject_next()
    share = rates[stage].mul(member.weight)
    waiting = Box.of(Weighted { stage, weight: member.weight, rates })
    all.push(Turn { hypothesis: member.hypothesis, share, waiting: :weighted(waiting) })

    if queues[stage].members.is_empty() {
      at = unfinished.find_last_where(number => number == stage)
        else panic("a stage finished twice")
      _ = unfinished.remove(at)
    }
  }

  all
}

// Returns the allowance that had reached each stage when the testing in this trace stopped.
pub fn allowances(stages: [Stage], trace: [Step], allowance: Fraction) -> List<Fraction> {
  rejected = Set.of(trace.filter(step => step.is_rejected).map(step => step.label))
  used = truncations(stages)
  var all = List<Fraction>(), reached = allowance
  for number, stage in stages {
    all.push(reached)
    balance = Balance(used[number], stage.weight_left(Set()), stage.weight_left(rejected))
    reached = reached.mul(balance.passed)
  }

  all
}

fn check_stages(hypotheses: [Hypothesis], stages: [Stage]) fails Problem {
  _ = gates.check_stages(hypotheses, stages.map(stage => stage.weights.map(entry => entry.0)))
  for number, stage in stages {
    if stage.truncation.is_above_one() { fail :truncation_above_one(number + 1) }
    for (label, weight) in stage.weights {
      if weight.is_zero() { fail :zero_weight(label) }
    }
  }
}

fn starting_queues(hypotheses: [Hypothesis], stages: [Stage]) -> List<Queue> {
  p_values = Map.of(hypotheses, hypothesis => (hypothesis.label, hypothesis.p))
  used = truncations(stages)
  List.filled_by(stages.size, number => Queue(stages[number], used[number], p_values))
}

// Returns the truncation that each stage uses. The last that has any hypotheses has nobody to pass
// allowance to, and so uses 1.
fn truncations(stages: [Stage]) -> List<Fraction> {
  var used = stages.map(stage => stage.truncation)
  if stages.find_last_where(stage => not stage.weights.is_empty()) is some(last) {
    used[last] = Fraction(1)
  }

  used
}

// Returns the share of the whole allowance that a unit of weight holds in each open stage. A
// finished stage passes on all that it gets, and nothing gets past a stage that passes nothing, so
// only the open ones cost any time.
fn open_rates(queues: [Queue], unfinished: [Size]) -> Map<Size, Fraction> {
  var rates = Map<Size, Fraction>(), reached = Fraction(1)
  for number in reverse unfinished {
    if reached.is_zero() { break }
    balance = queues[number].balance
    rates[number] = reached.mul(balance.rate)
    reached = reached.mul(balance.passed)
  }

  rates
}

// Returns the open stage whose next hypothesis needs the least allowance.
fn first_to_meet(queues: [Queue], rates: Map<Size, Fraction>) -> Size {
  var first: (Size, Fraction, Text)? = none
  for number, rate in rates {
    next = queues[number].members.last() else panic("an open stage is empty")
    need = needed_allowance(next.need, rate)
    label = next.hypothesis.label
    if first is some((_, least, by)) and goes_before(least, by, need, label) { continue }
    first = (number, need, label)
  }

  (first else panic("no stage is open")).0
}
