// Compares parallel gates with two slow models, and tests the rules that compare two calls. The
// models follow the formulas in README.md.
import big { Nat }
import manytests { Fraction, Hypothesis, Report, Stage, Step }
import ./helpers { Allowance, checked }
import ./model_arithmetic { Ratio, ratio }

type Number = Int where 0 <= it <= 3
type Weight = Int where 1 <= it <= 3
type Quarters = Int where 0 <= it <= 4
type Small = Int where 0 <= it <= 12

// The p-value is in 48ths, so that later stages are often reached. The weight is in halves.
data Outcome { stage: Number, weight: Weight, p: Small }
data Study { outcomes: List<Outcome>, truncations: [Quarters; 4] } where outcomes.size <= 8

fn Study.everyone(self) -> List<Int> { List.filled_by(@outcomes.size, at => at) }

fn Study.hypotheses(self) -> List<Hypothesis> {
  @everyone().map(at => Hypothesis { label: "h{at}", p: Fraction(@outcomes[at].p, 48) })
}

fn Study.stages(self) -> List<Stage> {
  List.filled_by(4, number => Stage {
    weights: @everyone()
      .filter(at => @outcomes[at].stage == number)
      .map(at => ("h{at}", Fraction(@outcomes[at].weight, 2))),
    truncation: Fraction(@truncations[number], 4),
  })
}

fn Study.report(self, allowance: Allowance) -> Report {
  checked(@hypotheses(), allowance, :parallel_gates(@stages()))
}

fn Study.weight_in(self, stage: Int, among: [Int]) -> Int {
  among.sum(at => if @outcomes[at].stage == stage { Int(@outcomes[at].weight) } else { 0 })
}

fn Study.quarters(self, stage: Int) -> Int {
  if @outcomes.any(outcome => outcome.stage > stage) { @truncations[stage] } else { 4 }
}

// The share of the allowance that reaches a stage while these hypotheses are left.
fn Study.reaching(self, stage: Int, left: [Int]) -> Ratio {
  var amount = ratio(1, 1)
  for earlier in 0..stage {
    total = @weight_in(earlier, @everyone())
    kept = @weight_in(earlier, left)
    if kept == 0 { continue }
    amount = amount.times(ratio(4 - @quarters(earlier), 4)).times(ratio(total - kept, total))
  }

  amount
}

fn Study.share(self, at: Int, left: [Int]) -> Ratio {
  Outcome { stage, weight, .. } = @outcomes[at]
  moving = ratio(@quarters(stage), 4).times(ratio(weight, @weight_in(stage, left)))
  fixed = ratio(4 - @quarters(stage), 4).times(ratio(weight, @weight_in(stage, @everyone())))
  @reaching(stage, left).times(moving.plus(fixed))
}

// The one that needs the least allowance, and how much. `left` is in the order of the labels.
fn Study.easiest(self, left: [Int]) -> (Int, Ratio) {
  var best: (Int, Ratio)? = none
  for at in left {
    share = @share(at, left)
    if share.top == 0 { continue }
    needed = ratio(@outcomes[at].p * share.bottom, 48 * share.top)
    if best is some((_, least)) and not needed.is_below(least) { continue }
    best = (at, needed)
  }

  best else panic("the first stage that's left always holds something")
}

test "the whole report is the model's" (study: Study, sixtieths: Allowance) {
  allowance = ratio(sixtieths, 60)
  var left = study.everyone(), kept = study.everyone()
  var trace = List<Step>(), adjusted = ratio(0, 1)
  while not left.is_empty() {
    (next, needed) = study.easiest(left)
    if adjusted.is_below(needed) { adjusted = needed }
    faced = study.share(next, kept).times(allowance)
    is_rejected = not allowance.is_below(adjusted)
    trace.push(Step {
      label: "h{next}",
      p: Fraction(study.outcomes[next].p, 48),
      threshold: if faced.top == 0 { none } else { some(faced.fraction()) },
      adjusted: adjusted.fraction().min(Fraction(1)),
      is_rejected,
    })

    left.retain(at => at != next)
    if is_rejected { kept = left }
  }

  report = study.report(sixtieths)
  expect report.trace == trace
  expect report.stage_allowances
    == List.filled_by(4, stage => study.reaching(stage, kept).times(allowance).fraction())
}

// A set is rejected if any member meets the share that it holds while just that set is left.
test "the adjusted values are those of testing every set of hypotheses" (study: Study) {
  var highest = List.filled(study.outcomes.size, ratio(0, 1))
  for set in 1..1 << study.outcomes.size {
    members = study.everyone().filter(at => (set >> at) & 1 == 1)
    needed = study.easiest(members).1
    for at in members {
      if highest[at].is_below(needed) { highest[at] = needed }
    }
  }

  report = study.report(3)
  for at, needed in highest {
    expect report.adjusted.get("h{at}") == needed.fraction().min(Fraction(1))
  }
}

test "p-values in later stages change nothing in earlier ones" (
  study: Study,
  others: [Small; 8],
  allowance: Allowance,
) {
  report = study.report(allowance)
  for first_changed in 1..4 {
    var changed = copy study
    for at, outcome in study.outcomes {
      if outcome.stage >= first_changed { changed.outcomes[at].p = others[at] }
    }

    after = changed.report(allowance)
    expect after.stage_allowances[..=first_changed] == report.stage_allowances[..=first_changed]
    for at, outcome in study.outcomes {
      step = report.trace.first_where(step => step.label == "h{at}") else panic("no step")
      expect outcome.stage >= first_changed or after.trace.has(step)
    }
  }
}

test "equal weights and truncations of 1 give the report of gates" (
  study: Study,
  allowance: Allowance,
) {
  labels = study.stages().map(stage => stage.weights.map(entry => entry.0))
  expect checked(
    study.hypotheses(),
    allowance,
    :parallel_gates(labels.map(each => Stage(each, Fraction(1)))),
  ) == checked(study.hypotheses(), allowance, :gates(labels))
}

test "scaling a stage's weights changes nothing, however far" (
  study: Study,
  scaled: Number,
  allowance: Allowance,
) {
  factor = Fraction.of(Nat.from_u64(7), Nat.from_u64(10).pow(40))
  var stages = study.stages()
  for edit entry in stages[scaled].weights { entry.1 = entry.1.mul(factor) }
  expect checked(study.hypotheses(), allowance, :parallel_gates(stages)) == study.report(allowance)
}
