import manytests { Fraction }
import ./helpers { Allowance, Few, checked, labeled, traced }

test "Holm stops at the first miss, though a later p-value is below the allowance" {
  expect traced("a=0.01 b=0.04 c=0.03 d=0.005", :holm) == [
    "d met 1/80, adjusted 1/50",
    "a met 1/60, adjusted 3/100",
    "c missed 1/40, adjusted 3/50",
    "b missed 1/40, adjusted 3/50",
  ]
}

test "a p-value exactly on its threshold is rejected, and one a hair above isn't" {
  expect traced("a=1/60 b=1 c=1", :holm)[0] == "a met 1/60, adjusted 1/20"
  expect traced("a=0.01666666666666666666667 b=1 c=1", :holm)[0].starts_with("a missed 1/60,")
}

test "ties go by label" {
  expect traced("b=0.02 a=0.02", :holm)
    == ["a met 1/40, adjusted 1/25", "b met 1/20, adjusted 1/25"]
}

// Holm's procedure is a shortcut for this: a hypothesis is rejected when Bonferroni's test rejects
// every set that it's in. Returns sixtieths.
fn closed_bonferroni(p_values: Few, member: Int) -> Int {
  var worst = 0
  for set in 0..1 << p_values.size {
    if (set >> member) & 1 == 0 { continue }
    var size = 0, smallest = 60
    for at, p in p_values {
      if (set >> at) & 1 == 0 { continue }
      size += 1
      smallest = min(smallest, p)
    }

    worst = max(worst, size * smallest)
  }

  min(worst, 60)
}

test "Holm agrees with testing every set of hypotheses" (p_values: Few, allowance: Allowance) {
  report = checked(labeled(p_values), allowance, :holm)
  for at in 0..p_values.size {
    expect report.adjusted.get("h{at}") == Fraction(closed_bonferroni(p_values, at), 60)
  }
}
