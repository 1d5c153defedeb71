import manytests { Fraction }
import ./helpers { Allowance, Few, checked, labeled, read_hypotheses, traced }

test "a larger p-value that meets its threshold carries the smaller ones" {
  // On its own, b would miss 2/4 of the allowance.
  expect traced("a=0.01 b=0.03 c=0.035 d=0.2", :benjamini_hochberg) == [
    "a met 3/80, adjusted 1/25",
    "b met 3/80, adjusted 7/150",
    "c met 3/80, adjusted 7/150",
    "d missed 1/20, adjusted 1/5",
  ]
}

test "with no discoveries, each hypothesis faces the threshold of its rank" {
  expect traced("a=0.03 b=0.06", :benjamini_hochberg)
    == ["a missed 1/40, adjusted 3/50", "b missed 1/20, adjusted 3/50"]
}

test "the example in Benjamini and Hochberg (1995) has four discoveries, where Holm has three" {
  hypotheses = read_hypotheses("""
    a=0.0001 b=0.0004 c=0.0019 d=0.0095 e=0.0201 f=0.0278 g=0.0298 h=0.0344
    i=0.0459 j=0.3240 k=0.4262 l=0.5719 m=0.6528 n=0.7590 o=1.000
    """)

  allowance = Fraction(1, 20)
  expect manytests.decide(hypotheses, allowance, :benjamini_hochberg).discoveries
    == ["a", "b", "c", "d"]
  expect manytests.decide(hypotheses, allowance, :holm).discoveries == ["a", "b", "c"]
}

// With no sorting: the adjusted value is the lowest estimate of the false discovery rate, over all
// the cutoffs that would take in p.
fn lowest_rate(p_values: Few, p: Int) -> Fraction {
  var lowest = Fraction(1)
  for cutoff in p..=60 {
    rate = Fraction(cutoff * p_values.size, 60 * p_values.count(other => other <= cutoff))
    if rate.is_at_most(lowest) { lowest = rate }
  }

  lowest
}

test "Benjamini-Hochberg agrees with trying every cutoff" (p_values: Few, allowance: Allowance) {
  report = checked(labeled(p_values), allowance, :benjamini_hochberg)
  for at, p in p_values {
    expect report.adjusted.get("h{at}") == lowest_rate(p_values, p)
  }
}

test "it finds all that Holm does" (p_values: Few, allowance: Allowance) {
  found = checked(labeled(p_values), allowance, :benjamini_hochberg).discoveries
  expect checked(labeled(p_values), allowance, :holm).discoveries.all(label => found.has(label))
}
