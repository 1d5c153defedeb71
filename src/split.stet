// A whole that's divided among numbered places, perhaps with some of it unused. A graph has one for
// the allowance, and one for the edges out of each hypothesis.
//
// The parts are whole numbers over one denominator. So a change takes a few greatest common
// divisors in all, where a list of fractions would take several for each place.
part proofs/split

import big { Nat }
import ./definitions/ratio {
  Ratio, exceed_one_by, excess_of_parts, fit_in_one, ratio, sum_of_parts,
}
import ./fraction { Fraction, as_ratio, divide_exactly }

pub type Split { pub readonly parts: List<Nat>, unused: Nat, pub readonly whole: Nat }
  // The parts never add up to more than the whole.
  claim @whole.value() > 0 and @whole.value() == value_of(@parts) + @unused.value()

// How far some shares add up to more than 1.
pub data Excess { amount: Fraction }

pub fn Split.of(shares: [Fraction]) -> Split fails Excess {
  claim succeeds == fit_in_one(shares.map(share => as_ratio(share)))
  claim if fails Excess { amount } {
    exceed_one_by(shares.map(share => as_ratio(share)), as_ratio(amount))
  }

  claim if succeeds {
    every at, share in shares { result.part(at).equals(as_ratio(share)) }
  }

  claim if succeeds {
    result.parts.size == shares.size
      and every at, share in shares { result.holds(at) == (share.top() > 0) }
  }

  var whole = Nat.from_u64(1)
  for share in shares {
    invariant whole.value() > 0

    whole = whole.mul(divide_exactly(share.denominator, whole.gcd(share.denominator)))
  }

  parts = shares.map(share => share.numerator.mul(divide_exactly(whole, share.denominator)))
  prove every at, share in shares {
    share.top() * whole.value() == parts[at].value() * share.bottom()
  }

  proof sum_of_parts(
    shares.map(share => as_ratio(share)),
    parts.map(part => part.value()),
    whole.value(),
  )
  used = total(parts)
  unused = whole.checked_sub(used) else {
    amount = Fraction.of(used.checked_sub(whole) else panic("neither number is larger"), whole)
    proof excess_of_parts(
      shares.map(share => as_ratio(share)),
      used.value(),
      whole.value(),
      as_ratio(amount),
    )
    fail Excess { amount }
  }

  Split { parts, unused, whole }
}

// Whether any of the whole is at this place.
pub fn Split.reaches(self, place: Size) -> Bool {
  require place < @parts.size
  claim result == @holds(place)

  not @parts[place].is_zero()
}

pub fn Split.share(self, place: Size) -> Fraction {
  require place < @parts.size
  claim (result.top() > 0) == @holds(place)
  claim as_ratio(result).equals(@part(place))

  Fraction.of(@parts[place], @whole)
}

// Empties a place, and divides what it held as `onward` says. If this split is a hypothesis's
// edges, `owner` is its place. What would flow back there would only go out again, so it's spread
// over the rest in proportion.
pub fn Split.pass_on(edit self, place: Size, onward: Split, owner: Size? = none) {
  require place < @parts.size, onward.parts.size == @parts.size
  claim @parts.size == old @parts.size and not @holds(place)
  claim every at in 0..@parts.size {
    if at != place and owner != at {
      @holds(at) == ((old self).holds(at) or ((old self).holds(place) and onward.holds(at)))
    }
  }

  claim every at in 0..@parts.size {
    if @holds(at) { (old self).holds(at) or onward.holds(at) }
  }

  claim if has_no_loop(old self, place, onward, owner) {
    is_passed_on(self, old self, place, onward, owner)
  }

  spec before = self
  passed = @parts[place]
  if passed.is_zero() {
    proof if has_no_loop(before, place, onward, owner) {
      nothing_is_passed_on(before, place, onward, owner)
    }

    return
  }

  parts = List.filled_by(@parts.size, at => {
    if at == place or owner == at { return Nat.zero() }
    @parts[at].mul(onward.whole).add(passed.mul(onward.parts[at]))
  })

  unused = @unused.mul(onward.whole).add(passed.mul(onward.unused))
  spec values = parts.map(part => part.value())
  self = in_proportion(parts, unused)
  proof if has_no_loop(before, place, onward, owner) {
    parts_are_passed_on(self, before, place, onward, owner, values, unused.value())
  }
}

// Returns the split with these proportions, in lowest terms. They're all zero for a hypothesis
// whose edges could only lead back to itself, and then the whole is unused.
fn in_proportion(take parts: List<Nat>, unused: Nat) -> Split {
  claim result.parts.size == (old parts).size
  claim every at, part in old parts { result.holds(at) == (part.value() > 0) }
  claim every at, part in old parts {
    result.part(at).equals(ratio(part.value(), value_of(old parts) + unused.value()))
  }

  if unused.is_zero() and parts.all(part => part.is_zero()) {
    return Split { parts, unused: Nat.from_u64(1), whole: Nat.from_u64(1) }
  }

  var common = copy unused
  for part in parts { common = common.gcd(part) }

  reduced = parts.map(part => divide_exactly(part, common))
  rest = divide_exactly(unused, common)
  proof sum_of_multiples(parts, reduced, common.value())
  Split { whole: total(reduced).add(rest), parts: reduced, unused: rest }
}

fn total(parts: [Nat]) -> Nat {
  claim result.value() == value_of(parts)

  var sum = Nat.zero()
  for part in parts { sum = sum.add(part) }
  sum
}

spec fn value_of(parts: [Nat]) -> Int { parts.sum(part => part.value()) }

// What `reaches` returns, for claims.
pub spec fn Split.holds(self, place: Int) -> Bool {
  0 <= place < @parts.size and @parts[place].value() > 0
}

// What `share` returns, for claims.
pub spec fn Split.part(self, place: Int) -> Ratio {
  if 0 <= place < @parts.size { ratio(@parts[place].value(), @whole.value()) } else { ratio(0, 1) }
}

// Whether neither split leads straight back to its own start.
pub spec fn has_no_loop(split: Split, place: Int, onward: Split, owner: Size?) -> Bool {
  not onward.holds(place)
    and if owner is some(at) {
      at != place and at < split.parts.size and not split.holds(at)
    }
}

// Whether each place has exactly gained its part of what `place` held.
pub spec fn is_passed_on(
  after: Split,
  before: Split,
  place: Int,
  onward: Split,
  owner: Size?,
) -> Bool {
  opaque
  back = if owner is some(at) { onward.part(at) } else { ratio(0, 1) }
  every at in 0..before.parts.size {
    after.part(at).equals(
      if at == place or owner == at {
        ratio(0, 1)
      } else {
        before.part(at)
          .plus(before.part(place).times(onward.part(at)))
          .over_rest(before.part(place).times(back))
      }
    )
  }
}
