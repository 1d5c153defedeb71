// Why whole numbers over one denominator give the same shares as arithmetic on each fraction.
part of split

// Shares that are each either the split's or 0 add up to at most 1.
pub proof fn some_parts_fit(split: Split, shares: [Ratio]) {
  require shares.size == split.parts.size
  require every place, share in shares {
    share.equals(split.part(place)) or share.equals(ratio(0, 1))
  }

  claim fit_in_one(shares)

  parts = range_list(0, shares.size)
    .map(at => if shares[at].top > 0 { split.parts[at].value() } else { 0 })
  sum_of_parts(shares, parts, split.whole.value())
}

proof fn sum_of_multiples(multiples: [Nat], parts: [Nat], factor: Int) {
  require multiples.size == parts.size
  require every at, part in parts { part.value() * factor == multiples[at].value() }

  claim value_of(parts) * factor == value_of(multiples)
}

proof fn nothing_is_passed_on(split: Split, place: Int, onward: Split, owner: Size?) {
  require 0 <= place < split.parts.size,
    not split.holds(place),
    has_no_loop(split, place, onward, owner)

  claim is_passed_on(split, split, place, onward, owner)
}

// `parts` and `unused` are what `pass_on` works out, before they're put in lowest terms.
proof fn parts_are_passed_on(
  after: Split,
  before: Split,
  place: Int,
  onward: Split,
  owner: Size?,
  parts: [Int],
  unused: Int,
) {
  require 0 <= place < parts.size, before.parts.size == parts.size, onward.parts.size == parts.size
  require has_no_loop(before, place, onward, owner)
  require unused
    == before.unused.value() * onward.whole.value()
      + before.parts[place].value() * onward.unused.value()
  require every at, part in parts {
    part
      == if at == place or owner == at {
        0
      } else {
        before.parts[at].value() * onward.whole.value()
          + before.parts[place].value() * onward.parts[at].value()
      }
  }

  require every at, part in parts { after.part(at).equals(ratio(part, parts.sum() + unused)) }

  claim is_passed_on(after, before, place, onward, owner)

  passed = before.parts[place].value()
  whole = before.whole.value()
  next_whole = onward.whole.value()
  back = if owner is some(at) { onward.part(at) } else { ratio(0, 1) }
  returned = if owner is some(at) { onward.parts[at].value() } else { 0 }

  // The new whole is the product of the two, less what would flow back to the owner.
  sum_of_passed(parts, before.parts, onward.parts, next_whole, passed, place, owner else -1)
  prove parts.sum() + unused == whole * next_whole - passed * returned

  prove every at in 0..parts.size {
    if at != place and owner != at {
      after.part(at).equals(
        before.part(at)
          .plus(before.part(place).times(onward.part(at)))
          .over_rest(before.part(place).times(back))
      )
    }
  } by {
    one_is_passed_on(
      after.part(at),
      before.part(at),
      before.part(place),
      onward.part(at),
      back,
      returned,
    )
  }
}

proof fn one_is_passed_on(
  after: Ratio,
  own: Ratio,
  passed: Ratio,
  onward: Ratio,
  back: Ratio,
  returned: Int,
) {
  require own.bottom == passed.bottom, back.top * onward.bottom == returned * back.bottom
  require after.equals(
    ratio(
      own.top * onward.bottom + passed.top * onward.top,
      own.bottom * onward.bottom - passed.top * returned,
    )
  )

  claim after.equals(own.plus(passed.times(onward)).over_rest(passed.times(back)))
}

proof fn sum_of_passed(
  parts: [Int],
  own: [Nat],
  onward: [Nat],
  scale: Int,
  passed: Int,
  place: Int,
  owner: Int,
) {
  require own.size == parts.size, onward.size == parts.size, place != owner
  require every at, part in parts {
    part
      == if at == place or at == owner {
        0
      } else {
        own[at].value() * scale + passed * onward[at].value()
      }
  }

  claim parts.sum()
    == value_of(own) * scale
      + passed * value_of(onward)
      - (if 0 <= place < parts.size {
        own[place].value() * scale + passed * onward[place].value()
      } else {
        0
      })
      - (if 0 <= owner < parts.size {
        own[owner].value() * scale + passed * onward[owner].value()
      } else {
        0
      })

  last = parts.size - 1
  if last >= 0 {
    sum_of_passed(parts[..last], own[..last], onward[..last], scale, passed, place, owner)
  }
}
