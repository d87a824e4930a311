fn Split.listed(self) -> Text {
  @parts.map(part => "{part.name} {@share_of(part.name)}").join(", ")
}

fn Split.give(edit self, name: Str, share: Fraction) {
  @apply(Move { from: none, to: name, share })
}

test "fractions with different denominators add up exactly" {
  var split = Split.empty()
  split.give("cy", Fraction(1, 3))
  split.give("ann", Fraction(1, 2))
  split.give("cy", Fraction(1, 6))
  expect split.listed() == "ann 1/2, cy 1/2"
  expect split.total_units == split.whole and split.whole == Nat.from_u64(6)
}

test "a name that gives up all that it has is no longer listed" {
  var split = Split.empty()
  split.give("ann", Fraction(1, 3))
  split.apply(Move { from: "ann", to: "bo", share: Fraction(1, 7) })
  expect split.listed() == "ann 4/21, bo 1/7"
  expect split.has_at_least("ann", Fraction(4, 21))
  expect not split.has_at_least("ann", Fraction(4_000_001, 21_000_000))

  split.apply(Move { from: "ann", to: none, share: Fraction(4, 21) })
  expect split.listed() == "bo 1/7"
}

test "denominators may outgrow 64 bits" {
  var split = Split.empty()
  split.give("ann", Fraction(1, 0xffff_ffff_ffff_ffff))
  split.give("ann", Fraction(1, 0xffff_ffff_ffff_fffe))
  expect split.listed() == "ann 36893488147419103229/340282366920938463408034375210639556610"
}

test "a share that's in dispute can be withdrawn but not sold" {
  var split = Split.empty()
  split.give("ann", Fraction(1, 1))
  expect split.can_apply(Move { from: "ann", to: "cy", share: Fraction(1, 2) })

  split.give("bo", Fraction(1, 1000))
  expect not split.can_apply(Move { from: "ann", to: "cy", share: Fraction(1, 2) })
  expect split.can_apply(Move { from: "ann", to: none, share: Fraction(1, 2) })
  expect not split.can_apply(Move { from: "bo", to: none, share: Fraction(1, 2) })
}
