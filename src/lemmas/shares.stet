// The algebra behind blending shares.

part of shares

pub proof fn blend_matches(
  shares: Shares,
  sources: Split,
  owners: [Split],
  song: Str,
  payout: Payout,
) {
  require shares.is_blend(sources, owners)
  require payout.fits_all(sources, owners) and payout.amounts.follows(song, sources)
  claim payout.matches(song, shares)
}

pub proof fn paid_if_any_is_due(
  shares: Shares,
  sources: Split,
  owners: [Split],
  song: Str,
  payout: Payout,
) {
  require payout.earned > 0 and payout.matches(song, shares)
  require payout.fits_all(sources, owners) and payout.amounts.follows(song, sources)
  claim (shares.units(payout.payee) > 0)
    == any split in owners { units_due(split, payout.payee) > 0 }

  prove every at, source in sources.parts {
    payout.amounts.of(source.name) >= 0
      and (payout.amounts.of(source.name) > 0) == (units_due(owners[at], payout.payee) > 0)
  }

  prove (payout.amounts.weighted_by(sources.parts) > 0)
    == any source in sources.parts { payout.amounts.of(source.name) > 0 }
}

proof fn dividing_keeps_fractions(before: Shares, after: Shares, divisor: Int) {
  require divisor > 0 and after.whole.value() * divisor == before.whole.value()
  require after.unclaimed.value() * divisor == before.unclaimed.value()
  require after.disputed.value() * divisor == before.disputed.value()
  require is_divided(before.payable, after.payable, divisor)
  claim after.agrees_with(before) and if before.is_complete() { after.is_complete() }

  dividing_divides_sums(before.payable, after.payable, divisor)
}

spec fn is_divided(before: [Part], after: [Part], divisor: Int) -> Bool {
  after.size == before.size and every at, part in after {
    part.name == before[at].name and part.units.value() * divisor == before[at].units.value()
  }
}

proof fn dividing_divides_sums(before: [Part], after: [Part], divisor: Int) {
  require divisor > 0 and is_divided(before, after, divisor)
  claim total_of(after) * divisor == total_of(before)
  claim every name: Text { units_of(after, name) * divisor == units_of(before, name) }
  claim if is_tidy(before) { is_tidy(after) }

  if after.size > 0 {
    dividing_divides_sums(before[..before.size - 1], after[..after.size - 1], divisor)
  }
}
