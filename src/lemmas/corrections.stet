// What follows from a correction changing nothing in the histories but one share.

part of corrections

pub proof fn correction_stays_inside(
  before: Register,
  after: Register,
  reference: Str,
  share: Fraction,
  song: Str,
  country: Country,
  day: Day,
) {
  require is_corrected(before, after, reference, share)
  require not entry_reaches(before, reference, song, country, day)
  claim after.owners(song, country, day).has_same_fractions(before.owners(song, country, day))

  (was, now) = (before.ledger(song), after.ledger(song))
  holdings_are_local(now.entries, was.entries, now.atlas, was.atlas, country, day)
}

pub proof fn same_records_pay_alike(
  one: Register,
  other: Register,
  song: Str,
  country: Country,
  day: Day,
) {
  require have_same_records(one, other)
  claim one.owners(song, country, day).has_same_fractions(other.owners(song, country, day))
  claim one.pays_like(other, song, country, day)

  holdings_are_settled(one.ledger(song).entries, one.atlas(song), other.atlas(song), country, day)
  prove every payout: Payout {
    every source: Text {
      if payout.fits(source, one.owners(source, country, day)) {
        payout.fits(source, other.owners(source, country, day))
      }
    }
  } by {
    (ours, theirs) = (one.atlas(source), other.atlas(source))
    holdings_are_settled(one.ledger(source).entries, ours, theirs, country, day)
    fits_alike(payout, source, ours.owners(country, day), theirs.owners(country, day))
  }

  prove every ours: Shares {
    every theirs: Shares {
      if one.pays(song, country, day, ours) and other.pays(song, country, day, theirs) {
        ours.agrees_with(theirs)
      }
    }
  } by {
    fair_shares_agree(one, song, country, day, ours, theirs)
  }
}

proof fn fits_alike(payout: Payout, song: Str, one: Split, other: Split) {
  require one.has_same_fractions(other) and payout.fits(song, one)
  claim payout.fits(song, other)

  prove pay_alike(one, other)
}

// The old holdings show that the old share can be entered.
pub proof fn correction_can_be_undone(
  before: Register,
  changed: Register,
  reference: Str,
  first: Fraction,
  second: Fraction,
) {
  require before.find(reference) is some(found)
    and before.entry(found).stands
    and before.entry(found).move.share == first
  require is_corrected(before, changed, reference, second)
  claim can_correct(changed, reference, first)
  claim every back: Register {
    if is_corrected(changed, back, reference, first) { have_same_records(back, before) }
  }

  if before.find(reference) is some(position) and not first.equals(second) {
    (was, now) = (before.ledger(position.song), changed.ledger(position.song))
    prove now.entries[position.at].reference == reference
    prove changed.find(reference) == position
    prove identical(with_share(now.entries, position.at, first), was.entries)
    prove gives(was.entries, was.atlas)
  }
}
