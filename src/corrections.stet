// Works out what correcting an entry's share would do.

part lemmas/corrections

import ./atlas { Atlas }
import ./fraction { Fraction }
import ./ledger {
  being_held_is_settled, gives, holdings_are_local, holdings_are_settled, with_share,
}
import ./places { Country, Day }
import ./refusal { Refusal }
import ./register { Position, Register, Revision, fair_shares_agree }
import ./shares { Payout, Shares }
import ./split { Split }
import ./surveys { pay_alike }

// Plans to give a standing entry another share, as if it had always had it. Every standing entry
// has to remain allowed at its turn, since none of them is struck or cut down to fit. Returns none
// if the entry has that share already.
pub fn plan_correction(register: Register, reference: Str, share: Fraction) -> Revision?
    fails Refusal {
  claim succeeds == can_correct(register, reference, share)
  claim if succeeds {
    if result is some(revision) {
      revision.fits(register) and every after: Register {
        if revision.turns(register, after) { is_corrected(register, after, reference, share) }
      }
    } else {
      is_corrected(register, register, reference, share)
    }
  }

  Position { song, at } = register.find_standing(reference)
  if register.ledger(song).entries[at].move.share.equals(share) { return none }

  ledger = register.ledger(song).replay_with_share(at, share) catch obstacle {
    cause = register.explain(song, obstacle.atlas, obstacle.place, obstacle.entry.move)
    blocked = obstacle.entry.cite(song, register.world)
    fail Refusal(
      cause.reason,
      "correcting \"{reference}\" to {share} would rule out the {blocked}: at its turn, {cause}",
    )
  }

  proof being_held_is_settled(ledger)
  register.plan_revision(song, ledger, "correcting", reference)
}

// The entry stands. Either it has this share already, or with it each standing entry would be
// allowed at its turn, and no medley would have owners.
pub spec fn can_correct(register: Register, reference: Str, share: Fraction) -> Bool {
  opaque
  position = register.find(reference) else return false
  entry = register.entry(position)
  entry.stands
    and (entry.move.share.equals(share) or any atlas: Atlas {
      gives(with_share(register.ledger(position.song).entries, position.at, share), atlas)
        and not (register.is_medley(position.song) and atlas.is_held())
    })
}

// The entry has this share now, and no other entry, song or recipe has changed. If it had the share
// already, nothing has.
pub spec fn is_corrected(
  before: Register,
  after: Register,
  reference: Str,
  share: Fraction,
) -> Bool {
  opaque
  position = before.find(reference) else return false
  if before.entry(position).move.share.equals(share) { return identical(after, before) }
  song = position.song
  identical(after.ledger(song).entries, with_share(before.ledger(song).entries, position.at, share))
    and after.is_same_but_for(song, before)
}

// The place is in the song, territory and period of the entry with this reference.
pub spec fn entry_reaches(
  register: Register,
  reference: Str,
  song: Str,
  country: Country,
  day: Day,
) -> Bool {
  register.find(reference) is some(position)
    and position.song == song
    and register.entry(position).scope.has(country, day)
}

// Both have the same countries, recipes and histories.
pub spec fn have_same_records(one: Register, other: Register) -> Bool {
  opaque
  identical(one.world, other.world) and identical(one.book(), other.book()) and every song: Text {
    identical(one.ledger(song).entries, other.ledger(song).entries)
  }
}
