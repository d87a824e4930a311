// The promises that compare several calls. Those about one call are in song_rights.stet.

part lemmas/cutting

import /song_rights {
  correct, excesses, excesses_in, pieces, pieces_in, preview, shortfalls, shortfalls_in,
  strike_with_dependents,
}
import ./answers { Piece, Record }
import ./corrections {
  can_correct, correction_can_be_undone, correction_stays_inside, entry_reaches, have_same_records,
  same_records_pay_alike,
}
import ./input { Period, Share, read_share }
import ./places { Countries, Country, Day, Territory }
import ./promises { are_all_changes, covers_once, shows_all_for }
import ./register { Register, fair_shares_agree }
import ./reports { always, everywhere }
import ./shares { Payee }

// Nobody gains or loses anything outside the entry's song, territory and period.
pub proof fn a_correction_changes_no_holding_elsewhere(
  register: Register,
  reference: Str,
  share: Share,
  song: Str,
  country: Country,
  day: Day,
) {
  require not entry_reaches(register, reference, song, country, day)
  claim if after_correction(register, reference, share) returns after {
    after.owners(song, country, day).has_same_fractions(register.owners(song, country, day))
  }

  if after_correction(register, reference, share) returns after
      and read_share(share) returns right {
    correction_stays_inside(register, after, reference, right, song, country, day)
  }
}

// Correcting a share straight back is never refused. It restores each history and holding, and what
// any song or medley pays.
pub proof fn correcting_back_restores_everything(
  register: Register,
  reference: Str,
  first: Share,
  second: Share,
  song: Str,
  country: Country,
  day: Day,
) {
  require register.find(reference) is some(position)
    and read_share(first) returns had
    and had == register.entry(position).move.share

  // This is just what `correct` needs in order to succeed.
  claim if after_correction(register, reference, second) returns changed
      and read_share(first) returns was {
    reference != "" and can_correct(changed, reference, was)
  }

  claim if after_correction(register, reference, second) returns changed
      and after_correction(changed, reference, first) returns back {
    have_same_records(back, register)
      and back.owners(song, country, day).has_same_fractions(register.owners(song, country, day))
      and back.pays_like(register, song, country, day)
  }

  if after_correction(register, reference, second) returns changed
      and read_share(first) returns was
      and read_share(second) returns now {
    correction_can_be_undone(register, changed, reference, was, now)
    if after_correction(changed, reference, first) returns back {
      same_records_pay_alike(back, register, song, country, day)
    }
  }
}

// A claim can't call a function that edits, so this corrects the entry in a copy.
fn after_correction(register: Register, reference: Str, share: Share) -> Register {
  var after = copy register
  correct(edit after, reference, share)
  after
}

// A preview gives the dependents that the strike returns, and the shares that it leaves.
pub proof fn a_preview_shows_what_the_strike_does(
  register: Register,
  reference: Str,
  song: Str,
  territory: Territory,
  period: Period,
) {
  claim if preview(register, reference, song, territory, period) returns shown
      and after_strike(register, reference) returns done {
    identical(shown.dependents, done.1)
      and are_all_changes(shown.changes, register, done.0, song, territory, period)
  }
}

// A claim can't call a function that edits, so this strikes the entry in a copy.
fn after_strike(register: Register, reference: Str) -> (Register, List<Record>) {
  var after = copy register
  dependents = strike_with_dependents(edit after, reference)
  (after, dependents)
}

// Asking about a part never hides or invents anything.
pub proof fn a_part_agrees_with_the_whole(
  register: Register,
  song: Str,
  territory: Territory,
  period: Period,
) {
  claim if pieces_in(register, song, territory, period) returns part
      and pieces(register, song) returns whole {
    is_cut_from(part, whole, register.world, territory, period)
  }

  claim if shortfalls_in(register, song, territory, period) returns part
      and shortfalls(register, song) returns whole {
    is_cut_from(part, whole, register.world, territory, period)
  }

  claim if excesses_in(register, song, territory, period) returns part
      and excesses(register, song) returns whole {
    is_cut_from(part, whole, register.world, territory, period)
  }

  if pieces_in(register, song, territory, period) returns part
      and pieces(register, song) returns whole {
    cutting_agrees(register, song, territory, period, none, part, whole)
  }

  if shortfalls_in(register, song, territory, period) returns part
      and shortfalls(register, song) returns whole {
    cutting_agrees(register, song, territory, period, :unclaimed, part, whole)
  }

  if excesses_in(register, song, territory, period) returns part
      and excesses(register, song) returns whole {
    cutting_agrees(register, song, territory, period, :disputed, part, whole)
  }
}

// The part covers just the places in the territory and period that the whole covers, once each and
// with the same fractions.
spec fn is_cut_from(
  part: [Piece],
  whole: [Piece],
  world: Countries,
  territory: Territory,
  period: Period,
) -> Bool {
  opaque
  (every country: Country {
    every day: Day {
      part.count(piece => piece.has(world, country, day)) == Int(
        territory.has(world, country)
          and period.has(day)
          and whole.count(piece => piece.has(world, country, day)) > 0
      )
    }
  })
    and every country: Country {
      every day: Day {
        every cut in part {
          every piece in whole {
            if cut.has(world, country, day) and piece.has(world, country, day) {
              cut.shares.agrees_with(piece.shares)
            }
          }
        }
      }
    }
}
