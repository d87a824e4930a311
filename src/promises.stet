// The terms in which song_rights.stet states what its calls promise. None of this runs, and it's
// kept apart from the code that it checks, so that one slip can't change both.

import ./answers { Change, Piece }
import ./input { Period, Terms, read_share }
import ./ledger { Entry }
import ./places { Countries, Country, Day, Territory }
import ./register { Register }
import ./shares { Payee, Shares }
import ./split { Move }

// An entry has to make sense. If its reference is used, it has to be the same as the first, and
// otherwise it has to be allowed.
pub spec fn is_accepted(
  register: Register,
  song: Str,
  from: Text?,
  to: Text?,
  terms: Terms,
  reference: Str?,
) -> Bool {
  reference != ""
    and is_valid(register.world, song, from, to, terms)
    and if reference is some(name) and register.find(name) is some(position) {
      position.song == song
        and is_as_sent(register.entry(position), register.world, from, to, terms)
    } else {
      is_allowed(register, song, from, to, terms)
    }
}

spec fn is_valid(world: Countries, song: Str, from: Text?, to: Text?, terms: Terms) -> Bool {
  song != ""
    and from != ""
    and to != ""
    and terms.territory.is_valid(world)
    and terms.period.is_valid()
    and read_share(terms.share) returns _
}

// The entry isn't for a medley, and is allowed throughout its terms.
spec fn is_allowed(register: Register, song: Str, from: Text?, to: Text?, terms: Terms) -> Bool {
  not register.is_medley(song)
    and read_share(terms.share) returns share
    and every country: Country {
      every day: Day {
        if terms.has(register.world, country, day) {
          register.owners(song, country, day).allows(Move { from, to, share })
        }
      }
    }
}

// The entry has these names and this share, and covers just these countries and days.
spec fn is_as_sent(entry: Entry, world: Countries, from: Text?, to: Text?, terms: Terms) -> Bool {
  entry.move.from == from
    and entry.move.to == to
    and entry.move.share.numerator.value() * terms.share.denominator.value()
      == terms.share.numerator.value() * entry.move.share.denominator.value()
    and every country: Country {
      every day: Day {
        entry.scope.has(country, day) == terms.has(world, country, day)
      }
    }
}

// Exactly the share has moved, throughout the terms. The entry is last in the song's history, and
// nothing else has changed.
pub spec fn is_entered(
  before: Register,
  after: Register,
  song: Str,
  from: Text?,
  to: Text?,
  terms: Terms,
  reference: Str?,
) -> Bool {
  read_share(terms.share) returns share
    and (every country: Country {
      every day: Day {
        (was, now) = (before.owners(song, country, day), after.owners(song, country, day))
        if terms.has(before.world, country, day) {
          Move { from, to, share }.turns(was, now)
        } else {
          now == was
        }
      }
    })
    and after.ledger(song).entries.last() is some(entry)
    and identical(after.ledger(song).entries, before.ledger(song).entries + [entry])
    and entry.stands
    and entry.reference == reference
    and is_as_sent(entry, before.world, from, to, terms)
    and after.is_same_but_for(song, before)
}

// The report covers each place in the territory and period once, and no other.
pub spec fn covers_once(
  report: [Piece],
  world: Countries,
  territory: Territory,
  period: Period,
) -> Bool {
  every country: Country {
    every day: Day {
      report.count(piece => piece.has(world, country, day))
        == Int(territory.has(world, country) and period.has(day))
    }
  }
}

// The report covers a place once if it's in the territory and period, and the payee gets something
// there. Otherwise it leaves it out.
pub spec fn shows_all_for(
  report: [Piece],
  payee: Payee,
  register: Register,
  song: Str,
  territory: Territory,
  period: Period,
) -> Bool {
  every country: Country {
    every day: Day {
      times = report.count(piece => piece.has(register.world, country, day))
      if territory.has(register.world, country) and period.has(day) {
        every shares: Shares {
          if register.pays(song, country, day, shares) { times == Int(shares.units(payee) > 0) }
        }
      } else {
        times == 0
      }
    }
  }
}

// Each place in the territory and period is in one change, or else pays the same fractions in both
// registers. No other place is in any.
pub spec fn are_all_changes(
  changes: [Change],
  before: Register,
  after: Register,
  song: Str,
  territory: Territory,
  period: Period,
) -> Bool {
  opaque
  (every change in changes { change.is_right(before, after, song) }) and every country: Country {
    every day: Day {
      times = changes.count(change => change.has(before.world, country, day))
      if territory.has(before.world, country) and period.has(day) {
        times == 1 or times == 0 and before.pays_like(after, song, country, day)
      } else {
        times == 0
      }
    }
  }
}
