// What follows from a song's holdings being those that its entries give.

part of ledger

pub proof fn held_only_where_entered(entries: [Entry], atlas: Atlas, world: Countries) {
  require gives(entries, atlas) and every entry in entries { entry.is_in(world) }
  claim atlas.is_held_only_in(world)

  if entries.last() is some(last) {
    earlier = entries[..entries.size - 1]
    prove every before: Atlas {
      if gives(earlier, before) { before.is_held_only_in(world) }
    } by {
      held_only_where_entered(earlier, before, world)
    }
  }
}

// The entries leave no room for doubt: any holdings that they give have the same fractions.
pub proof fn holdings_are_settled(
  entries: [Entry],
  one: Atlas,
  other: Atlas,
  country: Country,
  day: Day,
) {
  require gives(entries, one) and gives(entries, other)
  claim one.owners(country, day).has_same_fractions(other.owners(country, day))

  holdings_are_local(entries, entries, one, other, country, day)
}

// The entries differ only in moves that are made somewhere else.
pub spec fn agree_at(ours: [Entry], theirs: [Entry], country: Country, day: Day) -> Bool {
  ours.size == theirs.size and every at, entry in ours {
    identical(entry, Entry { ..theirs[at], move: entry.move })
      and (entry.move == theirs[at].move or not entry.scope.has(country, day))
  }
}

// What's held in a place depends only on the moves that are made there.
pub proof fn holdings_are_local(
  ours: [Entry],
  theirs: [Entry],
  one: Atlas,
  other: Atlas,
  country: Country,
  day: Day,
) {
  require gives(ours, one) and gives(theirs, other) and agree_at(ours, theirs, country, day)
  claim one.owners(country, day).has_same_fractions(other.owners(country, day))

  if ours.last() is some(last) {
    at = ours.size - 1
    prove every was: Atlas {
      every also: Atlas {
        if gives(ours[..at], was) and gives(theirs[..at], also) {
          was.owners(country, day).has_same_fractions(also.owners(country, day))
        }
      }
    } by {
      holdings_are_local(ours[..at], theirs[..at], was, also, country, day)
    }

    prove every was: Atlas {
      every also: Atlas {
        if gives(ours[..at], was)
            and gives(theirs[..at], also)
            and one.follows(was, last.scope, last.move)
            and other.follows(also, last.scope, last.move) {
          one.owners(country, day).has_same_fractions(other.owners(country, day))
        }
      }
    } by {
      if last.scope.has(country, day) {
        turns_alike(
          last.move,
          was.owners(country, day),
          also.owners(country, day),
          one.owners(country, day),
          other.owners(country, day),
        )
      }
    }
  }
}

pub proof fn dependents_are_in(after: [Entry], before: [Entry], struck: Int, world: Countries) {
  require every entry in after { entry.is_in(world) }
  claim every entry in dependents_in(after, before, struck) { entry.is_in(world) }

  if after.size > 0 {
    dependents_are_in(after[..after.size - 1], before, struck, world)
  }
}

// If one entry isn't allowed at its turn, there's no other way to enter them all.
proof fn gives_nothing_if_refused(entries: [Entry], at: Int, turn: Atlas) {
  require 0 <= at < entries.size and entries[at].stands
  require gives(entries[..at], turn) and not turn.allows(entries[at].scope, entries[at].move)
  claim every atlas: Atlas { not gives(entries, atlas) }

  if at < entries.size - 1 {
    gives_nothing_if_refused(entries[..entries.size - 1], at, turn)
  } else {
    prove every before: Atlas {
      every country: Country {
        every day: Day {
          if gives(entries[..at], before) and before.owners(country, day).allows(entries[at].move) {
            turn.owners(country, day).allows(entries[at].move)
          }
        }
      }
    } by {
      holdings_are_settled(entries[..at], before, turn, country, day)
      allows_alike(entries[at].move, before.owners(country, day), turn.owners(country, day))
    }
  }
}

pub proof fn being_held_is_settled(ledger: Ledger) {
  claim every atlas: Atlas {
    if gives(ledger.entries, atlas) { atlas.is_held() == ledger.atlas.is_held() }
  }

  prove every atlas: Atlas {
    every country: Country {
      every day: Day {
        if gives(ledger.entries, atlas) {
          (atlas.owners(country, day).parts.size > 0)
            == (ledger.atlas.owners(country, day).parts.size > 0)
        }
      }
    }
  } by {
    holdings_are_settled(ledger.entries, atlas, ledger.atlas, country, day)
    held_alike(atlas.owners(country, day), ledger.atlas.owners(country, day))
  }
}
