// One song's entries, and the holdings that they give.

part lemmas/ledger

import ./atlas { Atlas }
import ./fraction { Fraction }
import ./places { Countries, Country, Day, Scope }
import ./split { Move, allows_alike, held_alike, turns_alike }

// A claim, a sale or a withdrawal that was accepted. It stands until it's struck.
pub data Entry { reference: Text?, scope: Scope, move: Move, stands: Bool }

// It moves the same share between the same names, in the same countries and on the same days.
pub fn Entry.is_like(self, scope: Scope, move: Move) -> Bool {
  proved require any country: Country { @scope.countries.has(country) }

  @move.from == move.from
    and @move.to == move.to
    and @move.share.equals(move.share)
    and @scope.equals(scope)
}

// It's in some of these countries, and no others.
pub spec fn Entry.is_in(self, world: Countries) -> Bool {
  @scope.countries.is_inside(world) and any country: Country { @scope.countries.has(country) }
}

// As in "sale of 1/2 of tide from ann to bo, in FR, at all times".
pub fn Entry.describe(self, song: Str, world: Countries) -> Text {
  proved require @scope.countries.is_inside(world)

  names = match (@move.from, @move.to) {
    (some(from), some(to)) => "from {from} to {to}"
    (some(owner), none) | (none, some(owner)) => "by {owner}"
    (none, none) => panic("an entry names somebody")
  }

  "{@move.kind().name} of {@move.share} of {song} {names}, {@scope.describe(world)}"
}

// Describes it, with its reference if it has one.
pub fn Entry.cite(self, song: Str, world: Countries) -> Text {
  proved require @scope.countries.is_inside(world)

  label = if @reference is some(name) { " (\"{name}\")" } else { "" }
  "{@describe(song, world)}{label}"
}

pub type Ledger { pub readonly entries: List<Entry>, pub readonly atlas: Atlas }
  claim gives(@entries, @atlas)

// Entering those that stand in order, for a song that nobody holds, gives these holdings, and each
// is allowed at its turn.
pub spec fn gives(entries: [Entry], atlas: Atlas) -> Bool {
  last = entries.last() else return not atlas.is_held()
  earlier = entries[..entries.size - 1]
  if not last.stands { return gives(earlier, atlas) }
  any before: Atlas {
    gives(earlier, before)
      and before.allows(last.scope, last.move)
      and atlas.follows(before, last.scope, last.move)
  }
}

pub fn Ledger.empty() -> Ledger {
  claim result.entries.size == 0
  claim every country: Country {
    every day: Day { result.atlas.owners(country, day).parts.size == 0 }
  }

  Ledger { entries: [], atlas: Atlas.unclaimed() }
}

pub fn Ledger.add(edit self, take entry: Entry) {
  proved require not entry.stands or @atlas.allows(entry.scope, entry.move)
  claim identical(@entries, old @entries + [old entry])
  claim if (old entry).stands {
    @atlas.follows(old @atlas, (old entry).scope, (old entry).move)
  } else {
    identical(@atlas, old @atlas)
  }

  if entry.stands { @atlas.apply(entry.scope, entry.move) }
  @entries.push(entry)
}

// An entry that isn't allowed at its turn, one place where it isn't, and the holdings at that turn.
pub data Obstacle { entry: Entry, place: Scope, atlas: Atlas }

// One entry has another share, and all else is the same.
pub spec fn with_share(entries: [Entry], at: Int, share: Fraction) -> [Entry] {
  entry = entries.get(at) else return entries
  entries.with_item_at(at, Entry { ..entry, move: Move { ..entry.move, share } })
}

// The replay for a correction. It enters all of the entries again, in order, with another share in
// one of them. Fails at the first that stands and isn't allowed.
pub fn Ledger.replay_with_share(self, corrected: Size, share: Fraction) -> Ledger fails Obstacle {
  proved require corrected < @entries.size
  claim if succeeds {
    identical(result.entries, with_share(@entries, corrected, share))
  }

  claim if fails {
    every atlas: Atlas { not gives(with_share(@entries, corrected, share), atlas) }
  }

  claim if fails Obstacle { entry, place, .. } {
    with_share(@entries, corrected, share).has(entry)
      and place.countries.is_inside(entry.scope.countries)
  }

  var entries = copy @entries
  entries[corrected].move.share = share
  prove identical(entries, with_share(@entries, corrected, share))

  var ledger = Ledger.empty()
  for at, entry in entries {
    if entry.stands and ledger.atlas.find_obstacle(entry.scope, entry.move) is some(place) {
      // One day of the place is enough to show that its countries are the entry's.
      prove every country: Country {
        if place.countries.has(country) { entry.scope.has(country, place.days.first) }
      }

      proof gives_nothing_if_refused(entries, at, ledger.atlas)
      fail Obstacle { entry, place, atlas: ledger.atlas }
    }

    ledger.add(entry)
  }

  ledger
}

// Each entry is where it was, with the same reference, countries and days. Both replays keep those.
pub spec fn keeps_references_and_scopes(after: [Entry], before: [Entry]) -> Bool {
  after.size == before.size and every at, entry in after {
    entry.reference == before[at].reference and identical(entry.scope, before[at].scope)
  }
}

// They're the same entries, and none that was struck has come back.
spec fn are_fewer_standing(after: [Entry], before: [Entry]) -> Bool {
  after.size == before.size and every at, entry in after {
    identical(entry, Entry { ..before[at], stands: entry.stands and before[at].stands })
  }
}

// One entry is struck. Each other one that stood still does, exactly if it's allowed at its turn.
pub spec fn is_replay_without(after: [Entry], before: [Entry], struck: Int) -> Bool {
  are_fewer_standing(after, before) and every at, entry in after {
    if before[at].stands and at != struck {
      is_judged(after[..at], entry)
    } else {
      not entry.stands
    }
  }
}

pub spec fn is_judged(earlier: [Entry], entry: Entry) -> Bool {
  opaque
  any atlas: Atlas {
    gives(earlier, atlas) and entry.stands == atlas.allows(entry.scope, entry.move)
  }
}

// The other entries that stood before and don't after, in order.
pub spec fn dependents_in(after: [Entry], before: [Entry], struck: Int) -> [Entry] {
  last = after.last() else return []
  at = after.size - 1
  earlier = dependents_in(after[..at], before, struck)
  is_lost = at != struck and before.get(at)?.stands == true and not last.stands
  if is_lost { earlier + [last] } else { earlier }
}

// The replay for a strike. It enters the other standing entries again, in order, and strikes any
// that's no longer allowed. Returns the new ledger, and those dependents.
pub fn Ledger.replay_without(self, struck: Size) -> (Ledger, List<Entry>) {
  claim is_replay_without(result.0.entries, @entries, struck)
  claim identical(result.1, dependents_in(result.0.entries, @entries, struck))

  var ledger = Ledger.empty(), dependents = List<Entry>()
  for at, entry in @entries {
    // Each entry so far has been judged by the holdings at its turn.
    invariant is_replay_without(ledger.entries, @entries[..at], struck)

    is_taken = entry.stands and at != struck
    stands = is_taken and ledger.atlas.find_obstacle(entry.scope, entry.move) is none
    if is_taken and not stands { dependents.push(Entry { ..entry, stands }) }
    ledger.add(Entry { ..entry, stands })
  }

  (ledger, dependents)
}
