// One song's entries, and the holdings that they give.

import ./atlas { Atlas }
import ./places { Countries, Country, Day, Scope }
import ./split { Move }

// A claim, a sale or a withdrawal that was accepted.
pub data Entry { reference: Text?, scope: Scope, move: Move }

// It moves the same share between the same names, in the same countries and on the same days.
pub fn Entry.is_like(self, scope: Scope, move: Move) -> Bool {
  @move.from == move.from
    and @move.to == move.to
    and @move.share.equals(move.share)
    and @scope.equals(scope)
}

// As in "sale of 1/2 of tide from ann to bo, in FR, at all times".
pub fn Entry.describe(self, song: Str, world: Countries) -> Text {
  proved require @scope.countries.is_inside(world)

  names = match (@move.from, @move.to) {
    (some(from), some(to)) => "from {from} to {to}"
    (some(owner), none) | (none, some(owner)) => "by {owner}"
    (none, none) => panic("an entry names somebody")
  }

  "{@move.kind().name} of {@move.share} of {song} {names}, {@scope.describe(world)}"
}

pub type Ledger { pub readonly entries: List<Entry>, pub readonly atlas: Atlas }
  claim gives(@entries, @atlas)

// Entering these in order, for a song that nobody holds, gives these holdings, and each is allowed
// at its turn.
pub spec fn gives(entries: [Entry], atlas: Atlas) -> Bool {
  last = entries.last() else return not atlas.is_held()
  any before: Atlas {
    gives(entries[..entries.size - 1], before)
      and before.allows(last.scope, last.move)
      and atlas.follows(before, last.scope, last.move)
  }
}

pub fn Ledger.empty() -> Ledger {
  claim result.entries.size == 0
  claim every country: Country {
    every day: Day { result.atlas.owners(country, day).parts.size == 0 }
  }

  Ledger { entries: [], atlas: Atlas.unclaimed() }
}

pub fn Ledger.add(edit self, take entry: Entry) {
  proved require @atlas.allows(entry.scope, entry.move)
  claim identical(@entries, old @entries + [old entry])
  claim @atlas.follows(old @atlas, (old entry).scope, (old entry).move)

  @atlas.apply(entry.scope, entry.move)
  @entries.push(entry)
}
