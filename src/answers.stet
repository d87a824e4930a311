// What a caller gets back, and how that's made from what the register keeps. Here countries are
// codes and days are dates, as in input.stet.

import ./fraction { Fraction }
import ./input { Period }
import ./ledger { Entry }
import ./patches { Patch }
import ./places { Countries, Country, Day, Territory }
import ./register { Register }
import ./shares { Shares }
import ./split { Kind, Move }
import ./surveys { Difference }

// An entry, as a history gives it. A claim is from nobody, and a withdrawal is to nobody.
pub data Record {
  kind: Kind,
  reference: Text?,
  song: Text,
  from: Text?,
  to: Text?,
  share: Fraction,
  territory: Territory,
  period: Period,
  stands: Bool,
}

spec fn Record.shows(self, world: Countries, song: Str, entry: Entry) -> Bool {
  opaque
  @song == song
    and @reference == entry.reference
    and @stands == entry.stands
    and Move { from: @from, to: @to, share: @share } == entry.move
    and (@kind is :claim) == (@from is none)
    and (@kind is :sale) == (@from is not none and @to is not none)
    and @territory.is_valid(world)
    and @period.is_valid()
    and every country: Country {
      every day: Day {
        (@territory.has(world, country) and @period.has(day)) == entry.scope.has(country, day)
      }
    }
}

pub spec fn show_all(records: [Record], world: Countries, song: Str, entries: [Entry]) -> Bool {
  records.size == entries.size
    and every at, record in records { record.shows(world, song, entries[at]) }
}

pub fn records_of(world: Countries, song: Str, entries: [Entry]) -> List<Record> {
  proved require every entry in entries { entry.is_in(world) }
  claim show_all(result, world, song, entries)

  entries.map(entry => Record.of(world, song, entry))
}

fn Record.of(world: Countries, song: Str, entry: Entry) -> Record {
  proved require entry.is_in(world)
  claim result.shows(world, song, entry)

  Record {
    kind: entry.move.kind(),
    reference: entry.reference,
    song,
    from: entry.move.from,
    to: entry.move.to,
    share: entry.move.share,
    territory: entry.scope.countries.territory(world),
    period: Period.of(entry.scope.days),
    stands: entry.stands,
  }
}

// A patch as a caller gets it, which is a report's piece or a preview's change.
pub trait Row {
  type Finding: Owned

  of(take territory: Territory, period: Period, found: Self.Finding) -> Self uses nothing

  spec has(self, world: Countries, country: Country, day: Day) -> Bool

  // It gives this finding, for a valid territory and period.
  spec shows(self, world: Countries, found: Self.Finding) -> Bool
}

pub fn rows_of<R: Row + Owned>(world: Countries, patches: [Patch<R.Finding>]) -> List<R> {
  proved require every patch in patches {
    any country: Country { patch.scope.countries.has(country) }
  }

  proved require every country: Country {
    every day: Day {
      world.has(country) or patches.count(patch => patch.scope.has(country, day)) == 0
    }
  }

  claim result.size == patches.size
    and every at, row in result { is_row_for(row, world, patches[at]) }
  claim every country: Country {
    every day: Day {
      result.count(row => row.has(world, country, day))
        == patches.count(patch => patch.scope.has(country, day))
    }
  }

  var rows = List<R>()
  for patch in patches {
    prove every country: Country {
      if patch.scope.countries.has(country) { world.has(country) }
    } by {
      prove patches.count(other => other.scope.has(country, patch.scope.days.first)) > 0
    }

    row = R.of(patch.scope.countries.territory(world), Period.of(patch.scope.days), patch.finding)
    prove is_row_for(row, world, patch)
    rows.push(row)
  }

  rows
}

spec fn is_row_for<R: Row>(row: R, world: Countries, patch: Patch<R.Finding>) -> Bool {
  row.shows(world, patch.finding) and every country: Country {
    every day: Day {
      row.has(world, country, day) == patch.scope.has(country, day)
    }
  }
}

// Countries and dates in which a song's shares are the same.
pub data Piece { territory: Territory, period: Period, shares: Shares }

pub Piece is Row {
  Finding = Shares

  fn of(take territory: Territory, period: Period, found: Shares) -> Piece {
    Piece { territory, period, shares: found }
  }

  spec fn has(self, world: Countries, country: Country, day: Day) -> Bool {
    @territory.has(world, country) and @period.has(day)
  }

  spec fn shows(self, world: Countries, found: Shares) -> Bool {
    @territory.is_valid(world) and @period.is_valid() and @shares == found
  }
}

// The piece isn't empty, and names only the register's countries. Its fractions add up to one, and
// they're what the song pays throughout it.
pub spec fn Piece.is_right(self, register: Register, song: Str) -> Bool {
  @territory.is_valid(register.world)
    and @period.is_valid()
    and @shares.is_complete()
    and every country: Country {
      every day: Day {
        if @has(register.world, country, day) { register.pays(song, country, day, @shares) }
      }
    }
}

// The dependents are just as `strike_with_dependents` would return them.
pub data Preview { dependents: List<Record>, changes: List<Change> }

// Countries and dates in which a strike would change a song's shares in the same way.
pub data Change { territory: Territory, period: Period, now: Shares, after: Shares }

pub Change is Row {
  Finding = Difference

  fn of(take territory: Territory, period: Period, found: Difference) -> Change {
    Change { territory, period, now: found.now, after: found.after }
  }

  spec fn has(self, world: Countries, country: Country, day: Day) -> Bool {
    @territory.has(world, country) and @period.has(day)
  }

  spec fn shows(self, world: Countries, found: Difference) -> Bool {
    @territory.is_valid(world)
      and @period.is_valid()
      and @now == found.now
      and @after == found.after
  }
}

// The change isn't empty, and its two sets of shares are what the song pays throughout it, in the
// two registers.
pub spec fn Change.is_right(self, before: Register, after: Register, song: Str) -> Bool {
  opaque
  @territory.is_valid(before.world) and @period.is_valid() and every country: Country {
    every day: Day {
      if @has(before.world, country, day) {
        before.pays(song, country, day, @now) and after.pays(song, country, day, @after)
      }
    }
  }
}
