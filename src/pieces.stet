// Divides territory and time into pieces, in each of which a song's shares are the same.

import ./atlas { Atlas }
import ./places { Countries, Country, Day, Days, Scope }
import ./regions { regions_of }
import ./runs { Run, are_right, covers_each_day_once, is_reported, owners_in, runs_in }
import ./shares { Payee, Shares }
import ./split { Split }

pub data Piece { scope: Scope, shares: Shares }

// Takes the songs that this one comes from, and the atlas of each, and divides just the scope.
// Within that, each piece lasts as long as its shares do, and has all the countries with those
// shares for just those days. So the pieces depend only on the shares, and not on the entries that
// led to them. They're in order of first day, and then of first country. Given a payee, it returns
// only the pieces in which they get something.
pub fn pieces_of(
  sources: Split,
  atlases: [read Atlas],
  scope: Scope,
  payee: Payee?,
) -> List<Piece> {
  proved require sources.is_exact()
  proved require any country: Country { scope.countries.has(country) }
  require atlases.size == sources.parts.size
  claim every piece in result {
    any country: Country { piece.scope.countries.has(country) }
  }

  claim every country: Country {
    every day: Day {
      result.count(piece => piece.scope.has(country, day))
        == Int(scope.has(country, day) and is_reported(owners_in(atlases, country, day), payee))
    }
  }

  claim every piece in result {
    every country: Country {
      every day: Day {
        if piece.scope.has(country, day) {
          piece.shares.is_blend(sources, owners_in(atlases, country, day))
        }
      }
    }
  }

  groups = group_runs(sources, atlases, scope, payee)
  spec entries = groups.entry_list()
  prove every group in entries {
    every country: Country {
      every day: Day {
        if group.value.has(country) and group.key.days.has(day) {
          are_right(group.key.shares, sources, owners_in(atlases, country, day), payee)
        }
      }
    }
  }

  var pieces = with_shares(groups)
  pieces.sort_by(
    piece => (
      piece.scope.days.first,
      piece.scope.countries.first() else panic("a piece has a country"),
    )
  )
  pieces
}

// The countries that have each run.
type Groups = Map<Run, Countries>

spec fn times_covered(groups: Groups, country: Country, day: Day) -> Int {
  groups.entry_list().count(group => group.value.has(country) and group.key.days.has(day))
}

spec fn has_run(groups: Groups, country: Country, run: Run) -> Bool {
  groups.get(run) is some(countries) and countries.has(country)
}

// Makes a piece of each group, but for those that the report leaves out.
fn with_shares(groups: Groups) -> List<Piece> {
  spec entries = groups.entry_list()
  claim every piece in result {
    any group in entries {
      group.key.shares == piece.shares
        and group.key.days == piece.scope.days
        and identical(group.value, piece.scope.countries)
    }
  }

  claim every country: Country {
    every day: Day {
      result.count(piece => piece.scope.has(country, day)) == entries.count(
        group => group.value.has(country)
          and group.key.days.has(day)
          and group.key.shares is not none
      )
    }
  }

  var pieces = List<Piece>()
  for at, entry in take groups.entry_list() {
    invariant every country: Country {
      every day: Day {
        pieces.count(piece => piece.scope.has(country, day)) == entries[..at].count(
          group => group.value.has(country)
            and group.key.days.has(day)
            and group.key.shares is not none
        )
      }
    }

    MapEntry { key: run, value: countries } = take entry
    Run { days, shares } = take run
    if take shares is some(found) {
      pieces.push(Piece { scope: Scope { countries, days }, shares: found })
    }
  }

  pieces
}

fn group_runs(sources: Split, atlases: [read Atlas], scope: Scope, payee: Payee?) -> Groups {
  proved require sources.is_exact()
  proved require any country: Country { scope.countries.has(country) }
  require atlases.size == sources.parts.size
  claim every _, countries in result {
    any country: Country { countries.has(country) }
  }

  claim every country: Country {
    every day: Day {
      times_covered(result, country, day) == Int(scope.has(country, day))
    }
  }

  claim every country: Country {
    every run: Run {
      if has_run(result, country, run) { run.is_right(country, sources, atlases, payee) }
    }
  }

  var groups = Groups()
  regions = regions_of(atlases, scope.countries)
  for at, region in regions {
    invariant every _, countries in groups {
      any country: Country { countries.has(country) }
    }

    invariant every country: Country {
      every day: Day {
        times_covered(groups, country, day)
          == if scope.days.has(day) { regions[..at].count(done => done.has(country)) } else { 0 }
      }
    }

    invariant every country: Country {
      every run: Run {
        if has_run(groups, country, run) { run.is_right(country, sources, atlases, payee) }
      }
    }

    runs = runs_throughout(region, scope.days, sources, atlases, payee)
    prove every country: Country {
      if region.has(country) { regions[..at].count(done => done.has(country)) == 0 }
    }

    add_region(edit groups, region, scope.days, runs)
  }

  groups
}

// The atlases treat a region's countries alike, so the first stands for them all.
fn runs_throughout(
  region: Countries,
  period: Days,
  sources: Split,
  atlases: [read Atlas],
  payee: Payee?,
) -> List<Run> {
  proved require sources.is_exact()
  proved require every one: Country {
    every other: Country {
      if region.has(one) and region.has(other) {
        every atlas in atlases { atlas.timeline(one) == atlas.timeline(other) }
      }
    }
  }

  require atlases.size == sources.parts.size
  claim covers_each_day_once(result, period)
  claim every country: Country {
    every run in result {
      if region.has(country) { run.is_right(country, sources, atlases, payee) }
    }
  }

  first = region.first() else panic("a region has a country")
  prove every country: Country {
    every day: Day {
      if region.has(country) {
        owners_in(atlases, country, day) == owners_in(atlases, first, day)
      }
    }
  }

  runs_in(first, period, sources, atlases, payee)
}

fn add_region(edit groups: Groups, region: Countries, period: Days, runs: [Run]) {
  proved require covers_each_day_once(runs, period)
  proved require every country: Country {
    every day: Day {
      if region.has(country) { times_covered(groups, country, day) == 0 }
    }
  }

  claim every country: Country {
    every run: Run {
      has_run(groups, country, run)
        == (has_run(old groups, country, run) or region.has(country) and runs.has(run))
    }
  }

  claim every run: Run { groups.has(run) == ((old groups).has(run) or runs.has(run)) }
  claim every country: Country {
    every day: Day {
      times_covered(groups, country, day)
        == if region.has(country) {
          Int(period.has(day))
        } else {
          times_covered(old groups, country, day)
        }
    }
  }

  for at, run in runs {
    invariant every country: Country {
      every other: Run {
        has_run(groups, country, other)
          == (has_run(old groups, country, other) or region.has(country) and runs[..at].has(other))
      }
    }

    invariant every country: Country {
      every day: Day {
        times_covered(groups, country, day)
          == if region.has(country) {
            Int(any done in runs[..at] { done.days.has(day) })
          } else {
            times_covered(old groups, country, day)
          }
      }
    }

    prove every country: Country {
      if region.has(country) {
        times_covered(groups, country, run.days.first) == 0 and not has_run(groups, country, run)
      }
    }

    groups.get_or_insert(run, Countries.of([])).add_all(region)
  }
}
