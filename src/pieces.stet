// Divides territory and time into pieces, in each of which a song's shares are the same.

import ./atlas { Atlas }
import ./places { Countries, Country, Day, Days, Scope, first_day, last_day }
import ./shares { Shares }
import ./split { Split }
import ./timeline { Timeline, more_days_do_no_harm }

pub data Piece { scope: Scope, shares: Shares }

// Days on which one country's shares stay the same.
data Run { days: Days, shares: Shares }

pub spec fn owners_in(atlases: [Atlas], country: Country, day: Day) -> [Split] {
  opaque

  claim result.size == atlases.size
  claim every at, atlas in atlases { result[at] == atlas.owners(country, day) }

  atlases.map(atlas => atlas.owners(country, day))
}

// Takes the songs that this one comes from, and the atlas of each. Each piece lasts as long as its
// shares do, and has all the countries with those shares for just those days. So the pieces depend
// only on the shares, and not on the entries that led to them. They're in order of first day, and
// then of first country.
pub fn pieces_of(sources: Split, atlases: [read Atlas]) -> List<Piece> {
  proved require sources.is_exact()
  require atlases.size == sources.parts.size
  claim covers_each_place_once(result)
  claim every piece in result {
    every country: Country {
      every day: Day {
        if piece.scope.has(country, day) {
          piece.shares.is_blend(sources, owners_in(atlases, country, day))
        }
      }
    }
  }

  countries_by_run = group_runs(sources, atlases)
  var pieces = countries_by_run.map((run, countries) => {
    Piece { scope: Scope { countries, days: run.days }, shares: run.shares }
  })

  pieces.sort_by(
    piece => (
      piece.scope.days.first,
      piece.scope.countries.first() else panic("a piece has a country"),
    )
  )
  pieces
}

pub spec fn covers_each_place_once(pieces: [Piece]) -> Bool {
  (every piece in pieces {
    any country: Country { piece.scope.countries.has(country) }
  })
    and every country: Country {
      every day: Day { pieces.count(piece => piece.scope.has(country, day)) == 1 }
    }
}

// The countries that have each run.
type Groups = Map<Run, Countries>

spec fn times_covered(groups: Groups, country: Country, day: Day) -> Int {
  groups.entry_list().count(group => group.value.has(country) and group.key.days.has(day))
}

spec fn has_run(groups: Groups, country: Country, run: Run) -> Bool {
  groups.get(run) is some(countries) and countries.has(country)
}

fn group_runs(sources: Split, atlases: [read Atlas]) -> Groups {
  proved require sources.is_exact()
  require atlases.size == sources.parts.size
  claim every _, countries in result {
    any country: Country { countries.has(country) }
  }

  claim every country: Country {
    every day: Day { times_covered(result, country, day) == 1 }
  }

  claim every country: Country {
    every run: Run {
      if has_run(result, country, run) { run.is_right(country, sources, atlases) }
    }
  }

  var groups = Groups()
  regions = regions_of(atlases)
  for at, region in regions {
    invariant every _, countries in groups {
      any country: Country { countries.has(country) }
    }

    invariant every country: Country {
      every day: Day {
        times_covered(groups, country, day) == regions[..at].count(done => done.has(country))
      }
    }

    invariant every country: Country {
      every run: Run {
        if has_run(groups, country, run) { run.is_right(country, sources, atlases) }
      }
    }

    first = region.first() else panic("a region has a country")
    runs = runs_in(first, sources, atlases)
    prove every country: Country {
      every day: Day {
        if region.has(country) {
          owners_in(atlases, country, day) == owners_in(atlases, first, day)
        }
      }
    } by {
      prove are_together(regions, country, first)
    }

    prove every country: Country {
      every run in runs {
        if region.has(country) { run.is_right(country, sources, atlases) }
      }
    }

    prove every country: Country {
      if region.has(country) { regions[..at].count(done => done.has(country)) == 0 }
    }

    add_region(edit groups, region, runs)
  }

  groups
}

fn add_region(edit groups: Groups, region: Countries, runs: [Run]) {
  proved require covers_each_day_once(runs)
  proved require every country: Country {
    every day: Day {
      if region.has(country) { times_covered(groups, country, day) == 0 }
    }
  }

  claim every country: Country {
    every run: Run {
      has_run(groups, country, run)
        == (has_run(old groups, country, run) or region.has(country) and runs.has(run))
    }
  }

  claim every run: Run { groups.has(run) == ((old groups).has(run) or runs.has(run)) }
  claim every country: Country {
    every day: Day {
      times_covered(groups, country, day)
        == if region.has(country) { 1 } else { times_covered(old groups, country, day) }
    }
  }

  for at, run in runs {
    invariant every country: Country {
      every other: Run {
        has_run(groups, country, other)
          == (has_run(old groups, country, other) or region.has(country) and runs[..at].has(other))
      }
    }

    invariant every country: Country {
      every day: Day {
        times_covered(groups, country, day)
          == if region.has(country) {
            Int(any done in runs[..at] { done.days.has(day) })
          } else {
            times_covered(old groups, country, day)
          }
      }
    }

    prove every country: Country {
      if region.has(country) {
        times_covered(groups, country, run.days.first) == 0 and not has_run(groups, country, run)
      }
    }

    groups.get_or_insert(run, Countries.of([])).add_all(region)
  }
}

spec fn is_partition(regions: [Countries]) -> Bool {
  (every region in regions {
    any country: Country { region.has(country) }
  }) and every country: Country { regions.count(region => region.has(country)) == 1 }
}

spec fn are_together(regions: [Countries], one: Country, other: Country) -> Bool {
  any region in regions { region.has(one) and region.has(other) }
}

// Lays the atlases' zones over one another.
fn regions_of(atlases: [read Atlas]) -> List<Countries> {
  claim is_partition(result)
  claim every one: Country {
    every other: Country {
      if are_together(result, one, other) {
        every atlas in atlases { atlas.timeline(one) == atlas.timeline(other) }
      }
    }
  }

  var regions: List<Countries> = [Countries.all()]
  for atlas in atlases {
    for zone in atlas.zone_countries() { cut_along(edit regions, zone) }
  }

  regions
}

fn cut_along(edit regions: List<Countries>, zone: Countries) {
  proved require is_partition(regions)
  claim is_partition(regions)
  claim every one: Country {
    every other: Country {
      if are_together(regions, one, other) {
        are_together(old regions, one, other) and zone.has(one) == zone.has(other)
      }
    }
  }

  count = regions.size
  for at in 0..count {
    invariant every i in 0..regions.size {
      at <= i < count or not regions[i].overlaps(zone) or regions[i].is_inside(zone)
    }

    invariant every one: Country {
      every other: Country {
        if are_together(regions, one, other) { are_together(old regions, one, other) }
      }
    }

    if regions[at].overlaps(zone) and not regions[at].is_inside(zone) {
      regions.push(regions[at].without(zone))
      regions[at] = regions[at].shared_with(zone)
    }
  }
}

spec fn Run.is_right(self, country: Country, sources: Split, atlases: [Atlas]) -> Bool {
  every day: Day {
    if @days.has(day) { @shares.is_blend(sources, owners_in(atlases, country, day)) }
  }
}

fn runs_in(country: Country, sources: Split, atlases: [read Atlas]) -> List<Run> {
  proved require sources.is_exact()
  require atlases.size == sources.parts.size
  claim covers_each_day_once(result)
  claim every run in result { run.is_right(country, sources, atlases) }

  timelines = atlases.map(atlas => atlas.timeline(country))
  changes = changes_in(timelines)
  var runs = List<Run>()
  for at, first in changes {
    invariant every run in runs {
      every day: Day {
        if run.days.has(day) and (at == changes.size or day < changes[at]) {
          run.shares.is_blend(sources, owners_in(atlases, country, day))
        }
      }
    }

    owners = timelines.map(timeline => timeline.on(first))
    shares = Shares.blend(sources, owners).in_lowest_terms()
    prove every day: Day {
      if first <= day and (at + 1 == changes.size or day < changes[at + 1]) {
        shares.is_blend(sources, owners_in(atlases, country, day))
      }
    } by {
      prove not any change in changes { first < change <= day }
      prove every timeline in timelines { timeline.on(first) == timeline.on(day) }
      prove owners_in(atlases, country, day) == owners
    }

    go_on_with(edit runs, first, shares)
  }

  runs
}

// The days on which any of the owners may change, in order.
fn changes_in(timelines: [read Timeline]) -> List<Day> {
  claim timelines.is_empty() or result.first() == first_day
  claim every j in 0..result.size {
    every i in 0..j { result[i] < result[j] }
  }

  claim every timeline in timelines { timeline.changes_only_on(result) }

  var changes = timelines.flat_map(timeline => timeline.first_days())
  changes.sort()
  changes.dedup()
  prove every timeline in timelines {
    changes.has(first_day) and timeline.changes_only_on(changes)
  } by {
    more_days_do_no_harm(timeline, timeline.first_days(), changes)
  }

  changes
}

// The runs are in order, with no gap and no overlap.
spec fn covers_each_day_once(runs: [Run]) -> Bool {
  runs.last()?.days.last == last_day
    and (every day: Day {
      any run in runs { run.days.has(day) }
    })
    and every j in 0..runs.size {
      every i in 0..j { runs[i].days.last < runs[j].days.first }
    }
}

// Gives every day from `first` on these shares.
fn go_on_with(edit runs: List<Run>, first: Day, take shares: Shares) {
  proved require if runs.is_empty() { first == first_day } else { covers_each_day_once(runs) }
  proved require every run in runs { run.days.first < first }
  claim covers_each_day_once(runs) and every run in runs { run.days.first <= first }
  claim every at, run in runs {
    every day: Day {
      if run.days.has(day) {
        if day >= first {
          run.shares == old shares
        } else {
          (old runs).get(at) is some(was) and was.days.has(day) and was.shares == run.shares
        }
      }
    }
  }

  if not runs.is_empty() {
    edit previous = runs[runs.size - 1]
    if previous.shares == shares { return }
    previous.days.last = first - 1
  }

  runs.push(Run { days: Days { first, last: last_day }, shares })
}
