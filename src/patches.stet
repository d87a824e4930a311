// Divides territory and time into patches, in each of which a report says the same.

import ./atlas { Atlas }
import ./places { Countries, Country, Day, Days, Scope }
import ./regions { regions_of }
import ./runs { Run, Survey, covers_each_day_once, is_right_run, owners_in, runs_in }

// A caller gets each one as a report's `Piece`, or as a preview's `Change`.
pub data Patch<T> { scope: Scope, finding: T }

// Divides just the scope. Within that, each patch lasts as long as its finding does, and has all
// the countries with that finding for just those days. So the patches depend only on the findings,
// and not on the entries that led to them. They're in order of first day, and then of first
// country. A place with no finding is left out.
pub fn patches_of<S: Survey>(
  survey: S,
  atlases: [read Atlas],
  scope: Scope,
) -> List<Patch<S.Finding>> {
  proved require atlases.size == survey.atlas_count()
  proved require any country: Country { scope.countries.has(country) }
  claim every patch in result {
    any country: Country { patch.scope.countries.has(country) }
  }

  claim every country: Country {
    every day: Day {
      times = result.count(patch => patch.scope.has(country, day))
      if scope.has(country, day) {
        times == 1 or times == 0 and survey.is_right(none, owners_in(atlases, country, day))
      } else {
        times == 0
      }
    }
  }

  claim every patch in result {
    every country: Country {
      every day: Day {
        if patch.scope.has(country, day) {
          survey.is_right(patch.finding, owners_in(atlases, country, day))
        }
      }
    }
  }

  groups = group_runs(survey, atlases, scope)
  spec entries = groups.entry_list()
  prove every group in entries {
    every country: Country {
      every day: Day {
        if group.value.has(country) and group.key.days.has(day) {
          survey.is_right(group.key.finding, owners_in(atlases, country, day))
        }
      }
    }
  }

  var patches = with_findings(groups)
  patches.sort_by(
    patch => (
      patch.scope.days.first,
      patch.scope.countries.first() else panic("a patch has a country"),
    )
  )
  patches
}

// The countries that have each run.
type Groups<T: Key> = Map<Run<T>, Countries>

spec fn times_covered<T: Key>(groups: Groups<T>, country: Country, day: Day) -> Int {
  groups.entry_list().count(group => group.value.has(country) and group.key.days.has(day))
}

spec fn has_run<T: Key>(groups: Groups<T>, country: Country, run: Run<T>) -> Bool {
  groups.get(run) is some(countries) and countries.has(country)
}

// Makes a patch of each group, but for those that the report leaves out.
fn with_findings<T: Key + Copy + Owned>(groups: Groups<T>) -> List<Patch<T>> {
  spec entries = groups.entry_list()
  claim every patch in result {
    any group in entries {
      group.key.finding == patch.finding
        and group.key.days == patch.scope.days
        and identical(group.value, patch.scope.countries)
    }
  }

  claim every country: Country {
    every day: Day {
      result.count(patch => patch.scope.has(country, day)) == entries.count(
        group => group.value.has(country)
          and group.key.days.has(day)
          and group.key.finding is not none
      )
    }
  }

  var patches = List<Patch<T>>()
  for at, entry in take groups.entry_list() {
    invariant every country: Country {
      every day: Day {
        patches.count(patch => patch.scope.has(country, day)) == entries[..at].count(
          group => group.value.has(country)
            and group.key.days.has(day)
            and group.key.finding is not none
        )
      }
    }

    MapEntry { key: run, value: countries } = take entry
    Run { days, finding } = take run
    if take finding is some(found) {
      patches.push(Patch { scope: Scope { countries, days }, finding: found })
    }
  }

  patches
}

fn group_runs<S: Survey>(survey: S, atlases: [read Atlas], scope: Scope) -> Groups<S.Finding> {
  proved require atlases.size == survey.atlas_count()
  proved require any country: Country { scope.countries.has(country) }
  claim every _, countries in result {
    any country: Country { countries.has(country) }
  }

  claim every country: Country {
    every day: Day {
      times_covered(result, country, day) == Int(scope.has(country, day))
    }
  }

  claim every country: Country {
    every run: Run<S.Finding> {
      if has_run(result, country, run) { is_right_run(run, country, survey, atlases) }
    }
  }

  var groups = Groups<S.Finding>()
  regions = regions_of(atlases, scope.countries)
  for at, region in regions {
    invariant every _, countries in groups {
      any country: Country { countries.has(country) }
    }

    invariant every country: Country {
      every day: Day {
        times_covered(groups, country, day)
          == if scope.days.has(day) { regions[..at].count(done => done.has(country)) } else { 0 }
      }
    }

    invariant every country: Country {
      every run: Run<S.Finding> {
        if has_run(groups, country, run) { is_right_run(run, country, survey, atlases) }
      }
    }

    runs = runs_throughout(region, scope.days, survey, atlases)
    prove every country: Country {
      if region.has(country) { regions[..at].count(done => done.has(country)) == 0 }
    }

    add_region(edit groups, region, scope.days, runs)
  }

  groups
}

// The atlases treat a region's countries alike, so the first stands for them all.
fn runs_throughout<S: Survey>(
  region: Countries,
  period: Days,
  survey: S,
  atlases: [read Atlas],
) -> List<Run<S.Finding>> {
  proved require atlases.size == survey.atlas_count()
  proved require every one: Country {
    every other: Country {
      if region.has(one) and region.has(other) {
        every atlas in atlases { atlas.timeline(one) == atlas.timeline(other) }
      }
    }
  }

  claim covers_each_day_once(result, period)
  claim every country: Country {
    every run in result {
      if region.has(country) { is_right_run(run, country, survey, atlases) }
    }
  }

  first = region.first() else panic("a region has a country")
  prove every country: Country {
    every day: Day {
      if region.has(country) {
        owners_in(atlases, country, day) == owners_in(atlases, first, day)
      }
    }
  }

  runs_in(first, period, survey, atlases)
}

fn add_region<T: Key + Copy + Owned>(
  edit groups: Groups<T>,
  region: Countries,
  period: Days,
  runs: [Run<T>],
) {
  proved require covers_each_day_once(runs, period)
  proved require every country: Country {
    every day: Day {
      if region.has(country) { times_covered(groups, country, day) == 0 }
    }
  }

  claim every country: Country {
    every run: Run<T> {
      has_run(groups, country, run)
        == (has_run(old groups, country, run) or region.has(country) and runs.has(run))
    }
  }

  claim every run: Run<T> { groups.has(run) == ((old groups).has(run) or runs.has(run)) }
  claim every country: Country {
    every day: Day {
      times_covered(groups, country, day)
        == if region.has(country) {
          Int(period.has(day))
        } else {
          times_covered(old groups, country, day)
        }
    }
  }

  for at, run in runs {
    invariant every country: Country {
      every other: Run<T> {
        has_run(groups, country, other)
          == (has_run(old groups, country, other) or region.has(country) and runs[..at].has(other))
      }
    }

    invariant every country: Country {
      every day: Day {
        times_covered(groups, country, day)
          == if region.has(country) {
            Int(any done in runs[..at] { done.days.has(day) })
          } else {
            times_covered(old groups, country, day)
          }
      }
    }

    prove every country: Country {
      if region.has(country) {
        times_covered(groups, country, run.days.first) == 0 and not has_run(groups, country, run)
      }
    }

    groups.get_or_insert(run, Countries.of([])).add_all(region)
  }
}
