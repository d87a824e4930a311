// Divides time into runs, in each of which a song's shares in one country are the same.

import ./atlas { Atlas }
import ./places { Country, Day, Days }
import ./shares { Payee, Shares, is_due, units_due }
import ./split { Split }
import ./timeline { Timeline, more_days_do_no_harm }

// Days on which one country's shares stay the same, or none where a report leaves those days out.
pub data Run { days: Days, shares: Shares? }

// A report for a payee has only the places where one of the song's sources owes them something.
// With no payee, it has every place.
pub spec fn is_reported(owners: [Split], payee: Payee?) -> Bool {
  opaque
  if payee is some(wanted) {
    any split in owners { units_due(split, wanted) > 0 }
  } else {
    true
  }
}

pub spec fn are_right(shares: Shares?, sources: Split, owners: [Split], payee: Payee?) -> Bool {
  (shares is not none) == is_reported(owners, payee)
    and if shares is some(blend) { blend.is_blend(sources, owners) } else { true }
}

pub spec fn owners_in(atlases: [Atlas], country: Country, day: Day) -> [Split] {
  opaque

  claim result.size == atlases.size
  claim every at, atlas in atlases { result[at] == atlas.owners(country, day) }

  atlases.map(atlas => atlas.owners(country, day))
}

pub spec fn Run.is_right(
  self,
  country: Country,
  sources: Split,
  atlases: [Atlas],
  payee: Payee?,
) -> Bool {
  every day: Day {
    if @days.has(day) {
      are_right(@shares, sources, owners_in(atlases, country, day), payee)
    }
  }
}

pub fn runs_in(
  country: Country,
  period: Days,
  sources: Split,
  atlases: [read Atlas],
  payee: Payee?,
) -> List<Run> {
  proved require sources.is_exact()
  require atlases.size == sources.parts.size
  claim covers_each_day_once(result, period)
  claim every run in result { run.is_right(country, sources, atlases, payee) }

  timelines = atlases.map(atlas => atlas.timeline(country))
  changes = changes_in(timelines, period)
  var runs = List<Run>()
  for at, first in changes {
    invariant every run in runs {
      every day: Day {
        if run.days.has(day) and (at == changes.size or day < changes[at]) {
          are_right(run.shares, sources, owners_in(atlases, country, day), payee)
        }
      }
    }

    owners = timelines.map(timeline => timeline.on(first))
    shares = shares_to_report(sources, owners, payee)
    prove every day: Day {
      if first <= day <= period.last and (at + 1 == changes.size or day < changes[at + 1]) {
        are_right(shares, sources, owners_in(atlases, country, day), payee)
      }
    } by {
      prove not any change in changes { first < change <= day }
      prove every timeline in timelines { timeline.on(first) == timeline.on(day) }
      prove owners_in(atlases, country, day) == owners
    }

    go_on_with(edit runs, period, first, shares)
  }

  runs
}

// Blending takes work for each owner, so it's only done for a place that will be reported.
fn shares_to_report(sources: Split, owners: [read Split], payee: Payee?) -> Shares? {
  proved require sources.is_exact()
  require owners.size == sources.parts.size
  claim are_right(result, sources, owners, payee)

  if payee is some(wanted) and not owners.any(split => is_due(split, wanted)) { return none }
  Shares.blend(sources, owners).in_lowest_terms()
}

// The period's first day, and those in it on which any of the owners may change, in order.
fn changes_in(timelines: [read Timeline], period: Days) -> List<Day> {
  claim timelines.is_empty() or result.first() == period.first
  claim every day in result { period.has(day) }
  claim every j in 0..result.size {
    every i in 0..j { result[i] < result[j] }
  }

  claim every timeline in timelines { timeline.changes_only_on(result, period) }

  var changes = timelines.flat_map(timeline => timeline.first_days(period))
  changes.sort()
  changes.dedup()
  prove every timeline in timelines {
    changes.has(period.first) and timeline.changes_only_on(changes, period)
  } by {
    more_days_do_no_harm(timeline, timeline.first_days(period), changes, period)
  }

  changes
}

// The runs are in order, and cover just the period, with no gap and no overlap.
pub spec fn covers_each_day_once(runs: [Run], period: Days) -> Bool {
  runs.last()?.days.last == period.last
    and (every run in runs {
      period.first <= run.days.first and run.days.last <= period.last
    })
    and (every day: Day {
      if period.has(day) {
        any run in runs { run.days.has(day) }
      }
    })
    and every j in 0..runs.size {
      every i in 0..j { runs[i].days.last < runs[j].days.first }
    }
}

// Gives the period's days from `first` on these shares.
fn go_on_with(edit runs: List<Run>, period: Days, first: Day, take shares: Shares?) {
  proved require period.has(first)
  proved require if runs.is_empty() {
    first == period.first
  } else {
    covers_each_day_once(runs, period)
  }

  proved require every run in runs { run.days.first < first }
  claim covers_each_day_once(runs, period) and every run in runs { run.days.first <= first }
  claim every at, run in runs {
    every day: Day {
      if run.days.has(day) {
        if day >= first {
          run.shares == old shares
        } else {
          (old runs).get(at) is some(was) and was.days.has(day) and was.shares == run.shares
        }
      }
    }
  }

  if not runs.is_empty() {
    edit previous = runs[runs.size - 1]
    if previous.shares == shares { return }
    previous.days.last = first - 1
  }

  runs.push(Run { days: Days { first, last: period.last }, shares })
}
