// Divides time into runs, in each of which a report says the same of one country.

import ./atlas { Atlas }
import ./places { Country, Day, Days }
import ./split { Split }
import ./timeline { Timeline, more_days_do_no_harm }

// What a report says about a place, given the owners there in each of some atlases.
pub trait Survey {
  type Finding: Key + Copy + Owned

  spec atlas_count(self) -> Int
  spec is_right(self, finding: Self.Finding?, owners: [Split]) -> Bool

  // Returns none for a place that the report leaves out.
  find(self, owners: [read Split]) -> Self.Finding? uses nothing
    proved require owners.size == @atlas_count()
    claim @is_right(result, owners)
}

// Days on which one country's finding stays the same, or none where a report leaves those days out.
pub data Run<T> { days: Days, finding: T? }

pub spec fn owners_in(atlases: [Atlas], country: Country, day: Day) -> [Split] {
  opaque

  claim result.size == atlases.size
  claim every at, atlas in atlases { result[at] == atlas.owners(country, day) }

  atlases.map(atlas => atlas.owners(country, day))
}

pub spec fn is_right_run<S: Survey>(
  run: Run<S.Finding>,
  country: Country,
  survey: S,
  atlases: [Atlas],
) -> Bool {
  every day: Day {
    if run.days.has(day) {
      survey.is_right(run.finding, owners_in(atlases, country, day))
    }
  }
}

pub fn runs_in<S: Survey>(
  country: Country,
  period: Days,
  survey: S,
  atlases: [read Atlas],
) -> List<Run<S.Finding>> {
  proved require atlases.size == survey.atlas_count()
  claim covers_each_day_once(result, period)
  claim every run in result { is_right_run(run, country, survey, atlases) }

  timelines = atlases.map(atlas => atlas.timeline(country))
  changes = changes_in(timelines, period)
  var runs = List<Run<S.Finding>>()
  for at, first in changes {
    invariant every run in runs {
      every day: Day {
        if run.days.has(day) and (at == changes.size or day < changes[at]) {
          survey.is_right(run.finding, owners_in(atlases, country, day))
        }
      }
    }

    owners = timelines.map(timeline => timeline.on(first))
    finding = survey.find(owners)
    prove every day: Day {
      if first <= day <= period.last and (at + 1 == changes.size or day < changes[at + 1]) {
        survey.is_right(finding, owners_in(atlases, country, day))
      }
    } by {
      prove not any change in changes { first < change <= day }
      prove every timeline in timelines { timeline.on(first) == timeline.on(day) }
      prove owners_in(atlases, country, day) == owners
    }

    go_on_with(edit runs, period, first, finding)
  }

  runs
}

// The period's first day, and those in it on which any of the owners may change, in order.
fn changes_in(timelines: [read Timeline], period: Days) -> List<Day> {
  claim timelines.is_empty() or result.first() == period.first
  claim every day in result { period.has(day) }
  claim every j in 0..result.size {
    every i in 0..j { result[i] < result[j] }
  }

  claim every timeline in timelines { timeline.changes_only_on(result, period) }

  var changes = timelines.flat_map(timeline => timeline.first_days(period))
  changes.sort()
  changes.dedup()
  prove every timeline in timelines {
    changes.has(period.first) and timeline.changes_only_on(changes, period)
  } by {
    more_days_do_no_harm(timeline, timeline.first_days(period), changes, period)
  }

  changes
}

// The runs are in order, and cover just the period, with no gap and no overlap.
pub spec fn covers_each_day_once<T>(runs: [Run<T>], period: Days) -> Bool {
  runs.last()?.days.last == period.last
    and (every run in runs {
      period.first <= run.days.first and run.days.last <= period.last
    })
    and (every day: Day {
      if period.has(day) {
        any run in runs { run.days.has(day) }
      }
    })
    and every j in 0..runs.size {
      every i in 0..j { runs[i].days.last < runs[j].days.first }
    }
}

// Gives the period's days from `first` on this finding.
fn go_on_with<T: Key + Owned>(edit runs: List<Run<T>>, period: Days, first: Day, take finding: T?) {
  proved require period.has(first)
  proved require if runs.is_empty() {
    first == period.first
  } else {
    covers_each_day_once(runs, period)
  }

  proved require every run in runs { run.days.first < first }
  claim covers_each_day_once(runs, period) and every run in runs { run.days.first <= first }
  claim every at, run in runs {
    every day: Day {
      if run.days.has(day) {
        if day >= first {
          run.finding == old finding
        } else {
          (old runs).get(at) is some(was) and was.days.has(day) and was.finding == run.finding
        }
      }
    }
  }

  if not runs.is_empty() {
    edit previous = runs[runs.size - 1]
    if previous.finding == finding { return }
    previous.days.last = first - 1
  }

  runs.push(Run { days: Days { first, last: period.last }, finding })
}
