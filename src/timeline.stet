// Who owns a song on each day, in countries that have all been treated alike.

import ./places { Day, Days, first_day, last_day }
import ./split { Move, Split }

// It lasts until the next span begins.
type Span { first: Day, owners: Split }

pub type Timeline { spans: List<Span> }
  claim @spans.size > 0 and @spans[0].first == first_day
  claim every j in 0..@spans.size {
    every i in 0..j { @spans[i].first < @spans[j].first }
  }

pub fn Timeline.unclaimed() -> Timeline {
  claim every day: Day { result.on(day).parts.size == 0 }

  Timeline { spans: [Span { first: first_day, owners: Split.empty() }] }
}

pub fn Timeline.on(self, day: Day) -> read Split { @spans[@index_of(day)].owners }

pub fn Timeline.has_owners(self) -> Bool {
  claim result == any day: Day { @on(day).parts.size > 0 }

  @spans.any(span => not span.owners.parts.is_empty())
}

// The first day of a period, and each later one in it on which the owners may change.
pub fn Timeline.first_days(self, period: Days) -> List<Day> {
  claim result.has(period.first) and @changes_only_on(result, period)
  claim every day in result { period.has(day) }

  spans = @spans[@index_of(period.first)..@index_of(period.last) + 1]
  spans.map(span => max(span.first, period.first))
}

pub spec fn Timeline.changes_only_on(self, days: [Day], period: Days) -> Bool {
  opaque
  every from: Day {
    every to: Day {
      if period.first <= from <= to <= period.last and not any day in days { from < day <= to } {
        @on(from) == @on(to)
      }
    }
  }
}

pub proof fn more_days_do_no_harm(timeline: Timeline, days: [Day], more: [Day], period: Days) {
  require timeline.changes_only_on(days, period) and every day in days { more.has(day) }
  claim timeline.changes_only_on(more, period)
}

// Returns the first run of these days on which the move isn't allowed.
pub fn Timeline.find_obstacle(self, days: Days, move: Move) -> Days? {
  claim if result is some(found) {
    every day: Day {
      if found.has(day) { days.has(day) and not @on(day).allows(move) }
    }
  }

  claim if result is none {
    every day: Day {
      if days.has(day) { @on(day).allows(move) }
    }
  }

  for at in @index_of(days.first)..@index_of(days.last) + 1 {
    if not @spans[at].owners.can_apply(move) { return @days_of(at).shared_with(days) }
  }

  none
}

// The move has been made on these days, and the other days are as they were.
pub spec fn Timeline.follows(self, before: Timeline, days: Days, move: Move) -> Bool {
  every day: Day {
    if days.has(day) { move.turns(before.on(day), @on(day)) } else { @on(day) == before.on(day) }
  }
}

pub fn Timeline.apply(edit self, days: Days, move: Move) {
  proved require every day: Day {
    if days.has(day) { @on(day).allows(move) }
  }

  claim @follows(old self, days, move)

  @cut_before(days.first)
  if days.last < last_day { @cut_before(days.last + 1) }
  (from, to) = (@index_of(days.first), @index_of(days.last) + 1)

  spec cut = self
  prove every day: Day { days.has(day) == (from <= cut.index_of(day) < to) }
  prove every at in from..to {
    cut.index_of(@spans[at].first) == at and @spans[at].owners.allows(move)
  }

  apply_to_each(edit @spans, from, to, move)
  prove every day: Day { @index_of(day) == cut.index_of(day) }
}

fn apply_to_each(edit spans: List<Span>, from: Int, to: Int, move: Move) {
  proved require 0 <= from <= to <= spans.size
    and every at in from..to { spans[at].owners.allows(move) }
  claim is_applied(old spans, spans, from, to, move)

  for at in from..to { spans[at].owners.apply(move) }
}

spec fn is_applied(before: [Span], after: [Span], from: Int, to: Int, move: Move) -> Bool {
  after.size == before.size and every at in 0..after.size {
    after[at].first == before[at].first
      and if from <= at < to {
        move.turns(before[at].owners, after[at].owners)
      } else {
        after[at].owners == before[at].owners
      }
  }
}

spec fn Timeline.begins_on(self, day: Day) -> Bool { @spans[@index_of(day)].first == day }

fn Timeline.cut_before(edit self, first: Day) {
  claim every day: Day { @on(day) == (old self).on(day) }
  claim @begins_on(first) and every day: Day {
    if (old self).begins_on(day) { @begins_on(day) }
  }

  at = @index_of(first)
  if @spans[at].first < first {
    @spans.insert(at + 1, Span { first, owners: @spans[at].owners })
  }
}

fn Timeline.index_of(self, day: Day) -> Int {
  claim 0 <= result < @spans.size
  claim every at in 0..@spans.size { (@spans[at].first <= day) == (at <= result) }

  @spans.partition_point(span => span.first <= day) - 1
}

fn Timeline.days_of(self, at: Size) -> Days {
  require at < @spans.size

  last = if @spans.get(at + 1) is some(next) { next.first - 1 } else { last_day }
  Days { first: @spans[at].first, last }
}
