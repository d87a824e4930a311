// Who owns one song in each country on each day. Countries that have had the same moves share a
// zone, and each zone has a timeline. A zone is cut where an entry's territory runs through it, and
// joined to another that it catches up with, as when a claim is sent country by country.

part lemmas/atlas

import fnv
import splitmix
import ./places { Countries, Country, Day, Days, Scope }
import ./split { Move, Split, sale_keeps_total }
import ./timeline { Timeline }

type Zone {
  countries: Countries,
  timeline: Timeline,
  // The sum of its moves' hashes. The same moves give the same timeline in any order, so this finds
  // zones to join without comparing long timelines that differ only near their ends.
  fingerprint: u64 = 0,
}

pub type Atlas { zones: List<Zone> }
  claim every zone in @zones {
    any country: Country { zone.countries.has(country) }
  }
  // Each country is in exactly one zone.
  claim every country: Country {
    any zone in @zones { zone.countries.has(country) }
  }
  claim every country: Country {
    every j in 0..@zones.size {
      every i in 0..j {
        not (@zones[i].countries.has(country) and @zones[j].countries.has(country))
      }
    }
  }

pub fn Atlas.unclaimed() -> Atlas {
  claim every country: Country {
    every day: Day { result.owners(country, day).parts.size == 0 }
  }

  Atlas { zones: [Zone { countries: Countries.all(), timeline: Timeline.unclaimed() }] }
}

pub fn Atlas.owners(self, country: Country, day: Day) -> read Split { @timeline(country).on(day) }

pub fn Atlas.timeline(self, country: Country) -> read Timeline {
  @zones[@index_of(country)].timeline
}

// Somebody holds some of the song, somewhere and at some time.
pub spec fn Atlas.is_held(self) -> Bool {
  any country: Country {
    any day: Day { @owners(country, day).parts.size > 0 }
  }
}

pub spec fn Atlas.is_held_only_in(self, countries: Countries) -> Bool {
  opaque
  every country: Country {
    every day: Day {
      countries.has(country) or @owners(country, day).parts.size == 0
    }
  }
}

pub fn Atlas.has_owners(self) -> Bool {
  claim result == @is_held()

  @zones.any(zone => zone.timeline.has_owners())
}

pub fn Atlas.zone_countries(self) -> List<Countries> {
  claim every one: Country {
    every other: Country {
      if every zone in result { zone.has(one) == zone.has(other) } {
        @timeline(one) == @timeline(other)
      }
    }
  }

  @zones.map(zone => zone.countries)
}

pub spec fn Atlas.allows(self, scope: Scope, move: Move) -> Bool {
  every country: Country {
    every day: Day {
      if scope.has(country, day) { @owners(country, day).allows(move) }
    }
  }
}

// Returns a part of the scope in which the move isn't allowed, if there's any.
pub fn Atlas.find_obstacle(self, scope: Scope, move: Move) -> Scope? {
  claim (result is none) == @allows(scope, move)
  claim if result is some(found) {
    every country: Country {
      every day: Day {
        if found.has(country, day) {
          scope.has(country, day) and not @owners(country, day).allows(move)
        }
      }
    }
  }

  for zone in @zones {
    if not zone.countries.overlaps(scope.countries) { continue }
    if zone.timeline.find_obstacle(scope.days, move) is some(days) {
      return Scope { countries: zone.countries.shared_with(scope.countries), days }
    }
  }

  none
}

// The move has been made throughout the scope, and everywhere else is as it was.
pub spec fn Atlas.follows(self, before: Atlas, scope: Scope, move: Move) -> Bool {
  every country: Country {
    every day: Day {
      if scope.has(country, day) {
        move.turns(before.owners(country, day), @owners(country, day))
      } else {
        @owners(country, day) == before.owners(country, day)
      }
    }
  }
}

pub fn Atlas.apply(edit self, scope: Scope, move: Move) {
  proved require @allows(scope, move)
  claim @follows(old self, scope, move)

  hash = hash_of(scope.days, move)
  @cut_along(scope.countries)
  spec cut = self
  var moved = List<Size>(), others = List<u64>()
  for at in 0..@zones.size {
    invariant every i in 0..@zones.size {
      if i < at and cut.zones[i].countries.overlaps(scope.countries) {
        @zones[i].timeline.follows(cut.zones[i].timeline, scope.days, move)
      } else {
        @zones[i].timeline == cut.zones[i].timeline
      }
    }

    if @zones[at].countries.overlaps(scope.countries) {
      @zones[at].timeline.apply(scope.days, move)
      @zones[at].fingerprint +%= hash
      moved.push(at)
    } else {
      others.push(@zones[at].fingerprint)
    }
  }

  prove every country: Country { @index_of(country) == cut.index_of(country) }
  @join_caught_up(moved, others)
}

// What a move adds to a zone's fingerprint, by which `join_caught_up` finds the zones that have had
// the same moves. The share is taken to 64 binary places, so that 1/3 and 2/6 add the same.
fn hash_of(days: Days, move: Move) -> u64 {
  share = move.share.numerator.shl(64).div_rem(move.share.denominator)
    else panic("a denominator is never zero")
  var hash = splitmix.mix(splitmix.mix(u64.wrap(days.first)) +% u64.wrap(days.last))
  for limb in share.quotient.limbs { hash = splitmix.mix(hash +% limb) }
  hash = splitmix.mix(fnv.hash_64(move.from else "", hash))
  splitmix.mix(fnv.hash_64(move.to else "", hash))
}

// Cuts each zone that's partly inside these countries and partly outside.
fn Atlas.cut_along(edit self, countries: Countries) {
  claim every country: Country { @timeline(country) == (old self).timeline(country) }
  claim every zone in @zones { not zone.countries.straddles(countries) }

  count = @zones.size
  for at in 0..count {
    invariant every i in 0..@zones.size {
      at <= i < count or not @zones[i].countries.straddles(countries)
    }

    if @zones[at].countries.straddles(countries) { @cut(at, countries) }
  }
}

// Leaves a zone with only these countries, and gives its others a new zone at the end.
fn Atlas.cut(edit self, at: Size, countries: Countries) {
  require at < @zones.size
  proved require @zones[at].countries.straddles(countries)
  claim every country: Country { @timeline(country) == (old self).timeline(country) }
  claim @zones.size == old @zones.size + 1
  claim every i in 0..@zones.size {
    if i == at or i == old @zones.size {
      not @zones[i].countries.straddles(countries)
    } else {
      @zones[i] == (old @zones)[i]
    }
  }

  outside = Zone { ..@zones[at], countries: @zones[at].countries.without(countries) }
  @zones[at].countries = @zones[at].countries.shared_with(countries)
  @zones.push(outside)
}

// Joins each zone that has just had a move to any of the others that it's now like, given their
// fingerprints. Two that both had the move differed before it, so they aren't compared.
fn Atlas.join_caught_up(edit self, moved: [Size], others: [u64]) {
  proved require every at in moved { at < @zones.size }
  proved require every j in 0..moved.size {
    every i in 0..j { moved[i] < moved[j] }
  }

  claim every country: Country { @timeline(country) == (old self).timeline(country) }

  for at in reverse moved {
    if others.has(@zones[at].fingerprint) { @join(at) }
  }
}

// Gives a zone's countries to another that has the same timeline, if there's one.
fn Atlas.join(edit self, at: Size) {
  require at < @zones.size
  claim every country: Country { @timeline(country) == (old self).timeline(country) }
  claim @zones.size >= old @zones.size - 1

  for other in 0..@zones.size {
    if other != at and @zones[other].is_like(@zones[at]) {
      @zones[other].countries.add_all(@zones[at].countries)
      _ = @zones.remove(at)
      return
    }
  }
}

// Fingerprints can match by chance, so the timelines decide.
fn Zone.is_like(self, other: Zone) -> Bool {
  @fingerprint == other.fingerprint and @timeline == other.timeline
}

fn Atlas.index_of(self, country: Country) -> Int {
  claim 0 <= result < @zones.size
  claim every at in 0..@zones.size { @zones[at].countries.has(country) == (at == result) }

  @zones.find_where(zone => zone.countries.has(country)) else panic("every country has a zone")
}
