// Who owns one song in each country on each day. Countries are grouped into zones, which are cut
// only where an entry's territory runs through them, and each zone has a timeline.

import ./places { Countries, Country, Day, Scope }
import ./split { Move, Split }
import ./timeline { Timeline }

type Zone { countries: Countries, timeline: Timeline }

pub type Atlas { zones: List<Zone> }
  claim every zone in @zones {
    any country: Country { zone.countries.has(country) }
  }
  // Each country is in exactly one zone.
  claim every country: Country {
    any zone in @zones { zone.countries.has(country) }
  }
  claim every country: Country {
    every j in 0..@zones.size {
      every i in 0..j {
        not (@zones[i].countries.has(country) and @zones[j].countries.has(country))
      }
    }
  }

pub fn Atlas.unclaimed() -> Atlas {
  claim every country: Country {
    every day: Day { result.owners(country, day).parts.size == 0 }
  }

  Atlas { zones: [Zone { countries: Countries.all(), timeline: Timeline.unclaimed() }] }
}

pub fn Atlas.owners(self, country: Country, day: Day) -> read Split { @timeline(country).on(day) }

pub fn Atlas.timeline(self, country: Country) -> read Timeline {
  @zones[@index_of(country)].timeline
}

// Somebody holds some of the song, somewhere and at some time.
pub spec fn Atlas.is_held(self) -> Bool {
  any country: Country {
    any day: Day { @owners(country, day).parts.size > 0 }
  }
}

pub spec fn Atlas.is_held_only_in(self, countries: Countries) -> Bool {
  opaque
  every country: Country {
    every day: Day {
      countries.has(country) or @owners(country, day).parts.size == 0
    }
  }
}

pub fn Atlas.has_owners(self) -> Bool {
  claim result == @is_held()

  @zones.any(zone => zone.timeline.has_owners())
}

pub fn Atlas.zone_countries(self) -> List<Countries> {
  claim every one: Country {
    every other: Country {
      if every zone in result { zone.has(one) == zone.has(other) } {
        @timeline(one) == @timeline(other)
      }
    }
  }

  @zones.map(zone => zone.countries)
}

pub spec fn Atlas.allows(self, scope: Scope, move: Move) -> Bool {
  every country: Country {
    every day: Day {
      if scope.has(country, day) { @owners(country, day).allows(move) }
    }
  }
}

// Returns a part of the scope in which the move isn't allowed, if there's any.
pub fn Atlas.find_obstacle(self, scope: Scope, move: Move) -> Scope? {
  claim (result is none) == @allows(scope, move)
  claim if result is some(found) {
    every country: Country {
      every day: Day {
        if found.has(country, day) {
          scope.has(country, day) and not @owners(country, day).allows(move)
        }
      }
    }
  }

  for zone in @zones {
    if not zone.countries.overlaps(scope.countries) { continue }
    if zone.timeline.find_obstacle(scope.days, move) is some(days) {
      return Scope { countries: zone.countries.shared_with(scope.countries), days }
    }
  }

  none
}

// The move has been made throughout the scope, and everywhere else is as it was.
pub spec fn Atlas.follows(self, before: Atlas, scope: Scope, move: Move) -> Bool {
  every country: Country {
    every day: Day {
      if scope.has(country, day) {
        move.turns(before.owners(country, day), @owners(country, day))
      } else {
        @owners(country, day) == before.owners(country, day)
      }
    }
  }
}

pub fn Atlas.apply(edit self, scope: Scope, move: Move) {
  proved require @allows(scope, move)
  claim @follows(old self, scope, move)

  @cut_along(scope.countries)
  spec cut = self
  for at in 0..@zones.size {
    invariant every i in 0..@zones.size {
      if i < at and cut.zones[i].countries.overlaps(scope.countries) {
        @zones[i].timeline.follows(cut.zones[i].timeline, scope.days, move)
      } else {
        @zones[i].timeline == cut.zones[i].timeline
      }
    }

    if @zones[at].countries.overlaps(scope.countries) {
      @zones[at].timeline.apply(scope.days, move)
    }
  }

  prove every country: Country { @index_of(country) == cut.index_of(country) }
}

// Cuts each zone that's partly inside these countries and partly outside.
fn Atlas.cut_along(edit self, countries: Countries) {
  claim every country: Country { @timeline(country) == (old self).timeline(country) }
  claim every zone in @zones { not zone.straddles(countries) }

  count = @zones.size
  for at in 0..count {
    invariant every i in 0..@zones.size { at <= i < count or not @zones[i].straddles(countries) }

    if @zones[at].straddles(countries) { @cut(at, countries) }
  }
}

fn Zone.straddles(self, countries: Countries) -> Bool {
  @countries.overlaps(countries) and not @countries.is_inside(countries)
}

// Leaves a zone with only these countries, and gives its others a new zone at the end.
fn Atlas.cut(edit self, at: Size, countries: Countries) {
  require at < @zones.size
  proved require @zones[at].straddles(countries)
  claim every country: Country { @timeline(country) == (old self).timeline(country) }
  claim @zones.size == old @zones.size + 1
  claim every i in 0..@zones.size {
    if i == at or i == old @zones.size {
      not @zones[i].straddles(countries)
    } else {
      @zones[i] == (old @zones)[i]
    }
  }

  outside = Zone {
    countries: @zones[at].countries.without(countries),
    timeline: @zones[at].timeline,
  }

  @zones[at].countries = @zones[at].countries.shared_with(countries)
  @zones.push(outside)
}

fn Atlas.index_of(self, country: Country) -> Int {
  claim 0 <= result < @zones.size
  claim every at in 0..@zones.size { @zones[at].countries.has(country) == (at == result) }

  @zones.find_where(zone => zone.countries.has(country)) else panic("every country has a zone")
}
