// Divides territory and time into pieces, in each of which a song's shares are the same.

import ./atlas { Atlas }
import ./places { Countries, Country, Day, Days, Scope, last_day }
import ./shares { Shares }
import ./split { Split }

pub data Piece { scope: Scope, shares: Shares }

// Days on which one country's shares stay the same.
data Run { days: Days, shares: Shares }

// Takes the songs that this one comes from, and the atlas of each. Each piece lasts as long as its
// shares do, and has all the countries with those shares for just those days. So the pieces depend
// only on the shares, and not on the entries that led to them. They're in order of first day, and
// then of first country.
pub fn pieces_of(sources: Split, atlases: [read Atlas]) -> List<Piece> {
  proved require sources.is_exact()
  require atlases.size == sources.parts.size

  var countries_by_run = Map<Run, Countries>()
  for region in regions_of(atlases) {
    country = region.first() else panic("a region has a country")
    for run in runs_in(country, sources, atlases) {
      countries_by_run.get_or_insert(run, Countries.of([])).add_all(region)
    }
  }

  var pieces = countries_by_run.map((run, countries) => {
    Piece { scope: Scope { countries, days: run.days }, shares: run.shares }
  })

  pieces.sort_by(
    piece => (
      piece.scope.days.first,
      piece.scope.countries.first() else panic("a piece has a country"),
    )
  )
  pieces
}

// Lays the atlases' zones over one another.
fn regions_of(atlases: [read Atlas]) -> List<Countries> {
  var regions: List<Countries> = [Countries.all()]
  for atlas in atlases {
    for zone in atlas.zone_countries() {
      for at in 0..regions.size {
        if regions[at].overlaps(zone) and not regions[at].is_inside(zone) {
          regions.push(regions[at].without(zone))
          regions[at] = regions[at].shared_with(zone)
        }
      }
    }
  }

  regions
}

fn runs_in(country: Country, sources: Split, atlases: [read Atlas]) -> List<Run> {
  proved require sources.is_exact()
  require atlases.size == sources.parts.size

  timelines = atlases.map(atlas => atlas.timeline(country))
  var changes = timelines.flat_map(timeline => timeline.first_days())
  changes.sort()
  changes.dedup()

  var runs = List<Run>()
  for first in changes {
    shares = Shares.blend(sources, timelines.map(timeline => timeline.on(first))).in_lowest_terms()
    if not runs.is_empty() {
      edit previous = runs[runs.size - 1]
      if previous.shares == shares { continue }
      previous.days.last = first - 1
    }

    runs.push(Run { days: Days { first, last: last_day }, shares })
  }

  runs
}
