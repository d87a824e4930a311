// Groups the countries that several songs all treat alike.

import ./atlas { Atlas }
import ./places { Countries, Country }

// No region is empty. Each of these countries is in exactly one, and no other is in any.
pub spec fn is_partition(regions: [Countries], countries: Countries) -> Bool {
  (every region in regions {
    any country: Country { region.has(country) }
  })
    and every country: Country {
      regions.count(region => region.has(country)) == Int(countries.has(country))
    }
}

pub spec fn are_together(regions: [Countries], one: Country, other: Country) -> Bool {
  any region in regions { region.has(one) and region.has(other) }
}

// Lays the atlases' zones over one another, in just these countries.
pub fn regions_of(atlases: [read Atlas], countries: Countries) -> List<Countries> {
  proved require any country: Country { countries.has(country) }
  claim is_partition(result, countries)
  claim every one: Country {
    every other: Country {
      if are_together(result, one, other) {
        every atlas in atlases { atlas.timeline(one) == atlas.timeline(other) }
      }
    }
  }

  var regions: List<Countries> = [countries]
  for atlas in atlases {
    for zone in atlas.zone_countries() { cut_along(edit regions, countries, zone) }
  }

  regions
}

// Cuts each region that's partly inside the zone and partly outside.
fn cut_along(edit regions: List<Countries>, countries: Countries, zone: Countries) {
  proved require is_partition(regions, countries)
  claim is_partition(regions, countries)
  claim every one: Country {
    every other: Country {
      if are_together(regions, one, other) {
        are_together(old regions, one, other) and zone.has(one) == zone.has(other)
      }
    }
  }

  count = regions.size
  for at in 0..count {
    invariant every i in 0..regions.size { at <= i < count or not regions[i].straddles(zone) }

    invariant every one: Country {
      every other: Country {
        if are_together(regions, one, other) { are_together(old regions, one, other) }
      }
    }

    if regions[at].straddles(zone) {
      regions.push(regions[at].without(zone))
      regions[at] = regions[at].shared_with(zone)
    }
  }
}
