import ./fraction { Fraction }
import ./places { Days }

fn in_countries(list: [Country]) -> Scope {
  Scope { countries: Countries.of(list), days: Days { first: 0, last: 9 } }
}

test "overlapping territories are cut where they meet" {
  var atlas = Atlas.unclaimed()
  atlas.apply(in_countries([1, 2]), Move { from: none, to: "ann", share: Fraction(1, 2) })
  atlas.apply(in_countries([2, 3]), Move { from: none, to: "ann", share: Fraction(1, 3) })

  countries: List<Country> = [0, 1, 2, 3]
  expect countries.map(country => "{atlas.owners(country, 5).share_of("ann")}")
    == ["0", "1/2", "5/6", "1/3"]
  expect atlas.zones.size == 4

  sale = Move { from: "ann", to: "bo", share: Fraction(1, 2) }
  expect atlas.find_obstacle(in_countries([1, 2]), sale) is none
  found = atlas.find_obstacle(in_countries([1, 2, 3]), sale) else panic("ann has only a third in 3")
  expect found.describe(Countries.all()) == "in AD, from 1970-01-01 through 1970-01-10"
}
