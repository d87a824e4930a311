import random
import ./fraction { Fraction }
import ./places { Days }

fn in_countries(list: [Country]) -> Scope {
  Scope { countries: Countries.of(list), days: Days { first: 0, last: 9 } }
}

test "overlapping territories are cut where they meet" {
  var atlas = Atlas.unclaimed()
  atlas.apply(in_countries([1, 2]), Move { from: none, to: "ann", share: Fraction(1, 2) })
  atlas.apply(in_countries([2, 3]), Move { from: none, to: "ann", share: Fraction(1, 3) })

  countries: List<Country> = [0, 1, 2, 3]
  expect countries.map(country => "{atlas.owners(country, 5).share_of("ann")}")
    == ["0", "1/2", "5/6", "1/3"]
  expect atlas.zones.size == 4

  sale = Move { from: "ann", to: "bo", share: Fraction(1, 2) }
  expect atlas.find_obstacle(in_countries([1, 2]), sale) is none
  found = atlas.find_obstacle(in_countries([1, 2, 3]), sale) else panic("ann has only a third in 3")
  expect found.describe(Countries.all()) == "in AD, from 1970-01-01 through 1970-01-10"
}

type Few = Int where 1 <= it <= 3

data Claim { owner: Few, denominator: Few, first: Few, length: Few }

test "countries with the same claims share a zone, however those were sent" (
  feed: List<(Claim, [Bool; 6])>,
  seed: u64,
) {
  var lines = List<(Country, Claim)>()
  for (sent, is_covered) in feed {
    for country in 0..6 {
      if is_covered[country] { lines.push((country, sent)) }
    }
  }

  var rng = random.new(seed), atlas = Atlas.unclaimed()
  rng.shuffle(edit lines)
  for (country, Claim { owner, denominator, first, length }) in lines {
    scope = Scope { countries: Countries.of([country]), days: Days { first, last: first + length } }
    factor = u64(1 + rng.below(3))
    share = Fraction(factor, factor * u64(denominator))
    atlas.apply(scope, Move { from: none, to: "{owner}", share })
  }

  // The seventh country has no claims, and stands for the rest of the world.
  kinds = List.filled_by(7, country => {
    lines.filter(line => line.0 == country).map(line => "{line.1}").sorted()
  })

  expect atlas.zones.size <= Set.of(kinds).size
}

test "zones whose fingerprints match by chance keep their own owners" {
  moves = [Fraction(1, 1 << 62), Fraction(1, (1 << 62) - 1)].map(share => Move {
    from: none,
    to: "ann",
    share,
  })

  days = in_countries([1]).days
  expect hash_of(days, moves[0]) == hash_of(days, moves[1])

  var atlas = Atlas.unclaimed()
  for country in 0..4 { atlas.apply(in_countries([country]), moves[country % 2]) }
  for country in 0..4 {
    expect atlas.owners(country, 5).share_of("ann").equals(moves[country % 2].share)
  }

  expect atlas.zones.size == 3
}

// Otherwise each entry in a song with many zones would compare their timelines.
test "moves that differ in any one way have different hashes" {
  names: List<Text?> = [none, "ann", "bo"]
  var hashes = Set<u64>()
  for from in names {
    for to in names {
      for share in [Fraction(1, 1), Fraction(1, 3), Fraction(2, 3), Fraction(1, 1 << 60)] {
        for (first, last) in [(0, 0), (0, 1), (1, 1), (-1, 1)] {
          expect hashes.add(hash_of(Days { first, last }, Move { from, to, share }))
        }
      }
    }
  }
}
