// What a caller passes in, and the checks that it goes through. These types have no `where`, since
// C can't tell a broken one from a panic, and an accountant's typo deserves a refusal that names
// it.

import big
import time
import ./fraction { Fraction }
import ./places {
  Countries, Country, Day, Days, Scope, Territory, first_day, last_day, parse_country,
}
import ./refusal { Refusal }
import ./split { Move, Split }

pub data Date { year: Int, month: Int, day: Int }

// It includes both dates. An end that's none is open.
pub data Period { first: Date?, last: Date? }

// A fraction of a whole song, which has to be more than 0 and at most 1.
pub data Share { numerator: big.Integer, denominator: big.Integer }

// How much of a song an entry is about, where and when.
pub data Terms { share: Share, territory: Territory, period: Period }

// One of the songs in a medley, and how much of the medley it makes up.
pub data Ingredient { song: Text, share: Share }

pub fn check_name(role: Str, name: Str) fails Refusal {
  claim fails == name.is_empty()

  if name.is_empty() { fail Refusal(:invalid, "the {role} has no name") }
}

pub fn read_share(share: Share) -> Fraction fails Refusal {
  spec numerator = share.numerator.value()
  spec denominator = share.denominator.value()
  claim succeeds == (0 < numerator <= denominator)
  claim if succeeds {
    result.numerator.value() == numerator and result.denominator.value() == denominator
  }

  if share.numerator.sign() <= 0 or share.numerator.compare(share.denominator) > 0 {
    fail Refusal(
      :invalid,
      "a share has to be more than 0 and at most 1, and {share.numerator}/{share.denominator} isn't",
    )
  }

  Fraction { numerator: share.numerator.magnitude, denominator: share.denominator.magnitude }
}

pub fn read_country(code: Str) -> Country fails Refusal {
  parse_country(code)
    else fail Refusal(:invalid, "a country is two capital letters, and \"{code}\" isn't")
}

pub fn read_day(date: Date) -> Day fails Refusal {
  valid = time.Date.of(date.year, date.month, date.day) else fail Refusal(
    :invalid,
    "{date.year}-{date.month}-{date.day} isn't a date in the years 0 to 9999",
  )
  valid.day_number()
}

pub fn read_scope(terms: Terms) -> Scope fails Refusal {
  Scope { countries: read_territory(terms.territory), days: read_period(terms.period) }
}

fn read_territory(territory: Territory) -> Countries fails Refusal {
  listed = Countries.of(territory.codes.map(code => read_country(code)))
  countries = if territory.is_except { Countries.all().without(listed) } else { listed }
  if countries.first() is none { fail Refusal(:invalid, "the territory has no countries") }
  countries
}

fn read_period(period: Period) -> Days fails Refusal {
  first = if period.first is some(date) { read_day(date) } else { first_day }
  last = if period.last is some(date) { read_day(date) } else { last_day }
  if last < first { fail Refusal(:invalid, "the period ends before it begins") }
  Days { first, last }
}

pub fn Period.of(days: Days) -> Period {
  Period {
    first: if days.first == first_day { none } else { Date.of(days.first) },
    last: if days.last == last_day { none } else { Date.of(days.last) },
  }
}

fn Date.of(day: Day) -> Date {
  date = time.Date.from_day_number(day)
  Date { year: date.year, month: date.month, day: date.day }
}

pub fn read_recipe(ingredients: [Ingredient]) -> Split fails Refusal {
  claim if succeeds { result.is_exact() }

  var recipe = Split.empty()
  for ingredient in ingredients {
    check_name("medley's part", ingredient.song)
    recipe.apply(Move { from: none, to: ingredient.song, share: read_share(ingredient.share) })
  }

  total = Fraction { numerator: recipe.total_units(), denominator: recipe.whole }
  if total.numerator != total.denominator {
    fail Refusal(:invalid, "a medley's parts have to add up to 1, and these come to {total}")
  }

  recipe
}
