// What a caller passes in, and the checks that it goes through. These types have no `where`, since
// C can't tell a broken one from a panic, and an accountant's typo deserves a refusal that names
// it.

part lemmas/input

import big
import time
import ./fraction { Fraction, Ratio, ratio }
import ./places {
  Countries, Country, Day, Days, Scope, Territory, first_day, is_code, is_code_of, last_day,
  parse_country,
}
import ./refusal { Refusal }
import ./split { Move, Split, gift_adds_name, is_moved }

pub data Date { year: Int, month: Int, day: Int }

pub spec fn Date.is_valid(self) -> Bool {
  0 <= @year <= 9999 and 1 <= @month <= 12 and 1 <= @day <= time.month_length(@year, @month)
}

// Is negative, zero or positive as the date is before, on or after the day. It goes by the
// calendar's year, month and day, where the code counts days.
pub spec fn Date.compare(self, day: Day) -> Int {
  opaque
  other = time.date_of_epoch_day(day)
  if @year != other.year { return @year - other.year }
  if @month != other.month { return @month - other.month }
  @day - other.day
}

// It includes both dates. An end that's none is open.
pub data Period { first: Date?, last: Date? }

pub spec fn Period.has(self, day: Day) -> Bool {
  (if @first is some(first) { first.compare(day) <= 0 } else { true })
    and if @last is some(last) { last.compare(day) >= 0 } else { true }
}

pub spec fn Period.is_valid(self) -> Bool {
  (if @first is some(first) { first.is_valid() } else { true })
    and (if @last is some(last) { last.is_valid() } else { true })
    and any day: Day { @has(day) }
}

// A fraction of a whole song, which has to be more than 0 and at most 1.
pub data Share { numerator: big.Integer, denominator: big.Integer }

// How much of a song an entry is about, where and when.
pub data Terms { share: Share, territory: Territory, period: Period }

pub spec fn Terms.has(self, world: Countries, country: Country, day: Day) -> Bool {
  @territory.has(world, country) and @period.has(day)
}

// One of the songs in a medley, and how much of the medley it makes up.
pub data Ingredient { song: Text, share: Share }

// Adds up the ingredients' shares, or just those of one song.
pub spec fn sum_of(ingredients: [Ingredient], song: Text?) -> Ratio {
  last = ingredients.last() else return ratio(0, 1)
  others = sum_of(ingredients[..ingredients.size - 1], song)
  if song is not none and song != last.song { return others }
  others.plus(ratio(last.share.numerator.value(), last.share.denominator.value()))
}

pub spec fn is_valid_recipe(ingredients: [Ingredient]) -> Bool {
  (every ingredient in ingredients {
    ingredient.song != ""
      and 0 < ingredient.share.numerator.value() <= ingredient.share.denominator.value()
  }) and sum_of(ingredients, none).equals(ratio(1, 1))
}

// The recipe has just the songs that the ingredients name, each with what they give it.
pub spec fn is_made_of(recipe: Split, ingredients: [Ingredient]) -> Bool {
  every song: Text {
    recipe.has(song) == (any ingredient in ingredients { ingredient.song == song })
      and ratio(recipe.held(song), recipe.whole.value()).equals(sum_of(ingredients, song))
  }
}

pub fn check_name(role: Str, name: Str) fails Refusal {
  claim fails == name.is_empty()

  if name.is_empty() { fail Refusal(:invalid, "the {role} has no name") }
}

pub fn check_reference(reference: Str?) fails Refusal {
  claim fails == (reference == "")

  if reference == "" { fail Refusal(:invalid, "the reference is empty") }
}

pub fn read_share(share: Share) -> Fraction fails Refusal {
  spec numerator = share.numerator.value()
  spec denominator = share.denominator.value()
  claim succeeds == (0 < numerator <= denominator)
  claim if succeeds {
    result.numerator.value() == numerator and result.denominator.value() == denominator
  }

  if share.numerator.sign() <= 0 or share.numerator.compare(share.denominator) > 0 {
    fail Refusal(
      :invalid,
      "a share has to be more than 0 and at most 1, and {share.numerator}/{share.denominator} isn't",
    )
  }

  Fraction { numerator: share.numerator.magnitude, denominator: share.denominator.magnitude }
}

fn read_code(code: Str) -> Country fails Refusal {
  claim succeeds == is_code(code)
  claim if succeeds {
    every country: Country { (result == country) == is_code_of(code, country) }
  }

  parse_country(code)
    else fail Refusal(:invalid, "a country is two capital letters, and \"{code}\" isn't")
}

// Reads a register's list of countries.
pub fn read_world(codes: [Text]) -> Countries fails Refusal {
  claim succeeds == (codes.size > 0 and every code in codes { is_code(code) })
  claim if succeeds {
    any country: Country { result.has(country) }
  }

  claim if succeeds {
    every country: Country {
      result.has(country) == any code in codes { is_code_of(code, country) }
    }
  }

  world = Countries.of(codes.map(code => read_code(code)))
  if world.first() is none { fail Refusal(:invalid, "the list has no countries") }
  world
}

pub fn read_country(world: Countries, code: Str) -> Country fails Refusal {
  claim succeeds == world.has_code(code)
  claim if succeeds {
    world.has(result)
      and every country: Country { (result == country) == is_code_of(code, country) }
  }

  country = read_code(code)
  if not world.has(country) {
    fail Refusal(:invalid, "\"{code}\" isn't one of the register's countries")
  }

  country
}

pub fn read_day(date: Date) -> Day fails Refusal {
  claim succeeds == date.is_valid()
  claim if succeeds { date.is_day(result) }

  valid = time.Date.of(date.year, date.month, date.day) else fail Refusal(
    :invalid,
    "{date.year}-{date.month}-{date.day} isn't a date in the years 0 to 9999",
  )
  valid.day_number()
}

// The date is on this day, after each earlier one and before each later one.
spec fn Date.is_day(self, day: Int) -> Bool {
  every other: Day {
    (@compare(other) < 0) == (day < other) and (@compare(other) > 0) == (day > other)
  }
}

pub fn read_scope(world: Countries, territory: Territory, period: Period) -> Scope fails Refusal {
  claim succeeds == (territory.is_valid(world) and period.is_valid())
  claim if succeeds {
    every country: Country {
      every day: Day {
        result.has(country, day) == (territory.has(world, country) and period.has(day))
      }
    }
  }

  Scope { countries: read_territory(world, territory), days: read_period(period) }
}

fn read_territory(world: Countries, territory: Territory) -> Countries fails Refusal {
  claim succeeds == territory.is_valid(world)
  claim if succeeds {
    every country: Country { result.has(country) == territory.has(world, country) }
  }

  listed = Countries.of(territory.codes.map(code => read_country(world, code)))
  countries = if territory.is_except { world.without(listed) } else { listed }
  if countries.first() is none { fail Refusal(:invalid, "the territory has no countries") }
  countries
}

fn read_period(period: Period) -> Days fails Refusal {
  claim succeeds == period.is_valid()
  claim if succeeds {
    every day: Day { result.has(day) == period.has(day) }
  }

  first = if period.first is some(date) { read_day(date) } else { first_day }
  last = if period.last is some(date) { read_day(date) } else { last_day }
  if last < first { fail Refusal(:invalid, "the period ends before it begins") }
  Days { first, last }
}

pub fn Period.of(days: Days) -> Period {
  claim result.is_valid() and every day: Day { result.has(day) == days.has(day) }

  Period {
    first: if days.first == first_day { none } else { Date.of(days.first) },
    last: if days.last == last_day { none } else { Date.of(days.last) },
  }
}

fn Date.of(day: Day) -> Date {
  claim result.is_valid() and result.is_day(day)

  date = time.Date.from_day_number(day)
  Date { year: date.year, month: date.month, day: date.day }
}

pub fn read_recipe(ingredients: [Ingredient]) -> Split fails Refusal {
  claim succeeds == is_valid_recipe(ingredients)
  claim if succeeds { result.is_exact() and is_made_of(result, ingredients) }

  var recipe = Split.empty()
  for at, ingredient in ingredients {
    // The recipe holds what the ingredients so far add up to.
    invariant is_sum_of(recipe, ingredients[..at])

    check_name("medley's part", ingredient.song)
    move = Move { from: none, to: ingredient.song, share: read_share(ingredient.share) }
    spec before = recipe
    recipe.apply(move)
    proof adds_ingredient(ingredients[..at + 1], move, before, recipe)
  }

  proof is_one_if_equal(ratio(recipe.total(), recipe.whole.value()), sum_of(ingredients, none))
  total = Fraction { numerator: recipe.total_units, denominator: recipe.whole }
  if total.numerator.compare(total.denominator) != 0 {
    fail Refusal(:invalid, "a medley's parts have to add up to 1, and these come to {total}")
  }

  recipe
}
