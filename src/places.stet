// The two directions in which ownership varies: countries and days.

import bitset { BitSet }
import time

// Any pair of capital letters can be a country. Those that one register takes are its "world".
const country_count = 26 * 26

// The position of a two-letter code, from AA to ZZ.
pub type Country = Int where 0 <= it < country_count

pub spec fn is_code(code: Str) -> Bool {
  code.size == 2 and 'A' <= code[0] <= 'Z' and 'A' <= code[1] <= 'Z'
}

pub spec fn is_code_of(code: Str, country: Country) -> Bool {
  is_code(code) and Int(code[0] - 'A') == country / 26 and Int(code[1] - 'A') == country % 26
}

pub fn parse_country(code: Str) -> Country? {
  claim (result is not none) == is_code(code)
  claim every country: Country { (result == country) == is_code_of(code, country) }

  if code.size != 2 or code[0] is not 'A'..='Z' or code[1] is not 'A'..='Z' { return none }
  Int(code[0] - 'A') * 26 + Int(code[1] - 'A')
}

pub fn country_code(country: Country) -> Text {
  claim is_code_of(result, country)

  "{Char('A' + u8(country / 26))}{Char('A' + u8(country % 26))}"
}

// A set of countries.
pub type Countries { bits: BitSet }
  claim every n: Int {
    if @bits.has(n) { 0 <= n < country_count }
  }

pub fn Countries.of(list: [Country]) -> Countries {
  claim every country: Country { result.has(country) == list.has(country) }

  var bits = BitSet.new()
  for country in list { bits.add(country) }
  Countries { bits }
}

pub fn Countries.all() -> Countries {
  claim every country: Country { result.has(country) }

  Countries { bits: BitSet.new().complement(country_count) }
}

pub fn Countries.has(self, country: Country) -> Bool { @bits.has(country) }

pub fn Countries.first(self) -> Country? {
  claim if result is some(country) { @has(country) }
  claim if result is none {
    every country: Country { not @has(country) }
  }

  try @bits.first_from(0)
}

pub fn Countries.overlaps(self, other: Countries) -> Bool {
  claim result == any country: Country { @has(country) and other.has(country) }

  @bits.has_any(other.bits)
}

pub fn Countries.is_inside(self, other: Countries) -> Bool {
  claim result == every country: Country {
    if @has(country) { other.has(country) }
  }

  other.bits.has_all(@bits)
}

// Some of these countries are among the others, and some aren't.
pub fn Countries.straddles(self, other: Countries) -> Bool {
  @overlaps(other) and not @is_inside(other)
}

pub fn Countries.add_all(edit self, other: Countries) {
  claim every country: Country {
    @has(country) == ((old self).has(country) or other.has(country))
  }

  @bits.add_all(other.bits)
}

pub fn Countries.shared_with(self, other: Countries) -> Countries {
  claim every country: Country {
    result.has(country) == (@has(country) and other.has(country))
  }

  var bits = @bits
  bits.retain_all(other.bits)
  Countries { bits }
}

pub fn Countries.without(self, other: Countries) -> Countries {
  claim every country: Country {
    result.has(country) == (@has(country) and not other.has(country))
  }

  var bits = @bits
  bits.remove_all(other.bits)
  Countries { bits }
}

// A set of countries as a person gives it, by their codes. Everywhere is `except` with no codes.
pub data Territory { is_except: Bool, codes: List<Text> }

pub spec fn Territory.has(self, world: Countries, country: Country) -> Bool {
  world.has(country) and @is_except != any code in @codes { is_code_of(code, country) }
}

pub spec fn Territory.is_valid(self, world: Countries) -> Bool {
  (every code in @codes { world.has_code(code) }) and any country: Country { @has(world, country) }
}

pub spec fn Countries.has_code(self, code: Str) -> Bool {
  claim result == any country: Country { @has(country) and is_code_of(code, country) }

  is_code(code) and @has(Int(code[0] - 'A') * 26 + Int(code[1] - 'A'))
}

// Lists the countries that are in the set or the rest of the world, whichever are fewer. On a tie,
// it lists those in the set.
pub fn Countries.territory(self, world: Countries) -> Territory {
  proved require @is_inside(world)
  claim every code in result.codes { world.has_code(code) }
  claim every country: Country { result.has(world, country) == @has(country) }

  left_out = world.without(self)
  is_except = left_out.bits.count() < @bits.count()
  listed = if is_except { left_out.bits.list() } else { @bits.list() }
  Territory { is_except, codes: listed.map(country => country_code(country)) }
}

fn Countries.describe(self, world: Countries) -> Text {
  proved require @is_inside(world)

  territory = @territory(world)
  codes = territory.codes.join(", ")
  if not territory.is_except { return "in {codes}" }
  if codes.is_empty() { "everywhere" } else { "everywhere except {codes}" }
}

pub type Day = time.DayNumber

// The ends of the calendar, in the years 0 and 9999. A period with an open end runs to one of them.
pub const first_day: Day = -719_528
pub const last_day: Day = 2_932_896

// A run of days, which includes both of its ends.
pub data Days { first: Day, last: Day } where first <= last

pub fn Days.has(self, day: Day) -> Bool { @first <= day <= @last }

pub fn Days.overlaps(self, other: Days) -> Bool { @first <= other.last and other.first <= @last }

pub fn Days.shared_with(self, other: Days) -> Days {
  require @overlaps(other)

  Days { first: max(@first, other.first), last: min(@last, other.last) }
}

Days is Shown {
  fn text(self) -> Text {
    first = time.Date.from_day_number(@first)
    last = time.Date.from_day_number(@last)
    match (@first == first_day, @last == last_day) {
      (true, true) => "at all times"
      (true, false) => "through {last}"
      (false, true) => "from {first}"
      (false, false) => "from {first} through {last}"
    }
  }
}

// Where and when something applies: in each of these countries, on each of these days.
pub data Scope { countries: Countries, days: Days }

pub fn Scope.has(self, country: Country, day: Day) -> Bool {
  @countries.has(country) and @days.has(day)
}

pub fn Scope.equals(self, other: Scope) -> Bool {
  proved require any country: Country { @countries.has(country) }
  claim result == every country: Country {
    every day: Day { @has(country, day) == other.has(country, day) }
  }

  @days == other.days
    and @countries.is_inside(other.countries)
    and other.countries.is_inside(@countries)
}

pub fn Scope.describe(self, world: Countries) -> Text {
  proved require @countries.is_inside(world)

  "{@countries.describe(world)}, {@days}"
}
