test parse_country {
  "AA"  => 0
  "FR"  => 147
  "ZZ"  => 675
  "fr"  => none
  "F"   => none
  "FRA" => none
  "F1"  => none
  "É"   => none
}

test "every code reads back as its country" {
  for country in 0..country_count { expect parse_country(country_code(country)) == country }
}

test "a set of countries is described by its shorter list" {
  two = Countries.of([675, 147, 147])
  world = Countries.all()
  expect two.describe(world) == "in FR, ZZ"
  expect world.without(two).describe(world) == "everywhere except FR, ZZ"
  expect world.describe(world) == "everywhere"
}

test "only the world's countries are left out, and a tie lists those that are in" {
  world = Countries.of([0, 1, 147, 675])
  expect Countries.of([147, 675]).describe(world) == "in FR, ZZ"
  expect Countries.of([0, 147, 675]).describe(world) == "everywhere except AB"
  expect world.describe(world) == "everywhere"
  expect Countries.of([147]).describe(Countries.of([147])) == "everywhere"
}

test "sets of countries agree with plain lists" (a: List<Country>, b: List<Country>) {
  (set_a, set_b) = (Countries.of(a), Countries.of(b))
  expect set_a.first() == a.min()
  expect set_a.overlaps(set_b) == a.any(country => b.has(country))
  expect set_a.is_inside(set_b) == a.all(country => b.has(country))
  for country in a + b {
    expect set_a.shared_with(set_b).has(country) == (a.has(country) and b.has(country))
    expect set_a.without(set_b).has(country) == (a.has(country) and not b.has(country))
  }
}

test "the first and last days are the ends of the calendar" {
  expect "{time.Date.from_day_number(first_day)}" == "0000-01-01"
  expect "{time.Date.from_day_number(last_day)}" == "9999-12-31"
}

test "a period's open ends aren't spelled out" {
  expect "{Days { first: first_day, last: last_day }}" == "at all times"
  expect "{Days { first: first_day, last: 0 }}" == "through 1970-01-01"
  expect "{Days { first: 0, last: last_day }}" == "from 1970-01-01"
  expect "{Days { first: 0, last: 30 }}" == "from 1970-01-01 through 1970-01-31"
}
