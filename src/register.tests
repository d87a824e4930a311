import ./fraction { Fraction }
import ./places { Countries, Days, last_day }

const france: Country = 147
const japan: Country = 249

fn everywhere_from(first: Day) -> Scope {
  Scope { countries: Countries.all(), days: Days { first, last: last_day } }
}

fn only_in(country: Country, first: Day, last: Day) -> Scope {
  Scope { countries: Countries.of([country]), days: Days { first, last } }
}

fn Register.give(edit self, song: Str, owner: Str, share: Fraction, scope: Scope) {
  @enter(song, scope, Move { from: none, to: owner, share })
}

test "a song that nobody has mentioned is unclaimed" {
  expect "{Register.empty(Countries.all()).shares("tide", france, 0)}" == "unclaimed 1"
}

test "an excess freezes only the countries and days where the claims overlap" {
  var register = Register.empty(Countries.all())
  register.give("tide", "ann", Fraction(2, 3), everywhere_from(0))
  register.give("tide", "bo", Fraction(1, 2), only_in(france, -5, 9))

  expect "{register.shares("tide", france, -1)}" == "bo 1/2, unclaimed 1/2"
  expect "{register.shares("tide", france, each(0, 9))}"
    == "disputed 1 (ann claims 2/3 of tide, bo claims 1/2 of tide)"
  expect "{register.shares("tide", france, 10)}" == "ann 2/3, unclaimed 1/3"
  expect "{register.shares("tide", japan, 0)}" == "ann 2/3, unclaimed 1/3"
}

test "a sale is refused whole if the seller is short in one place" {
  var register = Register.empty(Countries.all())
  register.give("tide", "ann", Fraction(1, 2), everywhere_from(0))
  register.enter("tide", only_in(japan, 7, 7), Move {
    from: "ann",
    to: "bo",
    share: Fraction(1, 3),
  })

  before = register

  sale = Move { from: "ann", to: "cy", share: Fraction(1, 4) }
  expect register.enter("tide", everywhere_from(0), sale) fails Refusal {
    reason: :not_held,
    message: "ann holds 1/6 of tide in JP, from 1970-01-08 through 1970-01-08, which is less than 1/4",
  }

  expect register == before

  register.enter("tide", everywhere_from(8), sale)
  expect "{register.shares("tide", japan, 8)}" == "ann 1/4, cy 1/4, unclaimed 1/2"
}

test "a dispute stops sales until a claim is withdrawn" {
  var register = Register.empty(Countries.all())
  register.give("tide", "ann", Fraction(1, 1), everywhere_from(0))
  register.give("tide", "bo", Fraction(1, 2), only_in(france, 0, 9))

  sale = Move { from: "ann", to: "cy", share: Fraction(1, 4) }
  expect register.enter("tide", everywhere_from(0), sale) fails Refusal {
    reason: :frozen,
    message: "tide is in dispute in FR, from 1970-01-01 through 1970-01-10",
  }

  register.enter("tide", only_in(france, 0, 9), Move {
    from: "bo",
    to: none,
    share: Fraction(1, 2),
  })

  register.enter("tide", everywhere_from(0), sale)
  expect "{register.shares("tide", france, 0)}" == "ann 3/4, cy 1/4"
}
