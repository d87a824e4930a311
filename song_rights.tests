import big

const june = Date { year: 2027, month: 6, day: 1 }

fn share(numerator: Int, denominator: Int) -> Share {
  Share {
    numerator: big.Integer.from_int(numerator),
    denominator: big.Integer.from_int(denominator),
  }
}

fn terms(
  numerator: Int,
  denominator: Int,
  territory: Territory = everywhere,
  period: Period = always,
) -> Terms {
  Terms { share: share(numerator, denominator), territory, period }
}

fn only(codes: List<Text>) -> Territory { Territory { is_except: false, codes } }

fn except(codes: List<Text>) -> Territory { Territory { is_except: true, codes } }

test "a third of a song, everywhere except two countries, starting in June" {
  var register = new_register()
  add_claim(edit register, "tide", "ann", terms(1, 3, except(["US", "CA"]), Period {
    first: june,
    last: none,
  }))

  expect "{shares_at(register, "tide", "FR", june)}" == "ann 1/3, unclaimed 2/3"
  expect "{shares_at(register, "tide", "FR", Date { year: 9999, month: 12, day: 31 })}"
    == "ann 1/3, unclaimed 2/3"
  expect "{shares_at(register, "tide", each("US", "CA"), june)}" == "unclaimed 1"
  expect "{shares_at(register, "tide", "FR", Date { year: 2027, month: 5, day: 31 })}"
    == "unclaimed 1"
}

test "each code in a long list counts, in any order and however often it's given" {
  codes: List<Text> = ["US", "ZZ", "CA", "US", "JP", "AA", "MX"]
  var register = new_register()
  add_claim(edit register, "tide", "ann", terms(1, 1, except(codes)))
  add_claim(edit register, "tide", "bo", terms(1, 1, only(codes)))

  for code in codes { expect "{shares_at(register, "tide", code, june)}" == "bo 1" }
  expect "{shares_at(register, "tide", each("SU", "AB", "ZY"), june)}" == "ann 1"
}

test "a sale and a withdrawal are fractions of the whole song" {
  var register = new_register()
  add_claim(edit register, "tide", "ann", terms(1, 2))
  sell(edit register, "tide", "ann", "bo", terms(1, 4, only(["FR"])))
  withdraw(edit register, "tide", "ann", terms(1, 8))

  expect "{shares_at(register, "tide", "FR", june)}" == "ann 1/8, bo 1/4, unclaimed 5/8"
  expect "{shares_at(register, "tide", "DE", june)}" == "ann 3/8, unclaimed 5/8"
  expect sell(edit register, "tide", "ann", "bo", terms(1, 4)) fails Refusal {
    reason: :not_held,
    ..,
  }

  expect withdraw(edit register, "tide", "bo", terms(1, 4)) fails Refusal { reason: :not_held, .. }
}

test "terms that make no sense are refused" {
  bad = each(
    terms(0, 1),
    terms(-1, 2),
    terms(-1, -2),
    terms(1, 0),
    terms(3, 2),
    terms(1, 2, only([])),
    terms(1, 2, only(["fr"])),
    terms(1, 2, except(["USA"])),
    terms(1, 2, period: Period { first: Date { year: 2027, month: 2, day: 29 }, last: none }),
    terms(1, 2, period: Period { first: none, last: Date { year: 10_000, month: 1, day: 1 } }),
    terms(1, 2, period: Period { first: june, last: Date { year: 2027, month: 5, day: 31 } }),
  )

  var register = new_register()
  expect add_claim(edit register, "tide", "ann", bad) fails Refusal { reason: :invalid, .. }
  expect sell(edit register, "tide", "ann", "bo", bad) fails Refusal { reason: :invalid, .. }
  expect withdraw(edit register, "tide", "ann", bad) fails Refusal { reason: :invalid, .. }
}

test "a missing name is refused" {
  var register = new_register()
  expect add_claim(edit register, "", "ann", terms(1, 2)) fails Refusal {
    message: "the song has no name",
    ..,
  }

  expect add_claim(edit register, "tide", "", terms(1, 2)) fails Refusal {
    message: "the owner has no name",
    ..,
  }

  expect sell(edit register, "tide", "", "bo", terms(1, 2)) fails Refusal {
    message: "the seller has no name",
    ..,
  }

  expect sell(edit register, "tide", "ann", "", terms(1, 2)) fails Refusal {
    message: "the buyer has no name",
    ..,
  }

  expect shares_at(register, "", "FR", june) fails Refusal { message: "the song has no name", .. }
}

test "no input makes a call panic" (given: Terms, country: Text, date: Date) {
  var register = new_register()
  add_claim(edit register, "tide", "ann", given) catch e { expect e.reason is :invalid }
  _ = shares_at(register, "tide", country, date) catch e { expect e.reason is :invalid }
  _ = pieces_in(register, "tide", given.territory, given.period) catch e {
    expect e.reason is :invalid
  }
}

fn part(song: Str, numerator: Int, denominator: Int) -> Ingredient {
  Ingredient { song, share: share(numerator, denominator) }
}

test "a medley pays its parts' owners, and a dispute freezes only that part" {
  var register = new_register()
  set_medley(edit register, "mix", [part("tide", 1, 2), part("moon", 1, 3), part("rain", 1, 6)])
  add_claim(edit register, "tide", "ann", terms(2, 3))
  add_claim(edit register, "moon", "ann", terms(1, 2))
  add_claim(edit register, "moon", "bo", terms(1, 2))
  add_claim(edit register, "moon", "cy", terms(1, 5, only(["FR"])))

  expect "{shares_at(register, "mix", "DE", june)}" == "ann 1/2, bo 1/6, unclaimed 1/3"
  expect "{shares_at(register, "mix", "FR", june)}"
    == "ann 1/3, unclaimed 1/3, disputed 1/3 (ann claims 1/2 of moon, bo claims 1/2 of moon, cy claims 1/5 of moon)"
}

test "a song that a medley reaches by two routes counts for both" {
  var register = new_register()
  set_medley(edit register, "outer", [part("inner", 1, 2), part("tide", 1, 4), part("tide", 1, 4)])
  set_medley(edit register, "inner", [part("tide", 1, 3), part("moon", 2, 3)])
  add_claim(edit register, "tide", "ann", terms(1, 1))
  expect "{shares_at(register, "outer", "FR", june)}" == "ann 2/3, unclaimed 1/3"

  set_medley(edit register, "inner", [part("moon", 1, 1)])
  expect "{shares_at(register, "outer", "FR", june)}" == "ann 1/2, unclaimed 1/2"
}

test "a medley can't contain itself" {
  var register = new_register()
  set_medley(edit register, "a", [part("b", 1, 1)])
  set_medley(edit register, "b", [part("c", 1, 1)])
  expect set_medley(edit register, each("a", "b", "c"), [
    part("a", 1, 2),
    part("d", 1, 2),
  ]) fails Refusal { reason: :circular, .. }
}

test "a recipe has to add up to one" {
  var register = new_register()
  bad: List<Ingredient> = each(
    [],
    [part("a", 1, 2)],
    [part("a", 1, 2), part("b", 2, 3)],
    [part("a", 1, 1), part("b", 0, 1)],
    [part("", 1, 1)],
  )
  expect set_medley(edit register, "mix", bad) fails Refusal { reason: :invalid, .. }
}

test "a song has a recipe or owners, and never both" {
  var register = new_register()
  add_claim(edit register, "mix", "ann", terms(1, 2, only(["FR"])))
  expect set_medley(edit register, "mix", [part("tide", 1, 1)]) fails Refusal {
    reason: :medley_or_claims,
    ..,
  }

  withdraw(edit register, "mix", "ann", terms(1, 2, only(["FR"])))
  set_medley(edit register, "mix", [part("tide", 1, 1)])
  expect add_claim(edit register, "mix", "ann", terms(1, 2)) fails Refusal {
    reason: :medley_or_claims,
    ..,
  }
}

test "a song whose recipe is removed is unclaimed, and stays in other medleys" {
  var register = new_register()
  add_claim(edit register, "tide", "ann", terms(1, 1))
  set_medley(edit register, "moon", [part("inner", 1, 1)])
  set_medley(edit register, "inner", [part("tide", 1, 1)])
  set_medley(edit register, "mix", [part("moon", 1, 3), part("inner", 2, 3)])

  remove_recipe(edit register, "moon")
  expect listed(pieces(register, "moon")) == ["all but [] ..: unclaimed 1"]
  expect listed(pieces(register, "inner")) == ["all but [] ..: ann 1"]
  expect listed(pieces(register, "mix")) == ["all but [] ..: ann 2/3, unclaimed 1/3"]
  expect set_medley(edit register, "moon", [part("mix", 1, 1)]) fails Refusal {
    reason: :circular,
    ..,
  }

  expect remove_recipe(edit register, each("moon", "tide", "unheard of", "")) fails Refusal {
    reason: :invalid,
    ..,
  }
}

test "medleys with 2^60 routes to one song are quick" {
  var register = new_register()
  for level in 0..60 {
    below = [part("left {level + 1}", 1, 3), part("right {level + 1}", 2, 3)]
    set_medley(edit register, "left {level}", below)
    set_medley(edit register, "right {level}", below)
  }

  add_claim(edit register, "left 60", "ann", terms(1, 1))
  expect "{shares_at(register, "left 0", "FR", june)}" == "ann 1/3, unclaimed 2/3"
}

fn listed(found: [Piece]) -> List<Text> {
  found.map(piece => {
    codes = piece.territory.codes.join(" ")
    territory = if piece.territory.is_except { "all but [{codes}]" } else { codes }
    "{territory} {end_text(piece.period.first)}..{end_text(piece.period.last)}: {piece.shares}"
  })
}

fn end_text(end: Date?) -> Text {
  if end is some(date) { "{date.year}-{date.month}-{date.day}" } else { "" }
}

test "a song's pieces show where its claims fall short and where they exceed the whole" {
  var register = new_register()
  add_claim(edit register, "tide", "ann", terms(2, 3))
  add_claim(edit register, "tide", "bo", terms(1, 3, except(["US", "CA"]), Period {
    first: june,
    last: none,
  }))

  add_claim(edit register, "tide", "cy", terms(1, 4, only(["FR"]), Period {
    first: june,
    last: june,
  }))

  early = "all but [CA US] ..2027-5-31: ann 2/3, unclaimed 1/3"
  left_out = "CA US ..: ann 2/3, unclaimed 1/3"
  frozen = "FR 2027-6-1..2027-6-1: disputed 1 (ann claims 2/3 of tide, bo claims 1/3 of tide, cy claims 1/4 of tide)"
  expect listed(pieces(register, "tide")) == [
    early,
    left_out,
    "all but [CA FR US] 2027-6-1..: ann 2/3, bo 1/3",
    frozen,
    "FR 2027-6-2..: ann 2/3, bo 1/3",
  ]
  expect listed(shortfalls(register, "tide")) == [early, left_out]
  expect listed(excesses(register, "tide")) == [frozen]
}

test "a piece ends the day before the next begins, across months, leap days and centuries" {
  (last, first) = each(
    ("0-1-1", Date { year: 0, month: 1, day: 2 }),
    ("1900-2-28", Date { year: 1900, month: 3, day: 1 }),
    ("1969-12-31", Date { year: 1970, month: 1, day: 1 }),
    ("2000-2-29", Date { year: 2000, month: 3, day: 1 }),
    ("2028-2-28", Date { year: 2028, month: 2, day: 29 }),
    ("9999-12-30", Date { year: 9999, month: 12, day: 31 }),
  )

  var register = new_register()
  add_claim(edit register, "tide", "ann", terms(1, 1, period: Period { first, last: none }))
  expect listed(pieces(register, "tide"))
    == ["all but [] ..{last}: unclaimed 1", "all but [] {end_text(first)}..: ann 1"]
}

test "pieces join up again when a sale is bought back" {
  var register = new_register()
  expect listed(pieces(register, "tide")) == ["all but [] ..: unclaimed 1"]

  add_claim(edit register, "tide", "ann", terms(1, 1))
  deal = terms(1, 7, only(["FR"]), Period { first: june, last: june })
  sell(edit register, "tide", "ann", "bo", deal)
  sell(edit register, "tide", "bo", "ann", deal)
  expect listed(pieces(register, "tide")) == ["all but [] ..: ann 1"]
}

test "a medley is cut wherever one of its parts is" {
  var register = new_register()
  set_medley(edit register, "mix", [part("tide", 1, 4), part("moon", 3, 4)])
  add_claim(edit register, "tide", "ann", terms(1, 1, only(["FR"])))
  add_claim(edit register, "moon", "bo", terms(1, 1, period: Period { first: june, last: none }))

  expect listed(pieces(register, "mix")) == [
    "all but [FR] ..2027-5-31: unclaimed 1",
    "FR ..2027-5-31: ann 1/4, unclaimed 3/4",
    "all but [FR] 2027-6-1..: bo 3/4, unclaimed 1/4",
    "FR 2027-6-1..: ann 1/4, bo 3/4",
  ]
}

const all_june = Period { first: june, last: Date { year: 2027, month: 6, day: 30 } }

fn from_month(month: Int) -> Period {
  Period { first: Date { year: 2027, month, day: 1 }, last: none }
}

test "a report on a part is joined and put in order after the cut" {
  var register = new_register()
  add_claim(edit register, "tide", "ann", terms(1, 2, only(["DE"]), from_month(1)))
  add_claim(edit register, "tide", "ann", terms(1, 2, only(["FR"]), from_month(3)))
  add_claim(edit register, "tide", "bo", terms(1, 1, only(["BE"]), from_month(5)))
  add_claim(edit register, "tide", "cy", terms(1, 1, only(["AT", "US"])))

  asked = only(["US", "FR", "DE", "BE"])
  joined = "DE FR 2027-6-1..2027-6-30: ann 1/2, unclaimed 1/2"
  expect listed(pieces_in(register, "tide", asked, all_june))
    == ["BE 2027-6-1..2027-6-30: bo 1", joined, "US 2027-6-1..2027-6-30: cy 1"]
  expect listed(shortfalls_in(register, "tide", asked, all_june)) == [joined]
  expect excesses_in(register, "tide", asked, all_june).is_empty()
}

test "a cut doesn't join disputes between different rivals" {
  var register = new_register()
  add_claim(edit register, "tide", "ann", terms(1, 1))
  add_claim(edit register, "tide", "bo", terms(1, 4, only(["DE"]), from_month(1)))
  add_claim(edit register, "tide", "cy", terms(1, 4, only(["FR"]), from_month(2)))
  add_claim(edit register, "tide", "bo", terms(2, 8, only(["GB"]), from_month(3)))

  expect listed(excesses_in(register, "tide", everywhere, all_june)) == [
    "DE GB 2027-6-1..2027-6-30: disputed 1 (ann claims 1 of tide, bo claims 1/4 of tide)",
    "FR 2027-6-1..2027-6-30: disputed 1 (ann claims 1 of tide, cy claims 1/4 of tide)",
  ]
}

test "a report's territory and period are checked as an entry's are" {
  (territory, period) = each(
    (only([]), always),
    (except(["fr"]), always),
    (everywhere, from_month(13)),
    (everywhere, Period { first: all_june.last, last: june }),
  )

  register = new_register()
  expect pieces_in(register, "tide", territory, period) fails Refusal { reason: :invalid, .. }
  expect shortfalls_in(register, "tide", territory, period) fails Refusal { reason: :invalid, .. }
  expect excesses_in(register, "tide", territory, period) fails Refusal { reason: :invalid, .. }
}

const four: List<Text> = ["DE", "FR", "GB", "US"]

test "a list needs a country, and only codes" {
  bad: List<Text> = each([], ["FR", "gb"], [""], ["FRA"])
  expect new_register_with(bad) fails Refusal { reason: :invalid, .. }
}

test "a code outside the list is refused by name, even as an exception" {
  var register = new_register_with(four)
  territory = each(except(["UK"]), only(["FR", "UK"]))
  bad = terms(1, 3, territory)
  var messages = List<Text>()
  for call in 0..7 {
    {
      match call {
        0 => add_claim(edit register, "tide", "ann", bad)
        1 => sell(edit register, "tide", "ann", "bo", bad)
        2 => withdraw(edit register, "tide", "ann", bad)
        3 => _ = shares_at(register, "tide", "UK", june)
        4 => _ = pieces_in(register, "tide", territory, always)
        5 => _ = shortfalls_in(register, "tide", territory, always)
        else => _ = excesses_in(register, "tide", territory, always)
      }
    } catch refusal {
      expect refusal.reason is :invalid
      messages.push(refusal.message)
    }
  }

  expect messages.count(message => message == `"UK" isn't one of the register's countries`) == 7
}

test "everywhere is the listed countries, in any order and however often they're given" {
  var register = new_register_with(["US", "FR", "US", "DE", "GB", "FR"])
  expect add_claim(edit register, "tide", "ann", terms(1, 1, except(four))) fails Refusal {
    reason: :invalid,
    ..,
  }

  add_claim(edit register, "tide", "ann", terms(1, 1, only(four)))
  expect shortfalls(register, "tide").is_empty()
  sell(edit register, "tide", "ann", "bo", terms(1, 2))
  expect listed(pieces(register, "tide")) == ["all but [] ..: ann 1/2, bo 1/2"]
}

test "a claim everywhere that's withdrawn by name leaves no owner behind" {
  var register = new_register_with(four)
  add_claim(edit register, "mix", "ann", terms(1, 1))
  withdraw(edit register, "mix", "ann", terms(1, 1, only(four)))
  set_medley(edit register, "mix", [part("tide", 1, 1)])
  expect register.is_medley("mix")
}

test "a refusal describes its place by the list" {
  var register = new_register_with(four)
  add_claim(edit register, "tide", "ann", terms(1, 1, only(["FR"])))
  expect sell(edit register, "tide", "ann", "bo", terms(1, 2)) fails Refusal {
    reason: :not_held,
    message: "ann holds 0 of tide everywhere except FR, at all times, which is less than 1/2",
  }

  for owner in ["ann", "bo"] {
    add_claim(edit register, "moon", owner, terms(1, 1, only(four)))
  }

  expect sell(edit register, "moon", "ann", "cy", terms(1, 2)) fails Refusal {
    reason: :frozen,
    message: "moon is in dispute everywhere, at all times",
  }
}

test "a history has a song's accepted entries in order, with terms as a report gives them" {
  var register = new_register_with(four)
  whole_calendar = Period {
    first: Date { year: 0, month: 1, day: 1 },
    last: Date { year: 9999, month: 12, day: 31 },
  }

  add_claim(edit register, "tide", "ann", terms(1, 2, only(["GB", "FR", "DE"]), whole_calendar))
  add_claim(edit register, "moon", "cy", terms(1, 1))
  expect sell(edit register, "tide", "ann", "bo", terms(1, 4)) fails Refusal { .. }
  sell(edit register, "tide", "ann", "bo", terms(1, 4, except(["US", "GB"]), all_june))
  withdraw(edit register, "tide", "bo", terms(1, 8, only(["FR"]), all_june))

  records = history(register, "tide")
  expect records.map(record => (record.kind, record.from, record.to, "{record.share}"))
    == [(:claim, none, "ann", "1/2"), (:sale, "ann", "bo", "1/4"), (:withdrawal, "bo", none, "1/8")]
  expect records.map(record => (record.territory, record.period))
    == [(except(["US"]), always), (only(["DE", "FR"]), all_june), (only(["FR"]), all_june)]
  expect history(register, "rain").is_empty()
  expect history(register, "") fails Refusal { reason: :invalid, .. }
}

test "a repeat is the same entry, however it's written" {
  var register = new_register_with(four)
  expect add_claim(edit register, "tide", "ann", terms(1, 4, except(["US"])), "c1") == :entered
  before = register

  again = each(
    terms(2, 8, except(["US", "US"])),
    terms(1, 4, only(["GB", "FR", "DE"])),
    terms(1, 4, except(["US"]), Period { first: Date { year: 0, month: 1, day: 1 }, last: none }),
  )
  expect add_claim(edit register, "tide", "ann", again, "c1") == :repeat
  expect register == before
  expect add_claim(edit register, "tide", "ann", again, each("C1", "c1 ")) == :entered
}

test "any other use of a reference is a conflict" {
  var register = new_register_with(four)
  same = terms(1, 4, only(["DE", "FR"]), all_june)
  add_claim(edit register, "tide", "ann", terms(1, 1))
  sell(edit register, "tide", "ann", "bo", same, "s1")
  set_medley(edit register, "mix", [part("tide", 1, 1)])
  before = register

  _ = match each(0..10) {
    0 => add_claim(edit register, "tide", "bo", same, "s1")
    1 => withdraw(edit register, "tide", "ann", same, "s1")
    2 => sell(edit register, each("moon", "mix"), "ann", "bo", same, "s1")
    3 => sell(edit register, "tide", "cy", "bo", same, "s1")
    4 => sell(edit register, "tide", "ann", "cy", same, "s1")
    5 => sell(edit register, "tide", "ann", "bo", Terms { ..same, share: share(1, 3) }, "s1")
    6 => sell(edit register, "tide", "ann", "bo", Terms { ..same, territory: only(["DE"]) }, "s1")
    7 => sell(edit register, "tide", "ann", "bo", Terms { ..same, territory: everywhere }, "s1")
    8 => sell(edit register, "tide", "ann", "bo", Terms { ..same, period: from_month(6) }, "s1")
    else => sell(edit register, "tide", "bo", "ann", same, "s1")
  } catch refusal {
    expect refusal.reason is :conflict and register == before
    expect refusal.message
      == "\"s1\" already names the sale of 1/4 of tide from ann to bo, in DE, FR, from 2027-06-01 through 2027-06-30"
    return
  }

  panic("it wasn't refused")
}

test "a reference doesn't excuse an entry that isn't valid, and can't be empty" {
  var register = new_register_with(four)
  add_claim(edit register, "tide", "ann", terms(1, 1), "c1")
  (given, reference) = each((terms(1, 1, except(["UK"])), "c1"), (terms(1, 1), ""))
  expect add_claim(edit register, "tide", "ann", given, reference) fails Refusal {
    reason: :invalid,
    ..,
  }

  expect sell(edit register, "tide", "ann", "bo", given, reference) fails Refusal {
    reason: :invalid,
    ..,
  }

  expect withdraw(edit register, "tide", "ann", given, reference) fails Refusal {
    reason: :invalid,
    ..,
  }
}

test "a repeat isn't refused for a song that has since become a medley" {
  var register = new_register_with(four)
  add_claim(edit register, "mix", "ann", terms(1, 1), "c1")
  withdraw(edit register, "mix", "ann", terms(1, 1), "w1")
  set_medley(edit register, "mix", [part("tide", 1, 1)])
  expect add_claim(edit register, "mix", "ann", terms(1, 1), "c1") == :repeat
  expect withdraw(edit register, "mix", "ann", terms(1, 1), "w1") == :repeat
  expect history(register, "mix").map(record => record.reference) == ["c1", "w1"]
}

test "a plain strike names its first dependent, and changes nothing" {
  var register = new_register_with(four)
  (reference, label) = each<(Str?, Str)>((none, ""), ("s1", " (\"s1\")"))
  add_claim(edit register, "tide", "ann", terms(1, 1), "c1")
  sell(edit register, "tide", "ann", "bo", terms(1, 2, only(["FR"])), reference)
  withdraw(edit register, "tide", "ann", terms(1, 2), "w1")
  before = register

  expect strike(edit register, "c1") fails Refusal {
    reason: :has_dependents,
    message: "\"c1\" is needed by the sale of 1/2 of tide from ann to bo, in FR, at all times{label}",
  }

  expect register == before
}

test "neither a struck sale nor a refused one comes back" {
  var register = new_register_with(four)
  add_claim(edit register, "tide", "ann", terms(1, 1))
  add_claim(edit register, "tide", "bo", terms(1, 4), "c2")
  withdraw(edit register, "tide", "bo", terms(1, 4), "w1")
  sell(edit register, "tide", "ann", "cy", terms(1, 2), "s1")
  expect strike_with_dependents(edit register, "w1").map(record => record.reference) == ["s1"]
  expect sell(edit register, "tide", "ann", "di", terms(1, 2), "s2") fails Refusal { .. }

  strike(edit register, "c2")
  expect sell(edit register, "tide", "ann", "cy", terms(1, 2), "s1") == :repeat_of_struck
  expect sell(edit register, "tide", "ann", "di", terms(1, 2), "s1") fails Refusal {
    reason: :conflict,
    ..,
  }

  expect "{shares_at(register, "tide", "FR", june)}" == "ann 1"
}

test "a medley that would have owners is the reason, even if there are dependents" {
  var register = new_register_with(four)
  add_claim(edit register, "mix", "ann", terms(1, 1))
  sell(edit register, "mix", "ann", "bo", terms(1, 1), "s1")
  withdraw(edit register, "mix", "bo", terms(1, 1))
  set_medley(edit register, "mix", [part("tide", 1, 1)])
  expect strike(edit register, "s1") fails Refusal { reason: :medley_or_claims, .. }

  remove_recipe(edit register, "mix")
  expect strike(edit register, "s1") fails Refusal { reason: :has_dependents, .. }
}

fn changes_in_france(register: Register, reference: Str, song: Str) -> List<Text> {
  preview(register, reference, song, only(["FR"]), always).changes.map(change => {
    "{end_text(change.period.first)}..{end_text(change.period.last)}: {change.now} -> {change.after}"
  })
}

test "a preview shows a place where only the rivals change" {
  var register = new_register_with(four)
  for owner in ["ann", "bo", "cy"] { add_claim(edit register, "tide", owner, terms(1, 1), owner) }
  expect changes_in_france(register, "cy", "tide") == [
    "..: disputed 1 (ann claims 1 of tide, bo claims 1 of tide, cy claims 1 of tide) -> disputed 1 (ann claims 1 of tide, bo claims 1 of tide)",
  ]
}

test "a preview leaves out a place where the struck entries cancel" {
  var register = new_register_with(four)
  add_claim(edit register, "tide", "ann", terms(1, 2))
  add_claim(edit register, "tide", "bo", terms(1, 7), "c2")
  withdraw(edit register, "tide", "bo", terms(1, 7, period: all_june))
  expect changes_in_france(register, "c2", "tide") == [
    "..2027-5-31: ann 1/2, bo 1/7, unclaimed 5/14 -> ann 1/2, unclaimed 1/2",
    "2027-7-1..: ann 1/2, bo 1/7, unclaimed 5/14 -> ann 1/2, unclaimed 1/2",
  ]
}

test "changes are joined only where both sets of shares match" {
  var register = new_register_with(four)
  add_claim(edit register, "tide", "ann", terms(1, 1))
  sell(edit register, "tide", "ann", "bo", terms(1, 1), "s1")
  withdraw(edit register, "tide", "bo", terms(1, 1))
  add_claim(edit register, "tide", "cy", terms(1, 2, period: from_month(6)))
  sell(edit register, "tide", "cy", "di", terms(1, 2, period: from_month(6)))
  withdraw(edit register, "tide", "di", terms(1, 2, period: from_month(6)))
  expect changes_in_france(register, "s1", "tide") == [
    "..2027-5-31: unclaimed 1 -> ann 1",
    "2027-6-1..: unclaimed 1 -> disputed 1 (ann claims 1 of tide, cy claims 1/2 of tide)",
  ]
}

test "a correction to the same share changes nothing, however it's written" {
  var register = new_register_with(four)
  add_claim(edit register, "tide", "ann", terms(1, 3), "c1")
  before = register

  correct(edit register, "c1", share(2, 6))
  expect register == before
}

test "a correction needs a standing entry and a valid share, even to change nothing" {
  var register = new_register_with(four)
  for reference in ["c1", "c2"] {
    add_claim(edit register, "tide", "ann", terms(1, 3), reference)
  }

  strike(edit register, "c2")
  before = register

  (reference, given) = each(
    ("", share(1, 3)),
    ("c2", share(1, 3)),
    ("c9", share(1, 3)),
    ("c1", share(0, 0)),
    ("c1", share(-1, -3)),
    ("c1", share(3, 2)),
  )
  expect correct(edit register, reference, given) fails Refusal { reason: :invalid, .. }
  expect register == before
}

test "a correction never has anyone sell more than they held at the time" {
  var register = new_register_with(four)
  add_claim(edit register, "tide", "ann", terms(3, 4), "c1")
  withdraw(edit register, "tide", "ann", terms(1, 8), "w1")
  sell(edit register, "tide", "ann", "bo", terms(1, 2, only(["FR"])), "s1")
  sell(edit register, "tide", "bo", "cy", terms(1, 4, only(["FR"]), all_june))
  add_claim(edit register, "tide", "ann", terms(1, 4))
  before = register

  (reference, too_far, just_enough) = each(
    ("c1", share(62, 100), share(5, 8)),
    ("w1", share(26, 100), share(1, 4)),
    ("s1", share(63, 100), share(5, 8)),
    ("s1", share(24, 100), share(1, 4)),
  )
  expect correct(edit register, reference, too_far) fails Refusal { reason: :not_held, .. }
  expect register == before
  correct(edit register, reference, just_enough)
}

test "a correction may start a dispute, but not around a later sale" {
  var register = new_register_with(four)
  add_claim(edit register, "tide", "ann", terms(1, 2))
  add_claim(edit register, "tide", "bo", terms(1, 2, only(["GB"])), "before")
  sell(edit register, "tide", "ann", "cy", terms(1, 2))
  add_claim(edit register, "tide", "bo", terms(1, 2, only(["FR"])), "after")

  expect correct(edit register, "before", share(2, 3)) fails Refusal {
    reason: :frozen,
    message: `correcting "before" to 2/3 would rule out the sale of 1/2 of tide from ann to cy, everywhere, at all times: at its turn, tide is in dispute in GB, at all times`,
  }

  correct(edit register, "after", share(2, 3))
  expect listed(excesses(register, "tide"))
    == ["FR ..: disputed 1 (bo claims 2/3 of tide, cy claims 1/2 of tide)"]
}

test "a struck sale neither stops a correction nor comes back after one" {
  var register = new_register_with(four)
  add_claim(edit register, "tide", "ann", terms(1, 4), "c1")
  add_claim(edit register, "tide", "ann", terms(1, 4), "c2")
  sell(edit register, "tide", "ann", "bo", terms(1, 2))
  expect strike_with_dependents(edit register, "c2").size == 1

  correct(edit register, "c1", share(1, 8))
  correct(edit register, "c1", share(1, 1))
  expect listed(pieces(register, "tide")) == ["all but [] ..: ann 1"]
  expect history(register, "tide").map(record => record.stands) == [true, false, false]
}

test "a correction never gives a medley owners" {
  var register = new_register_with(four)
  add_claim(edit register, "mix", "ann", terms(1, 2), "c1")
  sell(edit register, "mix", "ann", "ann", terms(1, 2), "s1")
  withdraw(edit register, "mix", "ann", terms(1, 2), "w1")
  set_medley(edit register, "mix", [part("tide", 1, 1)])
  correct(edit register, "s1", share(1, 4))
  before = register

  (reference, given) = each(("c1", share(3, 4)), ("w1", share(1, 4)))
  expect correct(edit register, reference, given) fails Refusal { reason: :medley_or_claims, .. }
  expect correct(edit register, "c1", share(1, 4)) fails Refusal { reason: :not_held, .. }
  expect register == before

  remove_recipe(edit register, "mix")
  correct(edit register, reference, given)
  expect listed(pieces(register, "mix")) == ["all but [] ..: ann 1/4, unclaimed 3/4"]
}
