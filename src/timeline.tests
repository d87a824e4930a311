import ./fraction { Fraction }

fn claim_of(name: Str, numerator: u64, denominator: u64) -> Move {
  Move { from: none, to: name, share: Fraction(numerator, denominator) }
}

test "a move applies from its first day through its last" {
  var timeline = Timeline.unclaimed()
  timeline.apply(Days { first: 10, last: 20 }, claim_of("ann", 1, 3))
  timeline.apply(Days { first: 20, last: last_day }, claim_of("ann", 1, 2))

  days: List<Day> = [first_day, 9, 10, 19, 20, 21, last_day]
  expect days.map(day => "{timeline.on(day).share_of("ann")}")
    == ["0", "0", "1/3", "1/3", "5/6", "1/2", "1/2"]
}

test "a gap of one day is an obstacle to a sale" {
  var timeline = Timeline.unclaimed()
  timeline.apply(Days { first: first_day, last: 14 }, claim_of("ann", 1, 1))
  timeline.apply(Days { first: 16, last: last_day }, claim_of("ann", 1, 1))

  sale = Move { from: "ann", to: "bo", share: Fraction(1, 2) }
  expect timeline.find_obstacle(Days { first: 0, last: 99 }, sale) == Days { first: 15, last: 15 }
  expect timeline.find_obstacle(Days { first: 0, last: 14 }, sale) is none
  expect timeline.find_obstacle(Days { first: 16, last: 99 }, sale) is none
}
