// Compares the exports with a plain model of a small world, in which every song, country, day and
// owner has a cell of its own. The model calls none of the library's code.

import big
import random
import /song_rights {
  Piece, add_claim, excesses, new_register, pieces, sell, set_medley, shares_at, shortfalls,
  withdraw,
}
import /src/input { Date, Ingredient, Period, Share, Terms }
import /src/places { Territory }
import /src/refusal { Reason }
import /src/register { Register }
import /src/shares { Shares }

type Song = moon | rain | star | tide
type Owner = ann | bo | cy
type Twelfths = Int where 1 <= it <= 12

// No entry names BR, so it stands for the rest of the world.
const codes: List<Text> = ["DE", "FR", "JP", "BR"]

// Entries begin and end on June 2 to 5, so June 1 and 6 stand for all that's earlier and later.
type June = Int where 2 <= it <= 5

data Deal {
  song: Song,
  twelfths: Twelfths,
  is_except: Bool,
  is_listed: [Bool; 3],
  first: June?,
  last: June?,
}

// The first song has this many twelfths, and the second has the rest.
data Recipe { first: Song, twelfths: Int where 1 <= it <= 11, second: Song }

type Step =
  | claims(Owner, Deal)
  | sells(Owner, Owner, Deal)
  | withdraws(Owner, Deal)
  | mixes(Song, Recipe)

data Place { song: Song, country: Int, day: Int }

type Model { held: Map<(Place, Owner), Int> = Map(), recipes: Map<Song, Recipe> = Map() }

fn places_of(song: Song) -> List<Place> {
  var places = List<Place>()
  for country in 0..4 {
    for day in 1..=6 { places.push(Place { song, country, day }) }
  }

  places
}

fn Deal.places(self) -> List<Place> {
  places_of(@song).filter(place => {
    is_listed = place.country < 3 and @is_listed[place.country]
    is_listed != @is_except and (@first else 1) <= place.day <= (@last else 6)
  })
}

fn Model.holding(self, place: Place, owner: Owner) -> Int { @held.get((place, owner)) else 0 }

fn Model.claimed(self, place: Place) -> Int { Owner.all.sum(owner => @holding(place, owner)) }

fn Model.contains(self, song: Song, inner: Song) -> Bool {
  max_depth 8

  song == inner
    or @recipes.get(song) is some(recipe)
      and (@contains(recipe.first, inner) or @contains(recipe.second, inner))
}

// Takes a step, or returns the reasons for which it may be refused.
fn Model.take_step(edit self, step: Step) -> List<Reason> {
  match step {
    :claims(owner, deal) => @transfer(none, owner, deal)
    :sells(seller, buyer, deal) => @transfer(seller, buyer, deal)
    :withdraws(owner, deal) => @transfer(owner, none, deal)
    :mixes(song, recipe) => {
      if places_of(song).any(place => @claimed(place) > 0) { return [:medley_or_claims] }
      if @contains(recipe.first, song) or @contains(recipe.second, song) { return [:circular] }
      @recipes[song] = recipe
      []
    }
  }
}

fn Model.transfer(edit self, from: Owner?, to: Owner?, deal: Deal) -> List<Reason> {
  places = deal.places()
  if places.is_empty() { return [:invalid] }
  if @recipes.has(deal.song) { return [:medley_or_claims] }

  var reasons = List<Reason>()
  if from is some(owner) {
    if places.any(place => @holding(place, owner) < deal.twelfths) { reasons.push(:not_held) }
    if to is not none and places.any(place => @claimed(place) > 12) { reasons.push(:frozen) }
  }

  if not reasons.is_empty() { return reasons }

  for place in places {
    if from is some(owner) { @held.get_or_insert((place, owner), 0) -= deal.twelfths }
    if to is some(owner) { @held.get_or_insert((place, owner), 0) += deal.twelfths }
  }

  []
}

// Four songs nest at most three medleys deep, so every amount is a whole number of these.
const whole = 12 * 12 * 12 * 12

data Payout {
  paid: [Int; 3] = [0; 3],
  unclaimed: Int = 0,
  disputed: Int = 0,
  rivals: Map<(Text, Text), Int> = Map(),
}

fn Model.payout(self, place: Place) -> Payout {
  var payout = Payout {}
  @pay(edit payout, place, whole)
  payout
}

fn Model.pay(self, edit payout: Payout, place: Place, amount: Int) {
  max_depth 8

  if @recipes.get(place.song) is some(recipe) {
    @pay(edit payout, Place { ..place, song: recipe.first }, amount / 12 * recipe.twelfths)
    @pay(edit payout, Place { ..place, song: recipe.second }, amount / 12 * (12 - recipe.twelfths))
  } else if @claimed(place) > 12 {
    payout.disputed += amount
    for owner in Owner.all.filter(owner => @holding(place, owner) > 0) {
      payout.rivals[(place.song.name, owner.name)] = whole / 12 * @holding(place, owner)
    }
  } else {
    payout.unclaimed += amount / 12 * (12 - @claimed(place))
    for owner in Owner.all {
      payout.paid[Int(owner)] += amount / 12 * @holding(place, owner)
    }
  }
}

fn amount_of(units: big.Nat, out_of: big.Nat) -> Int {
  division = units.mul(big.Nat.from_u64(whole)).div_rem(out_of) else panic("the whole is zero")
  expect division.remainder.is_zero()
  Int(division.quotient.to_u64() else panic("the amount is huge"))
}

fn payout_of(shares: Shares) -> Payout {
  names = shares.payable.map(part => part.name)
  rivals = shares.rivals.map(rival => (rival.song, rival.owner))
  expect names == Set.of(names).keys().sorted() and rivals == Set.of(rivals).keys().sorted()

  var payout = Payout {
    unclaimed: amount_of(shares.unclaimed, shares.whole),
    disputed: amount_of(shares.disputed, shares.whole),
  }

  for part in shares.payable {
    expect not part.units.is_zero()
    payout.paid[Int(Owner.from_name(part.name) else panic("a stranger is paid"))] =
      amount_of(part.units, shares.whole)
  }

  for rival in shares.rivals {
    payout.rivals[(rival.song, rival.owner)] =
      amount_of(rival.share.numerator, rival.share.denominator)
  }

  payout
}

fn june(day: Int) -> Date { Date { year: 2027, month: 6, day } }

// In lowest terms, so that the library meets several denominators.
fn share_of(twelfths: Int) -> Share {
  common = twelfths.gcd(12)
  Share {
    numerator: big.Integer.from_int(twelfths / common),
    denominator: big.Integer.from_int(12 / common),
  }
}

fn Deal.terms(self) -> Terms {
  var listed = List<Text>()
  for at in 0..3 {
    if @is_listed[at] { listed.push(codes[at]) }
  }

  Terms {
    share: share_of(@twelfths),
    territory: Territory { is_except: @is_except, codes: listed },
    period: Period { first: @first.map(day => june(day)), last: @last.map(day => june(day)) },
  }
}

fn enter(edit register: Register, step: Step) {
  match step {
    :claims(owner, deal) => add_claim(edit register, deal.song.name, owner.name, deal.terms())
    :sells(seller, buyer, deal) =>
      sell(edit register, deal.song.name, seller.name, buyer.name, deal.terms())
    :withdraws(owner, deal) => withdraw(edit register, deal.song.name, owner.name, deal.terms())
    :mixes(song, recipe) => set_medley(edit register, song.name, [
      Ingredient { song: recipe.first.name, share: share_of(recipe.twelfths) },
      Ingredient { song: recipe.second.name, share: share_of(12 - recipe.twelfths) },
    ])
  }
}

fn covers(piece: Piece, place: Place) -> Bool {
  piece.territory.codes.has(codes[place.country]) != piece.territory.is_except
    and (piece.period.first?.day else 1) <= place.day <= (piece.period.last?.day else 6)
}

fn expect_same(register: Register, model: Model, song: Song) {
  all = pieces(register, song.name)
  for place in places_of(song) {
    expected = model.payout(place)
    expect payout_of(shares_at(register, song.name, codes[place.country], june(place.day)))
      == expected

    covering = all.filter(piece => covers(piece, place))
    expect covering.size == 1 and payout_of(covering[0].shares) == expected

    // A piece ends only where the shares change.
    next = Place { ..place, day: place.day + 1 }
    if place.day < 6 {
      expect covers(covering[0], next) == (model.payout(next) == expected)
    }
  }

  expect all.all(
    piece => all.count(
      other => other.period == piece.period and payout_of(other.shares) == payout_of(piece.shares)
    ) == 1
  )
  expect shortfalls(register, song.name)
    == all.filter(piece => payout_of(piece.shares).unclaimed > 0)
  expect excesses(register, song.name) == all.filter(piece => payout_of(piece.shares).disputed > 0)
}

// Returns the steps that were accepted.
fn expect_agreement(steps: [Step]) -> List<Step> {
  var register = new_register(), model = Model {}, accepted = List<Step>()
  for step in steps {
    reasons = model.take_step(step)
    enter(edit register, step) catch refusal {
      expect reasons.has(refusal.reason)
      continue
    }

    expect reasons.is_empty()
    accepted.push(step)
    if accepted.size % 8 == 0 {
      for song in Song.all { expect_same(register, model, song) }
    }
  }

  for song in Song.all { expect_same(register, model, song) }
  accepted
}

test "the register agrees with a plain model" (steps: List<Step>) {
  set_time_limit(120s)
  _ = expect_agreement(steps)
}

// Generated steps seldom include a sale that the seller can afford, so these begin with wide
// claims on two songs, and go on mostly with small sales. The other two songs become medleys.
fn busy_steps(seed: u64) -> List<Step> {
  var rng = random.new(seed), steps = List<Step>()
  for number in 0..40 {
    (one, other) = (Owner.all[rng.below(3)], Owner.all[rng.below(3)])
    deal = Deal {
      song: Song.all[rng.below(2)],
      twelfths: 1 + rng.below(3),
      is_except: rng.below(2) == 0,
      is_listed: [rng.below(2) == 0, rng.below(2) == 0, rng.below(2) == 0],
      first: June.of(rng.below(6)),
      last: June.of(3 + rng.below(5)),
    }

    recipe = Recipe {
      first: Song.all[rng.below(4)],
      twelfths: 1 + rng.below(11),
      second: Song.all[rng.below(2)],
    }

    steps.push(match if number < 5 { 0 } else { 1 + rng.below(9) } {
      0 => :claims(one, Deal {
        ..deal,
        twelfths: 3,
        is_except: true,
        is_listed: [false; 3],
        first: none,
        last: none,
      })
      1..=2 => :claims(one, Deal { ..deal, twelfths: 1 + rng.below(6) })
      3..=7 => :sells(one, other, deal)
      8 => :withdraws(one, deal)
      else => :mixes(Song.all[2 + rng.below(2)], recipe)
    })
  }

  steps
}

test "it agrees over long runs of trading" (seed: u64) {
  set_time_limit(120s)
  _ = expect_agreement(busy_steps(seed))
}

test "those runs have sales and withdrawals that go through" {
  var accepted = List<Step>()
  for seed in 0..10 { accepted.append(expect_agreement(busy_steps(u64(seed)))) }
  expect accepted.count(step => step is :sells(_, _, _)) >= 15
  expect accepted.count(step => step is :withdraws(_, _)) >= 3
}
