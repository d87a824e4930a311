// Compares the exports with a plain model of a small world, in which every song, country, day and
// owner has a cell of its own. The model calls none of the library's code.

import big
import random
import /song_rights {
  add_claim, correct, excesses, excesses_in, history, new_register, new_register_with, pieces,
  pieces_in, preview, remove_recipe, sell, set_medley, shares_at, shortfalls, shortfalls_in, strike,
  strike_with_dependents, withdraw,
}
import /src/answers { Piece, Record }
import /src/input { Date, Ingredient, Period, Share, Terms }
import /src/places { Territory }
import /src/refusal { Reason, Refusal }
import /src/register { Receipt, Register }
import /src/shares { Shares }

type Song = moon | rain | star | tide
type Owner = ann | bo | cy
type Twelfths = Int where 1 <= it <= 12
type Reference = Int where 0 <= it < 45

// No entry names the last, so it stands for the rest of the world.
const codes: List<Text> = ["JP", "ZZ", "DE", "AA", "FR", "BR"]
const named_count = 5

// AB is the first of the countries that no entry names, with a list or without.
const world: List<Text> = codes + ["AB"]

// The calendar is cut into eras, some of them a day long. Entries begin and end with one of the
// inner four, or are open.
const eras: List<(Date, Date)> = [
  (on(0, 1, 1), on(1900, 2, 28)),
  (on(1900, 3, 1), on(1969, 12, 31)),
  (on(1970, 1, 1), on(2028, 2, 28)),
  (on(2028, 2, 29), on(2028, 2, 29)),
  (on(2028, 3, 1), on(2028, 3, 1)),
  (on(2028, 3, 2), on(9999, 12, 31)),
]

type InnerEra = Int where 1 <= it <= 4

fn on(year: Int, month: Int, day: Int) -> Date { Date { year, month, day } }

data Deal {
  song: Song,
  twelfths: Twelfths,
  is_except: Bool,
  is_listed: [Bool; named_count],
  first: InnerEra?,
  last: InnerEra?,
  reference: Reference? = none,
}

fn Deal.whole(song: Song, twelfths: Twelfths) -> Deal {
  Deal { song, twelfths, is_except: true, is_listed: [false; named_count], first: none, last: none }
}

type Cut = Int where 0 <= it <= 12

// The cuts divide the medley's twelfths among the songs. A song that gets none is left out.
data Recipe { songs: [Song; 5], cuts: [Cut; 4] }

fn Recipe.parts(self) -> List<(Song, Int)> {
  var parts = List<(Song, Int)>(), start = 0
  cuts = @cuts.sorted()
  for at, song in @songs {
    end = cuts.get(at) else 12
    if end > start { parts.push((song, end - start)) }
    start = end
  }

  parts
}

type Step =
  | claims(Owner, Deal)
  | sells(Owner, Owner, Deal)
  | withdraws(Owner, Deal)
  | mixes(Song, Recipe)
  | unmixes(Song)
  | strikes(Reference)
  | strikes_with_dependents(Reference)
  | corrects(Reference, Twelfths)

data Place { song: Song, country: Int, era: Int }

data Logged { from: Owner?, to: Owner?, deal: Deal, stands: Bool }

type Model {
  held: Map<(Place, Owner), Int> = Map(),
  recipes: Map<Song, Recipe> = Map(),
  // Every song's accepted entries.
  log: List<Logged> = [],
  // What the latest step should have returned, if it was accepted.
  receipt: Receipt = :entered,
  dependents: List<Logged> = [],
}

fn places_of(song: Song) -> List<Place> {
  var places = List<Place>()
  for country in 0..codes.size {
    for era in 0..eras.size { places.push(Place { song, country, era }) }
  }

  places
}

fn Deal.places(self) -> List<Place> {
  places_of(@song).filter(place => {
    is_listed = place.country < named_count and @is_listed[place.country]
    is_listed != @is_except and (@first else 0) <= place.era <= (@last else 5)
  })
}

fn Model.holding(self, place: Place, owner: Owner) -> Int { @held.get((place, owner)) else 0 }

fn Model.claimed(self, place: Place) -> Int { Owner.all.sum(owner => @holding(place, owner)) }

fn Model.contains(self, song: Song, inner: Song) -> Bool {
  max_depth 8

  song == inner
    or @recipes.get(song) is some(recipe)
      and recipe.parts().any(((part, _)) => @contains(part, inner))
}

// Takes a step, or returns the reasons for which it may be refused.
fn Model.take_step(edit self, step: Step) -> List<Reason> {
  @receipt = :entered
  @dependents = []
  match step {
    :claims(owner, deal) => @receive(none, owner, deal)
    :sells(seller, buyer, deal) => @receive(seller, buyer, deal)
    :withdraws(owner, deal) => @receive(owner, none, deal)
    :strikes(reference) => @strike(reference, is_plain: true)
    :strikes_with_dependents(reference) => @strike(reference, is_plain: false)
    :corrects(reference, twelfths) => @correct(reference, twelfths)
    :mixes(song, recipe) => {
      if places_of(song).any(place => @claimed(place) > 0) { return [:medley_or_claims] }
      if recipe.parts().any(((part, _)) => @contains(part, song)) { return [:circular] }
      @recipes[song] = recipe
      []
    }
    :unmixes(song) => {
      if not @recipes.has(song) { return [:invalid] }
      @recipes.retain((medley, _) => medley != song)
      []
    }
  }
}

fn Model.receive(edit self, from: Owner?, to: Owner?, deal: Deal) -> List<Reason> {
  if deal.places().is_empty() { return [:invalid] }
  if deal.reference is not none
      and @log.first_where(logged => logged.deal.reference == deal.reference) is some(first) {
    @receipt = if first.stands { :repeat } else { :repeat_of_struck }
    is_same = (first.from, first.to, first.deal.twelfths, first.deal.places())
      == (from, to, deal.twelfths, deal.places())
    return if is_same { [] } else { [:conflict] }
  }

  if @recipes.has(deal.song) { return [:medley_or_claims] }
  reasons = @transfer(from, to, deal)
  if reasons.is_empty() { @log.push(Logged { from, to, deal, stands: true }) }
  reasons
}

fn Model.find_standing(self, reference: Reference) -> Size? {
  @log.find_where(logged => logged.deal.reference == reference and logged.stands)
}

// Builds all of the holdings again, with no recipes in the way.
fn Model.strike(edit self, reference: Reference, is_plain: Bool) -> List<Reason> {
  struck = @find_standing(reference) else return [:invalid]
  var after = Model { log: @log }
  after.log[struck].stands = false
  for at, logged in @log {
    if after.log[at].stands and not after.transfer(logged.from, logged.to, logged.deal).is_empty() {
      expect at > struck and logged.deal.song == @log[struck].deal.song
      after.log[at].stands = false
      after.dependents.push(after.log[at])
    }
  }

  if after.held.any(((place, _), twelfths) => twelfths > 0 and @recipes.has(place.song)) {
    return [:medley_or_claims]
  }

  if is_plain and not after.dependents.is_empty() { return [:has_dependents] }
  self = Model { ..after, recipes: @recipes }
  []
}

// Builds all of the holdings again, as if the entry had always had this share.
fn Model.correct(edit self, reference: Reference, twelfths: Twelfths) -> List<Reason> {
  corrected = @find_standing(reference) else return [:invalid]
  var after = Model { log: @log, recipes: @recipes }
  after.log[corrected].deal.twelfths = twelfths
  for standing in after.log.filter(logged => logged.stands) {
    reasons = after.transfer(standing.from, standing.to, standing.deal)
    if not reasons.is_empty() { return reasons }
  }

  if after.held.any(((place, _), held) => held > 0 and @recipes.has(place.song)) {
    return [:medley_or_claims]
  }

  self = after
  []
}

fn Model.transfer(edit self, from: Owner?, to: Owner?, deal: Deal) -> List<Reason> {
  places = deal.places()
  var reasons = List<Reason>()
  if from is some(owner) {
    if places.any(place => @holding(place, owner) < deal.twelfths) { reasons.push(:not_held) }
    if to is not none and places.any(place => @claimed(place) > 12) { reasons.push(:frozen) }
  }

  if not reasons.is_empty() { return reasons }

  for place in places {
    if from is some(owner) { @held.get_or_insert((place, owner), 0) -= deal.twelfths }
    if to is some(owner) { @held.get_or_insert((place, owner), 0) += deal.twelfths }
  }

  []
}

// Four songs nest at most three medleys deep, so every amount is a whole number of these.
const whole = 12 * 12 * 12 * 12

data Payout {
  paid: [Int; 3] = [0; 3],
  unclaimed: Int = 0,
  disputed: Int = 0,
  rivals: Map<(Text, Text), Int> = Map(),
}

fn Model.payout(self, place: Place) -> Payout {
  var payout = Payout {}
  @pay(edit payout, place, whole)
  payout
}

fn Model.pay(self, edit payout: Payout, place: Place, amount: Int) {
  max_depth 8

  if @recipes.get(place.song) is some(recipe) {
    for (song, twelfths) in recipe.parts() {
      @pay(edit payout, Place { ..place, song }, amount / 12 * twelfths)
    }
  } else if @claimed(place) > 12 {
    payout.disputed += amount
    for owner in Owner.all.filter(owner => @holding(place, owner) > 0) {
      payout.rivals[(place.song.name, owner.name)] = whole / 12 * @holding(place, owner)
    }
  } else {
    payout.unclaimed += amount / 12 * (12 - @claimed(place))
    for owner in Owner.all {
      payout.paid[Int(owner)] += amount / 12 * @holding(place, owner)
    }
  }
}

fn amount_of(units: big.Nat, out_of: big.Nat) -> Int {
  division = units.mul(big.Nat.from_u64(whole)).div_rem(out_of) else panic("the whole is zero")
  expect division.remainder.is_zero()
  Int(division.quotient.to_u64() else panic("the amount is huge"))
}

fn payout_of(shares: Shares) -> Payout {
  names = shares.payable.map(part => part.name)
  rivals = shares.rivals.map(rival => (rival.song, rival.owner))
  expect names == Set.of(names).keys().sorted() and rivals == Set.of(rivals).keys().sorted()

  var payout = Payout {
    unclaimed: amount_of(shares.unclaimed, shares.whole),
    disputed: amount_of(shares.disputed, shares.whole),
  }

  for part in shares.payable {
    expect not part.units.is_zero()
    payout.paid[Int(Owner.from_name(part.name) else panic("a stranger is paid"))] =
      amount_of(part.units, shares.whole)
  }

  for rival in shares.rivals {
    payout.rivals[(rival.song, rival.owner)] =
      amount_of(rival.share.numerator, rival.share.denominator)
  }

  payout
}

// In lowest terms, so that the library meets several denominators.
fn share_of(twelfths: Int) -> Share {
  common = twelfths.gcd(12)
  Share {
    numerator: big.Integer.from_int(twelfths / common),
    denominator: big.Integer.from_int(12 / common),
  }
}

fn Deal.terms(self) -> Terms {
  var listed = List<Text>()
  for at in 0..named_count {
    if @is_listed[at] { listed.push(codes[at]) }
  }

  Terms {
    share: share_of(@twelfths),
    territory: Territory { is_except: @is_except, codes: listed },
    period: Period { first: @first.map(era => eras[era].0), last: @last.map(era => eras[era].1) },
  }
}

fn Recipe.ingredients(self) -> List<Ingredient> {
  @parts().map(((song, twelfths)) => Ingredient { song: song.name, share: share_of(twelfths) })
}

fn Deal.label(self) -> Text? { @reference.map(number => "{number}") }

// Returns the step's receipt, and any dependents that it struck.
fn enter(edit register: Register, step: Step) -> (Receipt, List<Record>) {
  var receipt = Receipt.entered, dependents = List<Record>()
  match step {
    :claims(owner, deal) =>
      receipt = add_claim(edit register, deal.song.name, owner.name, deal.terms(), deal.label())
    :sells(seller, buyer, deal) => receipt =
      sell(edit register, deal.song.name, seller.name, buyer.name, deal.terms(), deal.label())
    :withdraws(owner, deal) =>
      receipt = withdraw(edit register, deal.song.name, owner.name, deal.terms(), deal.label())
    :strikes(reference) => strike(edit register, "{reference}")
    :strikes_with_dependents(reference) =>
      dependents = strike_with_dependents(edit register, "{reference}")
    :corrects(reference, twelfths) => correct(edit register, "{reference}", share_of(twelfths))
    :mixes(song, recipe) => set_medley(edit register, song.name, recipe.ingredients())
    :unmixes(song) => remove_recipe(edit register, song.name)
  }

  (receipt, dependents)
}

fn in_order(date: Date) -> (Int, Int, Int) { (date.year, date.month, date.day) }

fn first_date(piece: Piece) -> Date { piece.period.first else on(0, 1, 1) }

fn last_date(piece: Piece) -> Date { piece.period.last else on(9999, 12, 31) }

fn is_in(territory: Territory, code: Str) -> Bool {
  territory.codes.has(code) != territory.is_except
}

fn covers(piece: Piece, code: Str, date: Date) -> Bool {
  is_in(piece.territory, code)
    and in_order(first_date(piece)) <= in_order(date) <= in_order(last_date(piece))
}

fn codes_of(piece: Piece) -> List<Text> {
  expect piece.territory.codes.all(code => world.has(code))
  world.filter(code => is_in(piece.territory, code)).sorted()
}

fn first_code(piece: Piece) -> Text { codes_of(piece).min() else panic("a piece has no country") }

fn expect_same_entries(records: [Record], entries: [Logged]) {
  expect records.size == entries.size
  for at, record in records {
    Logged { from, to, deal, stands } = entries[at]
    expect (record.reference, record.song[..], record.stands)
      == (deal.label(), deal.song.name, stands)
    expect record.from == from.map(owner => owner.name) and record.to == to.map(owner => owner.name)
    expect (record.kind is :claim) == (from is none)
      and (record.kind is :withdrawal) == (to is none)
    expect amount_of(record.share.numerator, record.share.denominator) == whole / 12 * deal.twelfths
    expect record.period == deal.terms().period
    expect world.all(code => is_in(record.territory, code) == is_in(deal.terms().territory, code))
  }
}

fn expect_same(register: Register, model: Model, song: Song) {
  expect_same_entries(
    history(register, song.name),
    model.log.filter(logged => logged.deal.song == song),
  )
  all = pieces(register, song.name)
  for place in places_of(song) {
    expected = model.payout(place)
    code = codes[place.country]
    (first, last) = eras[place.era]
    expect payout_of(shares_at(register, song.name, code, first)) == expected
    expect payout_of(shares_at(register, song.name, code, last)) == expected

    covering = all.filter(piece => covers(piece, code, first) or covers(piece, code, last))
    expect covering.size == 1 and payout_of(covering[0].shares) == expected
    expect covers(covering[0], code, first) and covers(covering[0], code, last)

    // A piece ends only where the shares change.
    if eras.get(place.era + 1) is some((next, _)) {
      is_unchanged = model.payout(Place { ..place, era: place.era + 1 }) == expected
      expect covers(covering[0], code, next) == is_unchanged
    }
  }

  expect all.map(piece => (in_order(first_date(piece)), first_code(piece))).is_sorted()
  expect all.all(
    piece => all.count(
      other => other.period == piece.period and payout_of(other.shares) == payout_of(piece.shares)
    ) == 1
  )
  expect shortfalls(register, song.name)
    == all.filter(piece => payout_of(piece.shares).unclaimed > 0)
  expect excesses(register, song.name) == all.filter(piece => payout_of(piece.shares).disputed > 0)
}

data PlainPiece { first: (Int, Int, Int), last: (Int, Int, Int), codes: List<Text>, payout: Payout }

fn plain(piece: Piece) -> PlainPiece {
  PlainPiece {
    first: in_order(first_date(piece)),
    last: in_order(last_date(piece)),
    codes: codes_of(piece),
    payout: payout_of(piece.shares),
  }
}

// Cuts a whole report, joins the pieces that are then alike, and puts them in order.
fn cut_to(report: [Piece], territory: Territory, period: Period) -> List<PlainPiece> {
  var kept = List<PlainPiece>()
  for piece in report {
    var cut = plain(piece)
    cut.codes.retain(code => is_in(territory, code))
    if period.first is some(date) and in_order(date) > cut.first { cut.first = in_order(date) }
    if period.last is some(date) and in_order(date) < cut.last { cut.last = in_order(date) }
    if cut.codes.is_empty() or cut.last < cut.first { continue }

    alike = kept.find_where(
      other => other.first == cut.first and other.last == cut.last and other.payout == cut.payout
    )
    if alike is some(at) {
      kept[at].codes = (kept[at].codes + cut.codes).sorted()
    } else {
      kept.push(cut)
    }
  }

  kept.sorted_by(piece => (piece.first, piece.codes[0]))
}

// Asks for each report in the deal's territory and period.
fn expect_same_part(register: Register, song: Str, deal: Deal) {
  Terms { territory, period, .. } = deal.terms()
  if deal.places().is_empty() {
    expect pieces_in(register, song, territory, period) fails Refusal { reason: :invalid, .. }
    return
  }

  for (part, report) in [
    (pieces_in(register, song, territory, period), pieces(register, song)),
    (shortfalls_in(register, song, territory, period), shortfalls(register, song)),
    (excesses_in(register, song, territory, period), excesses(register, song)),
  ] {
    expect part.map(plain) == cut_to(report, territory, period)
  }
}

data PlainChange { first: (Int, Int, Int), last: (Int, Int, Int), now: Payout, after: Payout }

// Compares two models cell by cell, in the deal's song, territory and period. Returns each change
// with its countries, in order.
fn changes_between(before: Model, struck: Model, deal: Deal) -> List<(PlainChange, List<Text>)> {
  var countries = Map<Int, List<PlainChange>>()
  for place in deal.places() {
    (first, last) = (in_order(eras[place.era].0), in_order(eras[place.era].1))
    (now, after) = (before.payout(place), struck.payout(place))
    edit runs = countries.get_or_insert(place.country, [])
    if runs.last() is some(run) and run.now == now and run.after == after {
      runs[runs.size - 1].last = last
    } else {
      runs.push(PlainChange { first, last, now, after })
    }
  }

  var changes = List<(PlainChange, List<Text>)>()
  for at, code in world {
    for run in countries.get(min(at, named_count)) else [] {
      if changes.find_where(((other, _)) => other == run) is some(alike) {
        changes[alike].1 = (changes[alike].1 + [code]).sorted()
      } else if run.now != run.after {
        changes.push((run, [code]))
      }
    }
  }

  changes.sorted_by(((change, named)) => (change.first, named[0]))
}

fn expect_same_preview(register: Register, model: Model, reference: Reference, part: Deal) {
  var struck = model
  reasons: List<Reason> = if part.places().is_empty() {
    [:invalid]
  } else {
    struck.strike(reference, is_plain: false)
  }

  Terms { territory, period, .. } = part.terms()
  shown = preview(register, "{reference}", part.song.name, territory, period) catch refusal {
    expect reasons == [refusal.reason]
    return
  }

  expect reasons.is_empty()
  expect_same_entries(shown.dependents, struck.dependents)
  expect changes_between(model, struck, part) == shown.changes.map(change => {
    now = plain(Piece { territory: change.territory, period: change.period, shares: change.now })
    (
      PlainChange {
        first: now.first,
        last: now.last,
        now: now.payout,
        after: payout_of(change.after),
      },
      now.codes,
    )
  })
}

// Returns the steps that were accepted.
fn expect_agreement(steps: [Step], has_list: Bool) -> List<Step> {
  var register = if has_list { new_register_with(world) } else { new_register() }
  var model = Model {}, accepted = List<Step>()
  var part = Deal.whole(:moon, 1)
  for step in steps {
    if step is :claims(_, deal) | :sells(_, _, deal) { part = deal }
    if step is :strikes(reference) | :strikes_with_dependents(reference) {
      for song in Song.all {
        expect_same_preview(register, model, reference, Deal.whole(song, 1))
        expect_same_preview(register, model, reference, Deal { ..part, song })
      }
    }

    reasons = model.take_step(step)
    (receipt, dependents) = enter(edit register, step) catch refusal {
      expect reasons.has(refusal.reason)
      continue
    }

    expect reasons.is_empty() and receipt == model.receipt
    expect_same_entries(dependents, model.dependents)
    accepted.push(step)
    if accepted.size % 8 == 0 {
      for song in Song.all { expect_same(register, model, song) }
    }
  }

  for song in Song.all { expect_same(register, model, song) }
  for at, step in steps {
    if step is :claims(_, deal) | :withdraws(_, deal) {
      expect_same_part(register, Song.all[at % 4].name, deal)
    }
  }

  accepted
}

test "the register agrees with a plain model" (steps: List<Step>) {
  set_time_limit(120s)
  for has_list in [false, true] { _ = expect_agreement(steps, has_list) }
}

fn toss(edit rng: random.Rng) -> Bool { rng.below(2) == 0 }

// Generated steps seldom include a sale that the seller can afford, so these begin with wide
// claims on two songs, and go on mostly with small sales. The other two songs become medleys.
fn busy_steps(seed: u64) -> List<Step> {
  var rng = random.new(seed), steps = List<Step>()
  for number in 0..40 {
    (one, other) = (Owner.all[rng.below(3)], Owner.all[rng.below(3)])
    deal = Deal {
      song: Song.all[rng.below(2)],
      twelfths: 1 + rng.below(3),
      is_except: toss(edit rng),
      is_listed: [toss(edit rng), toss(edit rng), toss(edit rng), toss(edit rng), toss(edit rng)],
      first: InnerEra.of(rng.below(6) - 1),
      last: InnerEra.of(2 + rng.below(5)),
    }

    recipe = Recipe {
      songs: [
        Song.all[rng.below(4)],
        Song.all[rng.below(2)],
        Song.all[rng.below(2)],
        Song.all[rng.below(4)],
        Song.all[rng.below(2)],
      ],
      cuts: [rng.below(13), rng.below(13), rng.below(13), rng.below(13)],
    }

    steps.push(match if number < 5 { 0 } else { 1 + rng.below(9) } {
      0 => :claims(one, Deal {
        ..deal,
        twelfths: 3,
        is_except: true,
        is_listed: [false; named_count],
        first: none,
        last: none,
      })
      1..=2 => :claims(one, Deal { ..deal, twelfths: 1 + rng.below(6) })
      3..=7 => :sells(one, other, deal)
      8 => :withdraws(one, deal)
      else => :mixes(Song.all[2 + rng.below(2)], recipe)
    })

    if number % 15 == 14 { steps.push(:unmixes(Song.all[2 + number % 2])) }
  }

  steps
}

test "it agrees over long runs of trading" (seed: u64) {
  set_time_limit(120s)
  for has_list in [false, true] { _ = expect_agreement(busy_steps(seed), has_list) }
}

test "those runs have sales, withdrawals, removals and long, nested recipes that go through" {
  set_time_limit(120s)
  var accepted = List<Step>()
  for seed in 0..10 {
    accepted.append(expect_agreement(busy_steps(u64(seed)), has_list: false))
  }

  expect accepted.count(step => step is :sells(_, _, _)) >= 15
  expect accepted.count(step => step is :withdraws(_, _)) >= 3
  expect accepted.count(step => step is :unmixes(_)) >= 3
  expect accepted.count(step => {
    step is :mixes(_, recipe)
      and recipe.parts().size >= 4
      and recipe.parts().any(((song, _)) => song is :star | :tide)
  }) >= 3
}

fn Step.labeled(self, reference: Reference) -> Step {
  match self {
    :claims(owner, deal) => :claims(owner, Deal { ..deal, reference })
    :sells(seller, buyer, deal) => :sells(seller, buyer, Deal { ..deal, reference })
    :withdraws(owner, deal) => :withdraws(owner, Deal { ..deal, reference })
    else => self
  }
}

// A busy run in which most entries have references, and some are sent again or struck. It begins
// with a claim that's withdrawn, for a song that may become a medley.
fn steps_with_strikes(seed: u64) -> List<Step> {
  var rng = random.new(~seed), steps = List<Step>()
  third = Deal.whole(:star, 4)
  opening: List<Step> = [:claims(:ann, third), :withdraws(:ann, third)]
  for number, step in opening + busy_steps(seed) {
    steps.push(if rng.below(5) == 0 { step } else { step.labeled(number) })
    if number < 12 { continue }

    earlier = rng.below(number + 1)
    match rng.below(8) {
      0 => steps.push(:strikes(earlier))
      1..=2 => steps.push(:strikes_with_dependents(earlier))
      3 => steps.push(steps[rng.below(steps.size)])
      4 => steps.push(step.labeled(earlier))
      else => {}
    }
  }

  steps
}

test "it agrees when entries are sent again and struck" (seed: u64) {
  set_time_limit(120s)
  _ = expect_agreement(steps_with_strikes(seed), has_list: seed % 2 == 0)
}

fn expect_rebuilt(steps: [Step]) {
  var register = new_register_with(world), rebuilt = new_register_with(world)
  for step in steps {
    (receipt, _) = enter(edit register, step) catch _ { continue }
    if receipt is :entered { _ = enter(edit rebuilt, step) }
  }

  expect rebuilt == register
}

test "the accepted steps rebuild a register that has strikes, without their repeats" (seed: u64) {
  expect_rebuilt(steps_with_strikes(seed))
}

test "those runs have every kind of receipt and refusal, and strikes with several dependents" {
  var reasons = Set<Reason>(), receipts = Set<Receipt>(), most = 0
  for seed in 0..20 {
    var model = Model {}
    for step in steps_with_strikes(u64(seed)) {
      refused = model.take_step(step)
      if step is not :mixes(_, _) { reasons.extend(refused) }
      if refused.is_empty() { receipts.add(model.receipt) }
      most = max(most, model.dependents.size)
    }
  }

  expect reasons.has_all(Set.of(Reason.all.filter(reason => reason is not :circular)))
  expect receipts.size == Receipt.all.size and most >= 2
}

// A run with strikes, in which every third step or so is followed by a correction.
fn steps_with_corrections(seed: u64) -> List<Step> {
  var rng = random.new(seed +% 1), steps = List<Step>()
  for number, step in steps_with_strikes(seed) {
    steps.push(step)
    if rng.below(3) == 0 {
      steps.push(:corrects(rng.below(1 + number / 2), 1 + rng.below(6)))
    }
  }

  steps
}

test "it agrees when shares are corrected" (seed: u64) {
  set_time_limit(120s)
  _ = expect_agreement(steps_with_corrections(seed), has_list: seed % 2 == 0)
}

test "the accepted steps rebuild a register that has corrections" (seed: u64) {
  expect_rebuilt(steps_with_corrections(seed))
}

test "correcting a share and then straight back leaves the register as it was" (seed: u64) {
  set_time_limit(120s)
  var register = new_register_with(world)
  for step in steps_with_corrections(seed) {
    before = register
    _ = enter(edit register, step) catch _ {}
    :corrects(reference, _) = step else continue
    for record in Song.all.flat_map(song => history(before, song.name)) {
      if record.stands and record.reference == "{reference}" {
        twelfths = amount_of(record.share.numerator, record.share.denominator) * 12 / whole
        correct(edit register, "{reference}", share_of(twelfths))
      }
    }

    expect register == before
  }
}

test "those runs correct every kind of entry, and meet every refusal of a correction" {
  var reasons = Set<Reason>(), kinds = Set<(Bool, Bool)>()
  for seed in 0..20 {
    var model = Model {}
    for step in steps_with_corrections(u64(seed)) {
      before = model.log
      refused = model.take_step(step)
      if step is not :corrects(_, _) { continue }

      reasons.extend(refused)
      for at, logged in model.log {
        if logged != before[at] { kinds.add((logged.from is none, logged.to is none)) }
      }
    }
  }

  expect reasons == Set.of([Reason.invalid, :not_held, :frozen, :medley_or_claims])
  expect kinds.size == 3
}

// The deal for each of its named countries, and then for any others. The first has its reference.
fn Deal.by_country(self) -> List<Deal> {
  var lines = List<Deal>()
  for country in 0..named_count {
    if @is_listed[country] == @is_except { continue }
    var is_listed = [false; named_count]
    is_listed[country] = true
    lines.push(Deal { ..self, is_except: false, is_listed })
  }

  if @is_except { lines.push(Deal { ..self, is_listed: [true; named_count] }) }
  for at in 1..lines.size { lines[at].reference = none }
  lines
}

fn Step.by_country(self) -> List<Step> {
  match self {
    :claims(owner, deal) => deal.by_country().map(line => Step.claims(owner, line))
    :sells(seller, buyer, deal) => deal.by_country().map(line => Step.sells(seller, buyer, line))
    :withdraws(owner, deal) => deal.by_country().map(line => Step.withdraws(owner, line))
    else => [self]
  }
}

test "it agrees when entries are sent country by country" (seed: u64) {
  set_time_limit(120s)
  steps = steps_with_corrections(seed).flat_map(step => step.by_country())
  _ = expect_agreement(steps, has_list: seed % 2 == 0)
}
