// The register of every song.

part revisions, lemmas/register

import ./amounts { Amounts, scaling_keeps_proportions }
import ./atlas { Atlas }
import ./ledger { Entry, Ledger, held_only_where_entered, keeps_references_and_scopes }
import ./patches { Patch, patches_of }
import ./places { Countries, Country, Day, Scope }
import ./recipes {
  Book, Order, Recipes, are_sources_of, contains, follows_all, has_parts_earlier, has_parts_inside,
  is_bottom_up, is_grounded, leads_to, rests_on,
}
import ./refusal { Refusal }
import ./runs { owners_in }
import ./shares { Payee, Payout, Shares, blend_matches, paid_if_any_is_due, units_due }
import ./split { Move, Part, Split }
import ./surveys { ShareSurvey, is_reported, pay_alike }

const unclaimed: Ledger = Ledger.empty()

// Where an entry is, in its song's ledger.
pub data Position { song: Text, at: Size }

pub type Register {
  // The countries that it takes, which are what "everywhere" means.
  pub readonly world: Countries,
  ledgers: Map<Text, Ledger>,
  references: Map<Text, Position>,
  recipes: Recipes,
}
  claim any country: Country { @world.has(country) }
  // Nobody holds anything in another country, where no report would show it.
  claim every _, ledger in @ledgers { ledger.atlas.is_held_only_in(@world) }
  // A medley has no owners of its own, who would go unpaid.
  claim every song, ledger in @ledgers { not (@recipes.has(song) and ledger.atlas.is_held()) }
  claim every _, ledger in @ledgers {
    every entry in ledger.entries { entry.is_in(@world) }
  }
  // Each reference leads to an entry that carries it, and no other entry does.
  claim every reference, position in @references {
    @ledgers.get(position.song) is some(ledger)
      and position.at < ledger.entries.size
      and ledger.entries[position.at].reference == reference
  }
  claim every song, ledger in @ledgers {
    every at, entry in ledger.entries {
      if entry.reference is some(reference) {
        @references.get(reference) is some(position) and position.song == song and position.at == at
      }
    }
  }

pub spec fn Register.book(self) -> Book { @recipes.by_medley }

pub fn Register.empty(world: Countries) -> Register {
  proved require any country: Country { world.has(country) }
  claim identical(result.world, world)
  claim every song: Text {
    not result.is_medley(song) and result.ledger(song).entries.size == 0
  }

  claim every song: Text {
    every country: Country {
      every day: Day { result.owners(song, country, day).parts.size == 0 }
    }
  }

  Register { world, ledgers: Map(), references: Map(), recipes: Recipes.empty() }
}

// A song that the register hasn't heard of is unclaimed.
pub fn Register.ledger(self, song: Str) -> read Ledger {
  claim every entry in result.entries { entry.is_in(@world) }

  if @ledgers.get(song) is some(ledger) { ledger } else { unclaimed }
}

pub fn Register.atlas(self, song: Str) -> read Atlas { @ledger(song).atlas }

pub fn Register.owners(self, song: Str, country: Country, day: Day) -> read Split {
  @atlas(song).owners(country, day)
}

pub fn Register.sources(self, song: Str) -> Split { @recipes.sources(song) }

pub fn Register.is_medley(self, song: Str) -> Bool { @recipes.has(song) }

// Returns where the entry with this reference is.
pub fn Register.find(self, reference: Str) -> read Position? {
  from self
  claim if result is some(position) { position.at < @ledger(position.song).entries.size }

  // No other entry has it, in any song.
  claim every song: Text {
    every at, entry in @ledger(song).entries {
      (entry.reference == reference)
        == (result is some(position) and position.song == song and position.at == at)
    }
  }

  @references.get(reference)
}

pub fn Register.entry(self, position: Position) -> read Entry {
  from self
  proved require position.at < @ledger(position.song).entries.size

  @ledger(position.song).entries[position.at]
}

pub fn Register.find_standing(self, reference: Str) -> Position fails Refusal {
  claim succeeds == (@find(reference) is some(found) and @entry(found).stands)
  claim if succeeds { @find(reference) == result }

  position =
    @find(reference) else fail Refusal(:invalid, "no entry has the reference \"{reference}\"")
  if not @entry(position).stands { fail Refusal(:invalid, "\"{reference}\" is already struck") }
  position
}

// What became of an entry that wasn't refused.
pub type Receipt = entered | repeat | repeat_of_struck

pub spec fn Register.receipt_for(self, reference: Str?) -> Receipt {
  if reference is some(name) and @find(name) is some(position) {
    if @entry(position).stands { :repeat } else { :repeat_of_struck }
  } else {
    :entered
  }
}

// Enters a claim, a sale or a withdrawal, unless its reference has been used.
pub fn Register.enter(
  edit self,
  song: Str,
  take scope: Scope,
  take move: Move,
  reference: Str? = none,
) -> ignorable Receipt fails Refusal {
  proved require scope.countries.is_inside(@world)
  proved require any country: Country { scope.countries.has(country) }

  // If its reference is used, it's accepted exactly when it's like the first. Otherwise it has to
  // be allowed throughout its scope. A refusal or a repeat changes nothing.
  claim succeeds
    == if reference is some(name) and (old self).find(name) is some(position) {
      position.song == song and (old self).entry(position).is_like(old scope, old move)
    } else {
      not (old self).is_medley(song) and (old self).atlas(song).allows(old scope, old move)
    }

  claim if succeeds { result == (old self).receipt_for(reference) }
  claim if fails or result is not :entered { identical(self, old self) }

  // The share moves in each country and on each day of the scope, and nowhere else.
  claim if succeeds and result is :entered {
    @atlas(song).follows((old self).atlas(song), old scope, old move)
      and identical(
        @ledger(song).entries,
        (old self).ledger(song).entries
          + [Entry { reference, scope: old scope, move: old move, stands: true }],
      )
  }

  claim @is_same_but_for(song, old self)

  if reference is some(name) and @find(name) is some(position) {
    first = @entry(position)
    if position.song == song and first.is_like(scope, move) {
      return if first.stands { :repeat } else { :repeat_of_struck }
    }

    fail Refusal(:conflict, "\"{name}\" already names the {first.describe(position.song, @world)}")
  }

  if @is_medley(song) {
    fail Refusal(:medley_or_claims, "{song} is a medley, so only its parts have owners")
  }

  if @atlas(song).find_obstacle(scope, move) is some(place) {
    fail @explain(song, @atlas(song), place, move)
  }

  edit ledger = @ledgers.get_or_insert_by(song, () => unclaimed)
  if reference is some(name) {
    @references[name] = Position { song, at: ledger.entries.size }
  }

  ledger.add(Entry { reference, scope, move, stands: true })
  :entered
}

// Says why these holdings don't allow the move in this place.
pub fn Register.explain(self, song: Str, atlas: Atlas, place: Scope, move: Move) -> Refusal {
  proved require place.countries.is_inside(@world)

  owner = move.from else panic("nothing stands in the way of a claim")
  country = place.countries.first() else panic("an obstacle is in some country")
  owners = atlas.owners(country, place.days.first)
  there = place.describe(@world)
  if owners.has_at_least(owner, move.share) {
    Refusal(:frozen, "{song} is in dispute {there}")
  } else {
    Refusal(
      :not_held,
      "{owner} holds {owners.share_of(owner)} of {song} {there}, which is less than {move.share}",
    )
  }
}

// It has the same countries and recipes, and every other song has the same entries and holdings.
pub spec fn Register.is_same_but_for(self, song: Str, before: Register) -> Bool {
  identical(@world, before.world) and identical(@book(), before.book()) and every other: Text {
    other == song or identical(@ledger(other), before.ledger(other))
  }
}

// Makes a song a medley, or replaces its recipe.
pub fn Register.set_recipe(edit self, medley: Str, take recipe: Split) fails Refusal {
  proved require recipe.is_exact()
  claim fails
    == ((old self).atlas(medley).is_held() or leads_to((old self).book(), old recipe, medley))
  claim if fails { identical(self, old self) } else { @book().get(medley) == old recipe }
  claim every other: Text {
    other == medley or @book().get(other) == (old self).book().get(other)
  }

  claim identical(@ledgers, old @ledgers) and identical(@world, old @world)

  if @atlas(medley).has_owners() {
    fail Refusal(:medley_or_claims, "{medley} has owners of its own, so it can't be a medley")
  }

  if not @recipes.put(medley, recipe) { fail Refusal(:circular, "{medley} would contain itself") }
}

// Leaves the song unclaimed, since a medley has no owners of its own.
pub fn Register.remove_recipe(edit self, medley: Str) fails Refusal {
  claim succeeds == (old self).is_medley(medley)
  claim if fails {
    identical(self, old self)
  } else {
    not @is_medley(medley) and not @atlas(medley).is_held()
  }

  claim every other: Text {
    other == medley or @book().get(other) == (old self).book().get(other)
  }

  claim identical(@ledgers, old @ledgers) and identical(@world, old @world)

  if not @recipes.remove(medley) { fail Refusal(:invalid, "{medley} has no recipe") }
}

// In this country on this day, each medley pays by its recipe, and each other song by its owners.
pub spec fn Register.is_fair(self, payout: Payout, country: Country, day: Day) -> Bool {
  payout.earned > 0 and follows_all(payout.amounts, @book()) and every song: Text {
    if payout.amounts.has(song) and not @is_medley(song) {
      payout.fits(song, @owners(song, country, day))
    }
  }
}

// The shares add up to one, and give each payee what's fair. Since the song is grounded, there is
// a fair payout to compare them with, as `has_fair_payout` shows.
pub spec fn Register.pays(self, song: Str, country: Country, day: Day, shares: Shares) -> Bool {
  opaque
  shares.is_complete() and is_grounded(@book(), song) and every payout: Payout {
    if payout.amounts.has(song) and @is_fair(payout, country, day) { payout.matches(song, shares) }
  }
}

// The song pays the same fractions in both registers.
pub spec fn Register.pays_like(
  self,
  other: Register,
  song: Str,
  country: Country,
  day: Day,
) -> Bool {
  opaque
  every ours: Shares {
    every theirs: Shares {
      if @pays(song, country, day, ours) and other.pays(song, country, day, theirs) {
        ours.agrees_with(theirs)
      }
    }
  }
}

// A medley never pays a stranger, and is never frozen or short where none of its songs is.
pub proof fn nothing_comes_from_nowhere(
  register: Register,
  song: Text,
  country: Country,
  day: Day,
  shares: Shares,
  payee: Payee,
) {
  require register.pays(song, country, day, shares)
  require every inner: Text {
    if (inner == song or contains(register.book(), song, inner)) and not register.is_medley(inner) {
      units_due(register.owners(inner, country, day), payee) == 0
    }
  }

  claim shares.units(payee) == 0

  // A payout of nothing from each of those songs is fair, so the shares have to match it.
  prove every order: Order {
    if is_bottom_up(register.book(), order.songs) and order.songs.has(song) {
      shares.units(payee) == 0
    }
  } by {
    inside = order.songs.filter(inner => inner == song or contains(register.book(), song, inner))
    nothing = Payout { payee, earned: 1, amounts: Amounts.zero_for(inside) }
    prove every medley: Text {
      if inside.has(medley) and register.book().get(medley) is some(recipe) {
        nothing.amounts.follows(medley, recipe)
      }
    } by {
      has_parts_inside(register.book(), order.songs, song, medley)
    }

    prove register.is_fair(nothing, country, day) and nothing.amounts.has(song)
    prove nothing.matches(song, shares)
  }
}

pub fn Register.shares(self, song: Str, country: Country, day: Day) -> Shares {
  claim result.is_complete() and @pays(song, country, day, result)
  claim @is_medley(song) or result.settles(@owners(song, country, day))

  if not @is_medley(song) {
    proof rests_on(@book(), song, [])
    return Shares.of(song, @owners(song, country, day))
  }

  sources = @recipes.sources(song)
  owners = sources.parts.map(source => @owners(source.name, country, day))
  shares = Shares.blend(sources, owners)
  proof blend_pays(self, song, country, day, sources, owners, shares)
  shares
}

// Returns the patches of the scope in which the payee gets something, or with no payee, all of
// them.
pub fn Register.patches(self, song: Str, scope: Scope, payee: Payee?) -> List<Patch<Shares>> {
  proved require any country: Country { scope.countries.has(country) }
  claim every patch in result {
    any country: Country { patch.scope.countries.has(country) }
  }

  claim every country: Country {
    every day: Day {
      times = result.count(patch => patch.scope.has(country, day))
      if scope.has(country, day) { @reports(song, country, day, payee, times) } else { times == 0 }
    }
  }

  claim every patch in result { @pays_throughout(song, patch) }

  survey = ShareSurvey(@recipes.sources(song), payee)
  sources = survey.sources
  atlases = sources.parts.map(source => @atlas(source.name))
  patches = patches_of(survey, atlases, scope)
  prove every patch in patches {
    every country: Country {
      every day: Day {
        if patch.scope.has(country, day) { @pays(song, country, day, patch.finding) }
      }
    }
  } by {
    blend_pays(self, song, country, day, sources, owners_in(atlases, country, day), patch.finding)
  }

  prove every country: Country {
    every day: Day {
      times = patches.count(patch => patch.scope.has(country, day))
      if scope.has(country, day) { @reports(song, country, day, payee, times) } else { times == 0 }
    }
  } by {
    reported_if_paid(self, song, country, day, sources, owners_in(atlases, country, day), payee)
  }

  patches
}

// A report should cover the place this many times, which is once unless its payee gets nothing.
pub spec fn Register.reports(
  self,
  song: Str,
  country: Country,
  day: Day,
  payee: Payee?,
  times: Int,
) -> Bool {
  opaque
  wanted = payee else return times == 1
  every shares: Shares {
    if @pays(song, country, day, shares) { times == Int(shares.units(wanted) > 0) }
  }
}

pub spec fn Register.pays_throughout(self, song: Str, patch: Patch<Shares>) -> Bool {
  every country: Country {
    every day: Day {
      if patch.scope.has(country, day) { @pays(song, country, day, patch.finding) }
    }
  }
}
