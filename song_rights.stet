// A register of who owns what fraction of each song, by territory and period. These are the
// functions that hosts/go calls. Each states what it promises, and leaves the work to src/.
// src/promises.stet defines the main terms of those promises, and src/laws.stet has the promises
// that compare several calls.

// A panic in an entry would cost the caller the whole register.
must only panic explicitly

import ./src/answers { Piece, Preview, Record, records_of, show_all }
import ./src/atlas { sale_keeps_each_total }
import ./src/corrections { can_correct, is_corrected, plan_correction }
import ./src/input {
  Date, Ingredient, Period, Share, Terms, check_name, check_reference, is_made_of, is_valid_recipe,
  read_country, read_day, read_recipe, read_scope, read_share, read_world,
}
import ./src/places { Countries, Country, Day, Territory, is_code, is_code_of }
import ./src/promises { are_all_changes, covers_once, is_accepted, is_entered, shows_all_for }
import ./src/recipes { contains, leads_through_a_part }
import ./src/refusal { Refusal }
import ./src/register { Receipt, Register }
import ./src/reports { always, changes_for, everywhere, pieces_for }
import ./src/shares { Shares }
import ./src/split { Move }
import ./src/strikes { plan_strike }

// Opens a register that takes any two capital letters as a country.
export fn new_register() -> Register {
  claim every country: Country { result.world.has(country) }
  claim every code: Text { result.world.has_code(code) == is_code(code) }
  claim every song: Text {
    not result.is_medley(song)
      and not result.atlas(song).is_held()
      and result.ledger(song).entries.size == 0
  }

  Register.empty(Countries.all())
}

// Opens a register that takes only these countries.
export fn new_register_with(countries: [Text]) -> Register fails Refusal {
  claim succeeds == (countries.size > 0 and every code in countries { is_code(code) })
  claim if succeeds {
    every country: Country {
      result.world.has(country) == any code in countries { is_code_of(code, country) }
    }
  }

  claim if succeeds {
    every song: Text {
      not result.is_medley(song)
        and not result.atlas(song).is_held()
        and result.ledger(song).entries.size == 0
    }
  }

  Register.empty(read_world(countries))
}

// Adds a share to whatever the owner already holds. A claim that takes the song past the whole is
// accepted, and freezes the song wherever it does. Like a sale or a withdrawal, it may carry a
// reference, and then counts only once.
export fn add_claim(
  edit register: Register,
  song: Str,
  owner: Str,
  terms: Terms,
  reference: Str? = none,
) -> ignorable Receipt fails Refusal {
  claim if fails or result is not :entered { identical(register, old register) }
  claim succeeds == is_accepted(old register, song, none, owner, terms, reference)
  claim if succeeds { result == (old register).receipt_for(reference) }

  claim if succeeds and result is :entered {
    is_entered(old register, register, song, none, owner, terms, reference)
  }

  check_reference(reference)
  check_name("song", song)
  check_name("owner", owner)
  register.enter(
    song,
    read_scope(register.world, terms.territory, terms.period),
    Move { from: none, to: owner, share: read_share(terms.share) },
    reference,
  )
}

// Moves a share of the whole song from the seller to the buyer, throughout the terms or not at all.
export fn sell(
  edit register: Register,
  song: Str,
  seller: Str,
  buyer: Str,
  terms: Terms,
  reference: Str? = none,
) -> ignorable Receipt fails Refusal {
  claim if fails or result is not :entered { identical(register, old register) }
  claim succeeds == is_accepted(old register, song, seller, buyer, terms, reference)
  claim if succeeds { result == (old register).receipt_for(reference) }

  claim if succeeds and result is :entered {
    is_entered(old register, register, song, seller, buyer, terms, reference)
  }

  // Nobody sells more than they hold, or anything that's in dispute, anywhere in the sale.
  claim if succeeds and result is :entered {
    read_share(terms.share) returns share and every country: Country {
      every day: Day {
        spec owners = (old register).owners(song, country, day)
        if terms.has(register.world, country, day) {
          owners.covers(seller, share) and not owners.is_over()
        }
      }
    }
  }

  // A sale never changes how much of the song is claimed, so it can't start a dispute or leave a
  // gap.
  claim every country: Country {
    every day: Day {
      register.owners(song, country, day).has_same_total((old register).owners(song, country, day))
    }
  }

  check_reference(reference)
  check_name("song", song)
  check_name("seller", seller)
  check_name("buyer", buyer)
  move = Move { from: seller, to: buyer, share: read_share(terms.share) }
  spec sale = move
  receipt =
    register.enter(song, read_scope(register.world, terms.territory, terms.period), move, reference)
  proof sale_keeps_each_total(sale, (old register).atlas(song), register.atlas(song))
  receipt
}

// Gives up a share that the owner holds, throughout the terms or not at all. Like a strike or a
// correction, that can end a dispute.
export fn withdraw(
  edit register: Register,
  song: Str,
  owner: Str,
  terms: Terms,
  reference: Str? = none,
) -> ignorable Receipt fails Refusal {
  claim if fails or result is not :entered { identical(register, old register) }
  claim succeeds == is_accepted(old register, song, owner, none, terms, reference)
  claim if succeeds { result == (old register).receipt_for(reference) }

  claim if succeeds and result is :entered {
    is_entered(old register, register, song, owner, none, terms, reference)
  }

  check_reference(reference)
  check_name("song", song)
  check_name("owner", owner)
  register.enter(
    song,
    read_scope(register.world, terms.territory, terms.period),
    Move { from: owner, to: none, share: read_share(terms.share) },
    reference,
  )
}

// Returns the song's accepted entries, in order.
export fn history(register: Register, song: Str) -> List<Record> fails Refusal {
  claim succeeds == (song != "")
  claim if succeeds {
    show_all(result, register.world, song, register.ledger(song).entries)
  }

  check_name("song", song)
  records_of(register.world, song, register.ledger(song).entries)
}

// Strikes out an entry, unless others depend on it. It stays in the history, and never comes back.
export fn strike(edit register: Register, reference: Str) fails Refusal {
  claim if fails { identical(register, old register) }
  claim if plan_strike(old register, reference) returns planned {
    succeeds == planned.dependents.is_empty()
      and (fails or planned.revision.turns(old register, register))
  } else {
    fails
  }

  plan = plan_strike(register, reference)
  if plan.dependents.first() is some(first) {
    fail Refusal(
      :has_dependents,
      "\"{reference}\" is needed by the {first.cite(plan.revision.song, register.world)}",
    )
  }

  register.revise(take plan.revision)
}

// Strikes out an entry and all that depend on it. Returns those, as the history now gives them.
export fn strike_with_dependents(edit register: Register, reference: Str) -> List<Record>
    fails Refusal {
  claim if fails { identical(register, old register) }
  claim if plan_strike(old register, reference) returns planned {
    succeeds
      and planned.revision.turns(old register, register)
      and show_all(result, register.world, planned.revision.song, planned.dependents)
  } else {
    fails
  }

  plan = plan_strike(register, reference)
  dependents = records_of(register.world, plan.revision.song, plan.dependents)
  register.revise(take plan.revision)
  dependents
}

// Gives a standing entry another share, as if it had always had it. It's refused if that entry or a
// later one would then not be allowed at its turn, or if a medley would have owners.
export fn correct(edit register: Register, reference: Str, share: Share) fails Refusal {
  claim if fails { identical(register, old register) }
  claim succeeds
    == (reference != ""
      and read_share(share) returns right
      and can_correct(old register, reference, right))
  claim if succeeds {
    read_share(share) returns right and is_corrected(old register, register, reference, right)
  }

  check_reference(reference)
  plan = plan_correction(register, reference, read_share(share))
  if take plan is some(revision) { register.revise(revision) }
}

// Makes a song a medley of others, which may be medleys too, or replaces its recipe. The parts have
// to add up to one.
export fn set_medley(edit register: Register, medley: Str, parts: [Ingredient]) fails Refusal {
  claim if fails { identical(register, old register) }
  claim succeeds
    == (medley != ""
      and is_valid_recipe(parts)
      and not (old register).atlas(medley).is_held()
      and not any part in parts {
        part.song == medley or contains((old register).book(), part.song, medley)
      })

  claim if succeeds {
    register.book().get(medley) is some(recipe) and is_made_of(recipe, parts)
  }

  // It changes no other recipe, no history and nobody's holding.
  claim every song: Text {
    identical(register.ledger(song), (old register).ledger(song))
      and (song == medley or register.book().get(song) == (old register).book().get(song))
  }

  claim identical(register.world, old register.world)

  check_name("medley", medley)
  recipe = read_recipe(parts)
  proof leads_through_a_part(register.book(), recipe, medley)
  register.set_recipe(medley, recipe)
}

// Makes a medley an unclaimed song again. Any medley that contains it keeps it as a part.
export fn remove_recipe(edit register: Register, medley: Str) fails Refusal {
  claim if fails { identical(register, old register) }
  claim succeeds == (medley != "" and (old register).is_medley(medley))
  claim if succeeds {
    not register.is_medley(medley) and not register.atlas(medley).is_held()
  }

  // It changes no other recipe, no history and nobody's holding.
  claim every song: Text {
    identical(register.ledger(song), (old register).ledger(song))
      and (song == medley or register.book().get(song) == (old register).book().get(song))
  }

  claim identical(register.world, old register.world)

  check_name("medley", medley)
  register.remove_recipe(medley)
}

// Returns what a song pays in one country on one date.
export fn shares_at(register: Register, song: Str, country: Str, date: Date) -> Shares
    fails Refusal {
  claim succeeds == (song != "" and register.world.has_code(country) and date.is_valid())
  claim if succeeds { result.is_complete() }
  claim if succeeds {
    every named: Country {
      every day: Day {
        if is_code_of(country, named) and date.compare(day) == 0 {
          register.pays(song, named, day, result)
            and (register.is_medley(song) or result.settles(register.owners(song, named, day)))
        }
      }
    }
  }

  check_name("song", song)
  register.shares(song, read_country(register.world, country), read_day(date))
}

// Returns pieces that cover each of the register's countries on each date once, in order of first
// date and then of first country.
export fn pieces(register: Register, song: Str) -> List<Piece> fails Refusal {
  claim succeeds == (song != "")
  claim if succeeds {
    every piece in result { piece.is_right(register, song) }
  }

  claim if succeeds {
    every country: Country {
      every day: Day {
        result.count(piece => piece.has(register.world, country, day))
          == Int(register.world.has(country))
      }
    }
  }

  pieces_for(register, song, everywhere, always, none)
}

// Returns the pieces in which some of the song is unclaimed.
export fn shortfalls(register: Register, song: Str) -> List<Piece> fails Refusal {
  claim succeeds == (song != "")
  claim if succeeds {
    every piece in result { piece.is_right(register, song) }
  }

  claim if succeeds {
    shows_all_for(result, :unclaimed, register, song, everywhere, always)
  }

  pieces_for(register, song, everywhere, always, :unclaimed)
}

// Returns the pieces in which claims exceed the whole of the song, or of a part of the medley.
export fn excesses(register: Register, song: Str) -> List<Piece> fails Refusal {
  claim succeeds == (song != "")
  claim if succeeds {
    every piece in result { piece.is_right(register, song) }
  }

  claim if succeeds {
    shows_all_for(result, :disputed, register, song, everywhere, always)
  }

  pieces_for(register, song, everywhere, always, :disputed)
}

// Returns the pieces, cut to a territory and a period. Those that then have the same dates and
// shares are joined, and they're put in order after the cut.
export fn pieces_in(
  register: Register,
  song: Str,
  territory: Territory,
  period: Period,
) -> List<Piece> fails Refusal {
  claim succeeds == (song != "" and territory.is_valid(register.world) and period.is_valid())
  claim if succeeds {
    every piece in result { piece.is_right(register, song) }
  }

  claim if succeeds { covers_once(result, register.world, territory, period) }

  pieces_for(register, song, territory, period, none)
}

// Returns the shortfalls, cut as in `pieces_in`.
export fn shortfalls_in(
  register: Register,
  song: Str,
  territory: Territory,
  period: Period,
) -> List<Piece> fails Refusal {
  claim succeeds == (song != "" and territory.is_valid(register.world) and period.is_valid())
  claim if succeeds {
    every piece in result { piece.is_right(register, song) }
  }

  claim if succeeds {
    shows_all_for(result, :unclaimed, register, song, territory, period)
  }

  pieces_for(register, song, territory, period, :unclaimed)
}

// Returns the excesses, cut as in `pieces_in`.
export fn excesses_in(
  register: Register,
  song: Str,
  territory: Territory,
  period: Period,
) -> List<Piece> fails Refusal {
  claim succeeds == (song != "" and territory.is_valid(register.world) and period.is_valid())
  claim if succeeds {
    every piece in result { piece.is_right(register, song) }
  }

  claim if succeeds {
    shows_all_for(result, :disputed, register, song, territory, period)
  }

  pieces_for(register, song, territory, period, :disputed)
}

// Shows what striking an entry with its dependents would do to any song, in a territory and a
// period. The changes are joined and ordered as pieces are.
export fn preview(
  register: Register,
  reference: Str,
  song: Str,
  territory: Territory,
  period: Period,
) -> Preview fails Refusal {
  claim if plan_strike(register, reference) returns _ {
    succeeds == (song != "" and territory.is_valid(register.world) and period.is_valid())
  } else {
    fails
  }

  claim if succeeds {
    plan_strike(register, reference) returns planned
      and identical(
        result.dependents,
        records_of(register.world, planned.revision.song, planned.dependents),
      )
      and every after: Register {
        if planned.revision.turns(register, after) {
          are_all_changes(result.changes, register, after, song, territory, period)
        }
      }
  }

  check_name("song", song)
  scope = read_scope(register.world, territory, period)
  plan = plan_strike(register, reference)
  changes = changes_for(register, song, scope, plan)
  Preview { dependents: records_of(register.world, plan.revision.song, plan.dependents), changes }
}
