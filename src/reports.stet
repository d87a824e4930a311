// Answers a question about a territory and a period, for the six reports and for a preview.

import ./answers { Change, Piece, rows_of }
import ./input { Period, check_name, read_scope }
import ./places { Country, Day, Scope, Territory }
import ./register { Register }
import ./shares { Payee }
import ./strikes { Strike }

// What a whole report covers.
pub const everywhere = Territory { is_except: true, codes: [] }
pub const always = Period { first: none, last: none }

// Returns the pieces in which the payee gets something, or with no payee, all of them.
pub fn pieces_for(
  register: Register,
  song: Str,
  territory: Territory,
  period: Period,
  payee: Payee?,
) -> List<Piece> {
  claim succeeds == (song != "" and territory.is_valid(register.world) and period.is_valid())
  claim if succeeds {
    every piece in result { piece.is_right(register, song) }
  }

  claim if succeeds {
    every country: Country {
      every day: Day {
        times = result.count(piece => piece.has(register.world, country, day))
        if territory.has(register.world, country) and period.has(day) {
          register.reports(song, country, day, payee, times)
        } else {
          times == 0
        }
      }
    }
  }

  check_name("song", song)
  found = register.patches(song, read_scope(register.world, territory, period), payee)
  rows_of<Piece>(register.world, found)
}

// Returns what a strike would change in a song's shares, within the scope.
pub fn changes_for(register: Register, song: Str, scope: Scope, plan: Strike) -> List<Change> {
  proved require scope.countries.is_inside(register.world)
  proved require any country: Country { scope.countries.has(country) }
  claim every after: Register {
    every change in result {
      if plan.revision.turns(register, after) { change.is_right(register, after, song) }
    }
  }

  claim every country: Country {
    every day: Day {
      times = result.count(change => change.has(register.world, country, day))
      if scope.has(country, day) {
        times == 1 or times == 0 and plan.spares(register, song, country, day)
      } else {
        times == 0
      }
    }
  }

  rows_of<Change>(register.world, plan.changes(register, song, scope))
}
