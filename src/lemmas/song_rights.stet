// Why the shortfalls and excesses miss no place.

part of song_rights

// A report that's right by one fair answer for each place is right by them all.
proof fn one_answer_will_do(report: [Piece], payee: Payee, register: Register, song: Str) {
  require every country: Country {
    every day: Day {
      any shares: Shares {
        register.pays(song, country, day, shares)
          and report.count(piece => piece.has(country, day)) == Int(shares.units(payee) > 0)
      }
    }
  }

  claim shows_all_for(report, payee, register, song)

  prove every country: Country {
    every day: Day {
      every one: Shares {
        every other: Shares {
          if register.pays(song, country, day, one) and register.pays(song, country, day, other) {
            (one.units(payee) > 0) == (other.units(payee) > 0)
          }
        }
      }
    }
  } by {
    fair_shares_agree(register, song, country, day, one, other)
  }
}
