// Why a report on a part agrees with the whole report.

part of laws

proof fn cutting_agrees(
  register: Register,
  song: Str,
  territory: Territory,
  period: Period,
  payee: Payee?,
  part: [Piece],
  whole: [Piece],
) {
  require every piece in part { piece.is_right(register, song) }
  require every piece in whole { piece.is_right(register, song) }
  require if payee is some(wanted) {
    shows_all_for(part, wanted, register, song, territory, period)
      and shows_all_for(whole, wanted, register, song, everywhere, always)
  } else {
    covers_once(part, register.world, territory, period)
      and covers_once(whole, register.world, everywhere, always)
  }

  claim is_cut_from(part, whole, register.world, territory, period)

  world = register.world
  prove every country: Country {
    every day: Day {
      every cut in part {
        every piece in whole {
          if cut.has(world, country, day) and piece.has(world, country, day) {
            cut.shares.agrees_with(piece.shares)
          }
        }
      }
    }
  } by {
    if cut.has(world, country, day) and piece.has(world, country, day) {
      fair_shares_agree(register, song, country, day, cut.shares, piece.shares)
    }
  }

  // If either report has a piece at a place, its shares show that the other has to have one too.
  prove every country: Country {
    every day: Day {
      if territory.has(world, country) and period.has(day) {
        part.count(piece => piece.has(world, country, day))
          == Int(whole.count(piece => piece.has(world, country, day)) > 0)
      }
    }
  } by {
    prove everywhere.has(world, country) and always.has(day)
    if part.find_where(piece => piece.has(world, country, day)) is some(at) {
      prove register.pays(song, country, day, part[at].shares)
    } else if whole.find_where(piece => piece.has(world, country, day)) is some(at) {
      prove register.pays(song, country, day, whole[at].shares)
    }
  }
}
