// Why a blend of a song's sources is fair, and why only one set of fractions can be.

part of register

pub proof fn blend_pays(
  register: Register,
  song: Str,
  country: Country,
  day: Day,
  sources: Split,
  owners: [Split],
  shares: Shares,
) {
  require is_grounded(register.book(), song)
  require are_sources_of(register.book(), song, sources) and shares.is_blend(sources, owners)
  require owners.size == sources.parts.size and every at, source in sources.parts {
    owners[at] == register.owners(source.name, country, day)
  }

  claim shares.is_complete() and register.pays(song, country, day, shares)

  prove every payout: Payout {
    if payout.amounts.has(song) and register.is_fair(payout, country, day) {
      payout.matches(song, shares)
    }
  } by {
    blend_matches(shares, sources, owners, song, payout)
  }
}

// A song pays a payee exactly where one of its sources does, so a report needn't blend them to
// know.
proof fn reported_if_paid(
  register: Register,
  song: Str,
  country: Country,
  day: Day,
  sources: Split,
  owners: [Split],
  payee: Payee?,
) {
  require is_grounded(register.book(), song) and are_sources_of(register.book(), song, sources)
  require owners.size == sources.parts.size and every at, source in sources.parts {
    owners[at] == register.owners(source.name, country, day)
  }

  claim register.reports(song, country, day, payee, Int(is_reported(owners, payee)))

  if payee is some(wanted) {
    can_pay_song(register, song, country, day, wanted)
    prove every shares: Shares {
      every payout: Payout {
        if register.pays(song, country, day, shares)
            and payout.payee == wanted
            and payout.amounts.has(song)
            and register.is_fair(payout, country, day) {
          (shares.units(wanted) > 0) == is_reported(owners, payee)
        }
      }
    } by {
      prove payout.amounts.follows(song, sources)
      paid_if_any_is_due(shares, sources, owners, song, payout)
    }
  }
}

// Any two answers for one place, such as a piece's and that of `shares_at`, give the same
// fractions.
pub proof fn fair_shares_agree(
  register: Register,
  song: Str,
  country: Country,
  day: Day,
  one: Shares,
  other: Shares,
) {
  require register.pays(song, country, day, one) and register.pays(song, country, day, other)
  claim one.agrees_with(other)
  claim every payee: Payee { (one.units(payee) > 0) == (other.units(payee) > 0) }

  prove every payout: Payout {
    if payout.amounts.has(song) and register.is_fair(payout, country, day) {
      one.units(payout.payee) * other.whole.value() == other.units(payout.payee) * one.whole.value()
    }
  } by {
    both_match(payout, song, one, other)
  }

  prove every payee: Payee {
    one.units(payee) * other.whole.value() == other.units(payee) * one.whole.value()
  } by {
    can_pay_song(register, song, country, day, payee)
  }
}

proof fn both_match(payout: Payout, song: Str, one: Shares, other: Shares) {
  require payout.earned > 0 and payout.matches(song, one) and payout.matches(song, other)
  claim one.units(payout.payee) * other.whole.value()
    == other.units(payout.payee) * one.whole.value()
}

// If none of a song's sources pays differently, the song doesn't.
pub proof fn alike_sources_pay_alike(
  register: Register,
  other: Register,
  song: Str,
  country: Country,
  day: Day,
  sources: Split,
) {
  require identical(register.book(), other.book())
  require is_grounded(register.book(), song) and are_sources_of(register.book(), song, sources)
  require every source in sources.parts {
    pay_alike(register.owners(source.name, country, day), other.owners(source.name, country, day))
  }

  claim register.pays_like(other, song, country, day)

  prove every one: Payout {
    every two: Payout {
      if one.payee == two.payee
          and one.amounts.has(song)
          and two.amounts.has(song)
          and register.is_fair(one, country, day)
          and other.is_fair(two, country, day) {
        are_in_step(one, two, song)
      }
    }
  } by {
    prove one.amounts.follows(song, sources) and two.amounts.follows(song, sources)
    prove every source in sources.parts { are_in_step(one, two, source.name) } by {
      in_step_if_alike(
        one,
        two,
        source.name,
        register.owners(source.name, country, day),
        other.owners(source.name, country, day),
      )
    }

    in_step_if_sources_are(one, two, song, sources)
  }

  prove every ours: Shares {
    every theirs: Shares {
      every payee: Payee {
        if register.pays(song, country, day, ours) and other.pays(song, country, day, theirs) {
          ours.units(payee) * theirs.whole.value() == theirs.units(payee) * ours.whole.value()
        }
      }
    }
  } by {
    can_pay_song(register, song, country, day, payee)
    can_pay_song(other, song, country, day, payee)
    prove every one: Payout {
      every two: Payout {
        if one.payee == payee
            and two.payee == payee
            and one.earned > 0
            and two.earned > 0
            and are_in_step(one, two, song)
            and one.matches(song, ours)
            and two.matches(song, theirs) {
          ours.units(payee) * theirs.whole.value() == theirs.units(payee) * ours.whole.value()
        }
      }
    } by {
      agree_if_in_step(one, two, song, ours, theirs)
    }
  }
}

// Both give the same fraction of what the song earned.
spec fn are_in_step(one: Payout, two: Payout, song: Str) -> Bool {
  opaque
  one.amounts.of(song) * two.earned == two.amounts.of(song) * one.earned
}

proof fn in_step_if_alike(one: Payout, two: Payout, song: Str, ours: Split, theirs: Split) {
  require one.payee == two.payee and one.fits(song, ours) and two.fits(song, theirs)
  require pay_alike(ours, theirs)
  claim are_in_step(one, two, song)
}

proof fn in_step_if_sources_are(one: Payout, two: Payout, song: Str, sources: Split) {
  require one.amounts.follows(song, sources) and two.amounts.follows(song, sources)
  require every source in sources.parts { are_in_step(one, two, source.name) }
  claim are_in_step(one, two, song)

  sums_are_in_step(one, two, sources.parts)
}

proof fn sums_are_in_step(one: Payout, two: Payout, parts: [Part]) {
  require every part in parts { are_in_step(one, two, part.name) }
  claim one.amounts.weighted_by(parts) * two.earned == two.amounts.weighted_by(parts) * one.earned

  if parts.size > 0 { sums_are_in_step(one, two, parts[..parts.size - 1]) }
}

proof fn agree_if_in_step(one: Payout, two: Payout, song: Str, ours: Shares, theirs: Shares) {
  require one.earned > 0 and two.earned > 0 and are_in_step(one, two, song)
  require one.matches(song, ours) and two.matches(song, theirs)
  claim ours.units(one.payee) * theirs.whole.value() == theirs.units(two.payee) * ours.whole.value()
}

proof fn can_pay_song(register: Register, song: Str, country: Country, day: Day, payee: Payee) {
  require is_grounded(register.book(), song)
  claim any payout: Payout {
    payout.payee == payee and payout.amounts.has(song) and register.is_fair(payout, country, day)
  }

  prove every order: Order {
    if is_bottom_up(register.book(), order.songs) {
      register.can_pay(order.songs, country, day, payee)
    }
  } by {
    has_fair_payout(register, order.songs, country, day, payee)
  }
}

// Some fair payout to this payee covers all of these songs.
spec fn Register.can_pay(self, songs: [Text], country: Country, day: Day, payee: Payee) -> Bool {
  opaque
  any payout: Payout {
    payout.payee == payee and covers(payout, songs) and @is_fair(payout, country, day)
  }
}

spec fn covers(payout: Payout, songs: [Text]) -> Bool {
  every song: Text {
    if songs.has(song) { payout.amounts.has(song) }
  }
}

proof fn can_pay_by(register: Register, songs: [Text], country: Country, day: Day, payout: Payout) {
  require covers(payout, songs)
  require register.is_fair(payout, country, day)
  claim register.can_pay(songs, country, day, payout.payee)
}

proof fn has_fair_payout(
  register: Register,
  songs: [Text],
  country: Country,
  day: Day,
  payee: Payee,
) {
  require is_bottom_up(register.book(), songs)
  claim register.can_pay(songs, country, day, payee)

  if songs.last() is some(song) {
    earlier = songs[..songs.size - 1]
    has_fair_payout(register, earlier, country, day, payee)
    has_parts_earlier(register.book(), songs, songs.size - 1)
    prove every payout: Payout {
      if payout.payee == payee
          and covers(payout, earlier)
          and register.is_fair(payout, country, day) {
        register.can_pay(songs, country, day, payee)
      }
    } by {
      if payout.amounts.has(song) {
        can_pay_by(register, songs, country, day, payout)
      } else {
        can_pay_by(
          register,
          songs,
          country,
          day,
          pay_one_more(register, payout, song, country, day),
        )
      }
    }
  } else {
    can_pay_by(register, songs, country, day, Payout {
      payee,
      earned: 1,
      amounts: Amounts { entries: [] },
    })
  }
}

// To keep to whole numbers, this multiplies all that has been earned by the song's denominator.
spec fn pay_one_more(
  register: Register,
  before: Payout,
  song: Text,
  country: Country,
  day: Day,
) -> Payout {
  opaque

  require register.is_fair(before, country, day) and not before.amounts.has(song)
  require if register.book().get(song) is some(recipe) {
    every part in recipe.parts { before.amounts.has(part.name) }
  }

  claim result.payee == before.payee
  claim every other: Text {
    result.amounts.has(other) == (other == song or before.amounts.has(other))
  }

  claim register.is_fair(result, country, day) by {
    factor = (register.book().get(song) else register.owners(song, country, day)).whole.value()
    if register.book().get(song) is some(recipe) {
      scaling_keeps_proportions(before.amounts, result.amounts, factor, recipe.parts)
      prove result.amounts.follows(song, recipe)
    } else {
      prove result.fits(song, register.owners(song, country, day))
    }

    stays_fair(before, result, factor)
  }

  owners = register.owners(song, country, day)
  (factor, value) = if register.book().get(song) is some(recipe) {
    (recipe.whole.value(), before.amounts.weighted_by(recipe.parts))
  } else {
    (owners.whole.value(), before.earned * units_due(owners, before.payee))
  }

  Payout {
    payee: before.payee,
    earned: before.earned * factor,
    amounts: before.amounts.scaled_and_given(factor, song, value),
  }
}

proof fn stays_fair(before: Payout, after: Payout, factor: Int) {
  require after.payee == before.payee and after.earned == before.earned * factor
  require every song: Text {
    if before.amounts.has(song) {
      after.amounts.has(song) and after.amounts.of(song) == before.amounts.of(song) * factor
    }
  }

  claim every song: Text {
    every owners: Split {
      if before.amounts.has(song) and before.fits(song, owners) { after.fits(song, owners) }
    }
  }

  claim every song: Text {
    every recipe: Split {
      if before.amounts.has(song) and before.amounts.follows(song, recipe) {
        after.amounts.follows(song, recipe)
      }
    }
  } by {
    scaling_keeps_proportions(before.amounts, after.amounts, factor, recipe.parts)
  }
}
