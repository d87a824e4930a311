// Why a blend of a song's sources is fair.

part of register

proof fn blend_pays(
  register: Register,
  song: Str,
  country: Country,
  day: Day,
  sources: Split,
  owners: [Split],
  shares: Shares,
) {
  require are_sources_of(register.book(), song, sources) and shares.is_blend(sources, owners)
  require owners.size == sources.parts.size and every at, source in sources.parts {
    owners[at] == register.owners(source.name, country, day)
  }

  claim shares.is_complete() and register.pays(song, country, day, shares)

  prove every payout: Payout {
    if payout.amounts.has(song) and register.is_fair(payout, country, day) {
      payout.matches(song, shares)
    }
  } by {
    blend_matches(shares, sources, owners, song, payout)
  }
}
