// Why a survey of a song's sources shows what a strike would do to the song.

part of strikes

proof fn spares_if_sources_pay_alike(
  strike: Strike,
  register: Register,
  song: Str,
  country: Country,
  day: Day,
  sources: Split,
) {
  require is_grounded(register.book(), song) and are_sources_of(register.book(), song, sources)
  require every source in sources.parts {
    source.name != strike.revision.song
      or pay_alike(
        register.owners(strike.revision.song, country, day),
        strike.revision.ledger.atlas.owners(country, day),
      )
  }

  claim strike.spares(register, song, country, day)

  prove every after: Register {
    if strike.revision.turns(register, after) { register.pays_like(after, song, country, day) }
  } by {
    alike_sources_pay_alike(register, after, song, country, day, sources)
  }
}

proof fn survey_is_true(
  strike: Strike,
  register: Register,
  song: Str,
  country: Country,
  day: Day,
  survey: ChangeSurvey,
  owners: [Split],
  finding: Difference?,
) {
  spec sources = survey.sources
  spec count = sources.parts.size

  require is_grounded(register.book(), song) and are_sources_of(register.book(), song, sources)
  require sources.parts[survey.changed].name == strike.revision.song
  require owners.size == count + 1
    and owners[count] == strike.revision.ledger.atlas.owners(country, day)
    and every at, source in sources.parts {
      owners[at] == register.owners(source.name, country, day)
    }

  require survey.is_right(finding, owners)

  claim if finding is some(found) {
    strike.makes(found, register, song, country, day)
  } else {
    strike.spares(register, song, country, day)
  }

  prove every at, source in sources.parts {
    (source.name == strike.revision.song) == (at == survey.changed)
  }

  if finding is some(found) {
    blend_pays(register, song, country, day, sources, owners[..count], found.now)
    prove every after: Register {
      if strike.revision.turns(register, after) { after.pays(song, country, day, found.after) }
    } by {
      blend_pays(
        after,
        song,
        country,
        day,
        sources,
        owners[..count].with_item_at(survey.changed, owners[count]),
        found.after,
      )
    }
  } else {
    spares_if_sources_pay_alike(strike, register, song, country, day, sources)
  }
}
