// Works out what striking an entry would do. A strike and its preview both start here.

part lemmas/strikes

import ./input { check_reference }
import ./ledger { Entry, dependents_are_in, dependents_in, is_replay_without }
import ./patches { Patch, patches_of }
import ./places { Country, Day, Scope }
import ./recipes { are_sources_of, is_grounded }
import ./refusal { Refusal }
import ./register { Position, Register, Revision, alike_sources_pay_alike, blend_pays }
import ./runs { owners_in }
import ./split { Split }
import ./surveys { ChangeSurvey, Difference, pay_alike }

// The dependents are the other entries that the revision would strike.
pub data Strike { revision: Revision, dependents: List<Entry> }

pub fn plan_strike(register: Register, reference: Str) -> Strike fails Refusal {
  // It's refused only if no such entry stands, or if a medley would be left with owners.
  claim succeeds
    == (reference != ""
      and register.find(reference) is some(position)
      and register.entry(position).stands
      and not (register.is_medley(position.song)
        and register.ledger(position.song).replay_without(position.at).0.atlas.is_held()))
  claim if succeeds {
    spec before = register.ledger(result.revision.song).entries
    register.find(reference) is some(position)
      and position.song == result.revision.song
      and is_replay_without(result.revision.ledger.entries, before, position.at)
      and identical(
        result.dependents,
        dependents_in(result.revision.ledger.entries, before, position.at),
      )
  }

  claim if succeeds {
    not (register.is_medley(result.revision.song) and result.revision.ledger.atlas.is_held())
  }

  claim if succeeds {
    every entry in result.dependents { entry.is_in(register.world) }
  }

  check_reference(reference)
  Position { song, at } = register.find_standing(reference)
  (ledger, dependents) = register.ledger(song).replay_without(at)
  proof dependents_are_in(ledger.entries, register.ledger(song).entries, at, register.world)
  Strike { revision: register.plan_revision(song, ledger, "striking", reference), dependents }
}

// The song pays those shares now, and would pay the others after the strike.
pub spec fn Strike.makes(
  self,
  found: Difference,
  register: Register,
  song: Str,
  country: Country,
  day: Day,
) -> Bool {
  opaque
  register.pays(song, country, day, found.now) and every after: Register {
    if @revision.turns(register, after) { after.pays(song, country, day, found.after) }
  }
}

// The song would pay the same fractions after the strike.
pub spec fn Strike.spares(self, register: Register, song: Str, country: Country, day: Day) -> Bool {
  opaque
  every after: Register {
    if @revision.turns(register, after) { register.pays_like(after, song, country, day) }
  }
}

// Returns the patches of the scope in which the strike would change a song's shares.
pub fn Strike.changes(
  self,
  register: Register,
  song: Str,
  scope: Scope,
) -> List<Patch<Difference>> {
  proved require any country: Country { scope.countries.has(country) }
  claim every patch in result {
    any country: Country { patch.scope.countries.has(country) }
  }

  claim every country: Country {
    every day: Day {
      times = result.count(patch => patch.scope.has(country, day))
      if scope.has(country, day) {
        times == 1 or times == 0 and @spares(register, song, country, day)
      } else {
        times == 0
      }
    }
  }

  claim every patch in result {
    every country: Country {
      every day: Day {
        if patch.scope.has(country, day) { @makes(patch.finding, register, song, country, day) }
      }
    }
  }

  sources = register.sources(song)
  changed = sources.parts.find_where(source => source.name == @revision.song) else {
    prove every country: Country {
      every day: Day { @spares(register, song, country, day) }
    } by {
      spares_if_sources_pay_alike(self, register, song, country, day, sources)
    }

    return []
  }

  survey = ChangeSurvey(sources, changed)
  var atlases = survey.sources.parts.map(source => register.atlas(source.name))
  atlases.push(@revision.ledger.atlas)
  patches = patches_of(survey, atlases, scope)
  prove every country: Country {
    every day: Day {
      every finding: Difference? {
        if survey.is_right(finding, owners_in(atlases, country, day)) {
          if finding is some(found) {
            @makes(found, register, song, country, day)
          } else {
            @spares(register, song, country, day)
          }
        }
      }
    }
  } by {
    survey_is_true(
      self,
      register,
      song,
      country,
      day,
      survey,
      owners_in(atlases, country, day),
      finding,
    )
  }

  patches
}
