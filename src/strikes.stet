// Works out what striking an entry would do. A strike and its preview both start here.

import ./input { check_reference }
import ./ledger { Entry, Ledger }
import ./pieces { Piece, pieces_of }
import ./places { Scope }
import ./refusal { Refusal }
import ./register { Register }
import ./surveys { ChangeSurvey, Difference }

// The ledger that the song would have, and the other entries that would be struck in it.
pub data Strike { song: Text, ledger: Ledger, dependents: List<Entry> }

pub fn plan_strike(register: Register, reference: Str) -> Strike fails Refusal {
  check_reference(reference)
  position = register.find(reference)
    else fail Refusal(:invalid, "no entry has the reference \"{reference}\"")
  song = position.song
  if not register.ledger(song).entries[position.at].stands {
    fail Refusal(:invalid, "\"{reference}\" is already struck")
  }

  (ledger, dependents) = register.ledger(song).without(position.at)
  if register.is_medley(song) and ledger.atlas.has_owners() {
    fail Refusal(
      :medley_or_claims,
      "{song} is a medley, and striking \"{reference}\" would give it owners of its own",
    )
  }

  Strike { song, ledger, dependents }
}

// Returns the pieces of the scope in which the strike would change a song's shares.
pub fn Strike.changes(
  self,
  register: Register,
  song: Str,
  scope: Scope,
) -> List<Piece<Difference>> {
  sources = register.sources(song)
  changed = sources.parts.find_where(source => source.name == @song) else return []
  survey = ChangeSurvey(sources, changed)
  var atlases = survey.sources.parts.map(source => register.atlas(source.name))
  atlases.push(@ledger.atlas)
  pieces_of(survey, atlases, scope)
}
