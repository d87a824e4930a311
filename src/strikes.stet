// Works out what striking an entry would do. A strike and its preview both start here.

import ./input { check_reference }
import ./ledger { Entry, Ledger }
import ./refusal { Refusal }
import ./register { Register }

// The ledger that the song would have, and the other entries that would be struck in it.
pub data Strike { song: Text, ledger: Ledger, dependents: List<Entry> }

pub fn plan_strike(register: Register, reference: Str) -> Strike fails Refusal {
  check_reference(reference)
  position = register.find(reference)
    else fail Refusal(:invalid, "no entry has the reference \"{reference}\"")
  song = position.song
  if not register.ledger(song).entries[position.at].stands {
    fail Refusal(:invalid, "\"{reference}\" is already struck")
  }

  (ledger, dependents) = register.ledger(song).without(position.at)
  if register.is_medley(song) and ledger.atlas.has_owners() {
    fail Refusal(
      :medley_or_claims,
      "{song} is a medley, and striking \"{reference}\" would give it owners of its own",
    )
  }

  Strike { song, ledger, dependents }
}
