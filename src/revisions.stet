// What a strike and a correction have in common. Each replays a song's entries to plan a revision,
// in strikes.stet or corrections.stet, and nothing changes until the register is revised.

part of register

// The ledger that a song would have in place of its own.
pub data Revision { song: Text, ledger: Ledger }

// The ledger is one for the song's own entries, and gives no medley owners.
pub spec fn Revision.fits(self, register: Register) -> Bool {
  keeps_references_and_scopes(@ledger.entries, register.ledger(@song).entries)
    and not (register.is_medley(@song) and @ledger.atlas.is_held())
}

// The song has the revision's ledger, and nothing else has changed.
pub spec fn Revision.turns(self, before: Register, after: Register) -> Bool {
  identical(after.ledger(@song), @ledger) and after.is_same_but_for(@song, before)
}

// Refuses a ledger that would give a medley owners. The action, such as "striking", and the
// reference are for that message.
pub fn Register.plan_revision(
  self,
  take song: Text,
  take ledger: Ledger,
  action: Str,
  reference: Str,
) -> Revision fails Refusal {
  claim fails == (@is_medley(old song) and (old ledger).atlas.is_held())
  claim if succeeds {
    result.song == old song and identical(result.ledger, old ledger)
  }

  if @is_medley(song) and ledger.atlas.has_owners() {
    fail Refusal(
      :medley_or_claims,
      "{song} is a medley, and {action} \"{reference}\" would give it owners of its own",
    )
  }

  Revision { song, ledger }
}

pub fn Register.revise(edit self, take revision: Revision) {
  proved require revision.fits(self)
  claim (old revision).turns(old self, self)

  Revision { song, ledger } = take revision
  proof held_only_where_entered(ledger.entries, ledger.atlas, @world)
  @ledgers[song] = ledger
}
