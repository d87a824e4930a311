// What each kind of report says about one place.

import ./runs { Survey }
import ./shares { Payee, Shares, is_due, units_due }
import ./split { Split }

// Finds a song's shares, from the owners of each of its sources. Given a payee, it leaves out the
// places where they get nothing.
pub type ShareSurvey { pub readonly sources: Split, pub readonly payee: Payee? }
  claim @sources.is_exact()

pub fn ShareSurvey.new(take sources: Split, take payee: Payee?) -> ShareSurvey {
  proved require sources.is_exact()

  ShareSurvey { sources, payee }
}

// A report for a payee has only the places where one of the song's sources owes them something.
// With no payee, it has every place.
pub spec fn is_reported(owners: [Split], payee: Payee?) -> Bool {
  opaque
  if payee is some(wanted) {
    any split in owners { units_due(split, wanted) > 0 }
  } else {
    true
  }
}

pub ShareSurvey is Survey {
  Finding = Shares

  spec fn atlas_count(self) -> Int { @sources.parts.size }

  spec fn is_right(self, finding: Shares?, owners: [Split]) -> Bool {
    (finding is not none) == is_reported(owners, @payee)
      and if finding is some(blend) { blend.is_blend(@sources, owners) } else { true }
  }

  // Blending takes work for each owner, so it's only done for a place that will be reported.
  fn find(self, owners: [read Split]) -> Shares? {
    if @payee is some(wanted) and not owners.any(split => is_due(split, wanted)) { return none }
    Shares.blend(@sources, owners).in_lowest_terms()
  }
}
