// What each kind of report says about one place.

import ./runs { Survey }
import ./shares { Payee, Shares, is_due, units_due }
import ./split { Split }

// Finds a song's shares, from the owners of each of its sources. Given a payee, it leaves out the
// places where they get nothing.
pub type ShareSurvey { pub readonly sources: Split, pub readonly payee: Payee? }
  claim @sources.is_exact()

pub fn ShareSurvey.new(take sources: Split, take payee: Payee?) -> ShareSurvey {
  proved require sources.is_exact()

  ShareSurvey { sources, payee }
}

// A report for a payee has only the places where one of the song's sources owes them something.
// With no payee, it has every place.
pub spec fn is_reported(owners: [Split], payee: Payee?) -> Bool {
  opaque
  if payee is some(wanted) {
    any split in owners { units_due(split, wanted) > 0 }
  } else {
    true
  }
}

pub ShareSurvey is Survey {
  Finding = Shares

  spec fn atlas_count(self) -> Int { @sources.parts.size }

  spec fn is_right(self, finding: Shares?, owners: [Split]) -> Bool {
    (finding is not none) == is_reported(owners, @payee)
      and if finding is some(blend) { blend.is_blend(@sources, owners) } else { true }
  }

  // Blending takes work for each owner, so it's only done for a place that will be reported.
  fn find(self, owners: [read Split]) -> Shares? {
    if @payee is some(wanted) and not owners.any(split => is_due(split, wanted)) { return none }
    Shares.blend(@sources, owners).in_lowest_terms()
  }
}

// A song's shares now, and after a strike.
pub data Difference { now: Shares, after: Shares }

// Finds where a song's shares would differ if one of its sources had other owners. It takes the
// owners of each source now, and then those other owners.
pub type ChangeSurvey { pub readonly sources: Split, pub readonly changed: Size }
  claim @sources.is_exact() and @changed < @sources.parts.size

pub fn ChangeSurvey.new(take sources: Split, changed: Size) -> ChangeSurvey {
  proved require sources.is_exact() and changed < sources.parts.size

  ChangeSurvey { sources, changed }
}

pub ChangeSurvey is Survey {
  Finding = Difference

  spec fn atlas_count(self) -> Int { @sources.parts.size + 1 }

  spec fn is_right(self, finding: Difference?, owners: [Split]) -> Bool {
    count = @sources.parts.size
    owners.size == count + 1
      and if finding is some(found) {
        found.now.is_blend(@sources, owners[..count])
          and found.after.is_blend(@sources, owners[..count].with_item_at(@changed, owners[count]))
      } else {
        pay_alike(owners[@changed], owners[count])
      }
  }

  // Each source has some weight, so the blend differs just where the changed source does.
  fn find(self, owners: [read Split]) -> Difference? {
    count = @sources.parts.size
    if have_same_shares(owners[@changed], owners[count]) { return none }

    var after = copy owners[..count]
    after[@changed] = owners[count]
    Difference {
      now: Shares.blend(@sources, owners[..count]).in_lowest_terms(),
      after: Shares.blend(@sources, after).in_lowest_terms(),
    }
  }
}

// Each payee is due the same fraction of a song with either of these owners.
pub spec fn pay_alike(one: Split, other: Split) -> Bool {
  opaque
  every payee: Payee {
    units_due(one, payee) * other.whole.value() == units_due(other, payee) * one.whole.value()
  }
}

// That includes any rivals.
fn have_same_shares(one: Split, other: Split) -> Bool {
  claim if result { pay_alike(one, other) }

  if one == other { return true }
  (first, second) = (Shares.of("", one), Shares.of("", other))
  lowest = first.in_lowest_terms()
  if lowest != second.in_lowest_terms() { return false }
  proof both_agree(first, second, lowest)
  true
}

proof fn both_agree(one: Shares, other: Shares, middle: Shares) {
  require middle.agrees_with(one) and middle.agrees_with(other) and middle.whole.value() > 0
  claim one.agrees_with(other)
}
