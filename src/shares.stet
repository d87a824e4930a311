// What a song pays in one country on one day.

import big { Nat }
import ./fraction { Fraction }
import ./split { Part, Split, total_of }

// One side of a dispute. The share is of the song that's named.
pub data Rival { song: Text, owner: Text, share: Fraction }

// Each amount is a number of units, of which the song has `whole`.
pub data Shares {
  whole: Nat,
  // What each owner can be paid, in order of name.
  payable: List<Part>,
  unclaimed: Nat,
  disputed: Nat,
  // The claims behind what's disputed, in order of song and then of owner.
  rivals: List<Rival>,
}

pub spec fn Shares.total(self) -> Int {
  total_of(@payable) + @unclaimed.value() + @disputed.value()
}

// The payable, unclaimed and disputed fractions add up to exactly one.
pub spec fn Shares.is_complete(self) -> Bool { @whole.value() > 0 and @total() == @whole.value() }

// Claims that exceed the whole freeze all of it. Otherwise each owner is paid what they hold.
pub spec fn Shares.settles(self, owners: Split) -> Bool {
  @whole == owners.whole
    and if owners.is_over() {
      @payable.size == 0 and @unclaimed.value() == 0 and @disputed == @whole
    } else {
      @payable == owners.parts and @disputed.value() == 0
    }
}

pub fn Shares.of(song: Str, owners: Split) -> Shares {
  claim result.is_complete() and result.settles(owners)

  whole = owners.whole
  if whole.checked_sub(owners.total_units()) is some(unclaimed) {
    return Shares { whole, payable: owners.parts, unclaimed, disputed: Nat.zero(), rivals: [] }
  }

  rivals = owners.parts.map(part => {
    Rival { song, owner: part.name, share: Fraction { numerator: part.units, denominator: whole } }
  })

  Shares { whole, payable: [], unclaimed: Nat.zero(), disputed: whole, rivals }
}

// As in "ann 1/3, unclaimed 2/3".
Shares is Shown {
  fn text(self) -> Text {
    var items = @payable.map(part => "{part.name} {@fraction(part.units)}")
    if not @unclaimed.is_zero() { items.push("unclaimed {@fraction(@unclaimed)}") }
    if not @disputed.is_zero() {
      rivals = @rivals.map(rival => "{rival.owner} claims {rival.share} of {rival.song}")
      items.push("disputed {@fraction(@disputed)} ({rivals.join(", ")})")
    }

    items.join(", ")
  }
}

fn Shares.fraction(self, units: Nat) -> Fraction {
  Fraction { numerator: units, denominator: @whole }
}
