// What a song pays in one country on one day.

part lemmas/shares

import big { Nat }
import ./amounts { Amounts }
import ./fraction { Fraction, cofactors, divide_exactly }
import ./split { Part, Split, credit_all, is_tidy, scale, total_of, units_of }

// One side of a dispute. The share is of the song that's named.
pub data Rival { song: Text, owner: Text, share: Fraction }

// Each amount is a number of units, of which the song has `whole`.
pub data Shares {
  whole: Nat,
  // What each owner can be paid, in order of name.
  payable: List<Part>,
  unclaimed: Nat,
  disputed: Nat,
  // The claims behind what's disputed, in order of song and then of owner.
  rivals: List<Rival>,
} where not whole.is_zero()

pub spec fn Shares.total(self) -> Int {
  total_of(@payable) + @unclaimed.value() + @disputed.value()
}

// The payable, unclaimed and disputed fractions add up to exactly one, and no owner is listed
// twice.
pub spec fn Shares.is_complete(self) -> Bool {
  @whole.value() > 0 and @total() == @whole.value() and is_tidy(@payable)
}

// Claims that exceed the whole freeze all of it. Otherwise each owner is paid what they hold.
pub spec fn Shares.settles(self, owners: Split) -> Bool {
  @whole == owners.whole
    and if owners.is_over() {
      @payable.size == 0 and @unclaimed.value() == 0 and @disputed == @whole
    } else {
      @payable == owners.parts and @disputed.value() == 0
    }
}

// Where a song's earnings can go.
pub type Payee = owner(Text) | unclaimed | disputed

pub spec fn Shares.units(self, payee: Payee) -> Int {
  opaque
  match payee {
    :owner(name) => units_of(@payable, name)
    :unclaimed => @unclaimed.value()
    :disputed => @disputed.value()
  }
}

// Each payee has the same fraction in both.
pub spec fn Shares.agrees_with(self, other: Shares) -> Bool {
  every payee: Payee {
    @units(payee) * other.whole.value() == other.units(payee) * @whole.value()
  }
}

// How many units of a song with these owners should go to the payee.
pub spec fn units_due(owners: Split, payee: Payee) -> Int {
  opaque
  match (payee, owners.is_over()) {
    (:owner(name), false) => owners.held(name)
    (:unclaimed, false) => owners.whole.value() - owners.total()
    (:disputed, true) => owners.whole.value()
    else => 0
  }
}

// Some of a song with these owners goes to the payee.
pub fn is_due(owners: Split, payee: Payee) -> Bool {
  claim result == (units_due(owners, payee) > 0)

  excess = owners.total_units.compare(owners.whole)
  match payee {
    :owner(name) => excess <= 0 and not owners.share_of(name).numerator.is_zero()
    :unclaimed => excess < 0
    :disputed => excess > 0
  }
}

// What one payee gets from each of some songs, if they've all earned the same sum.
pub spec data Payout { payee: Payee, earned: Int, amounts: Amounts }

pub spec fn Payout.fits(self, song: Str, owners: Split) -> Bool {
  opaque
  @amounts.of(song) * owners.whole.value() == @earned * units_due(owners, @payee)
}

// Paying by these shares gives the payee just that amount.
pub spec fn Payout.matches(self, song: Str, shares: Shares) -> Bool {
  opaque
  @amounts.of(song) * shares.whole.value() == @earned * shares.units(@payee)
}

// Paying by these shares comes to the same as paying each source's owners, by the source's weight.
pub spec fn Shares.is_blend(self, sources: Split, owners: [Split]) -> Bool {
  opaque
  @is_complete() and every payout: Payout {
    if payout.fits_all(sources, owners) {
      @units(payout.payee) * payout.earned * sources.whole.value()
        == payout.amounts.weighted_by(sources.parts) * @whole.value()
    }
  }
}

pub spec fn Payout.fits_all(self, sources: Split, owners: [Split]) -> Bool {
  owners.size == sources.parts.size
    and every at, source in sources.parts { @fits(source.name, owners[at]) }
}

pub fn Shares.of(song: Str, owners: Split) -> Shares {
  claim result.is_complete() and result.settles(owners)
  claim every payee: Payee { result.units(payee) == units_due(owners, payee) }

  whole = owners.whole
  if whole.checked_sub(owners.total_units) is some(unclaimed) {
    return Shares { whole, payable: owners.parts, unclaimed, disputed: Nat.zero(), rivals: [] }
  }

  rivals = owners.parts.map(part => {
    Rival { song, owner: part.name, share: Fraction { numerator: part.units, denominator: whole } }
  })

  Shares { whole, payable: [], unclaimed: Nat.zero(), disputed: whole, rivals }
}

// Mixes the shares of a medley's sources by their weights, given the owners of each. A dispute over
// one source freezes only that source's part of the medley.
pub fn Shares.blend(sources: Split, owners: [read Split]) -> Shares {
  proved require sources.is_exact()
  require owners.size == sources.parts.size
  claim result.is_blend(sources, owners)

  var blend = Shares {
    whole: sources.whole,
    payable: [],
    unclaimed: Nat.zero(),
    disputed: Nat.zero(),
    rivals: [],
  }

  // How many of the blend's units make one of the sources'.
  var fineness = Nat.from_u64(1)
  for at, source in sources.parts {
    invariant fineness.value() > 0
      and blend.whole.value() == sources.whole.value() * fineness.value()
    invariant blend.total() == total_of(sources.parts[..at]) * fineness.value()
    invariant every payout: Payout {
      if payout.fits_all(sources, owners) {
        blend.units(payout.payee) * payout.earned
          == payout.amounts.weighted_by(sources.parts[..at]) * fineness.value()
      }
    }

    shares = Shares.of(source.name, owners[at])
    (factor, per_unit) = cofactors(source.units.mul(fineness), shares.whole)
    prove every payout: Payout {
      if payout.fits_all(sources, owners) {
        shares.units(payout.payee) * per_unit.value() * payout.earned
          == source.units.value() * payout.amounts.of(source.name) * fineness.value()
            * factor.value()
      }
    }

    spec before = blend
    fineness = fineness.mul(factor)
    blend.cut_finer(factor)
    blend.add(shares, per_unit)
    prove every payout: Payout {
      if payout.fits_all(sources, owners) {
        blend.units(payout.payee) * payout.earned
          == payout.amounts.weighted_by(sources.parts[..at + 1]) * fineness.value()
      }
    } by {
      prove blend.units(payout.payee)
        == before.units(payout.payee) * factor.value()
          + shares.units(payout.payee) * per_unit.value()
    }
  }

  blend
}

fn Shares.cut_finer(edit self, factor: Nat) {
  proved require factor.value() > 0
  claim @whole.value() == (old @whole).value() * factor.value()
  claim @total() == (old self).total() * factor.value()
  claim every payee: Payee { @units(payee) == (old self).units(payee) * factor.value() }
  claim if is_tidy(old @payable) { is_tidy(@payable) }

  @whole = @whole.mul(factor)
  scale(edit @payable, factor)
  @unclaimed = @unclaimed.mul(factor)
  @disputed = @disputed.mul(factor)
}

fn Shares.add(edit self, other: Shares, factor: Nat) {
  claim @whole == old @whole and @total() == (old self).total() + other.total() * factor.value()
  claim every payee: Payee {
    @units(payee) == (old self).units(payee) + other.units(payee) * factor.value()
  }

  claim if is_tidy(old @payable) { is_tidy(@payable) }

  credit_all(edit @payable, other.payable, factor)
  @unclaimed = @unclaimed.add(other.unclaimed.mul(factor))
  @disputed = @disputed.add(other.disputed.mul(factor))
  @rivals.extend(other.rivals)
}

// Makes the units as large as they can be, so that equal shares are `==`.
pub fn Shares.in_lowest_terms(self) -> Shares {
  claim result.agrees_with(self) and if @is_complete() { result.is_complete() }

  var common = @whole.gcd(@unclaimed).gcd(@disputed)
  for part in @payable { common = common.gcd(part.units) }

  lowest = Shares {
    whole: divide_exactly(@whole, common),
    payable: @payable.map(part => Part {
      name: part.name,
      units: divide_exactly(part.units, common),
    }),
    unclaimed: divide_exactly(@unclaimed, common),
    disputed: divide_exactly(@disputed, common),
    rivals: @rivals.map(rival => Rival { ..rival, share: rival.share.in_lowest_terms() }),
  }

  proof dividing_keeps_fractions(self, lowest, common.value())
  lowest
}

// As in "ann 1/3, unclaimed 2/3".
Shares is Shown {
  fn text(self) -> Text {
    var items = @payable.map(part => "{part.name} {@fraction(part.units)}")
    if not @unclaimed.is_zero() { items.push("unclaimed {@fraction(@unclaimed)}") }
    if not @disputed.is_zero() {
      rivals = @rivals.map(rival => "{rival.owner} claims {rival.share} of {rival.song}")
      items.push("disputed {@fraction(@disputed)} ({rivals.join(", ")})")
    }

    items.join(", ")
  }
}

fn Shares.fraction(self, units: Nat) -> Fraction {
  Fraction { numerator: units, denominator: @whole }
}
