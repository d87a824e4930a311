// Named fractions of one whole: the owners of a song in one place, or the songs in a medley.

part lemmas/split

import big { Nat }
import ./amounts { Amounts }
import ./fraction { Fraction, cofactors, is_one, subtract }

pub data Part { name: Text, units: Nat }

// Each name has `units / whole`. With one denominator for them all, adding and comparing are done
// on whole numbers. The parts may come to less than the whole or to more.
pub type Split {
  pub readonly whole: Nat,
  pub readonly parts: List<Part>,
  // It's kept up to date, so that a sale needn't add up every owner to look for a dispute.
  pub readonly total_units: Nat,
}
  claim @whole.value() > 0
  claim is_tidy(@parts)
  claim @total_units.value() == total_of(@parts)

// They're in order of name, with no name twice and none with zero units.
pub spec fn is_tidy(parts: [Part]) -> Bool {
  opaque
  (every part in parts { part.units.value() > 0 }) and every j in 0..parts.size {
    every i in 0..j { parts[i].name < parts[j].name }
  }
}

pub spec fn Split.held(self, name: Str) -> Int { units_of(@parts, name) }

pub spec fn Split.has(self, name: Str) -> Bool { is_named(@parts, name) }

pub spec fn is_named(parts: [Part], name: Str) -> Bool {
  any part in parts { part.name == name }
}

pub spec fn Split.total(self) -> Int { total_of(@parts) }

pub spec fn units_of(parts: [Part], name: Str) -> Int {
  claim result >= 0

  parts.sum(part => if part.name == name { part.units.value() } else { 0 })
}

pub spec fn total_of(parts: [Part]) -> Int {
  claim result >= 0

  parts.sum(part => part.units.value())
}

// Says that `after / after_whole` is `before / before_whole` plus `sign` times the share.
pub spec fn is_moved(
  before: Int,
  before_whole: Int,
  after: Int,
  after_whole: Int,
  sign: Int,
  share: Fraction,
) -> Bool {
  after * before_whole * share.denominator.value()
    == (before * share.denominator.value() + sign * share.numerator.value() * before_whole)
      * after_whole
}

// Moves a share of the whole. A claim comes from nobody, and a withdrawal goes to nobody.
pub data Move { from: Text?, to: Text?, share: Fraction }

pub type Kind = claim | sale | withdrawal

pub fn Move.kind(self) -> Kind {
  if @from is none { :claim } else if @to is none { :withdrawal } else { :sale }
}

pub spec fn Move.sign_for(self, name: Str) -> Int {
  (if @to is some(to) and to == name { 1 } else { 0 })
    - (if @from is some(from) and from == name { 1 } else { 0 })
}

pub spec fn Move.sign_for_total(self) -> Int {
  (if @to is none { 0 } else { 1 }) - (if @from is none { 0 } else { 1 })
}

// One name loses exactly the share, another gains it, and every other keeps its fraction.
pub spec fn Move.turns(self, before: Split, after: Split) -> Bool {
  opaque
  (was, now) = (before.whole.value(), after.whole.value())
  is_moved(before.total(), was, after.total(), now, @sign_for_total(), @share)
    and every name: Text {
      is_moved(before.held(name), was, after.held(name), now, @sign_for(name), @share)
    }
}

pub spec fn Split.covers(self, name: Str, share: Fraction) -> Bool {
  @held(name) * share.denominator.value() >= share.numerator.value() * @whole.value()
}

// The name that the share comes from has at least that much.
pub spec fn Split.affords(self, move: Move) -> Bool {
  if move.from is some(from) { @covers(from, move.share) } else { true }
}

pub spec fn Split.is_exact(self) -> Bool { @total() == @whole.value() }

// The parts come to more than the whole, so their claims are in dispute.
pub spec fn Split.is_over(self) -> Bool { @total() > @whole.value() }

pub spec fn Split.has_same_total(self, other: Split) -> Bool {
  opaque
  @total() * other.whole.value() == other.total() * @whole.value()
}

pub spec fn Split.has_same_fractions(self, other: Split) -> Bool {
  opaque
  @total() * other.whole.value() == other.total() * @whole.value() and every name: Text {
    @held(name) * other.whole.value() == other.held(name) * @whole.value()
  }
}

// Nobody gives up more than they have, and nothing that's in dispute is sold.
pub spec fn Split.allows(self, move: Move) -> Bool {
  opaque
  @affords(move) and not (move.from is not none and move.to is not none and @is_over())
}

pub fn Split.empty() -> Split {
  claim result.parts.size == 0 and result.whole.value() == 1

  Split { whole: Nat.from_u64(1), parts: [], total_units: Nat.zero() }
}

pub fn Split.all_of(name: Str) -> Split {
  claim result.is_exact()
  claim every other: Text { result.has(other) == (other == name) }
  claim every amounts: Amounts {
    if amounts.has(name) { amounts.follows(name, result) }
  }

  one = Nat.from_u64(1)
  Split { whole: one, parts: [Part { name, units: one }], total_units: one }
}

pub fn Split.share_of(self, name: Str) -> Fraction {
  claim result.numerator.value() == @held(name) and result.denominator == @whole

  Fraction { numerator: count_units(@parts, name), denominator: @whole }
}

pub fn Split.has_at_least(self, name: Str, share: Fraction) -> Bool {
  claim result == @covers(name, share)

  count_units(@parts, name).mul(share.denominator).compare(share.numerator.mul(@whole)) >= 0
}

pub fn Split.can_apply(self, move: Move) -> Bool {
  claim result == @allows(move)

  from = move.from else return true
  @has_at_least(from, move.share) and (move.to is none or @total_units.compare(@whole) <= 0)
}

pub fn Split.apply(edit self, move: Move) {
  proved require @allows(move)
  claim move.turns(old self, self)

  // Cut the whole finer if it has to be, so that the share is a whole number of units.
  (factor, units) = cofactors(@whole.mul(move.share.numerator), move.share.denominator)
  @whole = @whole.mul(factor)
  @total_units = @total_units.mul(factor)
  scale(edit @parts, factor)

  if move.from is some(from) {
    proof still_covered(old self, from, move.share, factor, units)
    debit(edit @parts, from, units)
    @total_units = subtract(@total_units, units)
  }

  if move.to is some(to) {
    credit(edit @parts, to, units)
    @total_units = @total_units.add(units)
  }

  proof turned_by_units(move, old self, self, factor.value(), units.value())
}

// Shares out what one name has among the names of another split, in its proportions.
pub fn Split.replace(edit self, name: Str, inner: Split) {
  proved require @is_exact() and inner.is_exact()
  claim @is_exact()
  claim every other: Text {
    if @has(other) { inner.has(other) or other != name and (old self).has(other) }
  }

  claim every amounts: Amounts {
    every song: Text {
      if amounts.follows(song, old self) and amounts.follows(name, inner) {
        amounts.follows(song, self)
      }
    }
  }

  units = take_out(edit @parts, name)
  (factor, per_unit) = cofactors(units, inner.whole)
  @whole = @whole.mul(factor)
  @total_units = @whole
  scale(edit @parts, factor)
  credit_all(edit @parts, inner.parts, per_unit)
  proof replaced_in_proportion(old self, self, name, inner, factor.value(), per_unit.value())
}

fn find_part(parts: [Part], name: Str) -> Size? {
  proved require is_tidy(parts)
  claim if result is some(at) {
    at < parts.size and parts[at].name == name and parts[at].units.value() == units_of(parts, name)
  } else {
    units_of(parts, name) == 0
  }

  at = parts.partition_point(part => part.name < name)
  if at < parts.size and parts[at].name == name { at } else { none }
}

fn count_units(parts: [Part], name: Str) -> Nat {
  proved require is_tidy(parts)
  claim result.value() == units_of(parts, name)

  if find_part(parts, name) is some(at) { parts[at].units } else { Nat.zero() }
}

pub fn scale(edit parts: List<Part>, factor: Nat) {
  claim if is_tidy(old parts) and factor.value() > 0 { is_tidy(parts) }
  claim total_of(parts) == total_of(old parts) * factor.value()
  claim every name: Text {
    units_of(parts, name) == units_of(old parts, name) * factor.value()
  }

  claim every name: Text { is_named(parts, name) == is_named(old parts, name) }
  claim every amounts: Amounts {
    amounts.weighted_by(parts) == amounts.weighted_by(old parts) * factor.value()
  }

  if is_one(factor) { return }
  for at in 0..parts.size {
    invariant every amounts: Amounts {
      amounts.weighted_by(parts[..at]) == amounts.weighted_by((old parts)[..at]) * factor.value()
    }

    invariant total_of(parts[..at]) == total_of((old parts)[..at]) * factor.value()
    invariant every name: Text {
      units_of(parts[..at], name) == units_of((old parts)[..at], name) * factor.value()
    }

    parts[at].units = parts[at].units.mul(factor)
  }
}

fn credit(edit parts: List<Part>, name: Str, units: Nat) {
  claim if is_tidy(old parts) { is_tidy(parts) }
  claim total_of(parts) == total_of(old parts) + units.value()
  claim every other: Text {
    units_of(parts, other)
      == units_of(old parts, other) + if other == name { units.value() } else { 0 }
  }

  claim every other: Text {
    other == name or is_named(parts, other) == is_named(old parts, other)
  }

  claim every amounts: Amounts {
    amounts.weighted_by(parts) == amounts.weighted_by(old parts) + units.value() * amounts.of(name)
  }

  if units.is_zero() { return }
  at = parts.partition_point(part => part.name < name)
  if at < parts.size and parts[at].name == name {
    parts[at].units = parts[at].units.add(units)
  } else {
    parts.insert(at, Part { name, units })
  }
}

pub fn credit_all(edit parts: List<Part>, added: [Part], factor: Nat) {
  claim if is_tidy(old parts) { is_tidy(parts) }
  claim total_of(parts) == total_of(old parts) + total_of(added) * factor.value()
  claim every name: Text {
    units_of(parts, name) == units_of(old parts, name) + units_of(added, name) * factor.value()
  }

  claim every name: Text {
    is_named(added, name) or is_named(parts, name) == is_named(old parts, name)
  }

  claim every amounts: Amounts {
    amounts.weighted_by(parts)
      == amounts.weighted_by(old parts) + amounts.weighted_by(added) * factor.value()
  }

  for at, part in added {
    invariant total_of(parts) == total_of(old parts) + total_of(added[..at]) * factor.value()

    credit(edit parts, part.name, part.units.mul(factor))
  }
}

// Removes a name, and returns the units that it had.
fn take_out(edit parts: List<Part>, name: Str) -> Nat {
  proved require is_tidy(parts)
  claim result.value() == units_of(old parts, name)
  claim is_tidy(parts)
  claim total_of(parts) == total_of(old parts) - result.value()
  claim every other: Text {
    units_of(parts, other) == if other == name { 0 } else { units_of(old parts, other) }
  }

  claim every other: Text {
    if is_named(parts, other) { other != name and is_named(old parts, other) }
  }

  claim every amounts: Amounts {
    amounts.weighted_by(parts) == amounts.weighted_by(old parts) - result.value() * amounts.of(name)
  }

  units = count_units(parts, name)
  proof weighs_less_without(parts, name)
  parts.retain(part => part.name != name)
  units
}

fn debit(edit parts: List<Part>, name: Str, units: Nat) {
  proved require is_tidy(parts) and units_of(parts, name) >= units.value()
  claim is_tidy(parts)
  claim total_of(parts) == total_of(old parts) - units.value()
  claim every other: Text {
    units_of(parts, other)
      == units_of(old parts, other) - if other == name { units.value() } else { 0 }
  }

  // A name that isn't listed has nothing to give up.
  at = find_part(parts, name) else return
  left = subtract(parts[at].units, units)
  if left.is_zero() { _ = parts.remove(at) } else { parts[at].units = left }
}
