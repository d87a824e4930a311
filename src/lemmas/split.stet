// Why a move that's made in whole units, after scaling, moves the right fraction.

part of split

proof fn still_covered(split: Split, name: Str, share: Fraction, factor: Nat, units: Nat) {
  require factor.value() > 0 and split.covers(name, share)
  require split.whole.value() * share.numerator.value() * factor.value()
    == share.denominator.value() * units.value()
  claim split.held(name) * factor.value() >= units.value()
}

proof fn turned_by_units(move: Move, before: Split, after: Split, factor: Int, units: Int) {
  spec was = before.whole.value()

  require was * move.share.numerator.value() * factor == move.share.denominator.value() * units
  require after.whole.value() == was * factor
  require after.total() == before.total() * factor + move.sign_for_total() * units
  require every name: Text {
    after.held(name) == before.held(name) * factor + move.sign_for(name) * units
  }

  claim move.turns(before, after)
}

pub proof fn sale_keeps_total(move: Move, before: Split, after: Split) {
  claim if move.sign_for_total() == 0 and move.turns(before, after) { after.has_same_total(before) }
  claim before.has_same_total(before)
}

pub proof fn allows_alike(move: Move, one: Split, other: Split) {
  require one.has_same_fractions(other) and one.allows(move)
  claim other.allows(move)
}

pub proof fn held_alike(one: Split, other: Split) {
  require one.has_same_fractions(other)
  claim (one.parts.size > 0) == (other.parts.size > 0)
}

pub proof fn turns_alike(move: Move, was: Split, also: Split, one: Split, other: Split) {
  require was.has_same_fractions(also) and move.turns(was, one) and move.turns(also, other)
  claim one.has_same_fractions(other)

  wholes = (was.whole.value(), also.whole.value(), one.whole.value(), other.whole.value())
  moved_alike(
    (was.total(), also.total(), one.total(), other.total()),
    wholes,
    move.sign_for_total(),
    move.share,
  )
  prove every name: Text {
    one.held(name) * other.whole.value() == other.held(name) * one.whole.value()
  } by {
    moved_alike(
      (was.held(name), also.held(name), one.held(name), other.held(name)),
      wholes,
      move.sign_for(name),
      move.share,
    )
  }
}

// The first two fractions are equal, and the same move turns them into the last two.
proof fn moved_alike(
  units: (Int, Int, Int, Int),
  wholes: (Int, Int, Int, Int),
  sign: Int,
  share: Fraction,
) {
  require wholes.0 > 0 and wholes.1 > 0 and units.0 * wholes.1 == units.1 * wholes.0
  require is_moved(units.0, wholes.0, units.2, wholes.2, sign, share)
  require is_moved(units.1, wholes.1, units.3, wholes.3, sign, share)
  claim units.2 * wholes.3 == units.3 * wholes.2

  common = wholes.0 * wholes.1 * share.denominator.value()
  prove common > 0
  prove units.2 * wholes.3 * common == units.3 * wholes.2 * common
}

pub proof fn is_named_if_held(parts: [Part], name: Str) {
  require is_tidy(parts)
  claim is_named(parts, name) == (units_of(parts, name) > 0)
}

pub proof fn gift_adds_name(move: Move, before: Split, after: Split, name: Text) {
  require move.from is none and move.turns(before, after)
  require move.share.numerator.value() > 0 and move.share.denominator.value() > 0
  claim after.has(name) == (before.has(name) or move.to == name)

  is_named_if_held(before.parts, name)
  prove is_moved(
    before.held(name),
    before.whole.value(),
    after.held(name),
    after.whole.value(),
    move.sign_for(name),
    move.share,
  )
}

proof fn replaced_in_proportion(
  before: Split,
  after: Split,
  name: Str,
  inner: Split,
  factor: Int,
  per_unit: Int,
) {
  require after.whole.value() == before.whole.value() * factor
  require before.held(name) * factor == inner.whole.value() * per_unit
  require every other: Text {
    if after.has(other) { before.has(other) or inner.has(other) }
  }

  require every amounts: Amounts {
    amounts.weighted_by(after.parts)
      == (amounts.weighted_by(before.parts) - before.held(name) * amounts.of(name)) * factor
        + amounts.weighted_by(inner.parts) * per_unit
  }

  claim every amounts: Amounts {
    every song: Text {
      if amounts.follows(song, before) and amounts.follows(name, inner) {
        amounts.follows(song, after)
      }
    }
  }

  prove every part in after.parts { after.has(part.name) }
}

proof fn weighs_less_without(parts: [Part], name: Str) {
  claim every amounts: Amounts {
    amounts.weighted_by(parts.filter(part => part.name != name))
      == amounts.weighted_by(parts) - units_of(parts, name) * amounts.of(name)
  }

  if parts.size > 0 { weighs_less_without(parts[..parts.size - 1], name) }
}
