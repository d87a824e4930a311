// Why a move that's made in whole units, after scaling, moves the right fraction.

part of split

proof fn still_covered(split: Split, name: Str, share: Fraction, factor: Nat, units: Nat) {
  require factor.value() > 0 and split.covers(name, share)
  require split.whole.value() * share.numerator.value() * factor.value()
    == share.denominator.value() * units.value()
  claim split.held(name) * factor.value() >= units.value()
}

proof fn turned_by_units(move: Move, before: Split, after: Split, factor: Int, units: Int) {
  spec was = before.whole.value()

  require was * move.share.numerator.value() * factor == move.share.denominator.value() * units
  require after.whole.value() == was * factor
  require after.total() == before.total() * factor + move.sign_for_total() * units
  require every name: Text {
    after.held(name) == before.held(name) * factor + move.sign_for(name) * units
  }

  claim move.turns(before, after)

  moved_by_units(before.total(), was, factor, units, move.sign_for_total(), move.share)
  prove every name: Text {
    is_moved(
      before.held(name),
      was,
      after.held(name),
      after.whole.value(),
      move.sign_for(name),
      move.share,
    )
  } by {
    moved_by_units(before.held(name), was, factor, units, move.sign_for(name), move.share)
  }
}

proof fn moved_by_units(
  held: Int,
  whole: Int,
  factor: Int,
  units: Int,
  sign: Int,
  share: Fraction,
) {
  require whole * share.numerator.value() * factor == share.denominator.value() * units
  claim is_moved(held, whole, held * factor + sign * units, whole * factor, sign, share)
}

pub proof fn sale_keeps_total(move: Move, before: Split, after: Split) {
  claim if move.sign_for_total() == 0 and move.turns(before, after) { after.has_same_total(before) }
  claim before.has_same_total(before)
}
