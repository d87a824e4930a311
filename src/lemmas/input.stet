// Why counting days keeps dates in order, and why a recipe is the sum of its ingredients.

part of input

spec fn is_sum_of(recipe: Split, ingredients: [Ingredient]) -> Bool {
  is_made_of(recipe, ingredients)
    and ratio(recipe.total(), recipe.whole.value()).equals(sum_of(ingredients, none))
}

proof fn adds_ingredient(ingredients: [Ingredient], move: Move, before: Split, after: Split) {
  require ingredients.last() is some(last)
    and move.from is none
    and move.to == last.song
    and move.share.numerator.value() == last.share.numerator.value()
    and move.share.denominator.value() == last.share.denominator.value()
    and 0 < move.share.numerator.value() <= move.share.denominator.value()
  require is_sum_of(before, ingredients[..ingredients.size - 1]) and move.turns(before, after)
  claim is_sum_of(after, ingredients)

  prove every song: Text { after.has(song) == (before.has(song) or move.to == song) } by {
    gift_adds_name(move, before, after, song)
  }

  others = ingredients[..ingredients.size - 1]
  (was, now) = (before.whole.value(), after.whole.value())
  moving_adds(
    ratio(before.total(), was),
    ratio(after.total(), now),
    move.share,
    sum_of(others, none),
  )
  prove every song: Text {
    ratio(after.held(song), now).equals(sum_of(ingredients, song))
  } by {
    moving_adds(
      ratio(before.held(song), was),
      ratio(after.held(song), now),
      move.share,
      sum_of(others, song),
    )
  }
}

proof fn moving_adds(before: Ratio, after: Ratio, share: Fraction, sum: Ratio) {
  require before.equals(sum) and after.denominator > 0 and share.denominator.value() > 0
  claim if is_moved(
    before.numerator,
    before.denominator,
    after.numerator,
    after.denominator,
    0,
    share,
  ) {
    after.equals(sum)
  }

  claim if is_moved(
    before.numerator,
    before.denominator,
    after.numerator,
    after.denominator,
    1,
    share,
  ) {
    after.equals(sum.plus(ratio(share.numerator.value(), share.denominator.value())))
  }
}

proof fn is_one_if_equal(a: Ratio, b: Ratio) {
  require a.equals(b)
  claim (a.numerator == a.denominator) == b.equals(ratio(1, 1))
}
