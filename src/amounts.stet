// Sums of money, song by song. Only claims use these, to say "in proportion" in whole numbers.

import ./split { Part, Split }

pub spec data Amounts { entries: List<Amount> }

pub spec data Amount { song: Text, value: Int }

pub spec fn Amounts.has(self, song: Str) -> Bool {
  opaque
  any entry in @entries { entry.song == song }
}

pub spec fn Amounts.of(self, song: Str) -> Int {
  opaque
  @entries.sum(entry => if entry.song == song { entry.value } else { 0 })
}

pub spec fn Amounts.weighted_by(self, parts: [Part]) -> Int {
  parts.sum(part => part.units.value() * @of(part.name))
}

// The song's amount is made up of the parts' amounts, in the recipe's proportions.
pub spec fn Amounts.follows(self, song: Str, recipe: Split) -> Bool {
  opaque
  (every part in recipe.parts { @has(part.name) })
    and @of(song) * recipe.whole.value() == @weighted_by(recipe.parts)
}
