// Sums of money, song by song. Only claims use these, to say "in proportion" in whole numbers.

import ./split { Part, Split }

pub spec data Amounts { entries: List<Amount> }

pub spec data Amount { song: Text, value: Int }

pub spec fn Amounts.has(self, song: Str) -> Bool {
  opaque
  any entry in @entries { entry.song == song }
}

pub spec fn Amounts.of(self, song: Str) -> Int {
  opaque
  @entries.sum(entry => if entry.song == song { entry.value } else { 0 })
}

pub spec fn Amounts.weighted_by(self, parts: [Part]) -> Int {
  parts.sum(part => part.units.value() * @of(part.name))
}

// The song's amount is made up of the parts' amounts, in the recipe's proportions.
pub spec fn Amounts.follows(self, song: Str, recipe: Split) -> Bool {
  opaque
  (every part in recipe.parts { @has(part.name) })
    and @of(song) * recipe.whole.value() == @weighted_by(recipe.parts)
}

pub spec fn Amounts.zero_for(songs: [Text]) -> Amounts {
  opaque

  claim every song: Text { result.has(song) == songs.has(song) and result.of(song) == 0 }

  Amounts { entries: songs.map(song => Amount { song, value: 0 }) }
}

// Multiplies each amount by a factor, and adds one for a new song.
pub spec fn Amounts.scaled_and_given(self, factor: Int, song: Text, value: Int) -> Amounts {
  opaque

  require not @has(song)
  claim result.of(song) == value
  claim every other: Text {
    result.has(other) == (other == song or @has(other))
      and (other == song or result.of(other) == @of(other) * factor)
  } by {
    sum_scaled(
      @entries,
      factor,
      entry => if entry.song == other { entry.value } else { 0 },
      entry => if entry.song == other { entry.value * factor } else { 0 },
    )
  }

  scaled = @entries.map(entry => Amount { song: entry.song, value: entry.value * factor })
  Amounts { entries: scaled + [Amount { song, value }] }
}

pub proof fn scaling_keeps_proportions(
  before: Amounts,
  after: Amounts,
  factor: Int,
  parts: [Part],
) {
  require every part in parts { after.of(part.name) == before.of(part.name) * factor }
  claim after.weighted_by(parts) == before.weighted_by(parts) * factor
}
