// Why no medley contains itself, and why the walk under a recipe finds just what it leads to.

part of recipes

// Each medley comes after all of its parts.
pub spec fn is_bottom_up(book: Book, songs: [Text]) -> Bool {
  every at in 0..songs.size {
    every part: Text {
      if is_part(book, songs[at], part) {
        any earlier in 0..at { songs[earlier] == part }
      }
    }
  }
}

pub proof fn has_parts_earlier(book: Book, songs: [Text], at: Int) {
  require is_bottom_up(book, songs) and 0 <= at < songs.size
  claim if book.get(songs[at]) is some(recipe) {
    every part in recipe.parts {
      is_part(book, songs[at], part.name) and songs[..at].has(part.name)
    }
  }
}

pub spec data Order { songs: List<Text> }

// The song can be worked out from the bottom up, in some order.
pub spec fn is_grounded(book: Book, song: Str) -> Bool {
  opaque
  any order: Order { is_bottom_up(book, order.songs) and order.songs.has(song) }
}

pub proof fn rests_on(book: Book, song: Str, under: [Text]) {
  require is_bottom_up(book, under)
  require every part: Text {
    if is_part(book, song, part) { under.has(part) }
  }

  claim is_grounded(book, song)

  is_grounded_by(book, song, Order { songs: under + [song] })
}

proof fn is_grounded_by(book: Book, song: Str, order: Order) {
  require is_bottom_up(book, order.songs) and order.songs.has(song)
  claim is_grounded(book, song)
}

spec fn Visit.song(self) -> Text {
  match self {
    :enter(song) | :leave(song) => song
  }
}

// The song is still to be visited, at or above this position in the stack.
spec fn is_pending(visits: [Visit], from: Int, song: Str) -> Bool {
  any at in 0..visits.size { at >= from and visits[at].song() == song }
}

// The song has been entered, and hasn't been left.
spec fn is_open(visits: [Visit], song: Str) -> Bool {
  any visit in visits { visit is :leave(open) and open == song }
}

// Each part of an open medley has been listed, or will be visited before the medley is left.
spec fn has_all_parts_pending(book: Book, visits: [Visit], listed: [Text]) -> Bool {
  every at in 0..visits.size {
    every song: Text {
      if visits[at] is :leave(open) and is_part(book, open, song) {
        listed.has(song) or is_pending(visits, at + 1, song)
      }
    }
  }
}

proof fn opening_keeps_parts_pending(
  book: Book,
  rest: [Visit],
  opened: Text,
  after: [Visit],
  listed: [Text],
) {
  require has_all_parts_pending(book, rest + [Visit.enter(opened)], listed)
  require after.size > rest.size and after[rest.size] == :leave(opened)
  require every at in 0..rest.size { after[at] == rest[at] }
  require every at in rest.size + 1..after.size { after[at] is :enter(_) }
  require every song: Text {
    if is_part(book, opened, song) { is_pending(after, rest.size + 1, song) }
  }

  claim has_all_parts_pending(book, after, listed)
}

// An open medley contains all that's above it on the stack, so the walk can't come to it again.
spec fn is_nested(book: Book, visits: [Visit]) -> Bool {
  every above in 0..visits.size {
    every at in 0..above {
      if visits[at] is :leave(open) { contains(book, open, visits[above].song()) }
    }
  }
}

proof fn leads_in_steps(book: Book, recipe: Split, song: Str, steps: Steps) {
  claim if leads_within(book, recipe, song, steps.count) { leads_to(book, recipe, song) }
}

proof fn leads_to_its_parts(book: Book, recipe: Split, song: Str) {
  about leads_to(book, recipe, song)
  claim if recipe.has(song) { leads_to(book, recipe, song) }
}

proof fn leads_on(book: Book, recipe: Split, medley: Str, song: Str) {
  about leads_to(book, recipe, medley), leads_to(book, recipe, song)
  claim if leads_to(book, recipe, medley) and is_part(book, medley, song) {
    leads_to(book, recipe, song)
  }

  prove every steps: Steps {
    if leads_within(book, recipe, medley, steps.count) and is_part(book, medley, song) {
      leads_to(book, recipe, song)
    }
  } by {
    prove leads_within(book, recipe, medley, max(steps.count, 0))
    leads_in_steps(book, recipe, song, Steps { count: max(steps.count, 0) + 1 })
  }
}

// If some songs include a recipe's parts, and all of their own, it leads to no others.
proof fn reaches_no_further(book: Book, recipe: Split, is_included: fn(Str) -> Bool) {
  require every song: Text {
    if recipe.has(song) { is_included(song) }
  }

  require every medley: Text {
    every song: Text {
      if is_included(medley) and is_part(book, medley, song) { is_included(song) }
    }
  }

  claim every song: Text {
    if leads_to(book, recipe, song) { is_included(song) }
  }

  prove every steps: Steps {
    every song: Text {
      if leads_within(book, recipe, song, steps.count) { is_included(song) }
    }
  } by {
    reaches_no_further_within(book, recipe, steps.count, is_included)
  }
}

proof fn reaches_no_further_within(
  book: Book,
  recipe: Split,
  steps: Int,
  is_included: fn(Str) -> Bool,
) {
  require every song: Text {
    if recipe.has(song) { is_included(song) }
  }

  require every medley: Text {
    every song: Text {
      if is_included(medley) and is_part(book, medley, song) { is_included(song) }
    }
  }

  claim every song: Text {
    if leads_within(book, recipe, song, steps) { is_included(song) }
  }

  if steps > 0 {
    reaches_no_further_within(book, recipe, steps - 1, is_included)
  }
}

// A new cycle would have to go through the new recipe, and so from it back to its medley.
proof fn makes_no_cycle(before: Book, after: Book, medley: Str, recipe: Split) {
  require has_no_cycle(before) and not leads_to(before, recipe, medley)
  require after.get(medley) == recipe
  require every other: Text { other == medley or after.get(other) == before.get(other) }
  claim has_no_cycle(after)

  prove every start: Text { not contains(after, start, start) } by {
    if after.get(start) is some(top) {
      if start == medley {
        reaches_no_further(after, top, song => leads_to(before, recipe, song))
      } else if leads_to(before, recipe, start) {
        reaches_no_further(
          after,
          top,
          song => leads_to(before, top, song) and leads_to(before, recipe, song),
        )
      } else {
        reaches_no_further(
          after,
          top,
          song => leads_to(before, top, song) or leads_to(before, recipe, song),
        )
      }
    }
  }
}

// With fewer recipes, a medley leads only to songs that it led to before.
proof fn fewer_make_no_cycle(before: Book, after: Book) {
  require has_no_cycle(before)
  require every song: Text { not after.has(song) or after.get(song) == before.get(song) }
  claim has_no_cycle(after)

  prove every start: Text { not contains(after, start, start) } by {
    if after.get(start) is some(top) {
      reaches_no_further(after, top, song => leads_to(before, top, song))
    }
  }
}

pub proof fn leads_through_a_part(book: Book, recipe: Split, song: Str) {
  claim leads_to(book, recipe, song)
    == any part in recipe.parts { part.name == song or contains(book, part.name, song) }

  reaches_no_further(book, recipe, other => any part in recipe.parts {
    part.name == other or contains(book, part.name, other)
  })

  prove every part in recipe.parts {
    if contains(book, part.name, song) { leads_to(book, recipe, song) }
  } by {
    if book.get(part.name) is some(inner) {
      reaches_no_further(book, inner, other => leads_to(book, recipe, other))
    }
  }
}

pub proof fn has_parts_inside(book: Book, songs: [Text], outer: Text, medley: Text) {
  claim if is_bottom_up(book, songs)
      and songs.has(medley)
      and (medley == outer or contains(book, outer, medley))
      and book.get(medley) is some(recipe) {
    every part in recipe.parts {
      is_part(book, medley, part.name) and songs.has(part.name) and contains(book, outer, part.name)
    }
  }
}
