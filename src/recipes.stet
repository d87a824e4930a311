// Which songs are medleys, and what they're made of.

part lemmas/recipes

import ./amounts { Amounts }
import ./split { Split }

// Each medley's recipe, which may name other medleys.
pub type Book = Map<Text, Split>

pub type Recipes { pub readonly by_medley: Book }
  claim every _, recipe in @by_medley { recipe.is_exact() }
  claim has_no_cycle(@by_medley)

// No medley contains itself.
spec fn has_no_cycle(book: Book) -> Bool {
  every medley: Text { not contains(book, medley, medley) }
}

pub spec fn contains(book: Book, medley: Str, song: Str) -> Bool {
  book.get(medley) is some(recipe) and leads_to(book, recipe, song)
}

// The recipe names the song, or names a medley that leads to it.
pub spec fn leads_to(book: Book, recipe: Split, song: Str) -> Bool {
  opaque
  any steps: Steps { leads_within(book, recipe, song, steps.count) }
}

spec data Steps { count: Int }

spec fn leads_within(book: Book, recipe: Split, song: Str, steps: Int) -> Bool {
  recipe.has(song)
    or steps > 0 and any medley: Text {
      is_part(book, medley, song) and leads_within(book, recipe, medley, steps - 1)
    }
}

spec fn is_part(book: Book, medley: Str, song: Str) -> Bool {
  book.get(medley) is some(recipe) and recipe.has(song)
}

pub fn Recipes.empty() -> Recipes {
  claim every song: Text { not result.has(song) }

  Recipes { by_medley: Map() }
}

pub fn Recipes.has(self, song: Str) -> Bool { @by_medley.has(song) }

// Returns false, and changes nothing, if the medley would contain itself.
pub fn Recipes.put(edit self, medley: Str, take recipe: Split) -> Bool {
  proved require recipe.is_exact()
  claim result == not leads_to(old @by_medley, old recipe, medley)
  claim if result { @by_medley.get(medley) == old recipe } else { identical(self, old self) }
  claim every other: Text {
    other == medley or @by_medley.get(other) == (old @by_medley).get(other)
  }

  if @songs_under(recipe).has(medley) { return false }
  @by_medley[medley] = recipe
  proof makes_no_cycle(old @by_medley, @by_medley, medley, old recipe)
  true
}

// Returns false, and changes nothing, if the song has no recipe.
pub fn Recipes.remove(edit self, medley: Str) -> Bool {
  claim result == (old self).has(medley)
  claim if result { not @has(medley) } else { identical(self, old self) }
  claim every other: Text {
    other == medley or @by_medley.get(other) == (old @by_medley).get(other)
  }

  removed = @by_medley.swap_remove(medley)
  proof fewer_make_no_cycle(old @by_medley, @by_medley)
  removed is not none
}

pub spec fn follows_all(amounts: Amounts, book: Book) -> Bool {
  every medley: Text {
    if amounts.has(medley) and book.get(medley) is some(recipe) { amounts.follows(medley, recipe) }
  }
}

// The sources aren't medleys, and paying by them comes to the same as paying recipe by recipe.
pub spec fn are_sources_of(book: Book, song: Str, sources: Split) -> Bool {
  (every source in sources.parts { not book.has(source.name) }) and every amounts: Amounts {
    if amounts.has(song) and follows_all(amounts, book) { amounts.follows(song, sources) }
  }
}

// Returns how much of a song comes from each song that isn't a medley, at any depth.
pub fn Recipes.sources(self, song: Str) -> Split {
  spec book = @by_medley
  claim result.is_exact() and are_sources_of(book, song, result) and is_grounded(book, song)

  var sources = Split.all_of(song)
  proof if not @has(song) { rests_on(book, song, []) }
  top = @by_medley.get(song) else return sources
  sources.replace(song, top)

  // A medley is opened only after all of those that contain it, and so only once.
  under = @songs_under(top)
  prove every amounts: Amounts {
    if amounts.has(song) and follows_all(amounts, book) {
      every name in under { amounts.has(name) }
    }
  } by {
    reaches_no_further(book, top, other => amounts.has(other))
  }

  for at, name in reverse under {
    invariant every source: Text {
      if sources.has(source) and book.has(source) {
        any left in 0..at { under[left] == source }
      }
    }

    // Opening a medley doesn't change what anyone is paid.
    invariant every amounts: Amounts {
      if amounts.has(song) and follows_all(amounts, book) { amounts.follows(song, sources) }
    }

    if @by_medley.get(name) is some(recipe) { sources.replace(name, recipe) }
  }

  sources
}

// Lists the songs that a recipe leads to, once each, with a medley after all that it contains. It
// keeps its own stack, since a caller's may be too small for deeply nested medleys.
fn Recipes.songs_under(self, recipe: Split) -> List<Text> {
  spec book = @by_medley
  claim is_bottom_up(book, result) and every part in recipe.parts { result.has(part.name) }
  claim every song: Text { result.has(song) == leads_to(book, recipe, song) }

  var listed = List<Text>(), entered = Set<Text>()
  var visits = recipe.parts.map(part => Visit.enter(part.name))
  while visits.pop() is some(visit) {
    invariant is_bottom_up(book, listed)
    invariant every song in listed { leads_to(book, recipe, song) }
    invariant every pending in visits { leads_to(book, recipe, pending.song()) }
    invariant every part in recipe.parts {
      listed.has(part.name) or is_pending(visits, 0, part.name)
    }

    invariant every song in entered { listed.has(song) or is_open(visits, song) }
    invariant has_all_parts_pending(book, visits, listed)
    invariant is_nested(book, visits)

    spec rest = visits
    match take visit {
      :leave(song) => listed.push(song)
      :enter(song) => if not entered.has(song) {
        entered.add(song)
        visits.push(:leave(song))
        if @by_medley.get(song) is some(inner) {
          for part in inner.parts { visits.push(:enter(part.name)) }
          prove every at, part in inner.parts { visits[rest.size + 1 + at].song() == part.name }
        }

        proof opening_keeps_parts_pending(book, rest, song, visits, listed)
      }
    }
  }

  proof reaches_no_further(book, recipe, song => listed.has(song))
  listed
}

type Visit = enter(Text) | leave(Text)
