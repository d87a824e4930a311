// Which songs are medleys, and what they're made of.

import ./split { Split }

// A recipe may name other medleys. None leads back to itself.
pub type Recipes { by_medley: Map<Text, Split> }
  claim every _, recipe in @by_medley { recipe.is_exact() }

pub fn Recipes.empty() -> Recipes {
  claim every song: Text { not result.has(song) }

  Recipes { by_medley: Map() }
}

pub fn Recipes.has(self, song: Str) -> Bool { @by_medley.has(song) }

// Returns false, and changes nothing, if the medley would contain itself.
pub fn Recipes.put(edit self, medley: Str, take recipe: Split) -> Bool {
  proved require recipe.is_exact()
  claim result or identical(self, old self)
  claim every song: Text {
    @has(song) == ((old self).has(song) or result and song == medley)
  }

  if @songs_under(recipe).has(medley) { return false }
  @by_medley[medley] = recipe
  true
}

// Returns how much of a song comes from each song that isn't a medley, at any depth.
pub fn Recipes.sources(self, song: Str) -> Split {
  claim result.is_exact()

  var sources = Split.all_of(song)
  top = @by_medley.get(song) else return sources
  sources.replace(song, top)

  // A medley is opened only after all of those that contain it, and so only once.
  for name in reverse @songs_under(top) {
    if @by_medley.get(name) is some(recipe) { sources.replace(name, recipe) }
  }

  sources
}

// Lists the songs that a recipe leads to, once each, with a medley after all that it contains. It
// keeps its own stack, since a caller's may be too small for deeply nested medleys.
fn Recipes.songs_under(self, recipe: Split) -> List<Text> {
  var listed = List<Text>(), entered = Set<Text>()
  var visits = recipe.parts.map(part => Visit.enter(part.name))
  while visits.pop() is some(visit) {
    match take visit {
      :leave(song) => listed.push(song)
      :enter(song) => if not entered.has(song) {
        entered.add(song)
        visits.push(:leave(song))
        if @by_medley.get(song) is some(inner) {
          for part in inner.parts { visits.push(:enter(part.name)) }
        }
      }
    }
  }

  listed
}

type Visit = enter(Text) | leave(Text)
