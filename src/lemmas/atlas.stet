// Why a sale leaves as much of a song claimed, in every place.

part of atlas

pub proof fn sale_keeps_each_total(sale: Move, before: Atlas, after: Atlas) {
  require sale.from is not none and sale.to is not none
  claim every country: Country {
    every day: Day {
      (was, now) = (before.owners(country, day), after.owners(country, day))
      if now == was or sale.turns(was, now) { now.has_same_total(was) }
    }
  } by {
    sale_keeps_total(sale, before.owners(country, day), after.owners(country, day))
  }
}
