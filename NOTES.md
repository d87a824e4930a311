# Notes

## Open questions about the spec
1. **What happens when the service adds a country?** A register's list is fixed, and a rebuild needs the same list. With a longer one, each old entry for "everywhere" reaches the new country too, on past dates as well. So a sale "everywhere" of a song that was claimed country by country is then refused. The caller can avoid that by spelling out the old countries in the old entries.

## Rules that must always hold
1. For any song, country and date, the payable, unclaimed and disputed fractions add up to exactly one.
2. A claim, a sale or a withdrawal changes nothing outside its own song, territory and period.
3. A song is frozen only in the countries and on the dates where its claims exceed the whole. Everywhere else, each owner is paid exactly what they hold.
4. Nobody sells more than they hold, in any country or on any day of the sale, and the buyer gets exactly what the seller gives up.
5. An entry that's refused changes nothing.
6. A medley pays the owners of its parts in the recipe's proportions, and never contains itself.
7. The pieces of a song cover each of the register's countries and each date once, and agree with the shares there.
8. A register with a list never accepts or reports a country outside it, and every other rule holds in each listed country. The list never changes.
9. A report on a part covers just the places in that part that the whole report covers, once each and with the same shares.
10. Removing a recipe changes nobody's holding and no other recipe.

## Other rules
- Songs and owners are named by any text that isn't empty, and names are compared byte for byte.
- Dates run from the year 0 through 9999, and have no time zone. A period that reaches either end of that range is reported as open at that end.
- The caller keeps the entries. The register lives in memory, and the same list with the same entries in the same order rebuilds it.
- A list of countries has at least one code, and each is two capital letters. Order and repeats don't matter. A register without a list takes any two capital letters.
- "Everywhere" means the listed countries. Leaving all of them out is invalid, and so is naming any other code, even as an exception. The refusal names the first such code.
- A territory in a report or a refusal gives its countries, or the listed ones that it leaves out, whichever are fewer. On a tie it gives its countries. In a report on a part too, "everywhere" means the whole list, and not the territory that was asked for.
- A report's territory and period are checked as an entry's are. Pieces that have the same dates, shares and rivals after the cut are joined, and the order is by first date and then first country, after the cut.
- Any excess, however small, freezes the whole song in that place, and stops sales there.
- A dispute ends by withdrawal. Someone who has sold a false claim has nothing left to withdraw, so each buyer has to.
- An owner's claims add up, even if they're the same.
- A sale moves what the seller holds when it's entered. A later claim that overlaps it doesn't undo it, but can freeze the buyer's share.
- A sale to oneself is checked like any other, and changes nothing.
- A refused sale or withdrawal names one place where it fails. There may be others.
- A medley has no owners of its own, so a song can become one only when nobody holds any of it. An arranger's contribution is entered as a song of its own, and named in the recipe.
- A recipe holds in every country and on every date. Entering another is a correction, which replaces it for past dates too.
- A song that's named twice in a recipe gets both shares.
- A song whose recipe is removed is unclaimed in all countries and on all dates, and can be claimed or given a recipe again. A medley that contains it keeps it as a part. Removing the recipe of a song that has none is invalid.
