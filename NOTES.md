# Notes

## Rules that must always hold
1. For any song, country and date, the payable, unclaimed and disputed fractions add up to exactly one.
2. A claim, a sale or a withdrawal changes nothing outside its own song, territory and period.
3. A song is frozen only in the countries and on the dates where its claims exceed the whole. Everywhere else, each owner is paid exactly what they hold.
4. Nobody sells more than they hold, in any country or on any day of the sale, and the buyer gets exactly what the seller gives up.
5. An entry or a correction that's refused changes nothing.
6. A medley pays the owners of its parts in the recipe's proportions, and never contains itself.
7. The pieces of a song cover each of the register's countries and each date once, and agree with the shares there.
8. A register with a list never accepts or reports a country outside it, and every other rule holds in each listed country. The list never changes.
9. A report on a part covers just the places in that part that the whole report covers, once each and with the same shares.
10. Removing a recipe changes nobody's holding and no other recipe.
11. Every song's holdings are exactly what its standing entries give when entered in order, and each of those is allowed at its turn.
12. However often a reference is sent, even by callers at the same moment, it counts at most once.
13. A preview shows exactly what the strike would do, and changes nothing.
14. A correction changes no other entry, and no holding outside its entry's song, territory and period.
15. Correcting a share and then correcting it straight back leaves every answer as it was.
16. Claims sent country by country give the same shares and pieces as one claim for those countries. Apart from their history, they leave the register about as small, and its reports about as fast.
17. Each of those claims is still an entry of its own, which can be repeated, corrected or struck without touching the others.
18. A stream of questions never keeps an entry waiting for ever.

## Other rules
- An entry is a claim, a sale or a withdrawal. Recipes get no references, aren't in a history and are never struck.
- Songs, owners and references are named by any text that isn't empty, and names are compared byte for byte.
- Dates run from the year 0 through 9999, and have no time zone. A period that reaches either end of that range is reported as open at that end.
- The caller keeps the entries, recipes, removals, strikes and corrections. The register lives in memory, and the same list with all of those in the same order rebuilds it.
- A longer list makes a new register, where old entries for "everywhere" reach the new country.
- A list of countries has at least one code, and each is two capital letters. Order and repeats don't matter. A register without a list takes any two capital letters.
- "Everywhere" means the listed countries. Leaving all of them out is invalid, and so is naming any other code, even as an exception. The refusal names the first such code.
- A territory in a report or a refusal gives its countries, or the listed ones that it leaves out, whichever are fewer. On a tie it gives its countries. In a report on a part too, "everywhere" means the whole list, and not the territory that was asked for.
- A report's territory and period are checked as an entry's are. Pieces that have the same dates, shares and rivals after the cut are joined, and the order is by first date and then first country, after the cut.
- Any excess, however small, freezes the whole song in that place, and stops sales there.
- A dispute ends by a withdrawal, a strike or a correction. Someone who has sold a false claim has nothing left to withdraw, so each buyer has to, unless the claim is struck with its dependents.
- An owner's claims and purchases add up, even if they're for the same share, unless one is a repeat.
- A sale moves what the seller holds when it's entered. A later claim that overlaps it doesn't undo it, but can freeze the buyer's share.
- A sale to oneself is checked like any other, and changes nothing.
- A refused sale or withdrawal names one place where it fails, and gives the reason there. It may fail in others too, and for another reason.
- A medley has no owners of its own, so a song can become one only when nobody holds any of it. An arranger's contribution is entered as a song of its own, and named in the recipe.
- A recipe holds in every country and on every date. Entering another replaces it, for past dates too.
- A song that's named twice in a recipe gets both shares.
- A song whose recipe is removed is unclaimed in all countries and on all dates, and can be claimed or given a recipe again. A medley that contains it keeps it as a part. Removing the recipe of a song that has none is invalid.
- A reference names one entry in the whole register, for good, even once it's struck. A refused entry doesn't use up its reference.
- A valid entry with a used reference is a repeat if it has the same kind, song, names and share, and covers the same countries and days, however they're written. Otherwise it's a conflict, whatever else is wrong with it. An entry that isn't valid is refused as invalid.
- A repeat is never refused and changes nothing. Its answer says whether the entry stands or was struck.
- A song's history has its accepted entries in order, struck or not, and no repeats. A medley's has just the entries from when it had no recipe.
- A strike takes the song's other standing entries again, in order. Any that would now be refused as not held or frozen is a dependent, and is left out whole, which may make later ones dependents. A plain strike is refused if there are any.
- Striking an unknown or struck reference is invalid. Struck entries never come back, and nor do refused ones.
- A strike of a medley's old entry is refused if the medley would end up with owners once the dependents are left out. A plain strike gives that reason even if there are dependents, since striking them too wouldn't help.
- A preview is refused where a strike with dependents would be, or a report on its part. If anything that it's given is invalid, that's the reason.
- A preview gives all the dependents, even those outside its part, and gives them as the strike would return them, marked as struck.
- A preview's changes cover just the places in its part where the shares or the rivals would differ, once each. They're joined and ordered as pieces are, with both sets of shares having to match.
- A correction gives a standing entry another share, as if it had always had it. The entry keeps all else, and its place in the history. Repeats and conflicts go by the new share. It brings back no entry that was struck or refused.
- A correction to the share that the entry has, however it's written, is accepted and changes nothing. An empty, unknown or struck reference is invalid, and so is a share that wouldn't be valid in an entry.
- A correction is refused as not held or frozen if its own entry, or a later one that stands, would then be refused so at its turn. The message describes the first such entry. If there's none, it's refused if it would leave a medley with owners.
- A repeat, a history, a strike, a preview or a correction takes time by the songs involved, and not by the catalog.
