# Notes

## Open questions about the spec
1. **How much does an excess freeze?** We freeze the whole song in the countries and on the dates where its claims exceed the whole, since nothing says which claim is the wrong one. Nobody is paid a part of it there, even if the excess is a millionth. The alternative is to freeze only part, such as the excess.
2. **Does a freeze stop sales too?** We say yes. Otherwise two rivals could each sell the whole song. A seller can leave the frozen places out of the sale.
3. **How does a dispute end?** The spec doesn't say. We let an owner withdraw part or all of what they hold, which also mends a claim that was mistyped. Someone who has sold a false claim has nothing left to withdraw, so each buyer has to. The alternative is to cancel an entry along with the sales that rest on it.
4. **Can a medley be claimed directly?** We say no, since "a third of the medley" would compete with the owners of its parts. An arranger's contribution is entered as a song of its own, and named in the recipe.
5. **Who keeps the entries?** We take it that the Go system does. The register lives in memory, and the same entries in the same order rebuild it.
6. **Should the register know which countries exist?** We take any two capital letters. So a claim on everywhere except "UK" is accepted, and pays in "GB" with no warning. And a song that's claimed in every real country by name still shows a shortfall, in the unused codes, and can't be sold "everywhere". The alternative is a list of countries, from ISO or from the caller.
7. **Should a repeated entry be noticed?** We add an owner's claims up, even if they're the same. So a third that's sent twice pays two thirds with no warning, or starts a dispute. The Go system has to send each entry once. The alternative is an id on each entry.
8. **Should a recipe have dates, and can it be removed?** We say no to both. Entering another changes what past dates pay, and a song that's made a medley by mistake can't be claimed until the register is rebuilt without that entry.
9. **Do the accountants need reports on long medleys?** We report on all countries and all time at once, which can take gigabytes (see README.md). The alternative is a report for a given territory and period.

## Rules that must always hold
1. For any song, country and date, the payable, unclaimed and disputed fractions add up to exactly one.
2. A claim, a sale or a withdrawal changes nothing outside its own song, territory and period.
3. A song is frozen only in the countries and on the dates where its claims exceed the whole. Everywhere else, each owner is paid exactly what they hold.
4. Nobody sells more than they hold, in any country or on any day of the sale, and the buyer gets exactly what the seller gives up.
5. An entry that's refused changes nothing.
6. A medley pays the owners of its parts in the recipe's proportions, and never contains itself.
7. The pieces of a song cover each country and date once, and agree with the shares there.

## Other rules
- Songs and owners are named by any text that isn't empty, and names are compared byte for byte.
- Dates run from the year 0 through 9999, and have no time zone. A period that reaches either end of that range is reported as open at that end.
- A report lists a territory's countries or those that it leaves out, whichever are fewer.
- A sale moves what the seller holds when it's entered. A later claim that overlaps it doesn't undo it, but can freeze the buyer's share.
- A sale to oneself is checked like any other, and changes nothing.
- A refused sale or withdrawal names one place where it fails. There may be others.
- A recipe holds in every country. Entering another replaces it.
- A song that's named twice in a recipe gets both shares.
- A song can become a medley only when nobody holds any of it.
