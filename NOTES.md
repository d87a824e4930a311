# Notes

## Rules that must always hold
1. For any song, country and date, the payable, unclaimed and disputed fractions add up to exactly one.
2. A song is frozen only in the countries and on the dates where its claims exceed the whole. Everywhere else, each owner is paid exactly what they hold.
3. Every song's holdings are exactly what its standing entries give when entered in order, and each of those is allowed at its turn. So nobody sells more than they hold, in any country or on any day of the sale, and the buyer gets exactly what the seller gives up.
4. An entry changes nothing outside its own song, territory and period. A correction changes no holding outside them either, and no other entry.
5. An entry or a correction that's refused changes nothing.
6. However often a reference is sent, even by callers at the same moment, it counts at most once.
7. A preview shows exactly what the strike would do, and changes nothing.
8. Correcting a share and then correcting it straight back leaves every answer as it was.
9. A medley pays the owners of its parts in the recipe's proportions, and never contains itself.
10. Removing a recipe changes nobody's holding and no other recipe.
11. The pieces of a song cover each of the register's countries and each date once, and agree with the shares there. A report on a part covers just the places in that part that the whole report covers, once each and with the same shares.
12. A register with a list never accepts or reports a country outside it, and every other rule holds in each listed country. The list never changes.
13. Claims sent country by country give the same shares and pieces as one claim for those countries, though each can be repeated, corrected or struck without touching the others. Apart from their history, they leave the register about as small, and its reports about as fast.
14. A stream of questions never keeps an entry waiting for ever.

## Other rules
These are the ones that neither SPEC.md nor README.md gives.

**Names, countries and dates**
- Songs, owners and references are named by any text that isn't empty, and names are compared byte for byte.
- In a list of countries, order and repeats don't matter.
- Dates run from the year 0 through 9999, and have no time zone. A period that reaches either end of that range is reported as open at that end.

**Entries**
- A sale moves what the seller holds when it's entered. A later claim that overlaps it doesn't undo it, but can freeze the buyer's share.
- A sale to oneself changes no holding. It's checked and entered like any other, so it can be a dependent or stop a correction.
- Someone who has sold a false claim has nothing left to withdraw, so each buyer has to, unless the claim is struck with its dependents.
- A refused entry doesn't use up its reference.
- No strike or correction brings back an entry that was struck or refused.

**Medleys**
- A recipe holds in every country. It has no reference, and is never struck.
- A song that's named twice in a recipe gets both shares.
- An arranger's contribution is entered as a song of its own, and named in the recipe.
- A medley's history has just the entries from when it had no recipe.

**Reports and previews**
- Pieces are joined only if their rivals match too. They're in order of first date and then of first country, after any cut. A preview's changes are joined and ordered in the same way, and both sets of shares have to match.
- In a report on a part, "everywhere" means the register's whole list, and not the territory that was asked for.
- A preview gives all the dependents, even those outside its part, and marks them as struck.

**Which reason a refusal gives**
- If anything that an entry or a preview is given is invalid, that's the reason. For an entry, a conflict comes next, whatever else is wrong with it.
- A territory that has no countries is invalid. So is one with codes outside the list, and the refusal names the first of those.
- Striking or correcting an empty, unknown or struck reference is invalid. So is correcting to a share that wouldn't be valid in an entry, or removing the recipe of a song that has none.
- A refused sale or withdrawal names one place where it fails, and gives the reason there. It may fail in others too, and for another reason.
- A strike is refused for giving a medley owners if it would do so once the dependents are left out. A plain strike gives that reason even if there are dependents, since striking them too wouldn't help.
- A refused correction describes the first entry that would be not held or frozen. Only if there's none is it refused for giving a medley owners.
