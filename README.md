# Song Rights Share Register

This is a library for Go that records who owns what fraction of each song, by territory and period. It's for royalty accountants, whose own system keeps the play counts and makes the payments. You enter claims, partial sales and medley recipes. The register gives the exact shares for any song, country and date, and the places where claims fall short of the whole or exceed it.

Its main rules are [proved](#whats-proved) for every input. A song's fractions always add up to exactly one, excess claims freeze only the places where they overlap, and nobody can sell more than they hold. The Go package around those rules, the wording of refusals and the speed are [only tested](#whats-only-tested). No proof can tell whether an entry is true, so read [Avoiding wrong payments](#avoiding-wrong-payments) before you pay anyone.

## Build it and try it
You need Stet, and Go with cgo, on a 64-bit machine. These commands build the library, run a small caller that splits what some plays earned, and run the Go tests.

    stet release song_rights.stet --lib c -o hosts/go/lib
    cd hosts/go
    go run ./cmd/royalties
    go test ./...

To use it in your own module, run `go mod edit -require songrights@v0.0.0 -replace songrights=PATH/hosts/go` there, where PATH is this project's folder. If you vendor your modules, run `go mod vendor` after each build of the library.

This program enters three claims and a sale, asks who is paid for a play in France, and lists the places that need chasing. Save it as main.go in your module, and run `go run .` there.

```go
package main

import (
	"fmt"
	"log"
	"math/big"
	"time"

	rights "songrights"
)

func main() {
	register := must(rights.NewWithCountries("CA", "DE", "FR", "GB", "JP", "US"))
	defer register.Close()

	// Ann owns half of Tide everywhere, and Bo has the other half outside the US.
	// Each entry begins with a reference of your choosing, such as "ann-1".
	half := big.NewRat(1, 2)
	must(register.ClaimOnce("ann-1", "Tide", "Ann", rights.Terms{Share: half, Territory: rights.Everywhere()}))
	must(register.ClaimOnce("bo-1", "Tide", "Bo", rights.Terms{Share: half, Territory: rights.EverywhereExcept("US")}))

	// Ann sells a sixth of the song to Cy. The sale is sent twice, but counts once.
	sale := rights.Terms{
		Share:     big.NewRat(1, 6),
		Territory: rights.Only("DE", "FR"),
		Period:    rights.Period{First: rights.On(2027, time.June, 1)},
	}
	fmt.Println("Sale:", must(register.SellOnce("ann-2", "Tide", "Ann", "Cy", sale)))
	fmt.Println("Sale:", must(register.SellOnce("ann-2", "Tide", "Ann", "Cy", sale)))

	// Di's claim takes the song past the whole in Britain.
	must(register.ClaimOnce("di-1", "Tide", "Di", rights.Terms{Share: big.NewRat(1, 4), Territory: rights.Only("GB")}))

	fmt.Println("France:", must(register.SharesAt("Tide", "FR", rights.On(2027, time.July, 4))))
	for _, piece := range must(register.Shortfalls("Tide")) {
		fmt.Println("Shortfall:", piece)
	}
	for _, piece := range must(register.Excesses("Tide")) {
		fmt.Println("Excess:", piece)
	}
}

func must[T any](value T, err error) T {
	if err != nil {
		log.Fatal(err)
	}
	return value
}
```

It prints these lines.

```text
Sale: entered
Sale: repeat
France: Ann 1/3, Bo 1/2, Cy 1/6
Shortfall: in US, at all times: Ann 1/2, unclaimed 1/2
Excess: in GB, at all times: disputed 1 (Ann claims 1/2 of Tide, Bo claims 1/2 of Tide, Di claims 1/4 of Tide)
```

## The words that it uses
- An **entry** is a claim, a sale or a withdrawal. Its **terms** are a share, a territory and a period. It may have a **reference**, which is your own name for it.
- A **holding** is what the entries give one owner of a song. Wherever the holdings exceed the whole, even slightly, the song is **frozen**. All of it is then disputed there, none of it can be sold there, and its owners are **rivals**. A withdrawal, a strike or a correction can end the dispute.
- A **strike** takes an entry out for good, as if it had never been made. An entry is **standing** until it's struck. A **correction** gives a standing entry another share, as if it had always had it.
- A strike or a correction enters the song's standing entries again, in their original order. Each is checked **at its turn**, which means against just the standing entries before it. It's **allowed** if it gives up no more than is held, and sells nothing that's frozen.
- A **dependent** is a later entry that a strike would leave no longer allowed at its turn. If Ann claims a half and sells it to Bo, the sale is a dependent of her claim, and so is Bo's sale of it to Cy.
- A **medley** is a song that has a **recipe** in place of owners. The recipe says how much of it each other song makes up.
- A **piece** is some countries and dates in which a song's shares are the same. A **report** is a list of pieces.

## The calls
| Call | What it does |
|-|-|
| `NewWithCountries(countries...)` | It opens a register whose list of countries is fixed for its life. "Everywhere" means those countries, and reports cover just them. Any other code is refused, even as an exception. |
| `New()` | It opens a register that takes any two capital letters as a country. |
| `Claim(song, owner, terms)` | It adds a share to what the owner holds, even where that freezes the song. |
| `Sell(song, seller, buyer, terms)` | It moves a share. It's refused if the seller holds less, or the song is frozen, anywhere in the terms. |
| `Withdraw(song, owner, terms)` | It gives up a share. It's refused if the owner holds less anywhere in the terms. |
| `ClaimOnce(reference, …)`, `SellOnce(…)`, `WithdrawOnce(…)` | They make those entries with a reference, and return `Entered`, `Repeat` or `RepeatOfStruck`. A repeat is the same entry again, however its terms are written, and changes nothing. Any other use of the reference is an `ErrConflict`. |
| `Correct(reference, share)` | It corrects one entry's share, on past dates too. No other entry changes. So it's refused with `ErrNotHeld` or `ErrFrozen` if that entry or a later one would no longer be allowed at its turn, and the message describes the entry. |
| `Strike(reference)` | It strikes an entry. It's refused with `ErrHasDependents` if the entry has any dependents. |
| `StrikeWithDependents(reference)` | It strikes the dependents too, and returns them. |
| `Preview(reference, song, territory, period)` | It gives that strike's dependents, and the places where the strike would change any song or medley, with the shares now and after. It changes nothing. |
| `History(song)` | It lists the song's accepted entries in order, and says whether each is standing. |
| `SetMedley(song, parts...)` | It gives a song a recipe, or replaces the one that it has. The parts add up to one, and may be medleys too. A dispute over a part freezes just that part of the medley. |
| `RemoveRecipe(song)` | It makes a medley an unclaimed song again. Its parts keep their owners and recipes, and a medley that contains it keeps it as a part. |
| `SharesAt(song, country, date)` | It gives what's payable to each owner, what's unclaimed, what's disputed, and the rivals' claims. |
| `Pieces(song)` | It divides all of the register's countries and all of time into the song's pieces. |
| `Shortfalls(song)`, `Excesses(song)` | They give the pieces with something unclaimed, and those with something disputed. |
| `PiecesIn(song, territory, period)`, `ShortfallsIn(…)`, `ExcessesIn(…)` | They give those reports cut to a territory and a period, without working out the rest. Pieces that then have the same dates and shares are joined. |

## Avoiding wrong payments
The register accepts each of these mistakes, and can then pay the wrong people.

- **Give each entry a reference.** Without one, equal claims add up with no warning, so a third that's entered twice pays two thirds, or starts a dispute. An entry with no reference can't be corrected either, and can only be struck as a dependent.
- **Enter a transfer once, as a sale.** A reference only stops the same entry from counting twice. Claims and purchases add up, since the register can't tell a buyer's claim to what they bought from a claim to a further share. So if Bo buys a third and also claims it, he's paid two thirds, with no warning until the song's claims exceed the whole.

  To put that right, strike the buyer's claim, which then stays out if their feed is sent again. If it has no reference, or is for more than they bought, have the buyer withdraw the share that was counted twice, in the countries and on the dates where it was.
- **Give every share as a fraction of the whole song, even in a sale.** If Ann holds 1/2 and sells half of that, the sale's share is 1/4.
- **Open the register with a list of countries.** One from `New()` can't tell that "UK" is a mistake for "GB", and its "everywhere" includes the unused codes.
- **Change a recipe only if it was always wrong.** A recipe has no dates, so replacing or removing one also changes the shares on past dates.
- **Read the dependents that a strike returns.** Each is struck whole, even in the countries and on the dates that didn't depend on the struck entry. A preview shows them first, but an entry that's made between the preview and the strike can change what the strike does.
- **Keep a log of every change.** The register lives only in memory, and one that's rebuilt without its strikes and corrections, or with a longer list of countries, can pay differently. See [Rebuilding a register](#rebuilding-a-register).

## Smaller rules
- A share is a `big.Rat` of any size, which is more than 0 and at most 1.
- A period includes both of its dates, and an end that's left out is open.
- A song that nobody has mentioned is unclaimed.
- An error wraps a value such as `ErrNotHeld` or `ErrFrozen`, which `errors.Is` can test for.
- A reference is for the whole register, so put the publisher's name in it if their numbers could clash. It stays used after a strike, so an entry that replaces a struck one needs a new one.
- After a correction, the entry is a repeat with the new share, and a conflict with the old. The history has only the new share.
- Corrections are checked one at a time, so their order can matter. If Ann's claim and her sale both say 1/2 and should say 1/3, correct the sale first. If no order works, strike the entry that's in the way or the mistyped one, and enter what was struck again under new references.
- A song can become a medley only when nobody holds any of it. It then takes no new entries, and a strike or a correction that would give it owners is refused.

NOTES.md has the finer choices that we made where SPEC.md is silent.

## Time and memory
**A catalog is cheap.** The register keeps every entry that it accepted. A catalog of 100,000 songs with four entries each takes about 2 seconds to enter, and 400 MB.

**One busy song can cost more than a catalog.** A song keeps a list of owners for each run of dates, in each group of countries that have had the same claims, sales and withdrawals. Selling it to 5,000 buyers on 3,650 start dates takes 750 MB. Giving it 200 national publishers and then 200 worldwide buyers takes 5 seconds and 400 MB. Undoing an entry by a sale or a withdrawal doesn't give that memory back.

**A strike, a correction or a preview enters its whole song again,** whatever part is asked for. That takes microseconds for most songs, but 12 seconds and another 750 MB for the one with 5,000 buyers.

**A feed may have a line for each country.** Once its lines are all in, reports are as fast as with one entry for those countries, and only the longer history takes more memory. A thousand songs with ten sales each take 37 MB with one claim for 50 countries, and under 50 MB with 50 claims.

**In a busy song, send claims by country before the sales if you can.** An entry for part of a group of countries copies that group's lists, and does so again in each strike, correction or preview. After 39 sales, 249 such claims take 0.02 seconds. After 1,000 sales, 50 of them take 3 seconds, and one claim takes 0.05.

**For a long medley, ask for just the part that you need.** Every piece lists all of its owners, so a whole report can be huge. `Pieces` of 40 songs with 40 entries each gives 39,000 pieces, in 17 seconds and 3 GB. A month of that medley takes 0.02 seconds in one country, and 0.2 in 249. `Shortfalls` and `Excesses` only work out the pieces that they return. A preview only works out the places that change, but gives two sets of shares for each.

## Who waits for whom
Goroutines may share a register. It has one lock, so these rules hold whichever songs the calls are about. A *question* is `SharesAt`, a report, `History` or `Preview`. Any other call is a *change*, even `Close`, a repeat or an entry that's refused.

- Questions run side by side.
- A change runs alone. It waits for the calls that are running, and all others then wait for it.
- **A change that's waiting holds up the questions that come after it,** so that a stream of them can't keep it waiting for ever.

So one slow question and one entry can stall the whole register. During a preview of the song with 5,000 buyers, a lookup of another song takes under a millisecond. Once an entry is waiting, it takes as long as the rest of the preview, which can be over 20 seconds. If lookups have to stay quick, hold changes back during long previews and reports, or ask those of a second register that's built from the same log.

## Rebuilding a register
Keep the list of countries, and a log of each call that changed the register: entries with their references, recipes, removals of recipes, strikes and corrections. Open a register with the same list, and make those calls again in the same order. Repeats and refused calls can be left out.

- **Keep the struck entries, and make each strike at its turn.** The standing entries alone would forget the struck references, so the next feed would bring those entries back. A strike that's made at another point can have other dependents.
- **Keep each correction in the log, and make it at its turn.** Without it, the rebuilt register pays the mistyped share. Leave the logged entry as it was first sent, since with the new share, a call in between could be refused or strike other dependents.
- The log's order has to be the register's. If several goroutines make changes, hold a lock of your own around each call and its line in the log.
- `History` is no substitute for the log. It has no recipes, and doesn't say when an entry was struck, or that it was corrected.

**Adding a country.** A longer list makes a new register, where old entries for "everywhere" or "everywhere except" reach the new country, on past dates too. That can pay the wrong owners there, refuse an old sale, or give an old strike more dependents. To avoid it, spell out each old entry's countries with `Only(…)` as you rebuild. Do the same when an old feed is sent again, since its "everywhere" would now be a conflict.

## What's proved
The promises about one call are on the exports in song_rights.stet, and those that compare several calls are in src/laws.stet. `Register.pays` in src/register.stet defines what a song should pay. The proofs go from the codes and dates that the library is given to those that it returns.

Several of these say that a call changes no other song's holdings. A medley has none, so what it pays still follows what its songs pay.

**Countries**
- A list is accepted exactly when it isn't empty and each code is two capital letters. The register then has just those countries, and no entry changes them. Without a list, it has every pair of capitals.
- An entry or a question that names any other code is refused, even as an exception, and so is a territory that leaves all of the countries out.
- Nobody ever holds anything in another country, and no report names one. All that follows holds in each of the register's countries.

**Claims, sales and withdrawals**
- An accepted one that isn't a repeat moves exactly its share, in each country and on each date of its terms. It changes no other owner's holding, no holding in another country, date or song, and no recipe.
- Nobody sells more than they hold, or anything that's frozen, anywhere in a sale. A sale never changes how much of a song is claimed.
- One is refused only for those reasons, for withdrawing more than is held, because the song is a medley, for a conflict, or because a name, the reference, the share, the territory or the period isn't valid.
- One that's refused changes nothing.

**References and histories**
- No two entries in the register have the same reference. A valid entry with a used reference is accepted, as a repeat, exactly when it has the same song, names and share as the first, in the same roles, and covers the same countries and days. It then changes nothing, and its receipt says whether the first stands.
- Any other accepted entry goes at the end of its song's history, as it was sent. An entry that's there is only changed by a strike, from standing to struck, or by a correction, in its share. `History` gives them all, in order.
- Every song's holdings are exactly what its standing entries give when entered in order, and each of those is allowed at its turn.

**Strikes and previews**
- A strike strikes out its entry, and just those others that would no longer be allowed at their turn. They're its dependents, and are returned in order. It changes no other song's entries or holdings, and no recipe.
- A strike is refused exactly when no standing entry has the reference, a medley would be left with owners, or it's plain and there are dependents. It then changes nothing.
- A preview is refused exactly where a strike with dependents would be, or a report on its song, territory and period. It gives the same dependents as the strike.
- Each change in a preview gives the fractions that the song pays there now, and those that it would pay after the strike. The changes don't overlap, and stay inside the territory and period that were asked for. In the rest of that territory and period, the song would pay the same as now.

**Corrections**
- A correction is accepted exactly when a standing entry has the reference, the share is valid, each standing entry would then be allowed at its turn, and no medley would have owners. One that's refused changes nothing, and nor does one to the share that the entry has.
- It changes that entry's share and nothing else in any history. It changes no recipe, and no holding outside the entry's song, territory and period.
- Correcting it straight back to the share that the history gave is never refused. That restores every history and holding, and the fractions that each song and medley pays.

**Recipes**
- A recipe is accepted exactly when its names and shares are valid and add up to one, nobody holds any of the medley itself, and the medley wouldn't contain itself at any depth.
- The register then holds just the proportions that were given. No other recipe changes, and no holding. A recipe that's refused changes nothing.
- Removing a recipe is refused only for an empty name or a song that has none, and then changes nothing. Otherwise the song is left with no recipe and no owners. No other recipe changes, and no holding.
- No medley ever contains itself, or has owners of its own.

**Shares**
- `SharesAt` refuses only an empty name, a code that isn't one of the register's, or a date that isn't valid.
- The payable, unclaimed and disputed fractions add up to exactly one, for any song or medley. Each owner who's paid is listed once, in order of name.
- A song that isn't a medley is frozen exactly where and when its claims exceed the whole. Everywhere else, each owner is paid what they hold.
- A medley pays each owner what its parts do, in the recipe's proportions, however deeply it's nested. The same goes for what's unclaimed and what's disputed. So it never pays anyone who holds none of its songs, and is never frozen where none of its songs is.

**Reports**
- The pieces cover each country and date exactly once, and none is empty. Each one's fractions add up to one, and are those that `SharesAt` gives throughout it.
- The shortfalls cover exactly the places with something unclaimed, and the excesses those with something disputed, once each and with those same fractions.
- A report on a territory and a period covers just what the whole report covers inside them, each place once and with the same fractions.
- A report refuses only an empty name, or a territory or a period that wouldn't be valid in an entry.

### Where the proofs stop
- They cover the Stet code, and not the Go package.
- They're about calls that return. Nothing is proved about how long a call takes, or that it ends. The register's own code gives up only if one of ten checks on its own work fails, or if it runs out of memory or stack. The Stet libraries that it calls have run-time checks too, which aren't proved to pass.
- The routine that finds common divisors for fractions isn't proved. Two of the ten checks test each divisor as it's used.
- They assume the claims of Stet's own big numbers, bit sets and standard library, which has the calendar.

## What's only tested
Tests check each of these, and no proof does.

- The right rivals are listed for a dispute.
- A preview shows the places where only the rivals change, and shows none where nothing does.
- Correcting a share back also restores the rivals, the joining of pieces, and what a strike or a preview gives.
- The log of calls rebuilds a register.
- Pieces and changes are joined wherever they can be, and they and their codes are in order.
- A territory is given by its countries or by those that it leaves out, whichever are fewer, and by its countries on a tie.
- A refusal gives the right reason, and its message names the right place, code, reference or entry.
- An entry does no arithmetic for owners that it doesn't name, unless it brings a new denominator, and a report does none for owners in pieces that it leaves out, or that lie outside its territory and period. A repeat, a history, a strike, a correction or a preview costs no more in a larger catalog. Entries that are sent country by country keep no more memory than one for those countries, apart from their history, and make no more work for a report.
- The Go package passes values faithfully, racing sales or corrections never oversell, and a reference that several callers send at once counts once. Only questions run side by side, none gets past a waiting entry, and `Close` waits for the calls in progress. No call leaves memory behind, even one that runs out of it. If an entry or another change runs out, its register is freed and answers nothing more. If a question does, the register goes on. That needs a system that refuses an allocation, and Linux may end the process instead.

tests/model.tests compares the whole library with a plain model, over generated entries, with a list and without, and sent whole or country by country. It also compares reports on a part with whole ones that it cuts and joins itself, and previews with the model before and after a strike. test/hosts.sh runs the Go tests, which include large catalogs and deeply nested medleys. They give the library an allocator, in hosts/go/internal/testheap, that can count its blocks, hold a call still, or fail. test/rebuild.sh checks that Go notices a new build of the library, and test/vendor.sh runs the example above from another module, with and without vendoring.
