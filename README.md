# Song Rights Share Register

A library for Go that records who owns what fraction of each song, by territory and period. You enter claims, partial sales and medley recipes. It gives the exact shares for any song, country and date, and the places where claims fall short of the whole or exceed it.

## Build it and try it
You need Go with cgo, on a 64-bit machine.

    stet release song_rights.stet --lib c -o hosts/go/lib
    cd hosts/go
    go run ./cmd/royalties    # a small caller, which splits what some plays earned
    go test ./...

To use it in your own module, run `go mod edit -require songrights@v0.0.0 -replace songrights=PATH/hosts/go`.

```go
package main

import (
	"fmt"
	"log"
	"math/big"
	"time"

	rights "songrights"
)

func main() {
	register, err := rights.New()
	if err != nil {
		log.Fatal(err)
	}
	defer register.Close()

	err = register.Claim("Tide", "Ann", rights.Terms{
		Share:     big.NewRat(1, 3),
		Territory: rights.EverywhereExcept("US", "CA"),
		Period:    rights.Period{First: rights.On(2027, time.June, 1)},
	})
	if err != nil {
		log.Fatal(err)
	}

	shares, err := register.SharesAt("Tide", "FR", rights.On(2027, time.July, 4))
	if err != nil {
		log.Fatal(err)
	}
	fmt.Println(shares) // Ann 1/3, unclaimed 2/3
}
```

| Call | What it does |
|-|-|
| `Claim(song, owner, terms)` | Adds a share to what the owner holds. Wherever the claims then exceed the whole, the song is frozen, and all of it is disputed. |
| `Sell(song, seller, buyer, terms)` | Moves a share. It's refused if the seller holds less, or the song is frozen, anywhere in the terms. |
| `Withdraw(song, owner, terms)` | Gives up a share, which is how a dispute ends. |
| `SetMedley(song, parts...)` | Builds a song from others, which may be medleys too. The parts add up to one. A dispute over a part freezes just that part of the medley. |
| `SharesAt(song, country, date)` | Gives what's payable to each owner, what's unclaimed, what's disputed, and the rival claims. |
| `Pieces(song)` | Divides territory and time into pieces that each have one set of shares. |
| `Shortfalls(song)`, `Excesses(song)` | Give the pieces with something unclaimed, and those with something disputed. |

- A share is a `big.Rat` of any size, and is always a fraction of the whole song, even in a sale.
- A period includes both of its dates, and an end that's left out is open.
- A song that nobody has mentioned is unclaimed.
- An error wraps a value such as `ErrNotHeld` or `ErrFrozen`, for `errors.Is`.
- Goroutines may share a register.
- The register lives in memory. Keep the entries that it accepted, and enter them in the same order to rebuild it. A catalog of 100,000 songs with four entries each takes about 2 seconds and 300 MB.
- A song keeps a list of owners for each group of countries and run of dates, so one busy song can cost more than a catalog. Selling to 5,000 buyers on 3,650 start dates takes 750 MB. Giving it 200 national publishers and then 200 worldwide buyers takes 5 seconds and 400 MB. Undoing an entry doesn't give that back.
- Every piece lists all of its owners, so a report on a long medley can be huge. `Pieces` of 40 songs with 40 entries each gives 39,000 pieces, in 17 seconds and 3 GB. `Shortfalls` and `Excesses` only work out the pieces that they return.

NOTES.md has the choices that we made where SPEC.md is silent.

## What's proved
The main claims are on the exports in song_rights.stet, and `Register.pays` in src/register.stet defines what a song should pay. The proofs go from the codes and dates that the library is given to those that it returns.

**Claims, sales and withdrawals**
- An accepted one moves exactly its share, in each country and on each date of its terms. It changes no other owner's holding, no holding in another country, date or song, and no recipe.
- Nobody sells more than they hold, or anything that's frozen, anywhere in a sale. A sale never changes how much of a song is claimed.
- One is refused only for those reasons, for withdrawing more than is held, because the song is a medley, or because a name, the share, the territory or the period isn't valid.
- One that's refused changes nothing.

**Recipes**
- A recipe is accepted exactly when its names and shares are valid and add up to one, nobody holds any of the medley itself, and the medley wouldn't contain itself at any depth.
- The register then holds just the proportions that were given. No other recipe changes, and no holding. A recipe that's refused changes nothing.
- No medley ever contains itself, or has owners of its own.

**Shares**
- `SharesAt` refuses only an empty name, or a code or a date that isn't valid.
- The payable, unclaimed and disputed fractions add up to exactly one, for any song or medley. Each owner who's paid is listed once, in order of name.
- A song that isn't a medley is frozen exactly where and when its claims exceed the whole. Everywhere else, each owner is paid what they hold.
- A medley pays each owner what its parts do, in the recipe's proportions, however deeply it's nested. The same goes for what's unclaimed and what's disputed. So it never pays a stranger, and is never frozen where none of its songs is.

**Reports**
- The pieces cover each country and date exactly once, and none is empty. Each one's fractions add up to one, and are those that `SharesAt` gives throughout it.
- The shortfalls cover exactly the places with something unclaimed, and the excesses those with something disputed, once each and with those same fractions.
- A report refuses only an empty name.

### Where the proofs stop
- They cover the Stet code, and not the Go package.
- They're about calls that return. Nothing is proved about how long a call takes, or that it ends. The register's own code stops only at eight checks on its own work, or if it runs out of memory or stack.
- Two of those checks are on common divisors. These come from a routine that isn't proved, so each is checked at run time, as it's used.
- They assume the claims of Stet's own big numbers, bit sets and standard library, which has the calendar.

## What's only tested
- The lists of rival claims.
- That pieces are joined wherever they can be, and the order of the pieces and of their codes.
- Which reason a refusal gives, and the place that its message names.
- Cost. An entry does no arithmetic for owners that it doesn't name, unless it brings a new denominator, and a report does none for owners in pieces that it leaves out.
- The Go package. It passes values faithfully, and racing sales never oversell. Only questions run side by side, and `Close` waits for the calls in progress. No call leaves memory behind, even one that runs out of it. If an entry runs out, its register is freed and answers nothing more. If a question does, the register goes on. That needs a system that refuses an allocation, and Linux may end the process instead.

tests/model.tests compares the whole library with a plain model, over generated entries. test/hosts.sh runs the Go tests, which include large catalogs and deeply nested medleys. They give the library an allocator, in hosts/go/internal/testheap, that can count its blocks, hold a call still, or fail. test/rebuild.sh checks that Go notices a new build of the library.
