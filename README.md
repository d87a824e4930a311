# Song Rights Share Register

A library for Go that records who owns what fraction of each song, by territory and period. You enter claims, partial sales and medley recipes. It gives the exact shares for any song, country and date, and the places where claims fall short of the whole or exceed it.

## Build it and try it
You need Go with cgo, on a 64-bit machine.

    stet release song_rights.stet --lib c -o hosts/go/lib
    cd hosts/go
    go run ./cmd/royalties    # a small caller, which splits what some plays earned
    go test ./...

To use it in your own module, run `go mod edit -require songrights@v0.0.0 -replace songrights=PATH/hosts/go`.

```go
package main

import (
	"fmt"
	"log"
	"math/big"
	"time"

	rights "songrights"
)

func main() {
	register, err := rights.New()
	if err != nil {
		log.Fatal(err)
	}
	defer register.Close()

	err = register.Claim("Tide", "Ann", rights.Terms{
		Share:     big.NewRat(1, 3),
		Territory: rights.EverywhereExcept("US", "CA"),
		Period:    rights.Period{First: rights.On(2027, time.June, 1)},
	})
	if err != nil {
		log.Fatal(err)
	}

	shares, err := register.SharesAt("Tide", "FR", rights.On(2027, time.July, 4))
	if err != nil {
		log.Fatal(err)
	}
	fmt.Println(shares) // Ann 1/3, unclaimed 2/3
}
```

| Call | What it does |
|-|-|
| `Claim(song, owner, terms)` | Adds a share to what the owner holds. Wherever the claims then exceed the whole, the song is frozen, and all of it is disputed. |
| `Sell(song, seller, buyer, terms)` | Moves a share. It's refused if the seller holds less, or the song is frozen, anywhere in the terms. |
| `Withdraw(song, owner, terms)` | Gives up a share, which is how a dispute ends. |
| `SetMedley(song, parts...)` | Builds a song from others, which may be medleys too. The parts add up to one. A dispute over a part freezes just that part of the medley. |
| `SharesAt(song, country, date)` | Gives what's payable to each owner, what's unclaimed, what's disputed, and the rival claims. |
| `Pieces(song)` | Divides territory and time into pieces that each have one set of shares. |
| `Shortfalls(song)`, `Excesses(song)` | Give the pieces with something unclaimed, and those with something disputed. |

- A share is a `big.Rat` of any size, and is always a fraction of the whole song, even in a sale.
- A period includes both of its dates, and an end that's left out is open.
- A song that nobody has mentioned is unclaimed.
- An error wraps a value such as `ErrNotHeld` or `ErrFrozen`, for `errors.Is`.
- Goroutines may share a register.
- The register lives in memory. Keep the entries that it accepted, and enter them in the same order to rebuild it. A catalog of 100,000 songs with four entries each takes about 2 seconds and 300 MB.

NOTES.md has the choices that we made where SPEC.md is silent.

## What's proved
- The payable, unclaimed and disputed fractions from `SharesAt` add up to exactly one, for any song or medley.
- A song that isn't a medley is frozen exactly where and when its claims exceed the whole. Everywhere else, each owner is paid what they hold.
- An accepted claim, sale or withdrawal moves exactly its share, in each country and on each day of its terms. It changes no other owner's holding, and no holding in another country, day or song.
- Nobody sells more than they hold, or anything that's frozen, anywhere in a sale. A sale never changes how much of a song is claimed.
- Once its input has been read, an entry is refused only for those reasons, for withdrawing more than is held, or because the song is a medley.
- An entry or a recipe that's refused changes nothing.
- The register's own code stops only at eight checks on its own work, or if it runs out of memory or stack.

These start from the countries and days that were read from the caller's codes and dates. That reading is only tested. Common divisors come from a routine that isn't proved, so each is checked as it's used.

## What's only tested
- That a medley pays in its recipe's proportions, is frozen only in its disputed parts, and never contains itself.
- The pieces, shortfalls and excesses, the lists of rival claims, the order of each list, and which reason a refusal gives.
- The Go package, including sales that race.

tests/model.tests compares the whole library with a plain model, over generated entries. test/hosts.sh runs the Go tests, which include large catalogs and deeply nested medleys.
