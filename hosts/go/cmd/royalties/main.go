// Royalties is a small caller of the register. It enters some claims, a sale and a medley, splits
// what some plays earned, and lists what the accountants have to chase. Then it strikes out a false
// claim, after a look at who is owed for it.
package main

import (
	"errors"
	"fmt"
	"log"
	"math/big"
	"time"

	rights "songrights"
)

// The caller keeps the play counts and the money. The register only gives fractions.
type plays struct {
	song, country string
	date          rights.Date
	count         int64
}

var dollarsPerPlay = big.NewRat(4, 1000)

// Where the service plays songs. Keep this with the entries, since a rebuild needs the same list.
var countries = []string{"CA", "DE", "FR", "GB", "JP", "US"}

var july = rights.Period{First: rights.On(2027, time.July, 1), Last: rights.On(2027, time.July, 31)}

func main() {
	register, err := rights.NewWithCountries(countries...)
	check(err)
	defer register.Close()

	enterRights(register)
	for _, played := range []plays{
		{"Tide", "DE", rights.On(2027, time.July, 4), 90_000},
		{"Tide", "US", rights.On(2027, time.July, 4), 90_000},
		{"Tide", "FR", rights.On(2027, time.July, 4), 30_000},
		{"Summer Mix", "FR", rights.On(2027, time.July, 4), 60_000},
	} {
		pay(register, played)
	}
	list("Tide falls short", register.Shortfalls, "Tide")
	list("Tide is overclaimed", register.Excesses, "Tide")
	strikeFalseClaim(register)
}

func enterRights(register *rights.Register) {
	fromJune := rights.Period{First: rights.On(2027, time.June, 1)}

	check(register.Claim("Tide", "Ann", terms(1, 3, rights.EverywhereExcept("US", "CA"), fromJune)))
	check(register.Claim("Tide", "Bo", terms(2, 3, rights.Everywhere(), rights.Period{})))
	check(register.Claim("Moon", "Bo", terms(1, 1, rights.Everywhere(), rights.Period{})))
	check(register.Sell("Tide", "Ann", "Cy", terms(1, 12, rights.Only("DE"), fromJune)))
	check(register.SetMedley("Summer Mix",
		rights.Part{Song: "Tide", Share: big.NewRat(1, 4)},
		rights.Part{Song: "Moon", Share: big.NewRat(3, 4)},
	))

	// Ann has nothing to sell in the US.
	err := register.Sell("Tide", "Ann", "Cy", terms(1, 12, rights.Only("GB", "US"), fromJune))
	if errors.Is(err, rights.ErrNotHeld) {
		fmt.Println("A sale was refused:", err)
	} else {
		check(err)
	}

	// This claim is one too many, so it freezes Tide in France for July.
	// Di's feed comes twice, but its reference makes the claim count once.
	for range 2 {
		receipt, err := register.ClaimOnce("di-17", "Tide", "Di", terms(1, 10, rights.Only("FR"), july))
		check(err)
		fmt.Println("Di's claim:", receipt)
	}
}

func strikeFalseClaim(register *rights.Register) {
	preview, err := register.Preview("di-17", "Summer Mix", rights.Everywhere(), july)
	check(err)
	fmt.Printf("\nDi's claim has %d dependents, and striking it would change Summer Mix\n", len(preview.Dependents))
	for _, change := range preview.Changes {
		fmt.Printf("  %s, %s\n    now:   %s\n    after: %s\n", change.Territory, change.Period, change.Now, change.After)
	}

	// Keep the strike with the entries, since a rebuild has to make it too.
	check(register.Strike("di-17"))
	entries, err := register.History("Tide")
	check(err)
	fmt.Println("\nTide's history")
	for _, entry := range entries {
		fmt.Println(" ", entry)
	}
}

func pay(register *rights.Register, played plays) {
	shares, err := register.SharesAt(played.song, played.country, played.date)
	check(err)

	earned := new(big.Rat).Mul(dollarsPerPlay, big.NewRat(played.count, 1))
	fmt.Printf("\n%s earned $%s in %s on %s\n", played.song, earned.FloatString(2), played.country, played.date)
	line := func(name string, share *big.Rat) {
		if share.Sign() > 0 {
			fmt.Printf("  %-12s %4s  $%s\n", name, share.RatString(), new(big.Rat).Mul(earned, share).FloatString(2))
		}
	}
	for _, holding := range shares.Payable {
		line(holding.Owner, holding.Share)
	}
	line("(unclaimed)", shares.Unclaimed)
	line("(disputed)", shares.Disputed)
}

func list(title string, report func(string) ([]rights.Piece, error), song string) {
	pieces, err := report(song)
	check(err)
	fmt.Printf("\n%s\n", title)
	for _, piece := range pieces {
		fmt.Println(" ", piece)
	}
}

func terms(numerator, denominator int64, territory rights.Territory, period rights.Period) rights.Terms {
	return rights.Terms{Share: big.NewRat(numerator, denominator), Territory: territory, Period: period}
}

func check(err error) {
	if err != nil {
		log.Fatal(err)
	}
}
