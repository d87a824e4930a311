// These compare a feed that has a line for each country with one that has a line for them all.
//go:build !race

package songrights_test

import (
	"fmt"
	"math/big"
	"math/rand"
	"reflect"
	"testing"
	"time"

	. "songrights"
	"songrights/internal/testheap"
)

// A layout gives the territory of each line that a feed has for some countries.
type layout func(codes []string) []Territory

func atOnce(codes []string) []Territory { return []Territory{Only(codes...)} }

func byCountry(codes []string) (lines []Territory) {
	for _, code := range codes {
		lines = append(lines, Only(code))
	}
	return lines
}

// wantAsCheap checks that a question has the same answer in both registers, and costs at most a
// tenth more in the one that was fed by country. It returns the answer.
func wantAsCheap[T any](t *testing.T, what string, whole, split *Register, ask func(*Register) (T, error)) T {
	t.Helper()
	var got, want T
	var err error
	usual := testheap.AllocationsIn(func() { want, err = ask(whole) })
	must(t, err)
	cost := testheap.AllocationsIn(func() { got, err = ask(split) })
	must(t, err)
	if fmt.Sprint(got) != fmt.Sprint(want) {
		t.Fatalf("%s: the answers differ", what)
	}
	if cost > usual+usual/10 {
		t.Fatalf("%s: %d allocations by country, and %d at once", what, cost, usual)
	}
	return got
}

func withPubInAMix(t *testing.T, lines layout) *Register {
	register := open(t, world...)
	enterMix(t, register, 0, func(number int) (string, Territory) { return fmt.Sprint("buyer ", number), Everywhere() })
	for _, territory := range lines(world) {
		must(t, register.Claim("song 0", "Pub", always(1, 10, territory)))
	}
	return register
}

func TestAMixIsAsCheapToReportAfterClaimsByCountry(t *testing.T) {
	WithoutHeaps(t)
	whole, split := withPubInAMix(t, atOnce), withPubInAMix(t, byCountry)
	year := Period{On(2026, time.January, 1), On(2026, time.December, 31)}
	month := wantAsCheap(t, "a month", whole, split, func(r *Register) ([]Piece, error) { return r.PiecesIn("Mix", Everywhere(), january) })
	short := wantAsCheap(t, "shortfalls", whole, split, func(r *Register) ([]Piece, error) { return r.ShortfallsIn("Mix", Everywhere(), year) })
	all := wantAsCheap(t, "pieces", whole, split, func(r *Register) ([]Piece, error) { return r.Pieces("Mix") })
	if len(all) != 1561 || len(short) != 365 || len(month) != 31 {
		t.Errorf("got %d pieces, %d shortfalls in the year and %d pieces in the month", len(all), len(short), len(month))
	}

	want := map[string]string{"Pub": "1/400", "unclaimed": "39/400"}
	for i := range 40 * 39 {
		want[fmt.Sprint("writer ", i/39)], want[fmt.Sprint("buyer ", i)] = "51/4000", "1/4000"
	}
	for _, code := range world {
		shares, err := split.SharesAt("Mix", code, july4)
		must(t, err)
		got := map[string]string{"unclaimed": shares.Unclaimed.RatString()}
		for _, holding := range shares.Payable {
			got[holding.Owner] = holding.Share.RatString()
		}
		if !reflect.DeepEqual(got, want) {
			t.Fatalf("in %s: got %s", code, shares)
		}
	}

	for _, register := range []*Register{whole, split} {
		gets(t, Entered)(register.ClaimOnce("x", "song 1", "Zed", worldwide(1, 20)))
	}
	preview := wantAsCheap(t, "a preview", whole, split, func(r *Register) (Preview, error) { return r.Preview("x", "Mix", Everywhere(), year) })
	if len(preview.Changes) != 365 {
		t.Errorf("got %d changes", len(preview.Changes))
	}
}

func TestACatalogStaysSmallAfterClaimsByCountry(t *testing.T) {
	const songs = 1000
	claims := func(register *Register, song string) {
		for _, territory := range byCountry(world[:50]) {
			must(t, register.Claim(song, "Pub", always(1, 2, territory)))
		}
	}
	sales := func(register *Register, song string) {
		for number := range 10 {
			terms := Terms{big.NewRat(1, 100), Everywhere(), Period{First: On(2017+number, time.January, 1)}}
			must(t, register.Sell(song, "writer", fmt.Sprint("buyer ", number), terms))
		}
	}
	buyers := ""
	for number := range 10 {
		buyers += fmt.Sprint("buyer ", number, " 1/100, ")
	}

	for order, steps := range map[string][]func(*Register, string){"claims first": {claims, sales}, "sales first": {sales, claims}} {
		register := open(t, world...)
		size := testheap.BytesIn(func() {
			for number := range songs {
				song := fmt.Sprint("song ", number)
				must(t, register.Claim(song, "writer", worldwide(1, 2)))
				for _, step := range steps {
					step(register, song)
				}
			}
		})
		if size < 1e6 || size >= 100e6 {
			t.Errorf("with the %s, it takes %d MB", order, size/1e6)
		}

		for number := range songs {
			song := fmt.Sprint("song ", number)
			pieces, err := register.Pieces(song)
			must(t, err)
			history, err := register.History(song)
			must(t, err)
			if len(pieces) != 22 || len(history) != 61 {
				t.Fatalf("with the %s, %s has %d pieces and %d entries", order, song, len(pieces), len(history))
			}
			wantShares(t, register, song, world[number%50], july4, "Pub 1/2, "+buyers+"writer 2/5")
			wantShares(t, register, song, world[50+number%199], july4, buyers+"writer 2/5, unclaimed 1/2")
		}
	}
}

// sendSomeFeed draws claims, sales and withdrawals in overlapping territories, and now and then
// corrects or strikes another entry. It returns how many lines those drawn entries took.
func sendSomeFeed(t *testing.T, register *Register, seed int64, lines layout) (count int) {
	random := rand.New(rand.NewSource(seed))
	gets(t, Entered)(register.ClaimOnce("ann", "tide", "ann", worldwide(1, 2)))
	for number := range 20 {
		terms, name, kind := someTerms(random), fmt.Sprint("owner ", random.Intn(5)), random.Intn(3)
		codes := firstCountries(10 * (3 + random.Intn(3)))[10*random.Intn(3):]
		random.Shuffle(len(codes), reflect.Swapper(codes))
		for _, terms.Territory = range lines(codes) {
			count++
			switch kind {
			case 0:
				must(t, register.Claim("tide", name, terms))
			case 1:
				must(t, register.Sell("tide", "ann", name, terms))
			case 2:
				must(t, register.Withdraw("tide", "ann", terms))
			}
		}

		switch random.Intn(10) {
		case 0:
			must(t, register.Correct("ann", big.NewRat(1, int64(3+number))))
		case 1:
			gets(t, Entered)(register.ClaimOnce(fmt.Sprint(number), "tide", "fay", always(1, 1, Only(codes[0]))))
			must(t, register.Strike(fmt.Sprint(number)))
		}
	}
	return count
}

func TestAnyFeedByCountryCostsOnlyItsLongerHistory(t *testing.T) {
	WithoutHeaps(t)
	for seed := range int64(20) {
		var count, longerCount int
		whole, split := open(t, world...), open(t, world...)
		usual := blocksKeptBy(func() { count = sendSomeFeed(t, whole, seed, atOnce) })
		kept := blocksKeptBy(func() { longerCount = sendSomeFeed(t, split, seed, byCountry) })

		// An entry keeps its countries, up to two names, and the two numbers of its share.
		if history := 5 * (longerCount - count); kept > usual+history {
			t.Errorf("seed %d: %d blocks by country, against %d at once and %d for the history", seed, kept, usual, history)
		}
		wantAsCheap(t, fmt.Sprint("seed ", seed), whole, split, func(r *Register) ([]Piece, error) { return r.Pieces("tide") })
	}
}

func blocksKeptBy(calls func()) int {
	before := testheap.Blocks()
	calls()
	return testheap.Blocks() - before
}
