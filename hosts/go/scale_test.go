// The race detector would make these slow, and they have only one goroutine.
//go:build !race

package songrights_test

import (
	"fmt"
	"math/big"
	"math/rand"
	"testing"
	"time"

	. "songrights"
)

// timed logs how long some work took, which go test -v shows.
func timed(t *testing.T, what string, work func()) {
	t.Helper()
	start := time.Now()
	work()
	t.Log(what, "took", time.Since(start).Round(time.Millisecond))
}

const catalogSize = 100_000

func TestALargeCatalog(t *testing.T) {
	register := open(t)
	timed(t, "400,000 entries", func() {
		for number := range catalogSize {
			song := fmt.Sprint("song ", number)
			must(t, register.Claim(song, "ann", Terms{big.NewRat(1, 3), EverywhereExcept("US", "CA"), Period{First: june}}))
			must(t, register.Claim(song, "bo", worldwide(1, 2)))
			must(t, register.Claim(song, "cy", worldwide(1, 6)))
			must(t, register.Sell(song, "bo", "di", Terms{big.NewRat(1, 10), Only("FR", "DE"), Period{First: june}}))
		}
	})
	timed(t, "100,000 questions", func() {
		for number := range catalogSize {
			wantShares(t, register, fmt.Sprint("song ", number), "FR", june, "ann 1/3, bo 2/5, cy 1/6, di 1/10")
		}
	})
}

// sendThirds has Ann, Bo and Cy each claim a third of every song in a catalog.
func sendThirds(t *testing.T, register *Register, want Receipt) {
	check := gets(t, want)
	for number := range catalogSize {
		for _, owner := range []string{"Ann", "Bo", "Cy"} {
			check(register.ClaimOnce(fmt.Sprint(owner, number), fmt.Sprint("song ", number), owner, worldwide(1, 3)))
		}
	}
}

// wantRevisedQuickly revises Cy's claim in every hundredth song, which has to take at most a second.
// Those songs should then have the given shares, and the others their thirds.
func wantRevisedQuickly(t *testing.T, register *Register, revise func(reference string) error, shares string) {
	start := time.Now()
	for number := 0; number < catalogSize; number += 100 {
		must(t, revise(fmt.Sprint("Cy", number)))
	}
	took := time.Since(start)
	t.Log("1,000 revisions took", took)
	if took > time.Second {
		t.Error("that's too long")
	}

	for number := range catalogSize {
		want := "Ann 1/3, Bo 1/3, Cy 1/3"
		if number%100 == 0 {
			want = shares
		}
		wantPieces(t, register, fmt.Sprint("song ", number), "everywhere, at all times: "+want)
	}
}

func TestALargeCatalogIsSentAgainAndStruck(t *testing.T) {
	register := open(t, four...)
	timed(t, "300,000 claims", func() { sendThirds(t, register, Entered) })
	timed(t, "300,000 repeats", func() { sendThirds(t, register, Repeat) })
	wantRevisedQuickly(t, register, register.Strike, "Ann 1/3, Bo 1/3, unclaimed 1/3")
}

func TestSharesAreCorrectedInALargeCatalog(t *testing.T) {
	register := open(t, four...)
	sendThirds(t, register, Entered)
	correct := func(reference string) error { return register.Correct(reference, big.NewRat(1, 4)) }
	wantRevisedQuickly(t, register, correct, "Ann 1/3, Bo 1/3, Cy 1/4, unclaimed 1/12")
}

// The answers are checked by adding up the sales that cover a place, with Go's own fractions.
func TestASongThatIsSoldInManySmallPieces(t *testing.T) {
	type sale struct {
		buyer                string
		share                *big.Rat
		country, first, last int
	}
	random := rand.New(rand.NewSource(1))
	register := open(t)
	must(t, register.Claim("tide", "ann", worldwide(1, 1)))

	var sales []sale
	timed(t, "2,000 sales", func() {
		for number := range 2000 {
			first := random.Intn(3650)
			s := sale{fmt.Sprint("buyer ", number%50), big.NewRat(1, 2000+random.Int63n(1000)), random.Intn(250), first, first + random.Intn(365)}
			territory := Only(country(s.country))
			if number%20 == 0 {
				s.country, territory = -1, Everywhere()
			}
			must(t, register.Sell("tide", "ann", s.buyer, Terms{s.share, territory, Period{day(s.first), day(s.last)}}))
			sales = append(sales, s)
		}
	})

	for range 500 {
		where, when := random.Intn(260), random.Intn(4100)
		want := map[string]*big.Rat{"ann": big.NewRat(1, 1)}
		for _, s := range sales {
			if (s.country == where || s.country == -1) && s.first <= when && when <= s.last {
				if want[s.buyer] == nil {
					want[s.buyer] = new(big.Rat)
				}
				want[s.buyer].Add(want[s.buyer], s.share)
				want["ann"].Sub(want["ann"], s.share)
			}
		}
		shares, err := register.SharesAt("tide", country(where), day(when))
		must(t, err)
		got := map[string]*big.Rat{}
		for _, holding := range shares.Payable {
			got[holding.Owner] = holding.Share
		}
		if fmt.Sprint(got) != fmt.Sprint(want) {
			t.Fatalf("in %s on %s: got %v, want %v", country(where), day(when), got, want)
		}
	}

	timed(t, "its pieces", func() {
		pieces, err := register.Pieces("tide")
		must(t, err)
		t.Log(len(pieces), "pieces")
		for _, piece := range pieces {
			if total(piece.Shares).RatString() != "1" {
				t.Fatal(piece)
			}
		}
	})
}

func TestAMedleyOfManySongs(t *testing.T) {
	const count = 1000
	register := open(t)
	var parts []Part
	for number := range count {
		song := fmt.Sprint("song ", number)
		must(t, register.Claim(song, fmt.Sprint("owner ", number), Terms{big.NewRat(1, 3), Everywhere(), Period{First: day(number % 100)}}))
		must(t, register.Claim(song, "label", Terms{big.NewRat(2, 3), EverywhereExcept(country(number % 10)), Period{}}))
		parts = append(parts, Part{song, big.NewRat(1, count)})
	}
	timed(t, "the recipe", func() { must(t, register.SetMedley("mix", parts...)) })
	timed(t, "a question", func() {
		shares, err := register.SharesAt("mix", country(0), june)
		must(t, err)
		if len(shares.Payable) != count+1 || shares.Payable[0].Share.RatString() != "3/5" || total(shares).RatString() != "1" {
			t.Error(shares)
		}
	})
	timed(t, "its pieces", func() {
		pieces, err := register.Pieces("mix")
		must(t, err)
		if len(pieces) != 2*101 {
			t.Error(len(pieces), "pieces")
		}
	})
}

func TestClosingAMonthOfALongMix(t *testing.T) {
	register := withLongMix(t)
	var short []Piece
	var err error
	timed(t, "its shortfalls", func() { short, err = register.ShortfallsIn("Mix", Only("FR"), january) })
	if err != nil || len(short) != 31 {
		t.Fatalf("got %d pieces and %v", len(short), err)
	}
	for at, piece := range short {
		date := On(2027, time.January, 1+at)
		if piece.Territory.String() != "in FR" || piece.Period != (Period{date, date}) || piece.Shares.Unclaimed.RatString() != "1/10" {
			t.Errorf("on %s: got %s", date, piece)
		}
		wantShares(t, register, "Mix", "FR", date, piece.Shares.String())
	}
}

func TestDeeplyNestedMedleys(t *testing.T) {
	const depth = 2000
	register := open(t)
	must(t, register.Claim("level 0", "ann", worldwide(1, 1)))
	half := big.NewRat(1, 2)
	timed(t, "the recipes", func() {
		for level := range depth {
			must(t, register.SetMedley(fmt.Sprint("level ", level+1), Part{fmt.Sprint("level ", level), half}, Part{"filler", half}))
		}
	})
	share := new(big.Rat).SetFrac(big.NewInt(1), new(big.Int).Lsh(big.NewInt(1), depth))
	want := fmt.Sprintf("ann %s, unclaimed %s", share, new(big.Rat).Sub(big.NewRat(1, 1), share))
	timed(t, "a question", func() { wantShares(t, register, fmt.Sprint("level ", depth), "FR", june, want) })
}
