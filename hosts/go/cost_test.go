// These measure work in allocations, which don't depend on the machine. The library makes one for
// each sum or product, and for each name that it copies.
//go:build !race

package songrights_test

import (
	"fmt"
	"math/big"
	"math/rand"
	"testing"

	. "songrights"
	"songrights/internal/testheap"
)

func TestSalesToManyBuyersMayComeInAnyOrderOfDate(t *testing.T) {
	WithoutHeaps(t)
	const buyers = 1000
	register := open(t)
	must(t, register.Claim("tide", "ann", worldwide(1, 1)))
	cost := testheap.AllocationsIn(func() {
		for _, number := range rand.New(rand.NewSource(1)).Perm(buyers) {
			terms := Terms{big.NewRat(1, buyers), Everywhere(), Period{First: day(number)}}
			must(t, register.Sell("tide", "ann", fmt.Sprint("buyer ", number), terms))
		}
	})
	wantShares(t, register, "tide", "FR", day(1), "ann 499/500, buyer 0 1/1000, buyer 1 1/1000")

	// The song ends up with half a million holdings, since each date has its own. A cost below that
	// would mean that the blocks aren't being counted.
	if holdings := buyers * buyers / 2; cost < holdings || cost > 20*holdings {
		t.Errorf("%d allocations for %d holdings", cost, holdings)
	}
}

// someTerms draws a share of at most a thousandth, in a few of 20 countries or outside them.
func someTerms(random *rand.Rand) Terms {
	first := random.Intn(1000)
	return Terms{
		big.NewRat(1, 1000*(1+random.Int63n(6))),
		Territory{random.Intn(2) == 0, []string{country(random.Intn(20)), country(random.Intn(20))}},
		Period{day(first), day(first + random.Intn(1000))},
	}
}

// withCrowd gives ann half of a song, and divides the rest evenly among a crowd of others. Then
// ann sells small shares, which are the same for any crowd.
func withCrowd(t *testing.T, register *Register, song string, crowd int, seed int64) {
	t.Helper()
	must(t, register.Claim(song, "ann", worldwide(1, 2)))
	for number := range crowd {
		must(t, register.Claim(song, fmt.Sprint("writer ", number), worldwide(1, int64(2*crowd))))
	}
	random := rand.New(rand.NewSource(seed))
	for range 20 {
		must(t, register.Sell(song, "ann", fmt.Sprint("buyer ", random.Intn(5)), someTerms(random)))
	}
}

// wantNoDearerInACrowd checks that a hundred times as many owners don't double what a call costs.
func wantNoDearerInACrowd(t *testing.T, what string, costAmong func(crowd int) int) {
	t.Helper()
	if few, many := costAmong(2), costAmong(200); many > 2*few {
		t.Errorf("%s: %d allocations among 2 other owners, and %d among 200", what, few, many)
	}
}

func TestAnEntryDoesNoWorkForOwnersThatItDoesNotName(t *testing.T) {
	WithoutHeaps(t)
	entries := map[string]func(*Register, Terms) error{
		"Claim":    func(r *Register, terms Terms) error { return r.Claim("tide", "cy", terms) },
		"Sell":     func(r *Register, terms Terms) error { return r.Sell("tide", "ann", "cy", terms) },
		"Withdraw": func(r *Register, terms Terms) error { return r.Withdraw("tide", "ann", terms) },
	}
	for name, entry := range entries {
		for seed := range int64(10) {
			terms := someTerms(rand.New(rand.NewSource(^seed)))
			wantNoDearerInACrowd(t, fmt.Sprint(name, " with seed ", seed), func(crowd int) int {
				register := open(t)
				withCrowd(t, register, "tide", crowd, seed)
				// The first entry with a new date, country or denominator has to copy the owners.
				must(t, entry(register, terms))
				return testheap.AllocationsIn(func() { must(t, entry(register, terms)) })
			})
		}
	}
}

// Each song has four writers, who sell shares in 30 countries and six times worldwide.
func TestALongMixWithNothingToChaseIsCheapToCheck(t *testing.T) {
	WithoutHeaps(t)
	const songs = 30
	random := rand.New(rand.NewSource(1))
	register := open(t)
	entering := testheap.AllocationsIn(func() {
		var parts []Part
		for number := range songs {
			song := fmt.Sprint("song ", number)
			writer := func(nth int) string { return fmt.Sprint("writer ", nth, " of ", song) }
			for nth := range 4 {
				must(t, register.Claim(song, writer(nth), worldwide(1, 4)))
			}
			for sale := range 36 {
				terms := Terms{big.NewRat(1, 40), Everywhere(), Period{First: day(random.Intn(3650))}}
				if sale < 30 {
					terms.Territory = Only(country(random.Intn(200)))
				}
				must(t, register.Sell(song, writer(sale%4), fmt.Sprint("publisher ", random.Intn(20)), terms))
			}
			parts = append(parts, Part{song, big.NewRat(1, songs)})
		}
		must(t, register.SetMedley("mix", parts...))
	})

	checking := testheap.AllocationsIn(func() {
		for _, report := range []func(string) ([]Piece, error){register.Shortfalls, register.Excesses} {
			if pieces, err := report("mix"); err != nil || len(pieces) != 0 {
				t.Errorf("got %v and %v", pieces, err)
			}
		}
	})
	if checking > 2*entering {
		t.Errorf("%d allocations to check the mix, and %d to enter it", checking, entering)
	}
}

// Both songs are fully owned, but for a sliver of one on one day in France, and that's all there is
// to report. Listing the crowd there may cost as much as 20 questions about that day.
func TestAReportDoesNoWorkForOwnersInPiecesThatItLeavesOut(t *testing.T) {
	WithoutHeaps(t)
	sliver := Terms{big.NewRat(1, 1000), Only("FR"), Period{day(500), day(500)}}
	for _, report := range []struct {
		name  string
		cause func(*Register, string, string, Terms) error
		list  func(*Register, string) ([]Piece, error)
	}{
		{"Shortfalls", (*Register).Withdraw, (*Register).Shortfalls},
		{"Excesses", (*Register).Claim, (*Register).Excesses},
	} {
		for seed := range int64(10) {
			song := []string{"tide", "mix"}[seed%2]
			what := fmt.Sprint(report.name, " of ", song, " with seed ", seed)
			costsAmong := func(crowd int) (ofReport, ofQuestion int) {
				register := open(t)
				withCrowd(t, register, "tide", crowd, seed)
				withCrowd(t, register, "moon", crowd, ^seed)
				must(t, register.SetMedley("mix", Part{"tide", big.NewRat(1, 3)}, Part{"moon", big.NewRat(2, 3)}))
				must(t, report.cause(register, "tide", "ann", sliver))

				ofReport = testheap.AllocationsIn(func() {
					if pieces, err := report.list(register, song); err != nil || len(pieces) != 1 {
						t.Fatalf("%s: got %v and %v", what, pieces, err)
					}
				})
				ofQuestion = testheap.AllocationsIn(func() { must(t, errorOf(register.SharesAt(song, "FR", day(500)))) })
				return ofReport, ofQuestion
			}

			few, _ := costsAmong(2)
			if many, question := costsAmong(200); many > few+20*question {
				t.Errorf("%s: %d allocations among 2 other owners, and %d among 200", what, few, many)
			}
		}
	}
}

// Working out the other countries would cost 26 times as much, and the other dates 50 times.
func TestAReportOnAPartDoesNoWorkForPiecesOutsideIt(t *testing.T) {
	WithoutHeaps(t)
	register := withLongMix(t)
	must(t, register.Claim("song 0", "rival", worldwide(1, 2)))
	question := testheap.AllocationsIn(func() { must(t, errorOf(register.SharesAt("Mix", "FR", january.Last))) })
	for name, report := range map[string]cutReport{
		"PiecesIn": register.PiecesIn, "ShortfallsIn": register.ShortfallsIn, "ExcessesIn": register.ExcessesIn,
	} {
		cost := testheap.AllocationsIn(func() {
			if pieces, err := report("Mix", Only("FR"), january); err != nil || len(pieces) != 31 {
				t.Fatalf("%s: got %d pieces and %v", name, len(pieces), err)
			}
		})
		if cost > 2*31*question {
			t.Errorf("%s: %d allocations for 31 pieces, and %d for one question", name, cost, question)
		}
	}
}

func TestRepeatsHistoriesCorrectionsPreviewsAndStrikesCostTheSameInAnyCatalog(t *testing.T) {
	WithoutHeaps(t)
	costAmong := func(songs int) int {
		register := open(t, four...)
		for number := range songs {
			song := fmt.Sprint("song ", number)
			gets(t, Entered)(register.ClaimOnce(song, song, "ann", worldwide(1, 2)))
			must(t, register.Sell(song, "ann", "bo", worldwide(1, 4)))
			must(t, register.SetMedley("mix of "+song, Part{song, big.NewRat(1, 1)}))
		}
		return testheap.AllocationsIn(func() {
			gets(t, Repeat)(register.ClaimOnce("song 0", "song 0", "ann", worldwide(1, 2)))
			must(t, errorOf(register.History("song 0")))
			must(t, register.Correct("song 0", big.NewRat(1, 3)))
			must(t, errorOf(register.Preview("song 0", "mix of song 0", Everywhere(), Period{})))
			must(t, errorOf(register.StrikeWithDependents("song 0")))
		})
	}
	if alone, among := costAmong(1), costAmong(1000); among != alone {
		t.Errorf("%d allocations for one song, and %d among 1,000", alone, among)
	}
}

// Working out all of the mix's 38,726 pieces would cost as much as that many questions.
func TestAPreviewBlendsAMedleyOnlyWhereItWouldChange(t *testing.T) {
	WithoutHeaps(t)
	register := withLongMix(t)
	gets(t, Entered)(register.ClaimOnce("c1", "song 0", "rival", Terms{big.NewRat(1, 2), Only("FR"), january}))
	question := testheap.AllocationsIn(func() { must(t, errorOf(register.SharesAt("Mix", "FR", january.Last))) })
	cost := testheap.AllocationsIn(func() {
		if preview, err := register.Preview("c1", "Mix", Everywhere(), Period{}); err != nil || len(preview.Changes) != 31 {
			t.Fatalf("got %d changes and %v", len(preview.Changes), err)
		}
	})
	if cost > 8*31*question {
		t.Errorf("%d allocations for 31 changes, and %d for one question", cost, question)
	}
}
