// One use of each method, for the tests of memory and of locking.

package songrights_test

import (
	"fmt"
	"math/big"
	"strings"
	"testing"

	. "songrights"
)

var small = Terms{big.NewRat(1, 100), Only("DE", "JP"), Period{First: june}}
var smallInFrance = Terms{small.Share, Only("FR"), small.Period}

// A heap gets small blocks from the allocator in batches, but has to ask it for each copy of a name
// that's this long. That lets a test stop a call partway through its work.
var bo, cy = strings.Repeat("bo", 50_000), strings.Repeat("cy", 50_000)

// stocked returns a register with a shortfall, a dispute, a medley and entries to strike.
func stocked(t *testing.T) *Register {
	t.Helper()
	register := open(t)
	gets(t, Entered)(register.ClaimOnce("half", "tide", "ann", worldwide(1, 2)))
	must(t, register.Claim("tide", bo, Terms{big.NewRat(2, 3), Only("FR"), Period{}}))
	must(t, register.SetMedley("mix", Part{"tide", big.NewRat(1, 3)}, Part{"moon", big.NewRat(2, 3)}))
	for turn := range 2 {
		owner := fmt.Sprint("owner ", turn)
		gets(t, Entered)(register.ClaimOnce(fmt.Sprint("rain", turn), "rain", bo, small))
		gets(t, Entered)(register.ClaimOnce(fmt.Sprint("snow", turn), "snow", owner, small))
		must(t, register.Sell("snow", owner, cy, small))
	}
	return register
}

// A call succeeds on a stocked register. Its subject is the song or the reference that it's about,
// and an empty one makes it invalid.
type call struct {
	name, subject string
	on            func(register *Register, subject string) error
}

func (c call) run(register *Register) error { return c.on(register, c.subject) }

var changes = changesFor(0)

// An entry can only be struck once, so a stocked register has some for turn 0 and some for turn 1.
func changesFor(turn int) []call {
	return []call{
		{"Claim", "tide", func(r *Register, song string) error { return r.Claim(song, cy, small) }},
		{"Sell", "tide", func(r *Register, song string) error { return r.Sell(song, "ann", cy, small) }},
		{"Withdraw", "tide", func(r *Register, song string) error { return r.Withdraw(song, bo, smallInFrance) }},
		{"ClaimOnce", "tide", func(r *Register, song string) error { return errorOf(r.ClaimOnce(cy, song, "cy", small)) }},
		{"Strike", fmt.Sprint("rain", turn), (*Register).Strike},
		{"StrikeWithDependents", fmt.Sprint("snow", turn), func(r *Register, reference string) error { return errorOf(r.StrikeWithDependents(reference)) }},
		{"Correct", "half", func(r *Register, reference string) error { return r.Correct(reference, big.NewRat(2, 5)) }},
		{"SetMedley", "mix", func(r *Register, song string) error { return r.SetMedley(song, Part{cy, big.NewRat(1, 1)}) }},
	}
}

// This change needs no memory to succeed, so a test can't hold it or stop it partway.
var removal = call{"RemoveRecipe", "mix", (*Register).RemoveRecipe}

var questions = []call{
	{"SharesAt", "mix", func(r *Register, song string) error { return errorOf(r.SharesAt(song, "FR", june)) }},
	{"Pieces", "mix", func(r *Register, song string) error { return errorOf(r.Pieces(song)) }},
	{"Shortfalls", "mix", func(r *Register, song string) error { return errorOf(r.Shortfalls(song)) }},
	{"Excesses", "mix", func(r *Register, song string) error { return errorOf(r.Excesses(song)) }},
	{"PiecesIn", "mix", func(r *Register, song string) error { return errorOf(r.PiecesIn(song, Only("FR"), allJune)) }},
	{"ShortfallsIn", "mix", func(r *Register, song string) error { return errorOf(r.ShortfallsIn(song, Only("FR"), allJune)) }},
	{"ExcessesIn", "mix", func(r *Register, song string) error { return errorOf(r.ExcessesIn(song, Only("FR"), allJune)) }},
	{"History", "tide", func(r *Register, song string) error { return errorOf(r.History(song)) }},
	{"Preview", "mix", func(r *Register, song string) error { return errorOf(r.Preview("half", song, Only("FR"), allJune)) }},
}
