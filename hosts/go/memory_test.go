package songrights_test

import (
	"errors"
	"fmt"
	"math/big"
	"strings"
	"sync/atomic"
	"testing"

	. "songrights"
	"songrights/internal/testheap"
)

// A call is one use of a method. Each succeeds on a stocked register, unless the song has no name.
type call struct {
	name, song string
	isEntry    bool
	on         func(register *Register, song string) error
}

func (c call) run(register *Register) error { return c.on(register, c.song) }

var small = Terms{big.NewRat(1, 100), Only("DE", "JP"), Period{First: june}}
var smallInFrance = Terms{small.Share, Only("FR"), small.Period}

// A heap gets small blocks from the allocator in batches, but has to ask it for each copy of a name
// that's this long. That lets a test stop a call partway through its work.
var bo, cy = strings.Repeat("bo", 50_000), strings.Repeat("cy", 50_000)

var calls = []call{
	{"Claim", "tide", true, func(r *Register, song string) error { return r.Claim(song, cy, small) }},
	{"Sell", "tide", true, func(r *Register, song string) error { return r.Sell(song, "ann", cy, small) }},
	{"Withdraw", "tide", true, func(r *Register, song string) error { return r.Withdraw(song, bo, smallInFrance) }},
	{"ClaimOnce", "tide", true, func(r *Register, song string) error { return errorOf(r.ClaimOnce(cy, song, "cy", small)) }},
	{"Strike", "rain", true, func(r *Register, song string) error { return r.Strike(inTurn(song)) }},
	{"StrikeWithDependents", "snow", true, func(r *Register, song string) error { return errorOf(r.StrikeWithDependents(inTurn(song))) }},
	{"Correct", "half", true, func(r *Register, reference string) error { return r.Correct(reference, big.NewRat(2, 5)) }},
	{"SetMedley", "mix", true, func(r *Register, song string) error { return r.SetMedley(song, Part{cy, big.NewRat(1, 1)}) }},
	{"SharesAt", "mix", false, func(r *Register, song string) error { return errorOf(r.SharesAt(song, "FR", june)) }},
	{"Pieces", "mix", false, func(r *Register, song string) error { return errorOf(r.Pieces(song)) }},
	{"Shortfalls", "mix", false, func(r *Register, song string) error { return errorOf(r.Shortfalls(song)) }},
	{"Excesses", "mix", false, func(r *Register, song string) error { return errorOf(r.Excesses(song)) }},
	{"PiecesIn", "mix", false, func(r *Register, song string) error { return errorOf(r.PiecesIn(song, Only("FR"), allJune)) }},
	{"ShortfallsIn", "mix", false, func(r *Register, song string) error { return errorOf(r.ShortfallsIn(song, Only("FR"), allJune)) }},
	{"ExcessesIn", "mix", false, func(r *Register, song string) error { return errorOf(r.ExcessesIn(song, Only("FR"), allJune)) }},
	{"History", "tide", false, func(r *Register, song string) error { return errorOf(r.History(song)) }},
	{"Preview", "mix", false, func(r *Register, song string) error { return errorOf(r.Preview("half", song, Only("FR"), allJune)) }},
}

var turns atomic.Int64

// inTurn gives each of a song's two references in turn, since an entry can only be struck once.
func inTurn(song string) string {
	if song == "" {
		return ""
	}
	return fmt.Sprint(song, turns.Add(1)%2)
}

// This needs no memory to succeed, so a test can't hold it or stop it partway.
var removal = call{"RemoveRecipe", "mix", true, (*Register).RemoveRecipe}

// stocked returns a register with a shortfall, a dispute, a medley and entries to strike.
func stocked(t *testing.T) *Register {
	t.Helper()
	register := open(t)
	gets(t, Entered)(register.ClaimOnce("half", "tide", "ann", worldwide(1, 2)))
	must(t, register.Claim("tide", bo, Terms{big.NewRat(2, 3), Only("FR"), Period{}}))
	must(t, register.SetMedley("mix", Part{"tide", big.NewRat(1, 3)}, Part{"moon", big.NewRat(2, 3)}))
	for turn := range 2 {
		owner := fmt.Sprint("owner ", turn)
		gets(t, Entered)(register.ClaimOnce(fmt.Sprint("rain", turn), "rain", bo, small))
		gets(t, Entered)(register.ClaimOnce(fmt.Sprint("snow", turn), "snow", owner, small))
		must(t, register.Sell("snow", owner, cy, small))
	}
	return register
}

func TestNoCallLeavesMemoryBehind(t *testing.T) {
	for _, call := range append([]call{removal}, calls...) {
		before := testheap.Blocks()
		register := stocked(t)
		if testheap.Blocks() <= before {
			t.Fatal("the library's blocks aren't being counted")
		}
		must(t, call.run(register))
		if err := call.on(register, ""); !errors.Is(err, ErrInvalid) {
			t.Errorf("%s of a song with no name: got %v", call.name, err)
		}
		register.Close()
		if left := testheap.Blocks() - before; left != 0 {
			t.Errorf("%s left %d blocks behind", call.name, left)
		}
	}
}

// Close frees the whole of a register's heap, so it would hide a leak that grows until then.
func TestAnOpenRegisterKeepsNothingOfARefusal(t *testing.T) {
	register := stocked(t)
	refuse := func() {
		if err := register.Sell("tide", cy, "ann", small); !errors.Is(err, ErrNotHeld) {
			t.Fatalf("got %v", err)
		}
	}
	refuse()
	before := testheap.Blocks()
	for range 100 {
		refuse()
	}
	if left := testheap.Blocks() - before; left != 0 {
		t.Errorf("100 refusals left %d blocks behind", left)
	}
}

func TestAnOpenRegisterKeepsNothingOfARepeatOrAStrike(t *testing.T) {
	register := stocked(t)
	for number := range 20 {
		owner := fmt.Sprint(number)
		gets(t, Entered)(register.ClaimOnce(owner, "hail", owner, small))
		must(t, register.Sell("hail", owner, cy, small))
	}
	before := testheap.Blocks()
	for number := range 20 {
		owner := fmt.Sprint(number)
		if err := register.Strike(owner); !errors.Is(err, ErrHasDependents) {
			t.Fatalf("got %.80v", err)
		}
		must(t, errorOf(register.StrikeWithDependents(owner)))
		gets(t, Repeat)(register.ClaimOnce("rain0", "rain", bo, small))
	}
	// The heap keeps its batches of small blocks, but a leak of each round's would show.
	if left := testheap.Blocks() - before; left >= 10 {
		t.Errorf("20 rounds left %d blocks behind", left)
	}
}

func TestAnOpenRegisterKeepsNothingOfACorrection(t *testing.T) {
	register := stocked(t)
	must(t, register.Correct("snow0", big.NewRat(1, 2)))
	before := testheap.Blocks()
	for number := range int64(20) {
		must(t, register.Correct("snow0", big.NewRat(1, 3+number)))
		if err := register.Correct("snow0", big.NewRat(1, 200)); !errors.Is(err, ErrNotHeld) {
			t.Fatalf("got %.80v", err)
		}
	}
	if left := testheap.Blocks() - before; left >= 10 {
		t.Errorf("20 rounds left %d blocks behind", left)
	}
}

// starve makes a call run out of memory at each of its allocations in turn, on a new register each
// time, and passes that register on to be checked.
func starve(t *testing.T, call call, check func(*Register)) {
	t.Helper()
	for nth := 1; ; nth++ {
		register := stocked(t)
		var err error
		if !testheap.FailNth(nth, func() { err = call.run(register) }) {
			must(t, err)
			if nth == 1 {
				t.Fatalf("%s allocated nothing", call.name)
			}
			return
		}
		if !errors.Is(err, ErrBroken) {
			t.Fatalf("%s without its allocation %d: got %v", call.name, nth, err)
		}
		check(register)
	}
}

// The entry may have been made in only some of its places, so no later answer could be trusted.
func TestAnEntryThatStopsBreaksOnlyItsOwnRegister(t *testing.T) {
	other := stocked(t)
	for _, entry := range calls {
		if !entry.isEntry {
			continue
		}
		starve(t, entry, func(register *Register) {
			for _, later := range calls {
				if err := later.run(register); !errors.Is(err, ErrBroken) {
					t.Fatalf("%s after %s stopped: got %v", later.name, entry.name, err)
				}
			}
			before := testheap.Blocks()
			register.Close()
			if testheap.Blocks() != before {
				t.Fatalf("%s stopped, and kept its memory until Close", entry.name)
			}
			wantError(t, entry.run(register), ErrClosed, "the register is closed")
			wantShares(t, other, "mix", "DE", june, "ann 1/6, unclaimed 5/6")
		})
	}
}

func TestAQuestionThatStopsLeavesTheRegisterUsable(t *testing.T) {
	for _, question := range calls {
		if question.isEntry {
			continue
		}
		starve(t, question, func(register *Register) {
			wantShares(t, register, "mix", "DE", june, "ann 1/6, unclaimed 5/6")
			for _, later := range calls {
				must(t, later.run(register))
			}
		})
	}
}

func TestAReportThatStopsLateGivesItsMemoryBack(t *testing.T) {
	register := stocked(t)
	var err error
	report := func() { _, err = register.Pieces("mix") }
	last := testheap.AllocationsIn(report)
	before := testheap.Blocks()
	if !testheap.FailNth(last, report) || !errors.Is(err, ErrBroken) {
		t.Fatalf("got %v", err)
	}
	if left := testheap.Blocks() - before; left != 0 {
		t.Errorf("it left %d blocks behind", left)
	}
}

// Memory is shortest just after a call has run out, and that's when the caller needs it back.
func TestNoCallThatStopsLeavesMemoryBehind(t *testing.T) {
	for _, call := range calls {
		before := testheap.Blocks()
		leaks := 0
		starve(t, call, func(register *Register) {
			register.Close()
			if now := testheap.Blocks(); now != before {
				leaks++
				before = now
			}
		})
		if leaks > 0 {
			t.Errorf("%s leaked at %d of the places where it can stop", call.name, leaks)
		}
	}
}

func TestOpeningWithAListLeavesNoMemoryBehind(t *testing.T) {
	// The refusal quotes the long code, which gives the call more places to stop.
	for code, want := range map[string]error{"GB": nil, cy: ErrInvalid} {
		for nth, stopped := 1, true; stopped; nth++ {
			before := testheap.Blocks()
			var register *Register
			var err error
			stopped = testheap.FailNth(nth, func() { register, err = NewWithCountries("FR", code) })
			if stopped && !errors.Is(err, ErrBroken) || !stopped && !errors.Is(err, want) {
				t.Fatalf("without its allocation %d: got %.80v", nth, err)
			}
			if err == nil {
				register.Close()
			}
			if left := testheap.Blocks() - before; left != 0 {
				t.Errorf("without its allocation %d, it left %d blocks behind", nth, left)
			}
		}
	}
}
