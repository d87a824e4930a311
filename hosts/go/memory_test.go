package songrights_test

import (
	"errors"
	"fmt"
	"math/big"
	"slices"
	"testing"

	. "songrights"
	"songrights/internal/testheap"
)

func TestNoCallLeavesMemoryBehind(t *testing.T) {
	for _, call := range slices.Concat(changes, questions, []call{removal}) {
		before := testheap.Blocks()
		register := stocked(t)
		if testheap.Blocks() <= before {
			t.Fatal("the library's blocks aren't being counted")
		}
		must(t, call.run(register))
		if err := call.on(register, ""); !errors.Is(err, ErrInvalid) {
			t.Errorf("%s with an empty subject: got %v", call.name, err)
		}
		register.Close()
		if left := testheap.Blocks() - before; left != 0 {
			t.Errorf("%s left %d blocks behind", call.name, left)
		}
	}
}

// Close frees the whole of a register's heap, so it would hide a leak that grows until then.
func TestAnOpenRegisterKeepsNothingOfARefusal(t *testing.T) {
	register := stocked(t)
	refuse := func() {
		if err := register.Sell("tide", cy, "ann", small); !errors.Is(err, ErrNotHeld) {
			t.Fatalf("got %v", err)
		}
	}
	refuse()
	before := testheap.Blocks()
	for range 100 {
		refuse()
	}
	if left := testheap.Blocks() - before; left != 0 {
		t.Errorf("100 refusals left %d blocks behind", left)
	}
}

func TestAnOpenRegisterKeepsNothingOfARepeatOrAStrike(t *testing.T) {
	register := stocked(t)
	for number := range 20 {
		owner := fmt.Sprint(number)
		gets(t, Entered)(register.ClaimOnce(owner, "hail", owner, small))
		must(t, register.Sell("hail", owner, cy, small))
	}
	before := testheap.Blocks()
	for number := range 20 {
		owner := fmt.Sprint(number)
		if err := register.Strike(owner); !errors.Is(err, ErrHasDependents) {
			t.Fatalf("got %.80v", err)
		}
		must(t, errorOf(register.StrikeWithDependents(owner)))
		gets(t, Repeat)(register.ClaimOnce("rain0", "rain", bo, small))
	}
	// The heap keeps its batches of small blocks, but a leak of each round's would show.
	if left := testheap.Blocks() - before; left >= 10 {
		t.Errorf("20 rounds left %d blocks behind", left)
	}
}

func TestAnOpenRegisterKeepsNothingOfACorrection(t *testing.T) {
	register := stocked(t)
	must(t, register.Correct("snow0", big.NewRat(1, 2)))
	before := testheap.Blocks()
	for number := range int64(20) {
		must(t, register.Correct("snow0", big.NewRat(1, 3+number)))
		if err := register.Correct("snow0", big.NewRat(1, 200)); !errors.Is(err, ErrNotHeld) {
			t.Fatalf("got %.80v", err)
		}
	}
	if left := testheap.Blocks() - before; left >= 10 {
		t.Errorf("20 rounds left %d blocks behind", left)
	}
}

// starve makes a call run out of memory at each of its allocations in turn, on a new register each
// time, and passes that register on to be checked.
func starve(t *testing.T, call call, check func(*Register)) {
	t.Helper()
	for nth := 1; ; nth++ {
		register := stocked(t)
		var err error
		if !testheap.FailNth(nth, func() { err = call.run(register) }) {
			must(t, err)
			if nth == 1 {
				t.Fatalf("%s allocated nothing", call.name)
			}
			return
		}
		if !errors.Is(err, ErrBroken) {
			t.Fatalf("%s without its allocation %d: got %v", call.name, nth, err)
		}
		check(register)
	}
}

// Only some of the change may have been made, so no later answer could be trusted.
func TestAChangeThatStopsBreaksOnlyItsOwnRegister(t *testing.T) {
	other := stocked(t)
	for _, change := range changes {
		starve(t, change, func(register *Register) {
			for _, later := range slices.Concat(changes, questions) {
				if err := later.run(register); !errors.Is(err, ErrBroken) {
					t.Fatalf("%s after %s stopped: got %v", later.name, change.name, err)
				}
			}
			before := testheap.Blocks()
			register.Close()
			if testheap.Blocks() != before {
				t.Fatalf("%s stopped, and kept its memory until Close", change.name)
			}
			wantError(t, change.run(register), ErrClosed, "the register is closed")
			wantShares(t, other, "mix", "DE", june, "ann 1/6, unclaimed 5/6")
		})
	}
}

func TestAQuestionThatStopsLeavesTheRegisterUsable(t *testing.T) {
	for _, question := range questions {
		starve(t, question, func(register *Register) {
			wantShares(t, register, "mix", "DE", june, "ann 1/6, unclaimed 5/6")
			for _, later := range slices.Concat(changes, questions) {
				must(t, later.run(register))
			}
		})
	}
}

func TestAReportThatStopsLateGivesItsMemoryBack(t *testing.T) {
	register := stocked(t)
	var err error
	report := func() { _, err = register.Pieces("mix") }
	last := testheap.AllocationsIn(report)
	before := testheap.Blocks()
	if !testheap.FailNth(last, report) || !errors.Is(err, ErrBroken) {
		t.Fatalf("got %v", err)
	}
	if left := testheap.Blocks() - before; left != 0 {
		t.Errorf("it left %d blocks behind", left)
	}
}

// Memory is shortest just after a call has run out, and that's when the caller needs it back.
func TestNoCallThatStopsLeavesMemoryBehind(t *testing.T) {
	for _, call := range slices.Concat(changes, questions) {
		before := testheap.Blocks()
		leaks := 0
		starve(t, call, func(register *Register) {
			register.Close()
			if now := testheap.Blocks(); now != before {
				leaks++
				before = now
			}
		})
		if leaks > 0 {
			t.Errorf("%s leaked at %d of the places where it can stop", call.name, leaks)
		}
	}
}

func TestOpeningWithAListLeavesNoMemoryBehind(t *testing.T) {
	// The refusal quotes the long code, which gives the call more places to stop.
	for code, want := range map[string]error{"GB": nil, cy: ErrInvalid} {
		for nth, stopped := 1, true; stopped; nth++ {
			before := testheap.Blocks()
			var register *Register
			var err error
			stopped = testheap.FailNth(nth, func() { register, err = NewWithCountries("FR", code) })
			if stopped && !errors.Is(err, ErrBroken) || !stopped && !errors.Is(err, want) {
				t.Fatalf("without its allocation %d: got %.80v", nth, err)
			}
			if err == nil {
				register.Close()
			}
			if left := testheap.Blocks() - before; left != 0 {
				t.Errorf("without its allocation %d, it left %d blocks behind", nth, left)
			}
		}
	}
}
