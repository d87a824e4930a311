package songrights_test

import (
	"testing"
	"time"

	. "songrights"
	"songrights/internal/testheap"
)

// Go's race detector can't see the library's memory. So this holds each call in the middle of its
// work, and looks at which others get past it.
func TestOnlyQuestionsRunSideBySide(t *testing.T) {
	closing := call{name: "Close", on: func(r *Register, _ string) error { r.Close(); return nil }}
	laterChanges := append(changesFor(1), removal, closing)
	check := func(held, later []call, shouldPass bool) {
		// A slow machine can't fail this, since only a call that should be held has little time.
		patience := 25 * time.Millisecond
		if shouldPass {
			patience = time.Minute
		}
		for _, first := range held {
			for _, second := range later {
				if passed := getsPast(t, first, second, patience); passed != shouldPass {
					t.Fatalf("%s ran during %s: got %t, want %t", second.name, first.name, passed, shouldPass)
				}
			}
		}
	}
	check(questions, questions, true)
	check(questions, laterChanges, false)
	check(changes, questions, false)
	check(changes, laterChanges, false)
}

// getsPast reports whether the second call ends while the first is held. Both have to succeed.
func getsPast(t *testing.T, first, second call, patience time.Duration) (passed bool) {
	register := stocked(t)
	run := func(c call) {
		if err := c.run(register); err != nil {
			t.Errorf("%s during %s: %s gave %v", second.name, first.name, c.name, err)
		}
	}
	finishFirst := testheap.PauseIn(func() { run(first) })
	secondDone := make(chan struct{})
	go func() {
		defer close(secondDone)
		run(second)
	}()
	select {
	case <-secondDone:
		passed = true
	case <-time.After(patience):
	}
	finishFirst()
	<-secondDone
	return passed
}

// Otherwise a stream of questions could keep an entry waiting for ever.
func TestAQuestionWaitsBehindAWaitingEntry(t *testing.T) {
	register := stocked(t)
	errs := make(chan error, 2)
	finishPreview := testheap.PauseIn(func() { errs <- errorOf(register.Preview("half", "tide", Everywhere(), Period{})) })
	go func() { errs <- register.Claim("moon", "di", worldwide(1, 1)) }()
	for start := time.Now(); !IsChangePending(register) && time.Since(start) < time.Minute; {
		time.Sleep(time.Millisecond)
	}

	// If the lookup got past the entry, it would find the song unclaimed.
	time.AfterFunc(25*time.Millisecond, finishPreview)
	wantShares(t, register, "moon", "FR", june, "di 1")
	must(t, <-errs)
	must(t, <-errs)
}
