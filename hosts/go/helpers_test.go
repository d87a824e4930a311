// The checks that the tests in several files use.

package songrights_test

import (
	"errors"
	"fmt"
	"math/big"
	"sync"
	"sync/atomic"
	"testing"

	. "songrights"
)

func must(t testing.TB, err error) {
	t.Helper()
	if err != nil {
		t.Fatal(err)
	}
}

func errorOf[T any](_ T, err error) error { return err }

// gets returns a check for the two results of a call such as ClaimOnce.
func gets(t *testing.T, want Receipt) func(Receipt, error) {
	return func(got Receipt, err error) {
		t.Helper()
		if got != want || err != nil {
			t.Fatalf("got %q and %v, want %q", got, err, want)
		}
	}
}

func wantError(t *testing.T, err, kind error, message string) {
	t.Helper()
	if !errors.Is(err, kind) || err.Error() != message {
		t.Errorf("got the error %q, want %q", err, message)
	}
}

func wantShares(t *testing.T, register *Register, song, country string, date Date, want string) {
	t.Helper()
	shares, err := register.SharesAt(song, country, date)
	must(t, err)
	if shares.String() != want {
		t.Errorf("%s in %s on %s: got %q, want %q", song, country, date, shares, want)
	}
}

// wantList compares a list with how its items should print.
func wantList[T fmt.Stringer](t *testing.T, got []T, want ...string) {
	t.Helper()
	if fmt.Sprintf("%q", got) != fmt.Sprintf("%q", want) {
		t.Errorf("got %q, want %q", got, want)
	}
}

func wantHistory(t *testing.T, register *Register, song string, want ...string) {
	t.Helper()
	entries, err := register.History(song)
	must(t, err)
	wantList(t, entries, want...)
}

func wantPieces(t *testing.T, register *Register, song string, want ...string) {
	t.Helper()
	pieces, err := register.Pieces(song)
	must(t, err)
	wantList(t, pieces, want...)
}

// A cutReport is one of a register's PiecesIn, ShortfallsIn and ExcessesIn.
type cutReport func(string, Territory, Period) ([]Piece, error)

func wantCut(t *testing.T, report cutReport, song string, territory Territory, period Period, want ...string) {
	t.Helper()
	pieces, err := report(song, territory, period)
	must(t, err)
	wantList(t, pieces, want...)
}

// wantStruck also checks that a preview of any song gives those dependents first.
func wantStruck(t *testing.T, register *Register, reference string, want ...string) {
	t.Helper()
	preview, err := register.Preview(reference, "Another Song", Only("US"), allJune)
	must(t, err)
	wantList(t, preview.Dependents, want...)
	dependents, err := register.StrikeWithDependents(reference)
	must(t, err)
	wantList(t, dependents, want...)
}

func total(shares Shares) *big.Rat {
	sum := new(big.Rat).Add(shares.Unclaimed, shares.Disputed)
	for _, holding := range shares.Payable {
		sum.Add(sum, holding.Share)
	}
	return sum
}

// race has eight callers each make some attempts at the same time, and counts those that went through.
func race(attempts int, attempt func(caller, number int) bool) int {
	var count atomic.Int64
	var callers sync.WaitGroup
	for caller := range 8 {
		callers.Add(1)
		go func() {
			defer callers.Done()
			for number := range attempts {
				if attempt(caller, number) {
					count.Add(1)
				}
			}
		}()
	}
	callers.Wait()
	return int(count.Load())
}

// allowOnly checks that a call succeeded or was refused for this reason. Any goroutine may use it.
func allowOnly(t *testing.T, err, reason error) {
	t.Helper()
	if err != nil && !errors.Is(err, reason) {
		t.Error(err)
	}
}
