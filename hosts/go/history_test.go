package songrights_test

import (
	"fmt"
	"math/big"
	"testing"

	. "songrights"
)

// wantList compares a list with how its items should print.
func wantList[T fmt.Stringer](t *testing.T, got []T, want ...string) {
	t.Helper()
	if fmt.Sprintf("%q", got) != fmt.Sprintf("%q", want) {
		t.Errorf("got %q, want %q", got, want)
	}
}

func wantHistory(t *testing.T, register *Register, song string, want ...string) {
	t.Helper()
	entries, err := register.History(song)
	must(t, err)
	wantList(t, entries, want...)
}

func TestAHistoryHasWhatWasAccepted(t *testing.T) {
	register := openWithFour(t)
	must(t, register.Claim("Tide", "Ann", allOfItIn(Only("GB", "FR", "DE"))))
	must(t, register.Sell("Tide", "Ann", "Bo", Terms{big.NewRat(2, 4), EverywhereExcept("US", "GB"), allJune}))
	must(t, register.Withdraw("Tide", "Ann", Terms{big.NewRat(1, 3), Only("FR"), Period{First: june}}))
	must(t, register.SetMedley("Mix", Part{"Tide", big.NewRat(1, 1)}))

	wantHistory(t, register, "Tide",
		"claim of 1 of Tide by Ann, everywhere except US, at all times",
		"sale of 1/2 of Tide from Ann to Bo, in DE FR, from 2027-06-01 through 2027-06-30",
		"withdrawal of 1/3 of Tide by Ann, in FR, from 2027-06-01")
	wantHistory(t, register, "Mix")
	wantError(t, errorOf(register.History("")), ErrInvalid, "invalid: the song has no name")
}
