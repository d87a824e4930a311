package songrights_test

import (
	"fmt"
	"math/big"
	"testing"

	. "songrights"
)

func TestAHistoryHasWhatWasAccepted(t *testing.T) {
	register := open(t, four...)
	must(t, register.Claim("Tide", "Ann", always(1, 1, Only("GB", "FR", "DE"))))
	must(t, register.Sell("Tide", "Ann", "Bo", Terms{big.NewRat(2, 4), EverywhereExcept("US", "GB"), allJune}))
	must(t, register.Withdraw("Tide", "Ann", Terms{big.NewRat(1, 3), Only("FR"), Period{First: june}}))
	must(t, register.SetMedley("Mix", Part{"Tide", big.NewRat(1, 1)}))

	wantHistory(t, register, "Tide",
		"claim of 1 of Tide by Ann, everywhere except US, at all times",
		"sale of 1/2 of Tide from Ann to Bo, in DE FR, from 2027-06-01 through 2027-06-30",
		"withdrawal of 1/3 of Tide by Ann, in FR, from 2027-06-01")
	wantHistory(t, register, "Mix")
	wantError(t, errorOf(register.History("")), ErrInvalid, "invalid: the song has no name")
}

func TestASaleToOneselfIsAnEntryLikeAnyOther(t *testing.T) {
	register := open(t, four...)
	gets(t, Entered)(register.ClaimOnce("c1", "Tide", "Ann", worldwide(1, 2)))
	wantError(t, register.Sell("Tide", "Ann", "Ann", worldwide(3, 4)), ErrNotHeld,
		"not held: Ann holds 1/2 of Tide everywhere, at all times, which is less than 3/4")
	gets(t, Entered)(register.SellOnce("s1", "Tide", "Ann", "Ann", worldwide(1, 2)))

	sale := "sale of 1/2 of Tide from Ann to Ann, everywhere, at all times"
	wantHistory(t, register, "Tide", "claim of 1/2 of Tide by Ann, everywhere, at all times [c1]", sale+" [s1]")
	wantPieces(t, register, "Tide", "everywhere, at all times: Ann 1/2, unclaimed 1/2")
	wantError(t, register.Strike("c1"), ErrHasDependents, `has dependents: "c1" is needed by the `+sale+` ("s1")`)
	wantError(t, register.Correct("c1", big.NewRat(1, 3)), ErrNotHeld,
		`not held: correcting "c1" to 1/3 would rule out the `+sale+` ("s1"): `+
			"at its turn, Ann holds 1/3 of Tide everywhere, at all times, which is less than 1/2")
}

func TestAResentClaimCountsOnce(t *testing.T) {
	register := open(t, four...)
	notUS, spelledOut := always(1, 4, EverywhereExcept("US")), always(1, 4, Only("GB", "FR", "DE"))
	gets(t, Entered)(register.ClaimOnce("c1", "Tide", "Ann", notUS))
	gets(t, Repeat)(register.ClaimOnce("c1", "Tide", "Ann", spelledOut))
	wantShares(t, register, "Tide", "FR", july4, "Ann 1/4, unclaimed 3/4")

	conflict := `conflict: "c1" already names the claim of 1/4 of Tide by Ann, everywhere except US, at all times`
	wantError(t, errorOf(register.ClaimOnce("c1", "Tide", "Ann", always(1, 3, notUS.Territory))), ErrConflict, conflict)
	wantError(t, errorOf(register.ClaimOnce("c1", "Moon", "Ann", notUS)), ErrConflict, conflict)

	gets(t, Entered)(register.ClaimOnce("c2", "Tide", "Ann", spelledOut))
	wantShares(t, register, "Tide", "FR", july4, "Ann 1/2, unclaimed 1/2")
	wantHistory(t, register, "Tide",
		"claim of 1/4 of Tide by Ann, everywhere except US, at all times [c1]",
		"claim of 1/4 of Tide by Ann, everywhere except US, at all times [c2]")
	wantHistory(t, register, "Moon")
}

// A feed with a blank in it mustn't lose the protection of a reference unnoticed.
func TestABadReferenceIsRefused(t *testing.T) {
	register := open(t, four...)
	all := worldwide(1, 1)
	must(t, register.Claim("Tide", "Ann", all))
	for reference, message := range map[string]string{"": "the reference is empty", "\xff": `"\xff" isn't UTF-8`} {
		wantError(t, errorOf(register.ClaimOnce(reference, "Tide", "Ann", all)), ErrInvalid, "invalid: "+message)
		wantError(t, errorOf(register.SellOnce(reference, "Tide", "Ann", "Bo", all)), ErrInvalid, "invalid: "+message)
		wantError(t, errorOf(register.WithdrawOnce(reference, "Tide", "Ann", all)), ErrInvalid, "invalid: "+message)
	}
}

func TestRacingFeedsCountEachReferenceOnce(t *testing.T) {
	register := open(t, four...)
	entered := race(200, func(_, number int) bool {
		receipt, err := register.ClaimOnce(fmt.Sprint(number), "Tide", "Ann", worldwide(1, 400))
		if receipt != Entered && receipt != Repeat {
			t.Errorf("got %q and %v", receipt, err)
		}
		return receipt == Entered
	})
	if entered != 200 {
		t.Errorf("%d of 200 claims were entered", entered)
	}
	wantPieces(t, register, "Tide", "everywhere, at all times: Ann 1/2, unclaimed 1/2")
}
