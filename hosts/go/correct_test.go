package songrights_test

import (
	"fmt"
	"math/big"
	"testing"

	. "songrights"
)

func TestAClaimThatWasPartlySoldIsCorrected(t *testing.T) {
	register := open(t, four...)
	gets(t, Entered)(register.ClaimOnce("c1", "Tide", "Ann", worldwide(1, 3)))
	gets(t, Entered)(register.SellOnce("s1", "Tide", "Ann", "Bo", Terms{big.NewRat(1, 4), Only("DE", "FR"), Period{First: june}}))

	must(t, register.Correct("c1", big.NewRat(1, 2)))
	wantShares(t, register, "Tide", "FR", july4, "Ann 1/4, Bo 1/4, unclaimed 1/2")
	wantShares(t, register, "Tide", "US", july4, "Ann 1/2, unclaimed 1/2")
	wantHistory(t, register, "Tide",
		"claim of 1/2 of Tide by Ann, everywhere, at all times [c1]",
		"sale of 1/4 of Tide from Ann to Bo, in DE FR, from 2027-06-01 [s1]")
}

func TestACorrectionEndsADisputeInAMedley(t *testing.T) {
	register := open(t, four...)
	must(t, register.Claim("Tide", "Ann", worldwide(1, 2)))
	gets(t, Entered)(register.ClaimOnce("c2", "Tide", "Bo", always(3, 4, Only("GB"))))
	must(t, register.Claim("Moon", "Cy", worldwide(1, 1)))
	must(t, register.SetMedley("Mix", Part{"Tide", big.NewRat(1, 3)}, Part{"Moon", big.NewRat(2, 3)}))

	must(t, register.Correct("c2", big.NewRat(1, 4)))
	excesses, err := register.Excesses("Tide")
	must(t, err)
	wantList(t, excesses)
	wantShares(t, register, "Mix", "GB", july4, "Ann 1/6, Bo 1/12, Cy 2/3, unclaimed 1/12")
}

func TestASaleAndAWithdrawalAreCorrected(t *testing.T) {
	register := open(t, four...)
	must(t, register.Claim("Tide", "Ann", worldwide(1, 1)))
	gets(t, Entered)(register.SellOnce("s1", "Tide", "Ann", "Bo", worldwide(1, 2)))
	gets(t, Entered)(register.WithdrawOnce("w1", "Tide", "Ann", worldwide(1, 10)))

	must(t, register.Correct("s1", big.NewRat(1, 5)))
	must(t, register.Correct("w1", big.NewRat(1, 4)))
	wantPieces(t, register, "Tide", "everywhere, at all times: Ann 11/20, Bo 1/5, unclaimed 1/4")
}

func TestACorrectedClaimIsSentAgainAndStruck(t *testing.T) {
	register := open(t, four...)
	gets(t, Entered)(register.ClaimOnce("c1", "Tide", "Ann", worldwide(1, 3)))
	for range 2 {
		must(t, register.Correct("c1", big.NewRat(1, 2)))
	}
	gets(t, Repeat)(register.ClaimOnce("c1", "Tide", "Ann", worldwide(1, 2)))
	wantError(t, errorOf(register.ClaimOnce("c1", "Tide", "Ann", worldwide(1, 3))), ErrConflict,
		`conflict: "c1" already names the claim of 1/2 of Tide by Ann, everywhere, at all times`)
	wantHistory(t, register, "Tide", "claim of 1/2 of Tide by Ann, everywhere, at all times [c1]")
	wantPieces(t, register, "Tide", "everywhere, at all times: Ann 1/2, unclaimed 1/2")

	must(t, register.Strike("c1"))
	wantPieces(t, register, "Tide", "everywhere, at all times: unclaimed 1")
	wantError(t, register.Correct("c1", big.NewRat(1, 4)), ErrInvalid, `invalid: "c1" is already struck`)
}

func TestACorrectionThatMakesNoSenseIsRefused(t *testing.T) {
	register := open(t, four...)
	gets(t, Entered)(register.ClaimOnce("c1", "Tide", "Ann", worldwide(1, 3)))
	for message, err := range map[string]error{
		"a share has to be more than 0 and at most 1, and 0/1 isn't": register.Correct("c1", new(big.Rat)),
		"a share has to be more than 0 and at most 1, and 3/2 isn't": register.Correct("c1", big.NewRat(3, 2)),
		"the share is missing":            register.Correct("c1", nil),
		`no entry has the reference "c9"`: register.Correct("c9", big.NewRat(1, 2)),
		"the reference is empty":          register.Correct("", big.NewRat(1, 2)),
	} {
		wantError(t, err, ErrInvalid, "invalid: "+message)
	}
	wantPieces(t, register, "Tide", "everywhere, at all times: Ann 1/3, unclaimed 2/3")
}

func TestASaleHasToBeCorrectedBeforeTheClaimThatItNeeds(t *testing.T) {
	register := open(t, four...)
	gets(t, Entered)(register.ClaimOnce("c1", "Tide", "Ann", worldwide(1, 2)))
	gets(t, Entered)(register.SellOnce("s1", "Tide", "Ann", "Bo", always(1, 2, Only("FR"))))

	wantError(t, register.Correct("c1", big.NewRat(1, 3)), ErrNotHeld,
		`not held: correcting "c1" to 1/3 would rule out the sale of 1/2 of Tide from Ann to Bo, in FR, at all times ("s1"): `+
			"at its turn, Ann holds 1/3 of Tide in FR, at all times, which is less than 1/2")
	wantShares(t, register, "Tide", "US", july4, "Ann 1/2, unclaimed 1/2")

	must(t, register.Correct("s1", big.NewRat(1, 3)))
	must(t, register.Correct("c1", big.NewRat(1, 3)))
	wantPieces(t, register, "Tide",
		"everywhere except FR, at all times: Ann 1/3, unclaimed 2/3",
		"in FR, at all times: Bo 1/3, unclaimed 2/3")
}

func TestCorrectingOneClaimCanFreeAnotherOfItsDependent(t *testing.T) {
	register := open(t, four...)
	gets(t, Entered)(register.ClaimOnce("c1", "Tide", "Ann", worldwide(1, 2)))
	gets(t, Entered)(register.ClaimOnce("c2", "Tide", "Ann", worldwide(1, 4)))
	gets(t, Entered)(register.SellOnce("s1", "Tide", "Ann", "Bo", worldwide(1, 2)))
	wantError(t, register.Strike("c1"), ErrHasDependents,
		`has dependents: "c1" is needed by the sale of 1/2 of Tide from Ann to Bo, everywhere, at all times ("s1")`)

	must(t, register.Correct("c2", big.NewRat(1, 2)))
	must(t, register.Strike("c1"))
	wantPieces(t, register, "Tide", "everywhere, at all times: Bo 1/2, unclaimed 1/2")
}

// Ann has enough left to double only 40 of her 80 sales.
func TestRacingCorrectionsNeverOversell(t *testing.T) {
	register := open(t, four...)
	must(t, register.Claim("Tide", "Ann", worldwide(1, 1)))
	for number := range 80 {
		gets(t, Entered)(register.SellOnce(fmt.Sprint(number), "Tide", "Ann", "Bo", worldwide(1, 120)))
	}
	corrected := race(10, func(caller, number int) bool {
		err := register.Correct(fmt.Sprint(10*caller+number), big.NewRat(1, 60))
		allowOnly(t, err, ErrNotHeld)
		return err == nil
	})
	if corrected != 40 {
		t.Errorf("%d corrections went through", corrected)
	}
	wantPieces(t, register, "Tide", "everywhere, at all times: Bo 1")
}
