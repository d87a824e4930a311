package songrights_test

import (
	"fmt"
	"math/big"
	"testing"
	"time"

	. "songrights"
)

func TestASaleIsRefusedAcceptedRepeatedAndStruck(t *testing.T) {
	register := open(t, four...)
	sell := func() (Receipt, error) { return register.SellOnce("s1", "Tide", "Ann", "Bo", worldwide(1, 1)) }
	wantError(t, errorOf(sell()), ErrNotHeld, "not held: Ann holds 0 of Tide everywhere, at all times, which is less than 1")
	gets(t, Entered)(register.ClaimOnce("c1", "Tide", "Ann", worldwide(1, 1)))
	gets(t, Entered)(sell())
	gets(t, Repeat)(sell())
	wantPieces(t, register, "Tide", "everywhere, at all times: Bo 1")

	must(t, register.Strike("s1"))
	wantPieces(t, register, "Tide", "everywhere, at all times: Ann 1")
	wantError(t, register.Strike("s1"), ErrInvalid, `invalid: "s1" is already struck`)
	wantError(t, register.Strike("s9"), ErrInvalid, `invalid: no entry has the reference "s9"`)
}

func TestAFalseClaimThatWasSoldOn(t *testing.T) {
	register := open(t, four...)
	sale := Terms{big.NewRat(1, 2), Only("DE", "FR"), Period{First: june}}
	gets(t, Entered)(register.ClaimOnce("c1", "Tide", "Fay", worldwide(1, 1)))
	gets(t, Entered)(register.SellOnce("s1", "Tide", "Fay", "Bo", sale))
	must(t, register.Sell("Tide", "Bo", "Cy", Terms{big.NewRat(1, 4), Only("FR"), Period{First: june}}))
	gets(t, Entered)(register.ClaimOnce("c2", "Tide", "Ann", worldwide(1, 1)))

	wantError(t, register.Strike("c1"), ErrHasDependents,
		`has dependents: "c1" is needed by the sale of 1/2 of Tide from Fay to Bo, in DE, FR, from 2027-06-01 ("s1")`)
	toBo := "sale of 1/2 of Tide from Fay to Bo, in DE FR, from 2027-06-01 [s1] (struck)"
	toCy := "sale of 1/4 of Tide from Bo to Cy, in FR, from 2027-06-01 (struck)"
	wantStruck(t, register, "c1", toBo, toCy)
	wantPieces(t, register, "Tide", "everywhere, at all times: Ann 1")

	gets(t, RepeatOfStruck)(register.ClaimOnce("c1", "Tide", "Fay", worldwide(1, 1)))
	gets(t, RepeatOfStruck)(register.SellOnce("s1", "Tide", "Fay", "Bo", sale))
	wantPieces(t, register, "Tide", "everywhere, at all times: Ann 1")
	wantHistory(t, register, "Tide",
		"claim of 1 of Tide by Fay, everywhere, at all times [c1] (struck)", toBo, toCy,
		"claim of 1 of Tide by Ann, everywhere, at all times [c2]")
}

func TestADependentIsStruckWholeAndALaterClaimDoesNotSaveIt(t *testing.T) {
	register := open(t, four...)
	gets(t, Entered)(register.ClaimOnce("c1", "Tide", "Ann", always(1, 2, Only("DE"))))
	gets(t, Entered)(register.ClaimOnce("c2", "Tide", "Ann", always(1, 2, EverywhereExcept("DE"))))
	gets(t, Entered)(register.SellOnce("s1", "Tide", "Ann", "Bo", always(1, 4, Only("DE", "FR"))))
	gets(t, Entered)(register.SellOnce("s2", "Tide", "Ann", "Cy", always(1, 2, Only("US"))))
	gets(t, Entered)(register.ClaimOnce("c3", "Tide", "Ann", always(1, 3, Only("DE"))))

	wantStruck(t, register, "c1", "sale of 1/4 of Tide from Ann to Bo, in DE FR, at all times [s1] (struck)")
	wantPieces(t, register, "Tide",
		"in DE, at all times: Ann 1/3, unclaimed 2/3",
		"in FR GB, at all times: Ann 1/2, unclaimed 1/2",
		"in US, at all times: Cy 1/2, unclaimed 1/2")
}

func TestASaleDependsOnTheWithdrawalThatEndedADispute(t *testing.T) {
	register := open(t, four...)
	gets(t, Entered)(register.ClaimOnce("c1", "Tide", "Ann", worldwide(1, 1)))
	gets(t, Entered)(register.ClaimOnce("c2", "Tide", "Bo", always(1, 4, Only("GB"))))
	gets(t, Entered)(register.WithdrawOnce("w1", "Tide", "Bo", always(1, 4, Only("GB"))))
	gets(t, Entered)(register.SellOnce("s1", "Tide", "Ann", "Cy", worldwide(1, 2)))

	wantError(t, register.Strike("w1"), ErrHasDependents,
		`has dependents: "w1" is needed by the sale of 1/2 of Tide from Ann to Cy, everywhere, at all times ("s1")`)
	wantStruck(t, register, "w1", "sale of 1/2 of Tide from Ann to Cy, everywhere, at all times [s1] (struck)")
	wantPieces(t, register, "Tide",
		"everywhere except GB, at all times: Ann 1",
		"in GB, at all times: disputed 1 (Ann claims 1 of Tide, Bo claims 1/4 of Tide)")
}

func TestAStrikeNeverGivesAMedleyOwners(t *testing.T) {
	register := open(t, four...)
	gets(t, Entered)(register.ClaimOnce("c1", "Moon", "Ann", worldwide(1, 1)))
	gets(t, Entered)(register.WithdrawOnce("w1", "Moon", "Ann", worldwide(1, 1)))
	must(t, register.Claim("Tide", "Bo", worldwide(1, 1)))
	must(t, register.SetMedley("Moon", Part{"Tide", big.NewRat(1, 1)}))

	for _, err := range []error{
		register.Strike("w1"),
		errorOf(register.StrikeWithDependents("w1")),
		errorOf(register.Preview("w1", "Moon", Everywhere(), Period{})),
		errorOf(register.Preview("w1", "Tide", Everywhere(), Period{})),
	} {
		wantError(t, err, ErrMedleyOrClaims,
			`medley or claims: Moon is a medley, and striking "w1" would give it owners of its own`)
	}
	wantStruck(t, register, "c1", "withdrawal of 1 of Moon by Ann, everywhere, at all times [w1] (struck)")
	wantPieces(t, register, "Moon", "everywhere, at all times: Bo 1")
}

func TestAPreviewOfAMonthOfAMedley(t *testing.T) {
	register := open(t, four...)
	rival := Terms{big.NewRat(3, 4), Only("FR", "GB"), Period{First: On(2027, time.June, 15)}}
	gets(t, Entered)(register.ClaimOnce("c1", "Tide", "Ann", worldwide(1, 2)))
	gets(t, Entered)(register.ClaimOnce("c2", "Tide", "Bo", rival))
	must(t, register.Claim("Moon", "Cy", worldwide(1, 1)))
	must(t, register.SetMedley("Mix", Part{"Tide", big.NewRat(1, 3)}, Part{"Moon", big.NewRat(2, 3)}))

	wantChanges := func(song string, territory Territory, period Period, want ...string) {
		t.Helper()
		preview, err := register.Preview("c2", song, territory, period)
		must(t, err)
		wantList(t, preview.Dependents)
		wantList(t, preview.Changes, want...)
	}
	rivals := "(Ann claims 1/2 of Tide, Bo claims 3/4 of Tide)"
	wantChanges("Mix", Everywhere(), allJune,
		"in FR GB, from 2027-06-15 through 2027-06-30: Cy 2/3, disputed 1/3 "+rivals+" -> Ann 1/6, Cy 2/3, unclaimed 1/6")
	wantChanges("Mix", Only("DE"), allJune)
	wantChanges("Moon", Everywhere(), Period{})
	wantShares(t, register, "Tide", "FR", july4, "disputed 1 "+rivals)
}

func TestAPreviewListsEachRivalOnceThoughAMedleyHasTheirSongTwice(t *testing.T) {
	register := open(t, four...)
	must(t, register.Claim("Tide", "Ann", worldwide(1, 1)))
	gets(t, Entered)(register.ClaimOnce("c2", "Tide", "Bo", always(1, 4, Only("GB"))))
	must(t, register.Claim("Moon", "Cy", worldwide(1, 1)))
	must(t, register.SetMedley("Inner", Part{"Tide", big.NewRat(1, 3)}, Part{"Moon", big.NewRat(2, 3)}))
	must(t, register.SetMedley("Outer", Part{"Inner", big.NewRat(1, 2)}, Part{"Tide", big.NewRat(1, 2)}))

	preview, err := register.Preview("c2", "Outer", Everywhere(), Period{})
	must(t, err)
	wantList(t, preview.Dependents)
	wantList(t, preview.Changes,
		"in GB, at all times: Cy 1/3, disputed 2/3 (Ann claims 1 of Tide, Bo claims 1/4 of Tide) -> Ann 2/3, Cy 1/3")
}

func TestAPreviewIsRefusedWhereAStrikeOrAReportWouldBe(t *testing.T) {
	register := open(t, four...)
	gets(t, Entered)(register.ClaimOnce("c1", "Tide", "Ann", worldwide(1, 2)))
	gets(t, Entered)(register.ClaimOnce("c2", "Tide", "Bo", worldwide(1, 2)))
	must(t, register.Strike("c2"))
	for message, err := range map[string]error{
		"the reference is empty":                     errorOf(register.Preview("", "Tide", Everywhere(), allJune)),
		`"c2" is already struck`:                     errorOf(register.Preview("c2", "Tide", Everywhere(), allJune)),
		`no entry has the reference "c3"`:            errorOf(register.Preview("c3", "Tide", Everywhere(), allJune)),
		"the song has no name":                       errorOf(register.Preview("c1", "", Everywhere(), allJune)),
		`"UK" isn't one of the register's countries`: errorOf(register.Preview("c1", "Moon", Only("UK"), allJune)),
		"the period ends before it begins":           errorOf(register.Preview("c1", "Moon", Everywhere(), Period{july4, june})),
	} {
		wantError(t, err, ErrInvalid, "invalid: "+message)
	}
}

func TestRacingStrikesAndRepeatsLeaveAnEntryStruckOnce(t *testing.T) {
	register := open(t, four...)
	must(t, register.Claim("Tide", "Ann", worldwide(1, 2)))
	struck := race(100, func(_, number int) bool {
		reference := fmt.Sprint(number)
		if _, err := register.ClaimOnce(reference, "Tide", "Fay", worldwide(1, 4)); err != nil {
			t.Error(err)
		}
		allowOnly(t, errorOf(register.Preview(reference, "Tide", Everywhere(), allJune)), ErrInvalid)
		err := register.Strike(reference)
		allowOnly(t, err, ErrInvalid)
		return err == nil
	})
	if struck != 100 {
		t.Errorf("%d strikes of 100 claims went through", struck)
	}
	wantPieces(t, register, "Tide", "everywhere, at all times: Ann 1/2, unclaimed 1/2")
}
