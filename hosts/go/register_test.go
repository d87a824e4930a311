package songrights_test

import (
	"fmt"
	"math/big"
	"reflect"
	"testing"
	"time"

	. "songrights"
)

func TestClaimDisputeWithdrawAndSell(t *testing.T) {
	register := open(t)
	must(t, register.Claim("tide", "Zoë", Terms{big.NewRat(1, 3), EverywhereExcept("US", "CA"), Period{First: june}}))
	rival := Terms{big.NewRat(3, 4), Only("FR"), Period{Last: On(2027, time.June, 30)}}
	must(t, register.Claim("tide", "bo", rival))

	wantShares(t, register, "tide", "CA", june, "unclaimed 1")
	wantShares(t, register, "tide", "FR", On(2027, time.May, 31), "bo 3/4, unclaimed 1/4")
	wantShares(t, register, "tide", "FR", june, "disputed 1 (Zoë claims 1/3 of tide, bo claims 3/4 of tide)")
	wantShares(t, register, "tide", "FR", On(2027, time.July, 1), "Zoë 1/3, unclaimed 2/3")

	sale := Terms{big.NewRat(1, 4), Only("FR", "DE"), Period{First: june}}
	wantError(t, register.Sell("tide", "Zoë", "cy", sale), ErrFrozen,
		"frozen: tide is in dispute in FR, from 2027-06-01 through 2027-06-30")
	must(t, register.Withdraw("tide", "bo", rival))
	must(t, register.Sell("tide", "Zoë", "cy", sale))
	wantShares(t, register, "tide", "FR", june, "Zoë 1/12, cy 1/4, unclaimed 2/3")
	wantError(t, register.Sell("tide", "Zoë", "cy", sale), ErrNotHeld,
		"not held: Zoë holds 1/12 of tide in FR, from 2027-06-01 through 2027-06-30, which is less than 1/4")
}

func TestMedleys(t *testing.T) {
	register := open(t)
	must(t, register.Claim("tide", "ann", worldwide(1, 2)))
	must(t, register.SetMedley("mix", Part{"tide", big.NewRat(1, 3)}, Part{"moon", big.NewRat(2, 3)}))
	wantShares(t, register, "mix", "FR", june, "ann 1/6, unclaimed 5/6")

	all := big.NewRat(1, 1)
	wantError(t, register.SetMedley("moon", Part{"mix", all}), ErrCircular, "circular: moon would contain itself")
	wantError(t, register.SetMedley("tide", Part{"moon", all}), ErrMedleyOrClaims,
		"medley or claims: tide has owners of its own, so it can't be a medley")
	wantError(t, register.SetMedley("mix"), ErrInvalid,
		"invalid: a medley's parts have to add up to 1, and these come to 0")
}

func TestAMistakenMedleyCanBeClaimedOnceItsRecipeIsRemoved(t *testing.T) {
	register := open(t, four...)
	must(t, register.Claim("Tide", "Ann", worldwide(1, 1)))
	must(t, register.SetMedley("Moon", Part{"Tide", big.NewRat(1, 1)}))
	must(t, register.SetMedley("Mix", Part{"Moon", big.NewRat(1, 3)}, Part{"Tide", big.NewRat(2, 3)}))
	must(t, register.RemoveRecipe("Moon"))

	july := On(2027, time.July, 4)
	wantShares(t, register, "Moon", "FR", july, "unclaimed 1")
	wantShares(t, register, "Tide", "FR", july, "Ann 1")
	wantShares(t, register, "Mix", "FR", july, "Ann 2/3, unclaimed 1/3")
	must(t, register.Claim("Moon", "Cy", worldwide(1, 2)))
	wantShares(t, register, "Mix", "FR", july, "Ann 2/3, Cy 1/6, unclaimed 1/6")
}

func TestARemovedRecipeNoLongerMakesACircle(t *testing.T) {
	register := open(t, four...)
	all := big.NewRat(1, 1)
	must(t, register.SetMedley("Moon", Part{"Tide", all}))
	wantError(t, register.SetMedley("Tide", Part{"Moon", all}), ErrCircular, "circular: Tide would contain itself")
	must(t, register.RemoveRecipe("Moon"))
	wantError(t, register.RemoveRecipe("Moon"), ErrInvalid, "invalid: Moon has no recipe")
	must(t, register.SetMedley("Tide", Part{"Moon", all}))
}

func TestReports(t *testing.T) {
	register := open(t)
	must(t, register.Claim("tide", "ann", Terms{big.NewRat(1, 1), Everywhere(), Period{First: june}}))
	must(t, register.Claim("tide", "bo", Terms{big.NewRat(1, 2), Only("FR", "BE"), Period{june, On(2027, 6, 30)}}))

	short := "everywhere, through 2027-05-31: unclaimed 1"
	over := "in BE FR, from 2027-06-01 through 2027-06-30: disputed 1 (ann claims 1 of tide, bo claims 1/2 of tide)"
	check := func(report func(string) ([]Piece, error), want ...string) {
		t.Helper()
		pieces, err := report("tide")
		must(t, err)
		wantList(t, pieces, want...)
		_, err = report("")
		wantError(t, err, ErrInvalid, "invalid: the song has no name")
	}
	check(register.Pieces, short, "everywhere except BE FR, from 2027-06-01: ann 1", over, "in BE FR, from 2027-07-01: ann 1")
	check(register.Shortfalls, short)
	check(register.Excesses, over)
}

func TestAReportIsCutAndThenJoined(t *testing.T) {
	register := open(t, four...)
	march := On(2027, time.March, 1)
	must(t, register.Claim("Tide", "Ann", Terms{big.NewRat(1, 2), Only("DE"), Period{First: On(2027, time.January, 1)}}))
	must(t, register.Claim("Tide", "Ann", Terms{big.NewRat(1, 2), Only("FR"), Period{First: march}}))

	for _, report := range []cutReport{register.PiecesIn, register.ShortfallsIn} {
		wantCut(t, report, "Tide", Only("DE", "FR"), allJune,
			"in DE FR, from 2027-06-01 through 2027-06-30: Ann 1/2, unclaimed 1/2")
		wantCut(t, report, "Tide", Only("FR"), Period{Last: march},
			"in FR, through 2027-02-28: unclaimed 1",
			"in FR, from 2027-03-01 through 2027-03-01: Ann 1/2, unclaimed 1/2")
	}
	for _, report := range []cutReport{register.PiecesIn, register.ShortfallsIn, register.ExcessesIn} {
		wantError(t, errorOf(report("Tide", Everywhere(), Period{allJune.Last, june})), ErrInvalid,
			"invalid: the period ends before it begins")
		wantError(t, errorOf(report("Tide", Territory{}, allJune)), ErrInvalid, "invalid: the territory has no countries")
		wantError(t, errorOf(report("Tide", Only("\xff"), allJune)), ErrInvalid, `invalid: "\xff" isn't UTF-8`)
	}
}

func TestAnExcessOnTheLastDayOfAMonth(t *testing.T) {
	register := open(t, four...)
	must(t, register.Claim("Tide", "Ann", worldwide(1, 1)))
	must(t, register.Claim("Tide", "Bo", Terms{big.NewRat(1, 4), Only("GB"), Period{First: allJune.Last}}))

	wantCut(t, register.ExcessesIn, "Tide", Everywhere(), allJune,
		"in GB, from 2027-06-30 through 2027-06-30: disputed 1 (Ann claims 1 of Tide, Bo claims 1/4 of Tide)")
	wantCut(t, register.ExcessesIn, "Tide", Everywhere(), Period{Last: On(2027, time.June, 29)})
	wantCut(t, register.ExcessesIn, "Tide", EverywhereExcept("GB"), Period{})
	wantCut(t, register.ShortfallsIn, "Tide", Everywhere(), allJune)
}

func TestAReportGivesBackTheTermsThatWereEntered(t *testing.T) {
	codes := []string{"AA", "CA", "DE", "JP", "MX", "US", "ZZ"}
	for _, territory := range []Territory{Only(codes...), EverywhereExcept(codes...)} {
		for _, period := range []Period{
			{On(0, time.January, 2), On(9999, time.December, 30)},
			{On(1969, time.December, 31), On(2000, time.February, 29)},
			{Last: On(0, time.January, 1)},
			{First: On(9999, time.December, 31)},
		} {
			register := open(t)
			must(t, register.Claim("tide", "ann", worldwide(1, 1)))
			must(t, register.Withdraw("tide", "ann", Terms{big.NewRat(1, 3), territory, period}))
			short, err := register.Shortfalls("tide")
			must(t, err)
			if len(short) != 1 || !reflect.DeepEqual(short[0].Territory, territory) || short[0].Period != period {
				t.Errorf("%s, %s: got %v", territory, period, short)
			}
		}
	}
}

func TestSharesBeyond64BitsAreExact(t *testing.T) {
	register := open(t)
	tiny := new(big.Rat).SetFrac(big.NewInt(2), new(big.Int).Exp(big.NewInt(3), big.NewInt(200), nil))
	must(t, register.Claim("tide", "ann", Terms{Share: tiny, Territory: Everywhere()}))
	rest := new(big.Rat).Sub(big.NewRat(1, 1), tiny)
	wantShares(t, register, "tide", "FR", june, fmt.Sprintf("ann %s, unclaimed %s", tiny, rest))
}

func TestBadInputIsRefusedAndLeavesTheRegisterUsable(t *testing.T) {
	register := open(t)
	half := big.NewRat(1, 2)
	for message, terms := range map[string]Terms{
		"the share is missing": {nil, Everywhere(), Period{}},
		"a share has to be more than 0 and at most 1, and 0/1 isn't":  {new(big.Rat), Everywhere(), Period{}},
		"a share has to be more than 0 and at most 1, and -1/2 isn't": worldwide(-1, 2),
		"the territory has no countries":                              {Share: half},
		`a country is two capital letters, and "" isn't`:              {half, Only(""), Period{}},
		`"\xff" isn't UTF-8`:                                          {half, Only("\xff"), Period{}},
		"2027-2-29 isn't a date in the years 0 to 9999":               {half, Everywhere(), Period{First: On(2027, 2, 29)}},
		"the period ends before it begins":                            {half, Everywhere(), Period{june, On(2027, 1, 1)}},
	} {
		wantError(t, register.Claim("tide", "ann", terms), ErrInvalid, "invalid: "+message)
	}
	wantError(t, register.Claim("", "ann", worldwide(1, 2)), ErrInvalid, "invalid: the song has no name")
	_, err := register.SharesAt("tide", "FR", Date{})
	wantError(t, err, ErrInvalid, "invalid: 0-0-0 isn't a date in the years 0 to 9999")
	wantShares(t, register, "tide", "FR", june, "unclaimed 1")
}

func TestAClosedRegisterAnswersNothing(t *testing.T) {
	register := open(t)
	register.Close()
	wantError(t, register.Claim("tide", "ann", worldwide(1, 2)), ErrClosed, "the register is closed")
	_, err := register.SharesAt("tide", "FR", june)
	wantError(t, err, ErrClosed, "the register is closed")
}

func TestRacingSalesNeverOversell(t *testing.T) {
	register := open(t)
	must(t, register.Claim("tide", "ann", worldwide(1, 1)))

	sold := race(100, func(caller, _ int) bool {
		refusal := register.Sell("tide", "ann", fmt.Sprint("buyer ", caller), worldwide(1, 500))
		allowOnly(t, refusal, ErrNotHeld)
		shares, err := register.SharesAt("tide", "FR", june)
		if err != nil || total(shares).RatString() != "1" || shares.Unclaimed.Sign() != 0 || shares.Disputed.Sign() != 0 {
			t.Errorf("got %v and %v", shares, err)
		}
		return refusal == nil
	})
	if sold != 500 {
		t.Errorf("%d sales of 1/500 went through", sold)
	}
}
