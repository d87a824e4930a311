package songrights_test

import (
	"fmt"
	"math/big"
	"testing"

	. "songrights"
)

func withPubByCountry(t *testing.T) *Register {
	register := open(t, four...)
	must(t, register.Claim("Tide", "Ann", worldwide(1, 2)))
	must(t, register.Sell("Tide", "Ann", "Bo", Terms{big.NewRat(1, 4), Everywhere(), Period{First: june}}))
	for at, code := range four {
		gets(t, Entered)(register.ClaimOnce(fmt.Sprint("p", at+1), "Tide", "Pub", always(1, 2, Only(code))))
	}
	return register
}

func TestClaimsByCountryShareTheirPiecesButNotTheirEntries(t *testing.T) {
	register := withPubByCountry(t)
	gets(t, Repeat)(register.ClaimOnce("p2", "Tide", "Pub", always(1, 2, Only("FR"))))
	wantError(t, errorOf(register.ClaimOnce("p2", "Tide", "Pub", worldwide(1, 2))), ErrConflict,
		`conflict: "p2" already names the claim of 1/2 of Tide by Pub, in FR, at all times`)

	wantPieces(t, register, "Tide",
		"everywhere, through 2027-05-31: Ann 1/2, Pub 1/2",
		"everywhere, from 2027-06-01: Ann 1/4, Bo 1/4, Pub 1/2")
	wantHistory(t, register, "Tide",
		"claim of 1/2 of Tide by Ann, everywhere, at all times",
		"sale of 1/4 of Tide from Ann to Bo, everywhere, from 2027-06-01",
		"claim of 1/2 of Tide by Pub, in DE, at all times [p1]",
		"claim of 1/2 of Tide by Pub, in FR, at all times [p2]",
		"claim of 1/2 of Tide by Pub, in GB, at all times [p3]",
		"claim of 1/2 of Tide by Pub, in US, at all times [p4]")
}

func TestClaimsByCountryAreCorrectedAndStruckOneByOne(t *testing.T) {
	register := withPubByCountry(t)
	must(t, register.Correct("p2", big.NewRat(1, 4)))
	must(t, register.Strike("p3"))
	must(t, register.Claim("Tide", "Cy", always(1, 10, Only("US"))))

	wantShares(t, register, "Tide", "DE", july4, "Ann 1/4, Bo 1/4, Pub 1/2")
	wantShares(t, register, "Tide", "FR", july4, "Ann 1/4, Bo 1/4, Pub 1/4, unclaimed 1/4")
	wantShares(t, register, "Tide", "GB", july4, "Ann 1/4, Bo 1/4, unclaimed 1/2")
	wantShares(t, register, "Tide", "US", july4,
		"disputed 1 (Ann claims 1/4 of Tide, Bo claims 1/4 of Tide, Cy claims 1/10 of Tide, Pub claims 1/2 of Tide)")

	wantError(t, register.Sell("Tide", "Pub", "Di", always(1, 2, Only("DE", "FR"))), ErrNotHeld,
		"not held: Pub holds 1/4 of Tide in FR, through 2027-05-31, which is less than 1/2")
	must(t, register.Sell("Tide", "Pub", "Di", always(1, 2, Only("DE"))))
	wantShares(t, register, "Tide", "DE", july4, "Ann 1/4, Bo 1/4, Di 1/2")
}

func TestStrikingOneCountrysClaimTakesAWorldwideSaleFromTheOthers(t *testing.T) {
	register := open(t, four...)
	for at, code := range four {
		gets(t, Entered)(register.ClaimOnce(fmt.Sprint("p", at+1), "Tide", "Pub", always(1, 2, Only(code))))
	}
	gets(t, Entered)(register.SellOnce("s1", "Tide", "Pub", "Bo", worldwide(1, 4)))

	sale := "sale of 1/4 of Tide from Pub to Bo, everywhere, at all times [s1] (struck)"
	preview, err := register.Preview("p2", "Tide", Only("DE"), Period{})
	must(t, err)
	wantList(t, preview.Dependents, sale)
	wantList(t, preview.Changes, "in DE, at all times: Bo 1/4, Pub 1/4, unclaimed 1/2 -> Pub 1/2, unclaimed 1/2")

	wantStruck(t, register, "p2", sale)
	wantPieces(t, register, "Tide",
		"everywhere except FR, at all times: Pub 1/2, unclaimed 1/2",
		"in FR, at all times: unclaimed 1")
}

// The register can't tell that claim from one to a further third. These are README.md's remedies.
func TestABuyerWhoAlsoClaimsIsPaidTwiceUntilThatIsPutRight(t *testing.T) {
	paidTwice := func(claim Terms) *Register {
		register := open(t, four...)
		gets(t, Entered)(register.ClaimOnce("c1", "Tide", "Ann", worldwide(1, 3)))
		gets(t, Entered)(register.SellOnce("s1", "Tide", "Ann", "Bo", worldwide(1, 3)))
		gets(t, Entered)(register.ClaimOnce("c2", "Tide", "Bo", claim))
		return register
	}

	register := paidTwice(worldwide(1, 3))
	wantPieces(t, register, "Tide", "everywhere, at all times: Bo 2/3, unclaimed 1/3")
	must(t, register.Strike("c2"))
	gets(t, RepeatOfStruck)(register.ClaimOnce("c2", "Tide", "Bo", worldwide(1, 3)))
	wantPieces(t, register, "Tide", "everywhere, at all times: Bo 1/3, unclaimed 2/3")

	register = paidTwice(worldwide(1, 2))
	gets(t, Entered)(register.WithdrawOnce("w1", "Tide", "Bo", worldwide(1, 3)))
	gets(t, Repeat)(register.ClaimOnce("c2", "Tide", "Bo", worldwide(1, 2)))
	wantPieces(t, register, "Tide", "everywhere, at all times: Bo 1/2, unclaimed 1/2")
}
