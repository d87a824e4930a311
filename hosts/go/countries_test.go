package songrights_test

import (
	"math/big"
	"testing"

	. "songrights"
)

func TestACountryOutsideTheListIsRefused(t *testing.T) {
	register := open(t, four...)
	claim := func(territory Territory) error {
		return register.Claim("Tide", "Ann", Terms{big.NewRat(1, 3), territory, Period{}})
	}
	for _, err := range []error{
		claim(EverywhereExcept("UK")),
		claim(Only("FR", "UK")),
		errorOf(register.SharesAt("Tide", "UK", june)),
		errorOf(register.PiecesIn("Tide", Only("UK"), Period{})),
		errorOf(register.ShortfallsIn("Tide", Only("UK"), Period{})),
		errorOf(register.ExcessesIn("Tide", Only("UK"), Period{})),
	} {
		wantError(t, err, ErrInvalid, `invalid: "UK" isn't one of the register's countries`)
	}
	wantError(t, claim(EverywhereExcept(four...)), ErrInvalid, "invalid: the territory has no countries")
	wantPieces(t, register, "Tide", "everywhere, at all times: unclaimed 1")
}

func TestABadListIsRefused(t *testing.T) {
	for message, countries := range map[string][]string{
		"the list has no countries":                        {},
		`a country is two capital letters, and "gb" isn't`: {"FR", "gb"},
		`"\xff" isn't UTF-8`:                               {"FR", "\xff"},
	} {
		wantError(t, errorOf(NewWithCountries(countries...)), ErrInvalid, "invalid: "+message)
	}
}

func TestEveryCountryByNameIsEverywhere(t *testing.T) {
	register := open(t, four...)
	must(t, register.Claim("Tide", "Ann", always(1, 1, Only(four...))))
	if short, err := register.Shortfalls("Tide"); err != nil || len(short) != 0 {
		t.Errorf("got %v and %v", short, err)
	}
	must(t, register.Sell("Tide", "Ann", "Bo", worldwide(1, 2)))
	wantPieces(t, register, "Tide", "everywhere, at all times: Ann 1/2, Bo 1/2")

	unlisted := open(t)
	must(t, unlisted.Claim("Tide", "Ann", always(1, 1, Only(four...))))
	wantError(t, unlisted.Sell("Tide", "Ann", "Bo", worldwide(1, 2)), ErrNotHeld,
		"not held: Ann holds 0 of Tide everywhere except DE, FR, GB, US, at all times, which is less than 1/2")
}

func TestTheOnlyCountryInAListIsEverywhere(t *testing.T) {
	register := open(t, "FR")
	gets(t, Entered)(register.ClaimOnce("c1", "Tide", "Ann", always(1, 3, Only("FR"))))
	gets(t, Repeat)(register.ClaimOnce("c1", "Tide", "Ann", worldwide(1, 3)))
	wantPieces(t, register, "Tide", "everywhere, at all times: Ann 1/3, unclaimed 2/3")
	wantError(t, register.Claim("Tide", "Ann", always(1, 3, EverywhereExcept("FR"))), ErrInvalid,
		"invalid: the territory has no countries")
}

// This is README.md's advice on adding a country.
func TestARebuildWithALongerListSpellsOutTheOldCountries(t *testing.T) {
	register := open(t, "DE", "FR", "GB", "JP", "US")
	sell := func(territory Territory) (Receipt, error) {
		return register.SellOnce("s1", "Tide", "Ann", "Bo", always(1, 2, territory))
	}
	must(t, register.Claim("Tide", "Ann", always(1, 1, Only(four...))))
	wantError(t, errorOf(sell(Everywhere())), ErrNotHeld,
		"not held: Ann holds 0 of Tide in JP, at all times, which is less than 1/2")

	gets(t, Entered)(sell(Only(four...)))
	wantPieces(t, register, "Tide", "everywhere except JP, at all times: Ann 1/2, Bo 1/2", "in JP, at all times: unclaimed 1")
	wantError(t, errorOf(sell(Everywhere())), ErrConflict,
		`conflict: "s1" already names the sale of 1/2 of Tide from Ann to Bo, everywhere except JP, at all times`)
}

func TestATerritoryIsGivenByItsShorterList(t *testing.T) {
	register := open(t, four...)
	must(t, register.Claim("Tide", "Ann", always(1, 1, EverywhereExcept("DE", "US"))))
	wantPieces(t, register, "Tide", "in DE US, at all times: unclaimed 1", "in FR GB, at all times: Ann 1")
	must(t, register.Claim("Tide", "Ann", always(1, 1, Only("DE"))))
	wantPieces(t, register, "Tide", "everywhere except US, at all times: Ann 1", "in US, at all times: unclaimed 1")
	wantCut(t, register.PiecesIn, "Tide", Only("DE", "FR", "GB"), Period{}, "everywhere except US, at all times: Ann 1")
}
