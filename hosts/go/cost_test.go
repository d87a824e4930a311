// These measure work in allocations, which don't depend on the machine. The library makes one for
// each sum or product, and for each name that it copies.
//go:build !race

package songrights_test

import (
	"fmt"
	"math/big"
	"math/rand"
	"testing"

	. "songrights"
	"songrights/internal/testheap"
)

func TestSalesToManyBuyersMayComeInAnyOrderOfDate(t *testing.T) {
	const buyers = 1000
	register := open(t)
	must(t, register.Claim("tide", "ann", worldwide(1, 1)))
	cost := testheap.AllocationsIn(func() {
		for _, number := range rand.New(rand.NewSource(1)).Perm(buyers) {
			terms := Terms{big.NewRat(1, buyers), Everywhere(), Period{First: day(number)}}
			must(t, register.Sell("tide", "ann", fmt.Sprint("buyer ", number), terms))
		}
	})
	wantShares(t, register, "tide", "FR", day(1), "ann 499/500, buyer 0 1/1000, buyer 1 1/1000")

	// The song ends up with half a million holdings, since each date has its own.
	if holdings := buyers * buyers / 2; cost > 20*holdings {
		t.Errorf("%d allocations for %d holdings", cost, holdings)
	}
}
