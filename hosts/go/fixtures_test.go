// The dates, countries, terms and registers that the tests in several files use.

package songrights_test

import (
	"fmt"
	"math/big"
	"testing"
	"time"

	. "songrights"
)

var (
	june    = On(2027, time.June, 1)
	allJune = Period{june, On(2027, time.June, 30)}
	july4   = On(2027, time.July, 4)
	january = Period{On(2027, time.January, 1), On(2027, time.January, 31)}
)

func day(number int) Date { return On(time.Date(2000, 1, 1+number, 0, 0, 0, 0, time.UTC).Date()) }

var four = []string{"DE", "FR", "GB", "US"}

var world = firstCountries(249)

func country(number int) string { return string([]byte{byte('A' + number/26), byte('A' + number%26)}) }

func firstCountries(count int) (codes []string) {
	for number := range count {
		codes = append(codes, country(number))
	}
	return codes
}

func always(numerator, denominator int64, territory Territory) Terms {
	return Terms{Share: big.NewRat(numerator, denominator), Territory: territory}
}

func worldwide(numerator, denominator int64) Terms {
	return always(numerator, denominator, Everywhere())
}

// open returns a register with this list of countries, or without a list if none is given.
func open(t *testing.T, countries ...string) (register *Register) {
	t.Helper()
	var err error
	if len(countries) == 0 {
		register, err = New()
	} else {
		register, err = NewWithCountries(countries...)
	}
	must(t, err)
	t.Cleanup(register.Close)
	return register
}

// enterMix makes "Mix" of 40 songs. Each has a writer, who claims 9/10 and then makes 39 sales of
// 1/100. The sales are numbered through the whole mix from first, and each starts that many days
// after 2023-01-01.
func enterMix(t *testing.T, register *Register, first int, deal func(number int) (buyer string, territory Territory)) {
	var parts []Part
	for s := range 40 {
		song, writer := fmt.Sprint("song ", s), fmt.Sprint("writer ", s)
		must(t, register.Claim(song, writer, worldwide(9, 10)))
		for sale := range 39 {
			number := first + 39*s + sale
			buyer, territory := deal(number)
			start := On(time.Date(2023, 1, 1+number, 0, 0, 0, 0, time.UTC).Date())
			must(t, register.Sell(song, writer, buyer, Terms{big.NewRat(1, 100), territory, Period{First: start}}))
		}
		parts = append(parts, Part{song, big.NewRat(1, 40)})
	}
	must(t, register.SetMedley("Mix", parts...))
}

// withLongMix returns a register whose "Mix" has 38,726 pieces.
func withLongMix(t *testing.T) *Register {
	register := open(t)
	enterMix(t, register, 1, func(number int) (string, Territory) {
		return fmt.Sprint("buyer ", number%200), EverywhereExcept(country(number % 25))
	})
	return register
}
