// The dates, countries, terms and registers that the tests in several files use.

package songrights_test

import (
	"fmt"
	"math/big"
	"testing"
	"time"

	. "songrights"
)

var (
	june    = On(2027, time.June, 1)
	allJune = Period{june, On(2027, time.June, 30)}
	july4   = On(2027, time.July, 4)
	january = Period{On(2027, time.January, 1), On(2027, time.January, 31)}
)

func day(number int) Date { return On(time.Date(2000, 1, 1+number, 0, 0, 0, 0, time.UTC).Date()) }

var four = []string{"DE", "FR", "GB", "US"}

var world = firstCountries(249)

func country(number int) string { return string([]byte{byte('A' + number/26), byte('A' + number%26)}) }

func firstCountries(count int) (codes []string) {
	for number := range count {
		codes = append(codes, country(number))
	}
	return codes
}

func always(numerator, denominator int64, territory Territory) Terms {
	return Terms{Share: big.NewRat(numerator, denominator), Territory: territory}
}

func worldwide(numerator, denominator int64) Terms {
	return always(numerator, denominator, Everywhere())
}

// open returns a register with this list of countries, or without a list if none is given.
func open(t *testing.T, countries ...string) (register *Register) {
	t.Helper()
	var err error
	if len(countries) == 0 {
		register, err = New()
	} else {
		register, err = NewWithCountries(countries...)
	}
	must(t, err)
	t.Cleanup(register.Close)
	return register
}

// withLongMix returns a register whose "Mix" has 40 songs, and 38,726 pieces.
func withLongMix(t *testing.T) *Register {
	register := open(t)
	var parts []Part
	for s := range 40 {
		song, writer := fmt.Sprint("song ", s), fmt.Sprint("writer ", s)
		must(t, register.Claim(song, writer, worldwide(9, 10)))
		for n := 39*s + 1; n <= 39*s+39; n++ {
			first := On(time.Date(2023, 1, 1+n, 0, 0, 0, 0, time.UTC).Date())
			terms := Terms{big.NewRat(1, 100), EverywhereExcept(country(n % 25)), Period{First: first}}
			must(t, register.Sell(song, writer, fmt.Sprint("buyer ", n%200), terms))
		}
		parts = append(parts, Part{song, big.NewRat(1, 40)})
	}
	must(t, register.SetMedley("Mix", parts...))
	return register
}
