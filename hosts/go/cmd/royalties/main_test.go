package main

func Example() {
	main()
	// Output:
	// A sale was refused: not held: Ann holds 0 of Tide in US, from 2027-06-01, which is less than 1/12
	// Di's claim: entered
	// Di's claim: repeat
	//
	// Tide earned $360.00 in DE on 2027-07-04
	//   Ann           1/4  $90.00
	//   Bo            2/3  $240.00
	//   Cy           1/12  $30.00
	//
	// Tide earned $360.00 in US on 2027-07-04
	//   Bo            2/3  $240.00
	//   (unclaimed)   1/3  $120.00
	//
	// Tide earned $120.00 in FR on 2027-07-04
	//   (disputed)      1  $120.00
	//
	// Summer Mix earned $240.00 in FR on 2027-07-04
	//   Bo            3/4  $180.00
	//   (disputed)    1/4  $60.00
	//
	// Tide falls short
	//   in CA US, at all times: Bo 2/3, unclaimed 1/3
	//   everywhere except CA US, through 2027-05-31: Bo 2/3, unclaimed 1/3
	//
	// Tide is overclaimed
	//   in FR, from 2027-07-01 through 2027-07-31: disputed 1 (Ann claims 1/3 of Tide, Bo claims 2/3 of Tide, Di claims 1/10 of Tide)
	//
	// Di's claim has 0 dependents, and striking it would change Summer Mix
	//   in FR, from 2027-07-01 through 2027-07-31
	//     now:   Bo 3/4, disputed 1/4 (Ann claims 1/3 of Tide, Bo claims 2/3 of Tide, Di claims 1/10 of Tide)
	//     after: Ann 1/12, Bo 11/12
	//
	// Tide's history
	//   claim of 1/3 of Tide by Ann, everywhere except CA US, from 2027-06-01
	//   claim of 2/3 of Tide by Bo, everywhere, at all times
	//   sale of 1/12 of Tide from Ann to Cy, in DE, from 2027-06-01
	//   claim of 1/10 of Tide by Di, in FR, from 2027-07-01 through 2027-07-31 [di-17] (struck)
}
