// Package songrights is a register of who owns what fraction of each song, by territory and period.
// It has no rules of its own, and only passes values to and from the library in lib/.
package songrights

// #cgo LDFLAGS: ${SRCDIR}/lib/libsong_rights.a
// #include "library.h"
import "C"

import (
	"embed"
	"math/big"
	"sync"
	"unsafe"
)

// Go only knows of the files in lib/ if they're embedded. This makes its cache notice each new
// build, and go mod vendor copy them. The linker leaves the unused copies out of the program.
//
//go:embed lib
var _ embed.FS

// A Register lives in memory until it's closed. Any number of goroutines may use it at once.
// Questions run side by side, and changes take turns. A change waits for the questions that are
// running, and later questions wait behind it, whichever songs they're about.
type Register struct {
	lock   sync.RWMutex
	heap   *heap
	handle *C.song_rights_Register
	broken error
}

// New returns a register in which every song is unclaimed. It takes any two capital letters as a
// country, so it can't notice a wrong code.
func New() (*Register, error) {
	return newRegister(func(r *Register) error {
		return attempt(func() status { return C.song_rights_try_new_register(r.heap, r.handle) })
	})
}

// NewWithCountries returns a register that takes only these countries, for as long as it lives.
// They're what "everywhere" means. Their order and any repeats don't matter.
func NewWithCountries(countries ...string) (*Register, error) {
	var args arguments
	defer args.Unpin()
	cCountries := args.texts(countries)
	if args.err != nil {
		return nil, args.err
	}
	return newRegister(func(r *Register) error {
		var result C.song_rights_RegisterOrRefusal
		err := attempt(func() status { return C.song_rights_try_new_register_with(r.heap, cCountries, &result) })
		if err != nil {
			return err
		}
		if result.kind == C.song_rights_RegisterOrRefusal_failed {
			return refusalFromC(unsafe.Pointer(&result.anon0))
		}
		*r.handle = *(*C.song_rights_Register)(unsafe.Pointer(&result.anon0))
		return nil
	})
}

// Close frees the register's memory. Closing it again does nothing.
func (r *Register) Close() { r.free() }

// Claim adds a share to whatever the owner already holds. A claim that takes the song past the
// whole is accepted, and freezes the song wherever it does.
func (r *Register) Claim(song, owner string, terms Terms) error {
	_, err := r.claim(nil, song, owner, terms)
	return err
}

// ClaimOnce is Claim with a reference, which is any text that isn't empty. The reference names the
// entry for good, so sending it again changes nothing, and any other use of it is an ErrConflict.
func (r *Register) ClaimOnce(reference, song, owner string, terms Terms) (Receipt, error) {
	return r.claim(&reference, song, owner, terms)
}

func (r *Register) claim(reference *string, song, owner string, terms Terms) (Receipt, error) {
	var args arguments
	defer args.Unpin()
	cReference, cSong, cOwner, cTerms := args.reference(reference), args.str(song), args.str(owner), args.terms(terms)
	return r.enter(&args, func(result *C.song_rights_ReceiptOrRefusal) status {
		return C.song_rights_try_add_claim(r.heap, r.handle, cSong, cOwner, &cTerms, cReference, result)
	})
}

// Sell moves a share of the whole song from the seller to the buyer, throughout the terms or not
// at all. It's refused if the seller holds less, or the song is in dispute, anywhere in them.
func (r *Register) Sell(song, seller, buyer string, terms Terms) error {
	_, err := r.sell(nil, song, seller, buyer, terms)
	return err
}

// SellOnce is Sell with a reference, as in ClaimOnce.
func (r *Register) SellOnce(reference, song, seller, buyer string, terms Terms) (Receipt, error) {
	return r.sell(&reference, song, seller, buyer, terms)
}

func (r *Register) sell(reference *string, song, seller, buyer string, terms Terms) (Receipt, error) {
	var args arguments
	defer args.Unpin()
	cReference := args.reference(reference)
	cSong, cSeller, cBuyer, cTerms := args.str(song), args.str(seller), args.str(buyer), args.terms(terms)
	return r.enter(&args, func(result *C.song_rights_ReceiptOrRefusal) status {
		return C.song_rights_try_sell(r.heap, r.handle, cSong, cSeller, cBuyer, &cTerms, cReference, result)
	})
}

// Withdraw gives up a share that the owner holds, throughout the terms or not at all. Like a strike
// or a correction, that can end a dispute.
func (r *Register) Withdraw(song, owner string, terms Terms) error {
	_, err := r.withdraw(nil, song, owner, terms)
	return err
}

// WithdrawOnce is Withdraw with a reference, as in ClaimOnce.
func (r *Register) WithdrawOnce(reference, song, owner string, terms Terms) (Receipt, error) {
	return r.withdraw(&reference, song, owner, terms)
}

func (r *Register) withdraw(reference *string, song, owner string, terms Terms) (Receipt, error) {
	var args arguments
	defer args.Unpin()
	cReference, cSong, cOwner, cTerms := args.reference(reference), args.str(song), args.str(owner), args.terms(terms)
	return r.enter(&args, func(result *C.song_rights_ReceiptOrRefusal) status {
		return C.song_rights_try_withdraw(r.heap, r.handle, cSong, cOwner, &cTerms, cReference, result)
	})
}

// Strike strikes out the entry with this reference, so that the song's holdings are what its other
// standing entries give. It's refused if any of those would then be refused. The entry stays in the
// History, and never comes back.
func (r *Register) Strike(reference string) error {
	var args arguments
	defer args.Unpin()
	cReference := args.str(reference)
	return r.amend(&args, func(result *outcome) status {
		return C.song_rights_try_strike(r.heap, r.handle, cReference, result)
	})
}

// StrikeWithDependents strikes out an entry, and each later one that would then be refused. It
// returns those in order, as the History now gives them.
func (r *Register) StrikeWithDependents(reference string) (dependents []Entry, err error) {
	var args arguments
	defer args.Unpin()
	cReference := args.str(reference)
	var result C.song_rights_RecordListOrRefusal
	err = r.change(&args, func() status {
		return C.song_rights_try_strike_with_dependents(r.heap, r.handle, cReference, &result)
	}, func() error {
		if result.kind == C.song_rights_RecordListOrRefusal_failed {
			return r.takeRefusal(unsafe.Pointer(&result.anon0))
		}
		records := (*C.song_rights_RecordList)(unsafe.Pointer(&result.anon0))
		defer C.song_rights_try_drop_RecordList(r.heap, records)
		dependents = entriesFromC(records)
		return nil
	})
	return dependents, err
}

// Correct gives the standing entry with this reference another share, as if it had always had it.
// No other entry changes. So if that entry or a later one would then be refused at its turn, the
// correction is refused with the same ErrNotHeld or ErrFrozen. Nor may it give a medley owners.
// Keep each correction in the log from which you rebuild the register.
func (r *Register) Correct(reference string, share *big.Rat) error {
	var args arguments
	defer args.Unpin()
	cReference, cShare := args.str(reference), args.share(share)
	return r.amend(&args, func(result *outcome) status {
		return C.song_rights_try_correct(r.heap, r.handle, cReference, &cShare, result)
	})
}

// SetMedley makes a song a medley of others, which may be medleys too, or replaces its recipe. The
// parts have to add up to one.
func (r *Register) SetMedley(medley string, parts ...Part) error {
	var args arguments
	defer args.Unpin()
	cMedley, cParts := args.str(medley), args.parts(parts)
	return r.amend(&args, func(result *outcome) status {
		return C.song_rights_try_set_medley(r.heap, r.handle, cMedley, cParts, result)
	})
}

// RemoveRecipe makes a medley an unclaimed song again, in all countries and on all dates. Any
// medley that contains it keeps it as a part. It's refused if the song has no recipe.
func (r *Register) RemoveRecipe(medley string) error {
	var args arguments
	defer args.Unpin()
	cMedley := args.str(medley)
	return r.amend(&args, func(result *outcome) status {
		return C.song_rights_try_remove_recipe(r.heap, r.handle, cMedley, result)
	})
}

// SharesAt returns what a song pays in one country on one date.
func (r *Register) SharesAt(song, country string, date Date) (Shares, error) {
	var args arguments
	defer args.Unpin()
	cSong, cCountry, cDate := args.str(song), args.str(country), dateToC(date)
	return ask(r, &args, sharesFromC, func(scratch *heap) reply {
		var result C.song_rights_SharesOrRefusal
		ended := C.song_rights_try_shares_at(scratch, r.handle, cSong, cCountry, &cDate, &result)
		return reply{ended, result.kind == C.song_rights_SharesOrRefusal_failed, unsafe.Pointer(&result.anon0)}
	})
}

// Pieces returns a song's shares for each country and date, in order of first date and then of
// first country. A piece lasts as long as its shares do, and has all the countries with those
// shares for just those dates.
func (r *Register) Pieces(song string) ([]Piece, error) {
	var args arguments
	defer args.Unpin()
	cSong := args.str(song)
	return r.report(&args, func(scratch *heap, result *C.song_rights_PieceListOrRefusal) status {
		return C.song_rights_try_pieces(scratch, r.handle, cSong, result)
	})
}

// Shortfalls returns the pieces in which some of the song is unclaimed.
func (r *Register) Shortfalls(song string) ([]Piece, error) {
	var args arguments
	defer args.Unpin()
	cSong := args.str(song)
	return r.report(&args, func(scratch *heap, result *C.song_rights_PieceListOrRefusal) status {
		return C.song_rights_try_shortfalls(scratch, r.handle, cSong, result)
	})
}

// Excesses returns the pieces in which claims exceed the whole of the song, or of a part of the
// medley.
func (r *Register) Excesses(song string) ([]Piece, error) {
	var args arguments
	defer args.Unpin()
	cSong := args.str(song)
	return r.report(&args, func(scratch *heap, result *C.song_rights_PieceListOrRefusal) status {
		return C.song_rights_try_excesses(scratch, r.handle, cSong, result)
	})
}

// PiecesIn returns a song's Pieces, cut to a territory and a period. Those that then have the same
// dates and shares are joined, and they're put in order after the cut. The pieces that lie outside
// are never worked out.
func (r *Register) PiecesIn(song string, territory Territory, period Period) ([]Piece, error) {
	var args arguments
	defer args.Unpin()
	cSong, cTerritory, cPeriod := args.str(song), args.territory(territory), periodToC(period)
	return r.report(&args, func(scratch *heap, result *C.song_rights_PieceListOrRefusal) status {
		return C.song_rights_try_pieces_in(scratch, r.handle, cSong, &cTerritory, &cPeriod, result)
	})
}

// ShortfallsIn returns a song's Shortfalls, cut as in PiecesIn.
func (r *Register) ShortfallsIn(song string, territory Territory, period Period) ([]Piece, error) {
	var args arguments
	defer args.Unpin()
	cSong, cTerritory, cPeriod := args.str(song), args.territory(territory), periodToC(period)
	return r.report(&args, func(scratch *heap, result *C.song_rights_PieceListOrRefusal) status {
		return C.song_rights_try_shortfalls_in(scratch, r.handle, cSong, &cTerritory, &cPeriod, result)
	})
}

// ExcessesIn returns a song's Excesses, cut as in PiecesIn.
func (r *Register) ExcessesIn(song string, territory Territory, period Period) ([]Piece, error) {
	var args arguments
	defer args.Unpin()
	cSong, cTerritory, cPeriod := args.str(song), args.territory(territory), periodToC(period)
	return r.report(&args, func(scratch *heap, result *C.song_rights_PieceListOrRefusal) status {
		return C.song_rights_try_excesses_in(scratch, r.handle, cSong, &cTerritory, &cPeriod, result)
	})
}

// History returns the claims, sales and withdrawals that were accepted for a song, in order.
func (r *Register) History(song string) ([]Entry, error) {
	var args arguments
	defer args.Unpin()
	cSong := args.str(song)
	return ask(r, &args, entriesFromC, func(scratch *heap) reply {
		var result C.song_rights_RecordListOrRefusal
		ended := C.song_rights_try_history(scratch, r.handle, cSong, &result)
		return reply{ended, result.kind == C.song_rights_RecordListOrRefusal_failed, unsafe.Pointer(&result.anon0)}
	})
}

// Preview shows what StrikeWithDependents would do to a song's shares, in a territory and a period.
// Any song will do, such as a medley that contains the entry's. It changes nothing, and is refused
// where that strike would be, or PiecesIn.
func (r *Register) Preview(reference, song string, territory Territory, period Period) (Preview, error) {
	var args arguments
	defer args.Unpin()
	cReference, cSong, cTerritory, cPeriod := args.str(reference), args.str(song), args.territory(territory), periodToC(period)
	return ask(r, &args, previewFromC, func(scratch *heap) reply {
		var result C.song_rights_PreviewOrRefusal
		ended := C.song_rights_try_preview(scratch, r.handle, cReference, cSong, &cTerritory, &cPeriod, &result)
		return reply{ended, result.kind == C.song_rights_PreviewOrRefusal_failed, unsafe.Pointer(&result.anon0)}
	})
}
