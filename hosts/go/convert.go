package songrights

// #include "library.h"
import "C"

import (
	"fmt"
	"math/big"
	"runtime"
	"slices"
	"time"
	"unicode/utf8"
	"unsafe"
)

// A big.Word is passed as one of the library's 64-bit limbs. This doesn't compile if they differ.
var _ [8]byte = [unsafe.Sizeof(big.Word(0))]byte{}

// arguments lends Go's memory to one call, and notes a value that the library's types can't hold.
type arguments struct {
	runtime.Pinner
	err error
}

// lend pins a slice's items, and returns where they are.
func lend[T any](a *arguments, items []T) *T {
	if len(items) == 0 {
		return nil
	}
	a.Pin(&items[0])
	return &items[0]
}

func (a *arguments) str(s string) C.song_rights_Str {
	if !utf8.ValidString(s) {
		a.err = fmt.Errorf("%w: %q isn't UTF-8", ErrInvalid, s)
	}
	data := lend(a, unsafe.Slice(unsafe.StringData(s), len(s)))
	return C.song_rights_Str{data: (*C.char)(unsafe.Pointer(data)), size: C.size_t(len(s))}
}

func (a *arguments) reference(reference *string) C.song_rights_StrOrNone {
	if reference == nil {
		return C.song_rights_StrOrNone{}
	}
	return C.song_rights_StrOrNone{is_some: true, value: a.str(*reference)}
}

func (a *arguments) text(s string) C.song_rights_Text {
	str := a.str(s)
	return C.song_rights_Text{data: str.data, size: str.size}
}

func (a *arguments) texts(texts []string) C.song_rights_TextSlice {
	items := make([]C.song_rights_Text, len(texts))
	for i, text := range texts {
		items[i] = a.text(text)
	}
	return C.song_rights_TextSlice{data: lend(a, items), size: C.size_t(len(items))}
}

func (a *arguments) integer(n *big.Int) C.song_rights_Integer {
	words := n.Bits()
	limbs := C.song_rights_U64List{data: (*C.uint64_t)(unsafe.Pointer(lend(a, words))), size: C.size_t(len(words))}
	return C.song_rights_Integer{negative: n.Sign() < 0, magnitude: C.song_rights_Nat{limbs: limbs}}
}

func (a *arguments) share(share *big.Rat) C.song_rights_Share {
	if share == nil {
		a.err = fmt.Errorf("%w: the share is missing", ErrInvalid)
		return C.song_rights_Share{}
	}
	return C.song_rights_Share{numerator: a.integer(share.Num()), denominator: a.integer(share.Denom())}
}

func (a *arguments) terms(terms Terms) C.song_rights_Terms {
	return C.song_rights_Terms{
		territory: a.territory(terms.Territory),
		share:     a.share(terms.Share),
		period:    periodToC(terms.Period),
	}
}

func (a *arguments) territory(territory Territory) C.song_rights_Territory {
	codes := a.texts(territory.Countries)
	return C.song_rights_Territory{
		is_except: C.bool(territory.Except),
		codes:     C.song_rights_TextList{data: codes.data, size: codes.size},
	}
}

func (a *arguments) parts(parts []Part) C.song_rights_IngredientSlice {
	items := make([]C.song_rights_Ingredient, len(parts))
	for i, part := range parts {
		items[i] = C.song_rights_Ingredient{song: a.text(part.Song), share: a.share(part.Share)}
	}
	return C.song_rights_IngredientSlice{data: lend(a, items), size: C.size_t(len(items))}
}

func dateToC(date Date) C.song_rights_Date {
	return C.song_rights_Date{year: C.int64_t(date.Year), month: C.int64_t(date.Month), day: C.int64_t(date.Day)}
}

func periodToC(period Period) C.song_rights_Period {
	return C.song_rights_Period{first: endToC(period.First), last: endToC(period.Last)}
}

func endToC(date Date) C.song_rights_DateOrNone {
	return C.song_rights_DateOrNone{is_some: date != Date{}, value: dateToC(date)}
}

// view borrows one of the library's lists. An empty list's pointer needn't be a real address, and
// Go's runtime can object to holding one of those, so it's passed by reference and left unread.
func view[T any](data **T, size C.size_t) []T {
	if size == 0 {
		return nil
	}
	return unsafe.Slice(*data, size)
}

// listFromC copies one of the library's lists.
func listFromC[T, R any](data **T, size C.size_t, convert func(*T) R) []R {
	items := view(data, size)
	list := slices.Grow([]R(nil), len(items))
	for i := range items {
		list = append(list, convert(&items[i]))
	}
	return list
}

func textFromC(text *C.song_rights_Text) string {
	chars := view(&text.data, text.size)
	return string(unsafe.Slice((*byte)(unsafe.Pointer(unsafe.SliceData(chars))), len(chars)))
}

func natFromC(n *C.song_rights_Nat) *big.Int {
	words := listFromC(&n.limbs.data, n.limbs.size, func(limb *C.uint64_t) big.Word { return big.Word(*limb) })
	return new(big.Int).SetBits(words)
}

func sharesFromC(shares *C.song_rights_Shares) Shares {
	whole := natFromC(&shares.whole)
	fraction := func(units *C.song_rights_Nat) *big.Rat { return new(big.Rat).SetFrac(natFromC(units), whole) }
	return Shares{
		Payable: listFromC(&shares.payable.data, shares.payable.size, func(part *C.song_rights_Part) Holding {
			return Holding{textFromC(&part.name), fraction(&part.units)}
		}),
		Unclaimed: fraction(&shares.unclaimed),
		Disputed:  fraction(&shares.disputed),
		Rivals:    listFromC(&shares.rivals.data, shares.rivals.size, rivalFromC),
	}
}

func fractionFromC(fraction *C.song_rights_Fraction) *big.Rat {
	return new(big.Rat).SetFrac(natFromC(&fraction.numerator), natFromC(&fraction.denominator))
}

func rivalFromC(rival *C.song_rights_Rival) Rival {
	return Rival{textFromC(&rival.song), textFromC(&rival.owner), fractionFromC(&rival.share)}
}

func piecesFromC(pieces *C.song_rights_PieceList) []Piece {
	return listFromC(&pieces.data, pieces.size, pieceFromC)
}

func pieceFromC(piece *C.song_rights_Piece) Piece {
	return Piece{territoryFromC(&piece.territory), periodFromC(&piece.period), sharesFromC(&piece.shares)}
}

func previewFromC(preview *C.song_rights_Preview) Preview {
	return Preview{entriesFromC(&preview.dependents), listFromC(&preview.changes.data, preview.changes.size, changeFromC)}
}

func changeFromC(change *C.song_rights_Change) Change {
	return Change{
		territoryFromC(&change.territory), periodFromC(&change.period),
		sharesFromC(&change.now), sharesFromC(&change.after),
	}
}

var receipts = map[C.song_rights_Receipt]Receipt{
	C.song_rights_Receipt_entered:          Entered,
	C.song_rights_Receipt_repeat:           Repeat,
	C.song_rights_Receipt_repeat_of_struck: RepeatOfStruck,
}

var kinds = map[C.song_rights_Kind]Kind{
	C.song_rights_Kind_claim:      KindClaim,
	C.song_rights_Kind_sale:       KindSale,
	C.song_rights_Kind_withdrawal: KindWithdrawal,
}

func entriesFromC(records *C.song_rights_RecordList) []Entry {
	return listFromC(&records.data, records.size, func(record *C.song_rights_Record) Entry {
		return Entry{
			Kind:      kinds[record.kind],
			Reference: nameFromC(&record.reference),
			Song:      textFromC(&record.song),
			From:      nameFromC(&record.from),
			To:        nameFromC(&record.to),
			Terms:     Terms{fractionFromC(&record.share), territoryFromC(&record.territory), periodFromC(&record.period)},
			Stands:    bool(record.stands),
		}
	})
}

// nameFromC gives "" for none, which no name can be.
func nameFromC(name *C.song_rights_TextOrNone) string {
	if !name.is_some {
		return ""
	}
	return textFromC(&name.value)
}

func territoryFromC(territory *C.song_rights_Territory) Territory {
	return Territory{bool(territory.is_except), listFromC(&territory.codes.data, territory.codes.size, textFromC)}
}

func periodFromC(period *C.song_rights_Period) Period {
	return Period{endFromC(&period.first), endFromC(&period.last)}
}

func endFromC(end *C.song_rights_DateOrNone) Date {
	if !end.is_some {
		return Date{}
	}
	return On(int(end.value.year), time.Month(end.value.month), int(end.value.day))
}

var reasons = map[C.song_rights_Reason]error{
	C.song_rights_Reason_invalid:          ErrInvalid,
	C.song_rights_Reason_not_held:         ErrNotHeld,
	C.song_rights_Reason_frozen:           ErrFrozen,
	C.song_rights_Reason_medley_or_claims: ErrMedleyOrClaims,
	C.song_rights_Reason_circular:         ErrCircular,
	C.song_rights_Reason_conflict:         ErrConflict,
	C.song_rights_Reason_has_dependents:   ErrHasDependents,
}

// refusalFromC turns the refusal in a result's union into an error.
func refusalFromC(union unsafe.Pointer) error {
	refusal := (*C.song_rights_Refusal)(union)
	return fmt.Errorf("%w: %s", reasons[refusal.reason], textFromC(&refusal.message))
}
