package songrights

import (
	"errors"
	"fmt"
	"math/big"
	"strings"
	"time"
)

// A Date is a day on the calendar, in the years 0 to 9999.
type Date struct {
	Year  int
	Month time.Month
	Day   int
}

// On returns the date with this year, month and day.
func On(year int, month time.Month, day int) Date { return Date{year, month, day} }

func (d Date) String() string { return fmt.Sprintf("%04d-%02d-%02d", d.Year, d.Month, d.Day) }

// A Period includes both of its dates. An end that's left out is open, so Period{} is all time.
type Period struct{ First, Last Date }

func (p Period) String() string {
	switch {
	case p == Period{}:
		return "at all times"
	case p.First == Date{}:
		return fmt.Sprint("through ", p.Last)
	case p.Last == Date{}:
		return fmt.Sprint("from ", p.First)
	}
	return fmt.Sprint("from ", p.First, " through ", p.Last)
}

// A Territory is some countries, or everywhere except some. A country is two capital letters.
type Territory struct {
	Except    bool
	Countries []string
}

func (t Territory) String() string {
	countries := strings.Join(t.Countries, " ")
	switch {
	case !t.Except:
		return "in " + countries
	case countries == "":
		return "everywhere"
	}
	return "everywhere except " + countries
}

// Everywhere returns all of a register's countries.
func Everywhere() Territory { return Territory{Except: true} }

// EverywhereExcept returns all of a register's countries but these.
func EverywhereExcept(countries ...string) Territory { return Territory{true, countries} }

// Only returns just these countries.
func Only(countries ...string) Territory { return Territory{false, countries} }

// Terms say how much of a song an entry is about, where and when.
type Terms struct {
	// Share is a fraction of the whole song, which is more than 0 and at most 1.
	Share     *big.Rat
	Territory Territory
	Period    Period
}

// A Receipt says what became of an entry with a reference, if it wasn't refused.
type Receipt string

const (
	// Entered means that the reference was new, and the entry has been made.
	Entered Receipt = "entered"
	// Repeat means that the entry had been made already, and stands. Nothing has changed.
	Repeat Receipt = "repeat"
	// RepeatOfStruck means that the entry had been made already, and was struck. It stays so.
	RepeatOfStruck Receipt = "repeat of a struck entry"
)

// A Kind says what an Entry is.
type Kind string

const (
	KindClaim      Kind = "claim"
	KindSale       Kind = "sale"
	KindWithdrawal Kind = "withdrawal"
)

// An Entry is a claim, a sale or a withdrawal that was accepted.
type Entry struct {
	Kind Kind
	// Reference is empty if the entry had none.
	Reference string
	Song      string
	// The share moves From one owner To another. A claim has no From, and a withdrawal has no To.
	From, To string
	Terms
	// Stands is false once the entry is struck.
	Stands bool
}

// String returns text such as "sale of 1/2 of Tide from Ann to Bo, in FR, at all times [s1]".
func (e Entry) String() string {
	names := "from " + e.From + " to " + e.To
	if e.Kind != KindSale {
		names = "by " + e.From + e.To
	}
	text := fmt.Sprintf("%s of %s of %s %s, %s, %s", e.Kind, e.Share.RatString(), e.Song, names, e.Territory, e.Period)
	if e.Reference != "" {
		text += " [" + e.Reference + "]"
	}
	if !e.Stands {
		text += " (struck)"
	}
	return text
}

// A Part is one of the songs in a medley, and how much of the medley it makes up.
type Part struct {
	Song  string
	Share *big.Rat
}

// Shares are what a song pays in one place. Payable, Unclaimed and Disputed add up to exactly one.
type Shares struct {
	// Payable is in order of owner, and has each owner once.
	Payable   []Holding
	Unclaimed *big.Rat
	Disputed  *big.Rat
	// Rivals are the claims behind Disputed, in order of song and then of owner.
	Rivals []Rival
}

// A Holding is the fraction of a song that's paid to one owner.
type Holding struct {
	Owner string
	Share *big.Rat
}

// A Rival is one side of a dispute. Its Share is of the Song that it names, which for a
// medley is one of the parts.
type Rival struct {
	Song, Owner string
	Share       *big.Rat
}

// String returns text such as "ann 1/3, unclaimed 2/3".
func (s Shares) String() string {
	var items, rivals []string
	for _, holding := range s.Payable {
		items = append(items, holding.Owner+" "+holding.Share.RatString())
	}
	if s.Unclaimed != nil && s.Unclaimed.Sign() > 0 {
		items = append(items, "unclaimed "+s.Unclaimed.RatString())
	}
	for _, rival := range s.Rivals {
		rivals = append(rivals, fmt.Sprintf("%s claims %s of %s", rival.Owner, rival.Share.RatString(), rival.Song))
	}
	if len(rivals) > 0 {
		items = append(items, fmt.Sprintf("disputed %s (%s)", s.Disputed.RatString(), strings.Join(rivals, ", ")))
	}
	return strings.Join(items, ", ")
}

// A Piece is some countries and dates in which a song's shares are the same.
type Piece struct {
	Territory Territory
	Period    Period
	Shares    Shares
}

func (p Piece) String() string { return fmt.Sprintf("%s, %s: %s", p.Territory, p.Period, p.Shares) }

// A Preview is what a strike would do.
type Preview struct {
	// Dependents are all of those that StrikeWithDependents would return, so none of them Stands.
	Dependents []Entry
	// Changes cover just the places where the shares or the rivals would differ, once each. They're
	// joined and ordered as pieces are.
	Changes []Change
}

// A Change is some countries and dates, with a song's shares there Now and After a strike.
type Change struct {
	Territory  Territory
	Period     Period
	Now, After Shares
}

func (c Change) String() string {
	return fmt.Sprintf("%s, %s: %s -> %s", c.Territory, c.Period, c.Now, c.After)
}

// Every error from a Register wraps one of these, for errors.Is. A call that returns one has
// changed nothing, unless it's ErrBroken.
var (
	// ErrInvalid means that a name, a reference, a share, a country, a date or a recipe makes no
	// sense, that a country isn't in the register's list, or that there's nothing to strike or correct.
	ErrInvalid = errors.New("invalid")
	// ErrNotHeld means that somewhere in the terms, the owner holds less than they'd give up.
	// From Correct, this and ErrFrozen may be about a later entry, which the message describes.
	ErrNotHeld = errors.New("not held")
	// ErrFrozen means that somewhere in the sale's terms, the song is in dispute.
	ErrFrozen = errors.New("frozen")
	// ErrMedleyOrClaims means that a song would have both a recipe and owners of its own.
	ErrMedleyOrClaims = errors.New("medley or claims")
	// ErrCircular means that a medley would contain itself.
	ErrCircular = errors.New("circular")
	// ErrConflict means that the reference already names a different entry.
	ErrConflict = errors.New("conflict")
	// ErrHasDependents means that other entries would have to be struck as well.
	ErrHasDependents = errors.New("has dependents")
	// ErrClosed means that the Register was closed, or didn't come from New or NewWithCountries.
	ErrClosed = errors.New("the register is closed")
	// ErrBroken means that the library ran out of memory, or met a bug of its own. If that happened
	// during any change, the Register answers nothing more, and has to be built again.
	ErrBroken = errors.New("the library stopped")
)
