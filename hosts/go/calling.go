// How the calls in register.go reach the library: which heap they use, which lock they take, and
// what happens if one stops.

package songrights

// #include "library.h"
import "C"

import (
	"errors"
	"fmt"
	"runtime"
	"unsafe"
)

type (
	status  = C.song_rights_TryStatus
	outcome = C.song_rights_NothingOrRefusal

	// A heap records what its calls allocate, and frees it all if one of them stops. It serves one
	// call at a time, so the changes share the register's, and each question has its own.
	heap = C.song_rights_Heap
)

// These two are variables so that WithoutHeaps, in export_test.go, can replace them.
var newHeap = func() (*heap, error) {
	// The library keeps pointers to a heap, so it has to be in C's memory.
	block := C.calloc(1, C.sizeof_song_rights_Heap)
	if block == nil {
		return nil, fmt.Errorf("%w: Memory", ErrBroken)
	}
	return (*heap)(block), nil
}

// freeHeap frees a heap, and every value that was made with it.
var freeHeap = func(h *heap) {
	C.song_rights_free_heap(h)
	C.free(unsafe.Pointer(h))
}

// newRegister makes room for a register, and has build fill in its handle.
func newRegister(build func(*Register) error) (*Register, error) {
	h, err := newHeap()
	if err != nil {
		return nil, err
	}
	r := &Register{heap: h, handle: (*C.song_rights_Register)(C.malloc(C.sizeof_song_rights_Register))}
	if err := build(r); err != nil {
		r.free()
		return nil, err
	}
	return r, nil
}

// free waits for the calls in progress, and then frees the register if it's still open.
func (r *Register) free() {
	r.lock.Lock()
	defer r.lock.Unlock()
	if r.handle != nil {
		freeHeap(r.heap)
		C.free(unsafe.Pointer(r.handle))
		r.heap, r.handle = nil, nil
	}
}

// change makes a call that changes the register. The result is in the register's heap, so collect
// copies and frees it before the next call's turn.
func (r *Register) change(args *arguments, call func() status, collect func() error) error {
	r.lock.Lock()
	defer r.lock.Unlock()
	if err := errors.Join(r.unusable(), args.err); err != nil {
		return err
	}
	if r.broken = attempt(call); r.broken != nil {
		return r.broken
	}
	return collect()
}

// enter makes a claim, a sale or a withdrawal.
func (r *Register) enter(args *arguments, call func(*C.song_rights_ReceiptOrRefusal) status) (receipt Receipt, err error) {
	var result C.song_rights_ReceiptOrRefusal
	err = r.change(args, func() status { return call(&result) }, func() error {
		if result.kind == C.song_rights_ReceiptOrRefusal_failed {
			return r.takeRefusal(unsafe.Pointer(&result.anon0))
		}
		receipt = receipts[*(*C.song_rights_Receipt)(unsafe.Pointer(&result.anon0))]
		return nil
	})
	return receipt, err
}

// amend makes a change that has no result.
func (r *Register) amend(args *arguments, call func(*outcome) status) error {
	var result outcome
	return r.change(args, func() status { return call(&result) }, func() error {
		if result.kind == C.song_rights_NothingOrRefusal_failed {
			return r.takeRefusal(unsafe.Pointer(&result.anon0))
		}
		return nil
	})
}

// takeRefusal turns a change's refusal into an error, and frees it.
func (r *Register) takeRefusal(union unsafe.Pointer) error {
	defer C.song_rights_try_drop_Refusal(r.heap, (*C.song_rights_Refusal)(union))
	return refusalFromC(union)
}

// A reply is what the library gave back for a question. The union has the refusal or the answer.
type reply struct {
	ended     status
	isRefusal bool
	union     unsafe.Pointer
}

// ask makes a call that only reads the register, with a heap of its own. It lets go of the lock
// before fromC copies the answer out of that heap, so that no change waits for the copying.
func ask[CAnswer, Answer any](r *Register, args *arguments, fromC func(*CAnswer) Answer, call func(scratch *heap) reply) (Answer, error) {
	var none Answer
	scratch, err := newHeap()
	if err != nil {
		return none, err
	}
	defer freeHeap(scratch)

	var got reply
	err = r.read(args, func() status {
		got = call(scratch)
		return got.ended
	})
	if err != nil {
		return none, err
	}
	if got.isRefusal {
		return none, refusalFromC(got.union)
	}
	return fromC((*CAnswer)(got.union)), nil
}

// report asks a question whose answer is a list of pieces.
func (r *Register) report(args *arguments, call func(*heap, *C.song_rights_PieceListOrRefusal) status) ([]Piece, error) {
	return ask(r, args, piecesFromC, func(scratch *heap) reply {
		var result C.song_rights_PieceListOrRefusal
		ended := call(scratch, &result)
		return reply{ended, result.kind == C.song_rights_PieceListOrRefusal_failed, unsafe.Pointer(&result.anon0)}
	})
}

// read makes a call beside any other questions, while no change is running.
func (r *Register) read(args *arguments, call func() status) error {
	r.lock.RLock()
	defer r.lock.RUnlock()
	if err := errors.Join(r.unusable(), args.err); err != nil {
		return err
	}
	return attempt(call)
}

func (r *Register) unusable() error {
	if r.handle == nil {
		return ErrClosed
	}
	return r.broken
}

// attempt turns a call that stopped into an error.
func attempt(call func() status) error {
	// Why a call stopped belongs to the thread, so stay on one.
	runtime.LockOSThread()
	defer runtime.UnlockOSThread()
	if call() != C.song_rights_RETURNED {
		return fmt.Errorf("%w: %s", ErrBroken, C.GoString(C.song_rights_stopped()))
	}
	return nil
}
