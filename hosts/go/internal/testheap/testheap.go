// Package testheap gives the library an allocator that a test can count, pause and exhaust.
// Importing it puts that allocator in place, so only tests should.
package testheap

/*
#include <stdatomic.h>
#include <stdlib.h>
#include <unistd.h>
#include "../../lib/song_rights.h"

static atomic_long live_blocks, allocations, bytes, until_failure;
static atomic_bool should_pause, paused, exhausted;

// Returns false if this allocation has to fail.
static bool admit(size_t size) {
	allocations++;
	bytes += size;
	if (atomic_exchange(&should_pause, false)) {
		for (paused = true; paused;) usleep(100);
	}
	if (until_failure > 0 && --until_failure == 0) exhausted = true;
	return !exhausted;
}

static void *counted(void *block) {
	if (block) live_blocks++;
	return block;
}

static void *allocate(size_t size) { return admit(size) ? counted(malloc(size)) : NULL; }

static void *allocate_zeros(size_t size) { return admit(size) ? counted(calloc(1, size)) : NULL; }

static void *resize(void *block, size_t size) {
	if (!block) return allocate(size);
	return admit(size) ? realloc(block, size) : NULL;
}

static void release(void *block) {
	if (block) live_blocks--;
	free(block);
}

static void install(void) {
	static const song_rights_Allocator allocator = {allocate, allocate_zeros, resize, release};
	song_rights_use_allocator(&allocator);
}

static long count_blocks(void) { return live_blocks; }
static long count_allocations(void) { return allocations; }
static long count_bytes(void) { return bytes; }
static long set_failure(long nth) { exhausted = false; return atomic_exchange(&until_failure, nth); }
static void pause_next(void) { should_pause = true; }
static bool is_paused(void) { return paused; }
static void resume(void) { paused = false; }
*/
import "C"

import (
	"time"

	// Go's cache doesn't look at the header above. It does notice each new build of the library in
	// this package, and so compiles its importers again.
	_ "songrights"
)

func init() { C.install() }

// Blocks returns how many blocks the library has allocated and not freed.
func Blocks() int { return int(C.count_blocks()) }

// AllocationsIn returns how many times the library allocates during some calls.
func AllocationsIn(calls func()) int {
	before := C.count_allocations()
	calls()
	return int(C.count_allocations() - before)
}

// BytesIn returns how much memory the library asks for during some calls, including any that it
// gives back.
func BytesIn(calls func()) int {
	before := C.count_bytes()
	calls()
	return int(C.count_bytes() - before)
}

// FailNth makes a call in which the nth allocation fails, counting from 1. So do the later ones,
// since a heap may ask again. It reports whether the call got that far.
func FailNth(nth int, call func()) bool {
	C.set_failure(C.long(nth))
	call()
	return C.set_failure(0) == 0
}

// PauseIn starts a call in a new goroutine, and holds it inside the library, at its first
// allocation. The result lets the call go on, and waits for it to end.
func PauseIn(call func()) (finish func()) {
	C.pause_next()
	done := make(chan struct{})
	go func() {
		defer close(done)
		call()
	}()
	for !C.is_paused() {
		select {
		case <-done:
			panic("the call allocated nothing")
		case <-time.After(time.Millisecond):
		}
	}
	return func() {
		C.resume()
		<-done
	}
}
