package songrights

import "testing"

// WithoutHeaps makes each of the library's blocks come straight from the allocator, where a test can
// count it. A heap would carve them out of larger ones. The test's registers and answers are never
// freed.
func WithoutHeaps(t *testing.T) {
	realNew, realFree := newHeap, freeHeap
	newHeap, freeHeap = func() (*heap, error) { return nil, nil }, func(*heap) {}
	t.Cleanup(func() { newHeap, freeHeap = realNew, realFree })
}

// IsChangePending reports whether a change has its turn, or is waiting for it.
func IsChangePending(r *Register) bool {
	if !r.lock.TryRLock() {
		return true
	}
	r.lock.RUnlock()
	return false
}
