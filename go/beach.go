// Package lifeguard moves lifeguards along a chain of towers for relief and breaks, and rearranges
// cover when one of them enters the water. Every decision is made by the Stet library in lib/.
package lifeguard

// #cgo LDFLAGS: ${SRCDIR}/lib/liblifeguard.a
// #include "library.h"
import "C"

import (
	_ "embed"
	"fmt"
	"runtime"
	"sync"
	"time"
	"unsafe"
)

// Go's build cache ignores an archive in LDFLAGS, but does notice when an embedded file changes.
//
//go:embed lib/liblifeguard.a
var _ string

// Beach is one chain of towers and its guards. Any number of goroutines may report to it.
//
// Its clock is the latest time that it has accepted. Every report but EnteredWater returns
// ErrBadTime if it's dated more than 24 hours after that.
type Beach struct {
	mutex  sync.Mutex
	memory arena // Holds heap and handle.
	heap   *C.lifeguard_Heap
	handle *C.lifeguard_Beach
}

// New starts a day with no guards. The towers are in their order along the shore, and it takes
// no time to walk between them.
func New(now time.Time, towers []Tower, policy Policy) (*Beach, error) {
	return NewWithWalking(now, towers, policy, Walking{})
}

// NewWithWalking is New for a beach that gives its walking times. It returns ErrBadPolicy if they're
// out of range, there's the wrong number of them, or the reach is below zero.
func NewWithWalking(now time.Time, towers []Tower, policy Policy, walking Walking) (*Beach, error) {
	var args arena
	defer args.free()
	cTowers, cPolicy, cNow := args.towers(towers), toPolicy(policy, walking.Reach), args.moment(now)
	cTimes := args.walkingTimes(walking.Times)
	if args.err != nil {
		return nil, args.err
	}

	b := &Beach{}
	b.heap = allocate[C.lifeguard_Heap](&b.memory, 1)
	result := allocate[C.lifeguard_BeachOrRefusal](&b.memory, 1)
	err := try(func() C.lifeguard_TryStatus {
		return C.lifeguard_try_Beach_new(b.heap, cTowers, &cPolicy, cNow, cTimes, result)
	})
	if err == nil && result.kind != C.lifeguard_BeachOrRefusal_ok {
		err = fromRefusal((*C.lifeguard_Refusal)(unsafe.Pointer(&result.anon0)))
	}
	if err != nil {
		b.Release()
		return nil, err
	}
	b.handle = (*C.lifeguard_Beach)(unsafe.Pointer(&result.anon0))
	return b, nil
}

// Release frees the Beach, which the garbage collector can't do. It's safe to call twice.
func (b *Beach) Release() {
	b.mutex.Lock()
	defer b.mutex.Unlock()
	if b.heap != nil {
		C.lifeguard_free_heap(b.heap)
		b.heap, b.handle = nil, nil
		b.memory.free()
	}
}

// Tick reports that only time has passed. Call it often, since only a report starts or ends a break,
// or replaces a guard who is late.
func (b *Beach) Tick(now time.Time) (Board, error) {
	return b.report(now, event{kind: C.lifeguard_Event_tick})
}

// SignedIn reports that a new or absent guard is ready for duty, at the first tower.
func (b *Beach) SignedIn(now time.Time, guard string, qualifications ...string) (Board, error) {
	return b.report(now, event{kind: C.lifeguard_Event_signed_in, guard: guard, qualifications: qualifications})
}

// SignedInAt is SignedIn for a guard who is at the given tower.
func (b *Beach) SignedInAt(now time.Time, guard, tower string, qualifications ...string) (Board, error) {
	return b.report(now, event{kind: C.lifeguard_Event_signed_in, guard: guard, qualifications: qualifications, place: &tower})
}

// Arrived reports that a guard has reached the tower or the rescue that they were sent to. A late
// walker whose tower someone else has taken over since, and which still has a guard, becomes a spare.
func (b *Beach) Arrived(now time.Time, guard, tower string) (Board, error) {
	return b.report(now, event{kind: C.lifeguard_Event_arrived, guard: guard, tower: tower})
}

// HeldUp reports that a guard has been stopped on their walk to a tower, and when they now expect to
// get there. They're then due at that time plus LateAfter, if that's later than they were due,
// however long their walk. It gives no time to a walker who is already late, or if it's dated
// before the board that ordered the walk. Once a walker has more time, no spare waits for their
// move.
//
// It returns ErrNotSentThere if the guard isn't walking to that tower, or is backup, and ErrBadTime
// if the expected time is more than 30 minutes after the time that its board would show.
func (b *Beach) HeldUp(now time.Time, guard, tower string, expected time.Time) (Board, error) {
	return b.report(now, event{kind: C.lifeguard_Event_held_up, guard: guard, tower: tower, expected: expected})
}

// EnteredWater reports that a guard has gone into a tower's stretch, to start a rescue or join one.
// It's never refused for its date. One that's more than 24 hours ahead is taken as the Beach's time.
func (b *Beach) EnteredWater(now time.Time, guard, tower string) (Board, error) {
	return b.report(nearestInRange(now), event{kind: C.lifeguard_Event_entered_water, guard: guard, tower: tower})
}

// RescueOver reports that the rescue in a tower's stretch has ended, and its guards are free. One
// who had been reported absent is absent again. It returns ErrOutOfDate if it's dated before any
// report of a guard going into that water.
func (b *Beach) RescueOver(now time.Time, tower string) (Board, error) {
	return b.report(now, event{kind: C.lifeguard_Event_rescue_over, tower: tower})
}

// Absent reports that a guard is gone, from wherever they were. They're sent nowhere until they sign
// in, even if they help in a rescue.
func (b *Beach) Absent(now time.Time, guard string) (Board, error) {
	return b.report(now, event{kind: C.lifeguard_Event_absent, guard: guard})
}

// StretchClosed reports that a tower's stretch has been closed to swimmers. It returns ErrOutOfDate
// if it's dated before any report that the stretch was reopened.
func (b *Beach) StretchClosed(now time.Time, tower string) (Board, error) {
	return b.report(now, event{kind: C.lifeguard_Event_closed, tower: tower})
}

// StretchReopened reports that a tower's stretch is open again.
func (b *Beach) StretchReopened(now time.Time, tower string) (Board, error) {
	return b.report(now, event{kind: C.lifeguard_Event_reopened, tower: tower})
}

func (b *Beach) report(now time.Time, e event) (Board, error) {
	var args arena
	defer args.free()
	cEvent, cNow := args.event(e), args.moment(now)
	if args.err != nil {
		return Board{}, args.err
	}

	b.mutex.Lock()
	defer b.mutex.Unlock()
	if b.handle == nil {
		return Board{}, ErrReleased
	}
	result := allocate[C.lifeguard_BoardOrRefusal](&args, 1)
	err := try(func() C.lifeguard_TryStatus {
		return C.lifeguard_try_Beach_report(b.heap, b.handle, cNow, cEvent, result)
	})
	if err != nil {
		return Board{}, err
	}

	if result.kind != C.lifeguard_BoardOrRefusal_ok {
		refusal := (*C.lifeguard_Refusal)(unsafe.Pointer(&result.anon0))
		defer C.lifeguard_try_drop_Refusal(b.heap, refusal)
		return Board{}, fromRefusal(refusal)
	}
	board := (*C.lifeguard_Board)(unsafe.Pointer(&result.anon0))
	defer C.lifeguard_try_drop_Board(b.heap, board)
	return fromBoard(board, now.Location()), nil
}

// try stays on one thread, because that's where the library keeps the reason that a call stopped.
func try(call func() C.lifeguard_TryStatus) error {
	runtime.LockOSThread()
	defer runtime.UnlockOSThread()
	switch call() {
	case C.lifeguard_RETURNED:
		return nil
	case C.lifeguard_HEAP_LOST:
		return fmt.Errorf("%w in an earlier call", ErrStopped)
	default:
		return fmt.Errorf("%w: %s", ErrStopped, C.GoString(C.lifeguard_stopped()))
	}
}
