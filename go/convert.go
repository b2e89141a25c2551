package lifeguard

// #include <stdlib.h>
// #include "library.h"
import "C"

import (
	"cmp"
	"fmt"
	"time"
	"unicode/utf8"
	"unsafe"
)

// An arena owns C memory, and notes any argument that the library couldn't take. Passing such an
// argument would stop the call, and the Beach would be lost with it.
type arena struct {
	blocks []unsafe.Pointer
	err    error
}

func allocate[T any](a *arena, count int) *T {
	var item T
	block := C.calloc(C.size_t(max(count, 1)), C.size_t(unsafe.Sizeof(item)))
	if block == nil {
		panic("lifeguard: out of memory")
	}
	a.blocks = append(a.blocks, block)
	return (*T)(block)
}

func (a *arena) free() {
	for _, block := range a.blocks {
		C.free(block)
	}
	a.blocks = nil
}

// The range of the library's times, about 18,000 years on each side of 1970.
var earliest, latest = time.UnixMicro(-1 << 59), time.UnixMicro(1 << 59)

func (a *arena) moment(t time.Time) C.lifeguard_Moment {
	if t.Before(earliest) || t.After(latest) {
		a.err = fmt.Errorf("%w: %v", ErrBadTime, t)
	}
	return C.lifeguard_Moment(t.UnixMicro())
}

// nearestInRange is for a report that mustn't be refused for its date.
func nearestInRange(t time.Time) time.Time {
	switch {
	case t.Before(earliest):
		return earliest.In(t.Location())
	case t.After(latest):
		return latest.In(t.Location())
	}
	return t
}

func (a *arena) text(s string) C.lifeguard_Text {
	if !utf8.ValidString(s) {
		a.err = fmt.Errorf("%w: %q", ErrBadText, s)
	}
	data := allocate[byte](a, len(s))
	copy(unsafe.Slice(data, len(s)), s)
	return C.lifeguard_Text{data: (*C.char)(unsafe.Pointer(data)), size: C.size_t(len(s))}
}

func toList[From, To any](a *arena, items []From, convert func(From) To) (*To, C.size_t) {
	data := allocate[To](a, len(items))
	for i, item := range items {
		unsafe.Slice(data, len(items))[i] = convert(item)
	}
	return data, C.size_t(len(items))
}

func (a *arena) texts(items []string) C.lifeguard_TextList {
	data, size := toList(a, items, a.text)
	return C.lifeguard_TextList{data: data, size: size}
}

func (a *arena) towers(towers []Tower) C.lifeguard_TowerSlice {
	data, size := toList(a, towers, func(tower Tower) C.lifeguard_Tower {
		return C.lifeguard_Tower{name: a.text(tower.Name), needs: a.texts(tower.Needs)}
	})
	return C.lifeguard_TowerSlice{data: data, size: size}
}

// toWalkingTime rounds away from zero, so that a time that's just out of range stays so.
func toWalkingTime(d time.Duration) C.lifeguard_Duration {
	return C.lifeguard_Duration(d.Microseconds() + int64(cmp.Compare(d%time.Microsecond, 0)))
}

func (a *arena) walkingTimes(times []time.Duration) C.lifeguard_DurationSlice {
	data, size := toList(a, times, toWalkingTime)
	return C.lifeguard_DurationSlice{data: data, size: size}
}

func toPolicy(policy Policy, reach time.Duration) C.lifeguard_Policy {
	return C.lifeguard_Policy{
		watch_before_break: C.lifeguard_Duration(policy.WatchBeforeBreak.Microseconds()),
		break_length:       C.lifeguard_Duration(policy.BreakLength.Microseconds()),
		late_after:         C.lifeguard_Duration(policy.LateAfter.Microseconds()),
		backups:            C.int64_t(policy.Backups),
		max_bumps:          C.int64_t(policy.MaxBumps),
		reach:              C.lifeguard_DurationOrNone{is_some: reach != 0, value: toWalkingTime(reach)},
	}
}

type event struct {
	kind           C.uint8_t
	guard, tower   string
	qualifications []string
	place          *string   // Where a guard signs in, if they say.
	expected       time.Time // When a walker who is held up expects to arrive.
}

func (a *arena) event(e event) *C.lifeguard_Event {
	result := allocate[C.lifeguard_Event](a, 1)
	result.kind = e.kind
	payload := unsafe.Pointer(&result.anon0)
	switch e.kind {
	case C.lifeguard_Event_signed_in:
		entry := C.lifeguard_SignIn{guard: a.text(e.guard), qualifications: a.texts(e.qualifications)}
		if e.place != nil {
			entry.tower = C.lifeguard_TextOrNone{is_some: true, value: a.text(*e.place)}
		}
		*(*C.lifeguard_SignIn)(payload) = entry
	case C.lifeguard_Event_arrived, C.lifeguard_Event_entered_water:
		*(*C.lifeguard_GuardAt)(payload) = C.lifeguard_GuardAt{guard: a.text(e.guard), tower: a.text(e.tower)}
	case C.lifeguard_Event_held_up:
		*(*C.lifeguard_Delay)(payload) = C.lifeguard_Delay{guard: a.text(e.guard), tower: a.text(e.tower), expected: a.moment(e.expected)}
	case C.lifeguard_Event_absent:
		*(*C.lifeguard_Text)(payload) = a.text(e.guard)
	case C.lifeguard_Event_rescue_over, C.lifeguard_Event_closed, C.lifeguard_Event_reopened:
		*(*C.lifeguard_Text)(payload) = a.text(e.tower)
	}
	return result
}

// An empty list's or text's pointer may be one that Go mustn't hold, so these take the pointer's
// address, and only load it if there's something to read.

func fromList[From, To any](data **From, size C.size_t, convert func(*From) To) []To {
	var items []To
	for i := range size {
		items = append(items, convert(&unsafe.Slice(*data, size)[i]))
	}
	return items
}

func fromText(text *C.lifeguard_Text) string {
	if text.size == 0 {
		return ""
	}
	return string(unsafe.Slice((*byte)(unsafe.Pointer(text.data)), text.size))
}

func fromOptionalText(text *C.lifeguard_TextOrNone) string {
	if !text.is_some {
		return ""
	}
	return fromText(&text.value)
}

func fromTexts(list *C.lifeguard_TextList) []string {
	return fromList(&list.data, list.size, fromText)
}

var tasks = [...]Task{
	C.lifeguard_Task_stand_by:   StandBy,
	C.lifeguard_Task_take_break: TakeBreak,
	C.lifeguard_Task_walk:       Walk,
	C.lifeguard_Task_watch:      Watch,
	C.lifeguard_Task_back_up:    BackUp,
	C.lifeguard_Task_rescue:     Rescue,
	C.lifeguard_Task_absent:     Absent,
}

var covers = [...]Cover{
	C.lifeguard_Cover_staffed:   Staffed,
	C.lifeguard_Cover_widened:   Widened,
	C.lifeguard_Cover_uncovered: Uncovered,
	C.lifeguard_Cover_closed:    Closed,
}

var reasons = [...]error{
	C.lifeguard_Reason_bad_policy:      ErrBadPolicy,
	C.lifeguard_Reason_blank_name:      ErrBlankName,
	C.lifeguard_Reason_duplicate_tower: ErrDuplicateTower,
	C.lifeguard_Reason_unknown_tower:   ErrUnknownTower,
	C.lifeguard_Reason_unknown_guard:   ErrUnknownGuard,
	C.lifeguard_Reason_already_on_duty: ErrAlreadyOnDuty,
	C.lifeguard_Reason_not_sent_there:  ErrNotSentThere,
	C.lifeguard_Reason_no_rescue_there: ErrNoRescueThere,
	C.lifeguard_Reason_out_of_date:     ErrOutOfDate,
	C.lifeguard_Reason_bad_time:        ErrBadTime,
}

func fromRefusal(refusal *C.lifeguard_Refusal) error {
	return fmt.Errorf("%w: %q", reasons[refusal.reason], fromText(&refusal.subject))
}

func fromStretch(s *C.lifeguard_Stretch) Stretch {
	return Stretch{Tower: fromText(&s.tower), Cover: covers[s.cover], Watchers: fromTexts(&s.watchers)}
}

func fromBoard(board *C.lifeguard_Board, zone *time.Location) Board {
	fromAssignment := func(a *C.lifeguard_Assignment) Assignment {
		result := Assignment{
			Guard:       fromText(&a.guard),
			Task:        tasks[a.task],
			Tower:       fromOptionalText(&a.tower),
			AlsoWatches: fromOptionalText(&a.also_watches),
			Place:       fromOptionalText(&a.place),
			// Sub saturates at the 292 years that a Duration holds, where multiplying would wrap.
			Watched: time.UnixMicro(int64(a.watched)).Sub(time.UnixMicro(0)),
		}
		if a.until.is_some {
			result.Until = time.UnixMicro(int64(a.until.value)).In(zone)
		}
		return result
	}
	return Board{
		Now:           time.UnixMicro(int64(board.now)).In(zone),
		Orders:        fromList(&board.orders.data, board.orders.size, fromAssignment),
		Guards:        fromList(&board.guards.data, board.guards.size, fromAssignment),
		Stretches:     fromList(&board.stretches.data, board.stretches.size, fromStretch),
		ToClose:       fromTexts(&board.to_close),
		ShortOfBackup: fromTexts(&board.short_of_backup),
		Late:          fromTexts(&board.late),
	}
}
