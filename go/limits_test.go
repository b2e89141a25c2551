package lifeguard

import (
	"errors"
	"fmt"
	"slices"
	"sync"
	"testing"
	"time"
)

func errorOf[T any](_ T, err error) error { return err }

func TestRefusalsChangeNothing(t *testing.T) {
	beach := twoTowers(t)
	before := must(beach.StretchReopened(at(5), "A"))
	for _, c := range []struct{ got, want error }{
		{errorOf(New(at(0), nil, Policy{})), ErrBadPolicy},
		{errorOf(New(at(0), []Tower{{Name: "A"}, {Name: "A"}}, usual)), ErrDuplicateTower},
		{errorOf(New(at(0), []Tower{{Name: "\xff"}}, usual)), ErrBadText},
		{errorOf(NewWithWalking(at(0), numberedTowers(3), usual, Walking{Times: []time.Duration{0}})), ErrBadPolicy},
		{errorOf(NewWithWalking(at(0), numberedTowers(2), usual, Walking{Times: []time.Duration{-1}})), ErrBadPolicy},
		{errorOf(NewWithWalking(at(0), numberedTowers(2), usual, Walking{Times: []time.Duration{time.Hour + 1}})), ErrBadPolicy},
		{errorOf(NewWithWalking(at(0), nil, usual, Walking{Reach: -1})), ErrBadPolicy},
		{errorOf(beach.SignedIn(at(9), "")), ErrBlankName},
		{errorOf(beach.SignedIn(at(9), "Bo")), ErrAlreadyOnDuty},
		{errorOf(beach.SignedIn(at(9), "Cy", "\xff")), ErrBadText},
		{errorOf(beach.SignedInAt(at(9), "Cy", "Z")), ErrUnknownTower},
		{errorOf(beach.SignedInAt(at(9), "Cy", "")), ErrUnknownTower},
		{errorOf(beach.SignedInAt(at(9), "Cy", "\xff")), ErrBadText},
		{errorOf(beach.Arrived(at(9), "Bo", "B")), ErrNotSentThere},
		{errorOf(beach.Arrived(at(9), "Bo", "Z")), ErrUnknownTower},
		{errorOf(beach.HeldUp(at(9), "Bo", "A", at(10))), ErrNotSentThere},
		{errorOf(beach.HeldUp(at(9), "Bo", "Z", at(10))), ErrUnknownTower},
		{errorOf(beach.HeldUp(at(9), "\xff", "A", at(10))), ErrBadText},
		{errorOf(beach.HeldUp(at(9), "Bo", "A", at(10).AddDate(30_000, 0, 0))), ErrBadTime},
		{errorOf(beach.Absent(at(9), "Bo\x00")), ErrUnknownGuard},
		{errorOf(beach.RescueOver(at(9), "A")), ErrNoRescueThere},
		{errorOf(beach.StretchClosed(at(4), "A")), ErrOutOfDate},
		{errorOf(beach.Tick(at(9).AddDate(0, 0, 1))), ErrBadTime},
		{errorOf(beach.Tick(at(9).AddDate(30_000, 0, 0))), ErrBadTime},
	} {
		if !errors.Is(c.got, c.want) {
			t.Errorf("got %v, want %v", c.got, c.want)
		}
	}
	expect(t, errorOf(beach.Absent(at(9), "Di")).Error(), `unknown guard: "Di"`)
	expect(t, must(beach.Tick(at(5))), before)
}

func TestARescueIsNeverRefusedForItsDate(t *testing.T) {
	for _, years := range []int{1, 30_000, -1, -30_000} {
		beach := twoTowers(t)
		must(beach.Tick(at(10)))
		board, err := beach.EnteredWater(at(10).AddDate(years, 0, 0), "Bo", "A")
		expect(t, err, nil)
		expect(t, board.Now, at(10))
		expect(t, named(board, "Bo").Task, Rescue)

		// Only a date that's too far ahead is replaced by the clock's.
		expect(t, errors.Is(errorOf(beach.RescueOver(at(9), "A")), ErrOutOfDate), years > 0)
	}
}

func TestTheEndsOfTime(t *testing.T) {
	beach := must(New(earliest, []Tower{{Name: "A"}}, usual))
	defer beach.Release()
	must(beach.SignedIn(earliest, "Bo"))
	must(beach.Arrived(earliest, "Bo", "A"))
	expect(t, errors.Is(errorOf(beach.Tick(latest)), ErrBadTime), true)

	// A Duration holds 292 years.
	var board Board
	for day := range 300 * 365 {
		board = must(beach.Tick(earliest.UTC().AddDate(0, 0, day)))
	}
	expect(t, named(board, "Bo").Watched, 1<<63-1)

	last := must(New(latest.Add(-time.Hour), nil, usual))
	defer last.Release()
	expect(t, must(last.Tick(latest)).Now, latest)
}

func TestRelease(t *testing.T) {
	beach := twoTowers(t)
	board := must(beach.Tick(at(1)))
	beach.Release()
	expect(t, errorOf(beach.Tick(at(2))), ErrReleased)
	expect(t, board.Guards[0].Guard, "Zoë")
}

func TestReportsDoNotLeak(t *testing.T) {
	beach := twoTowers(t)
	heapAfter := func(reports int) uint64 {
		for range reports {
			must(beach.Tick(at(5)))
			expect(t, errors.Is(errorOf(beach.Absent(at(5), "nobody")), ErrUnknownGuard), true)
		}
		return uint64(beach.heap.size)
	}
	settled := heapAfter(100)
	expect(t, heapAfter(20_000), settled)
}

func numberedTowers(count int) []Tower {
	towers := make([]Tower, count)
	for i := range towers {
		towers[i].Name = fmt.Sprint("T", i)
	}
	return towers
}

// Each guard reports from their own goroutine, so the times arrive out of order too.
func TestRadiosAtTheSameTime(t *testing.T) {
	const count = 24
	beach := must(New(at(0), numberedTowers(count), usual))
	defer beach.Release()

	var radios sync.WaitGroup
	for i := range count {
		radios.Add(1)
		go func() {
			defer radios.Done()
			order := must(beach.SignedIn(at(i), fmt.Sprint("G", i))).Orders[0]
			must(beach.Arrived(at(i), order.Guard, order.Tower))
			for range 100 {
				must(beach.Tick(at(i)))
			}
		}()
	}
	radios.Wait()

	board := must(beach.Tick(at(0)))
	expect(t, board.Now, at(count-1))
	for _, stretch := range board.Stretches {
		expect(t, stretch.Cover, Staffed)
	}
}

// This is far longer than any real chain of towers.
func TestEveryoneGetsBreaksOnAVeryLongBeach(t *testing.T) {
	skills := []string{"surf", "rocks"}
	towers := numberedTowers(100)
	for i := range towers {
		towers[i].Needs = skills[:i%3]
	}
	beach := must(New(at(0), towers, usual))
	defer beach.Release()
	for i := range 160 {
		must(beach.SignedIn(at(0), fmt.Sprint("G", i), skills[:i%3]...))
	}

	var longest time.Duration
	for minute := 2; minute <= 8*60; minute += 2 {
		board := must(beach.Tick(at(minute)))
		if minute > 10 && slices.ContainsFunc(board.Stretches, func(s Stretch) bool { return s.Cover != Staffed }) {
			t.Fatalf("a tower is empty at minute %d", minute)
		}
		for _, guard := range board.Guards {
			longest = max(longest, guard.Watched)
			if guard.Task == Walk {
				must(beach.Arrived(at(minute), guard.Guard, guard.Tower))
			}
		}
	}
	t.Log("the longest watch was", longest)
	if longest > 2*usual.WatchBeforeBreak {
		t.Fail()
	}
}
