package lifeguard

import (
	"errors"
	"reflect"
	"slices"
	"testing"
	"time"
)

var usual = Policy{
	WatchBeforeBreak: 30 * time.Minute,
	BreakLength:      15 * time.Minute,
	LateAfter:        5 * time.Minute,
	Backups:          1,
	MaxBumps:         2,
}

func at(minute int) time.Time { return time.Date(2027, 7, 1, 9, minute, 0, 0, time.UTC) }

func must[T any](value T, err error) T {
	if err != nil {
		panic(err)
	}
	return value
}

func expect[T any](t *testing.T, got, want T) {
	t.Helper()
	if !reflect.DeepEqual(got, want) {
		t.Fatalf("got  %+v\nwant %+v", got, want)
	}
}

func named(board Board, guard string) Assignment {
	return board.Guards[slices.IndexFunc(board.Guards, func(a Assignment) bool { return a.Guard == guard })]
}

// Zoë has been on B since minute 0, and Bo on A since minute 1.
func twoTowers(t *testing.T) *Beach {
	beach := must(New(at(0), []Tower{{Name: "A"}, {Name: "B", Needs: []string{"surf"}}}, usual))
	t.Cleanup(beach.Release)
	must(beach.SignedIn(at(0), "Zoë", "boat", "surf"))
	must(beach.Arrived(at(0), "Zoë", "B"))
	must(beach.SignedIn(at(0), "Bo", "surf"))
	must(beach.Arrived(at(1), "Bo", "A"))
	return beach
}

func TestRotation(t *testing.T) {
	beach := twoTowers(t)
	expect(t, must(beach.SignedIn(at(2), "Cy", "surf")).Orders, []Assignment{{Guard: "Cy", Task: StandBy, Place: "A"}})
	expect(t, must(beach.Tick(at(30))).Orders, []Assignment{{Guard: "Cy", Task: Walk, Tower: "A", Until: at(35), Place: "A"}})
	expect(t, must(beach.Tick(at(36))).Late, []string{"Cy"})
	must(beach.Arrived(at(37), "Cy", "A"))
	expect(t, must(beach.Arrived(at(40), "Bo", "B")).Orders, []Assignment{
		{Guard: "Zoë", Task: TakeBreak, Until: at(55), Watched: 40 * time.Minute, Place: "B"},
		{Guard: "Bo", Task: Watch, Tower: "B", Watched: 36 * time.Minute, Place: "B"},
	})
}

func TestRescue(t *testing.T) {
	beach := twoTowers(t)
	must(beach.SignedInAt(at(1), "Cy", "B"))
	everyone := []Assignment{
		{Guard: "Zoë", Task: Watch, Tower: "B", AlsoWatches: "A", Watched: 10 * time.Minute, Place: "B"},
		{Guard: "Bo", Task: Rescue, Tower: "A", Watched: 9 * time.Minute, Place: "A"},
		{Guard: "Cy", Task: BackUp, Tower: "A", Until: at(15), Place: "B"},
	}
	expect(t, must(beach.EnteredWater(at(10), "Bo", "A")), Board{
		Now: at(10), Orders: everyone, Guards: everyone,
		Stretches: []Stretch{{"A", Widened, []string{"Zoë"}}, {"B", Staffed, []string{"Zoë"}}},
	})

	board := must(beach.Absent(at(11), "Cy"))
	expect(t, named(board, "Cy").Task, Absent)
	expect(t, board.ToClose, []string{"A", "B"})
	expect(t, must(beach.StretchClosed(at(11), "B")).Stretches, []Stretch{{"A", Uncovered, nil}, {"B", Closed, nil}})
	expect(t, must(beach.Absent(at(12), "Zoë")).ShortOfBackup, []string{"A"})
	expect(t, must(beach.RescueOver(at(20), "A")).ShortOfBackup, nil)
	expect(t, must(beach.StretchReopened(at(20), "B")).ToClose, []string{"A", "B"})
}

func TestWalking(t *testing.T) {
	towers := []Tower{{Name: "A", Needs: []string{"surf"}}, {Name: "B"}, {Name: "C"}}
	walking := Walking{Times: []time.Duration{2 * time.Minute, time.Hour}}
	beach := must(NewWithWalking(at(0), towers, usual, walking))
	defer beach.Release()
	expect(t, must(beach.SignedInAt(at(0), "Zoë", "C", "surf")).Orders, []Assignment{
		{Guard: "Zoë", Task: Walk, Tower: "A", Until: at(67), Place: "C"},
	})
}

func TestHeldUp(t *testing.T) {
	beach := must(New(at(0), []Tower{{Name: "A"}}, usual))
	defer beach.Release()
	must(beach.SignedIn(at(0), "Zoë"))
	expect(t, errors.Is(errorOf(beach.HeldUp(at(2), "Zoë", "A", at(33))), ErrBadTime), true)
	expect(t, must(beach.HeldUp(at(2), "Zoë", "A", at(32))).Orders, []Assignment{
		{Guard: "Zoë", Task: Walk, Tower: "A", Until: at(37), Place: "A"},
	})
	expect(t, must(beach.HeldUp(at(3), "Zoë", "A", time.Time{})).Orders, nil)
	expect(t, must(beach.Tick(at(37))).Late, nil)
	expect(t, must(beach.Tick(at(38))).Late, []string{"Zoë"})
}

func TestReach(t *testing.T) {
	for reach, backup := range map[time.Duration]string{0: "G3", 5 * time.Minute: "G1", 6 * time.Minute: "G3"} {
		walking := Walking{Times: []time.Duration{2 * time.Minute, 4 * time.Minute}, Reach: reach}
		beach := must(NewWithWalking(at(0), numberedTowers(3), usual, walking))
		defer beach.Release()
		for i, guard := range []string{"G0", "G1", "G2"} {
			tower := numberedTowers(3)[i].Name
			must(beach.SignedInAt(at(0), guard, tower))
			must(beach.Arrived(at(0), guard, tower))
		}
		must(beach.SignedIn(at(0), "G3"))

		guards := must(beach.EnteredWater(at(1), "G2", "T2")).Guards
		expect(t, guards[slices.IndexFunc(guards, func(a Assignment) bool { return a.Task == BackUp })].Guard, backup)
	}
}
