package lifeguard

import (
	"errors"
	"time"
)

// Tower is a tower, and the stretch of water in front of it.
type Tower struct {
	Name  string
	Needs []string // A guard needs all of these qualifications.
}

// Policy is the beach's own rules. Every field but MaxBumps has to be more than zero.
type Policy struct {
	WatchBeforeBreak time.Duration // How long a guard watches before a break is due.
	BreakLength      time.Duration
	LateAfter        time.Duration // A walk that overruns its walking time by more is reported as late.
	Backups          int           // How many guards follow one who enters the water.
	MaxBumps         int           // How many towers before the one being relieved a relief may join.
}

// Walking says how far apart the towers are, and how far backup should come from.
type Walking struct {
	// Times has the walking time between each tower and the next, from zero to one hour. If it's
	// empty, they're all zero.
	Times []time.Duration
	// Guards whose walk is at most Reach are called on first as backup. With zero, everyone's is.
	Reach time.Duration
}

// Task is the kind of thing that a guard is to do.
type Task string

const (
	StandBy   Task = "stand by"
	TakeBreak Task = "take a break"
	Walk      Task = "walk to"
	Watch     Task = "watch"
	BackUp    Task = "back up"
	Rescue    Task = "rescue at"
	Absent    Task = "absent"
)

// Assignment is what one guard is to do. Fields that don't apply are zero.
type Assignment struct {
	Guard       string
	Task        Task
	Tower       string
	AlsoWatches string        // The neighboring stretch that's watched as well.
	Until       time.Time     // When a walk or a break should be over.
	Watched     time.Duration // The time spent on towers since the last full rest.
	Place       string        // The tower where they last signed in, arrived or went into the water.
}

// Cover says how a stretch is watched.
type Cover string

const (
	Staffed   Cover = "staffed"   // Its own tower has a guard.
	Widened   Cover = "widened"   // One neighbor or both are watching it.
	Uncovered Cover = "uncovered" // It's open, and nobody is watching it.
	Closed    Cover = "closed"
)

// Stretch is the water in front of one tower.
type Stretch struct {
	Tower    string
	Cover    Cover
	Watchers []string
}

// Board is the answer to a report. It's a copy, which the caller may keep.
type Board struct {
	Now           time.Time    // The latest time that has been accepted.
	Orders        []Assignment // What this report changed, to be sent over the radio.
	Guards        []Assignment // Everyone, in the order that they first signed in.
	Stretches     []Stretch    // Every stretch, in order along the shore.
	ToClose       []string     // The uncovered stretches, which should be closed.
	ShortOfBackup []string     // The rescues that lack backup, with nobody qualified left.
	Late          []string     // The guards who should have arrived by now.
}

// A refused call wraps one of these errors, and changes nothing.
var (
	ErrBadPolicy      = errors.New("bad policy setting")
	ErrBlankName      = errors.New("blank name")
	ErrDuplicateTower = errors.New("duplicate tower")
	ErrUnknownTower   = errors.New("unknown tower")
	ErrUnknownGuard   = errors.New("unknown guard")
	ErrAlreadyOnDuty  = errors.New("guard is already on duty")
	ErrNotSentThere   = errors.New("guard wasn't sent there")
	ErrNoRescueThere  = errors.New("no rescue is under way there")
	ErrOutOfDate      = errors.New("report is out of date")
	ErrBadText        = errors.New("text isn't valid UTF-8")
	ErrBadTime        = errors.New("time is out of range")
	ErrReleased       = errors.New("the beach has been released")
)

// ErrStopped means that the library panicked or ran out of memory. The Beach's state is lost.
var ErrStopped = errors.New("the library stopped")
