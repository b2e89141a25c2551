// Morning plays a short radio log through the library, as the supervisors' service would, and
// prints what they would send back.
package main

import (
	"fmt"
	"log"
	"strings"
	"time"

	"lifeguard"
)

func at(minute int) time.Time { return time.Date(2027, 7, 1, 9, minute, 0, 0, time.UTC) }

func main() {
	beach, err := lifeguard.New(at(0), []lifeguard.Tower{
		{Name: "Cove"},
		{Name: "Pier"},
		{Name: "Point", Needs: []string{"surf"}},
	}, lifeguard.Policy{
		WatchBeforeBreak: 30 * time.Minute,
		BreakLength:      15 * time.Minute,
		LateAfter:        5 * time.Minute,
		Backups:          1,
		MaxBumps:         2,
	})
	if err != nil {
		log.Fatal(err)
	}
	defer beach.Release()

	hear("Ana signs in")(beach.SignedIn(at(0), "Ana", "surf"))
	hear("Ana reaches Point")(beach.Arrived(at(2), "Ana", "Point"))
	hear("Ben signs in")(beach.SignedIn(at(2), "Ben", "surf"))
	hear("Ben reaches Cove")(beach.Arrived(at(3), "Ben", "Cove"))
	hear("Cal signs in")(beach.SignedIn(at(3), "Cal"))
	hear("Cal reaches Pier")(beach.Arrived(at(5), "Cal", "Pier"))
	hear("Dee signs in")(beach.SignedIn(at(20), "Dee", "surf"))

	hear("the clock ticks")(beach.Tick(at(32)))
	hear("the clock ticks")(beach.Tick(at(38)))
	hear("Dee reaches Cove")(beach.Arrived(at(39), "Dee", "Cove"))
	hear("Ben reaches Point")(beach.Arrived(at(43), "Ben", "Point"))

	hear("Ben enters the water")(beach.EnteredWater(at(50), "Ben", "Point"))
	hear("Point is closed")(beach.StretchClosed(at(51), "Point"))
	hear("Ana reaches the rescue")(beach.Arrived(at(52), "Ana", "Point"))
	hear("the rescue is over")(beach.RescueOver(at(58), "Point"))
	hear("Ana reaches Point")(beach.Arrived(at(60), "Ana", "Point"))
	hear("Point is reopened")(beach.StretchReopened(at(60), "Point"))

	hear("Ben reaches Cove")(beach.Arrived(at(62), "Ben", "Cove"))
	hear("Cal enters the water")(beach.EnteredWater(at(63), "Cal", "Pier"))
}

// hear returns a function that prints a message along with the library's answer to it.
func hear(message string) func(lifeguard.Board, error) {
	return func(board lifeguard.Board, err error) {
		if err != nil {
			log.Fatalf("%s: %v", message, err)
		}
		fmt.Println(board.Now.Format("15:04"), message)
		for _, order := range board.Orders {
			fmt.Printf("      %s: %s\n", order.Guard, describe(order))
		}
		warn("CLOSE", board.ToClose)
		warn("NO BACKUP", board.ShortOfBackup)
		warn("LATE", board.Late)
	}
}

func describe(order lifeguard.Assignment) string {
	words := string(order.Task)
	if order.Tower != "" {
		words += " " + order.Tower
	}
	if order.AlsoWatches != "" {
		words += " and " + order.AlsoWatches
	}
	if !order.Until.IsZero() {
		words += order.Until.Format(" (due 15:04)")
	}
	return words
}

func warn(label string, names []string) {
	if len(names) > 0 {
		fmt.Printf("      %s: %s\n", label, strings.Join(names, ", "))
	}
}
