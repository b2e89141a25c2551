package main

func Example() {
	main()
	// Output:
	// 09:00 Ana signs in
	//       Ana: walk to Point (due 09:05)
	//       CLOSE: Cove, Pier, Point
	// 09:02 Ana reaches Point
	//       Ana: watch Point and Pier
	//       CLOSE: Cove
	// 09:02 Ben signs in
	//       Ben: walk to Cove (due 09:07)
	//       CLOSE: Cove
	// 09:03 Ben reaches Cove
	//       Ben: watch Cove and Pier
	// 09:03 Cal signs in
	//       Cal: walk to Pier (due 09:08)
	// 09:05 Cal reaches Pier
	//       Ana: watch Point
	//       Ben: watch Cove
	//       Cal: watch Pier
	// 09:20 Dee signs in
	//       Dee: stand by
	// 09:32 the clock ticks
	//       Dee: walk to Cove (due 09:37)
	// 09:38 the clock ticks
	//       LATE: Dee
	// 09:39 Dee reaches Cove
	//       Ben: walk to Point (due 09:44)
	//       Dee: watch Cove
	// 09:43 Ben reaches Point
	//       Ana: take a break (due 09:58)
	//       Ben: watch Point
	// 09:50 Ben enters the water
	//       Ana: back up Point (due 09:55)
	//       Ben: rescue at Point
	//       CLOSE: Point
	// 09:51 Point is closed
	// 09:52 Ana reaches the rescue
	//       Ana: rescue at Point
	// 09:58 the rescue is over
	//       Ana: walk to Point (due 10:03)
	//       Ben: walk to Cove (due 10:03)
	// 10:00 Ana reaches Point
	//       Ana: watch Point
	// 10:00 Point is reopened
	// 10:02 Ben reaches Cove
	//       Ben: watch Cove
	//       Dee: walk to Pier (due 10:07)
	// 10:03 Cal enters the water
	//       Ana: watch Point and Pier
	//       Ben: watch Cove and Pier
	//       Cal: rescue at Pier
	//       Dee: back up Pier (due 10:08)
}
