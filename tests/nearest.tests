import ../src/state { Policy }
import ./radio { Radio, arrival, four_towers, going_in, no_bumps }

test "the nearest spare is backup, and the other takes the tower" {
  var day = four_towers([("ed", "A"), ("flo", "D")])
  expect day.send_at(10m, going_in("di", "D"))
    == "cy watch C+D, di rescue D, ed walk D, flo back_up D"
  expect day.due_times() == [("ed", 27m), ("flo", 15m)]
  expect day.send_at(11m, arrival("flo", "D")) == "flo rescue D"
  expect day.tick(27m) == "" and day.board.late.is_empty()
  expect day.tick(27m + 1s) == "" and day.board.late == ["ed"]
}

test "a guard comes off a tower if no spare is within reach, even if they aren't either" {
  var day = four_towers([("ed", "A")], Policy { ..no_bumps, reach: each(1m, 7m, 12m - 1us) })
  expect day.send_at(10m, going_in("di", "D"))
    == "bo watch B+C, cy back_up D, di rescue D, ed walk C"
  expect day.due_times() == [("cy", 21m), ("ed", 21m)] and day.board.to_close == ["D"]
}

test "a spare who is just within reach goes before a nearer guard on a tower" {
  var day = four_towers([("ed", "A")], Policy { ..no_bumps, reach: each<Duration?>(12m, 2h, none) })
  expect day.send_at(10m, going_in("di", "D")) == "cy watch C+D, di rescue D, ed back_up D"
  expect day.due_times() == [("ed", 27m)]
}

test "beyond reach, a spare goes before a guard on a tower who is just as near" {
  var day = four_towers([("ed", "C")], Policy { ..no_bumps, reach: 1m })
  expect day.enter("di", "D") == "cy watch C+D, di rescue D, ed back_up D"
}

test "a late walker within reach goes after a guard who is beyond it" {
  var day = four_towers([("ed", "D")], Policy { ..no_bumps, reach: 1m })
  _ = day.send(:absent("di"))
  expect day.send_at(6m, going_in("ann", "D")) == "ann rescue D, bo watch B+A, cy back_up D"
}

test "the nearest guard is kept for a rescue that nobody else can back up" {
  var day = Radio(["A", "B surf", "C"], Policy { ..no_bumps, reach: 2m }, [1m, 9m])
  for guard in ["ann", "bo", "cy"] { _ = day.sign_in(guard) }
  for guard in ["bo", "cy"] { _ = day.enter(guard, "A") }
  _ = day.send(:absent("ann"))
  expect day.sign_in("ed") == "ed walk A"
  expect day.sign_in("ann") == "ann walk C" and day.sign_in("di surf") == "di walk B"
  _ = day.send(:absent("ed"))

  // Cy sees a second swimmer. Only di is within reach of either rescue, but ann can only go to A.
  expect day.enter("cy", "B") == "ann back_up A, cy rescue B, di back_up B"
}
