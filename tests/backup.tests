// Which guard is sent as backup, and to which rescue.

import ../src/state { Policy }
import ./beaches { four_towers, staffed }
import ./radio { Radio, arrival, going_in, hourly, usual }

test "with no spare, the nearest qualified guard comes off a tower" {
  var day = staffed(["A surf", "B", "C", "D"], ["ann surf", "bo", "cy surf", "di surf"])
  expect day.enter("ann", "A") == "ann rescue A, bo watch B+C, cy back_up A, di watch D+C"
  expect day.board.to_close == ["A"]
}

test "a walker goes before a guard on a tower" {
  var day = staffed(["A", "B", "C"], ["ann", "bo"])
  expect day.sign_in("cy") == "cy walk C"
  expect day.enter("ann", "A") == "ann rescue A, bo watch B+A, cy back_up A"
}

test "the nearest spare is backup, and the other takes the tower" {
  var day = four_towers([("ed", "A"), ("flo", "D")])
  expect day.send_at(10m, going_in("di", "D"))
    == "cy watch C+D, di rescue D, ed walk D, flo back_up D"
  expect day.due_times() == [("ed", 27m), ("flo", 15m)]
  expect day.send_at(11m, arrival("flo", "D")) == "flo rescue D"
  expect day.tick(27m) == "" and day.board.late.is_empty()
  expect day.tick(27m + 1s) == "" and day.board.late == ["ed"]
}

test "a guard comes off a tower if no spare is within reach, even if they aren't either" {
  var day = four_towers([("ed", "A")], Policy { ..hourly, reach: each(1m, 7m, 12m - 1us) })
  expect day.send_at(10m, going_in("di", "D"))
    == "bo watch B+C, cy back_up D, di rescue D, ed walk C"
  expect day.due_times() == [("cy", 21m), ("ed", 21m)] and day.board.to_close == ["D"]
}

test "a spare who is just within reach goes before a nearer guard on a tower" {
  var day = four_towers([("ed", "A")], Policy { ..hourly, reach: each<Duration?>(12m, 2h, none) })
  expect day.send_at(10m, going_in("di", "D")) == "cy watch C+D, di rescue D, ed back_up D"
  expect day.due_times() == [("ed", 27m)]
}

test "beyond reach, a spare goes before a guard on a tower who is just as near" {
  var day = four_towers([("ed", "C")], Policy { ..hourly, reach: 1m })
  expect day.enter("di", "D") == "cy watch C+D, di rescue D, ed back_up D"
}

test "two rescues share the backup that there is" {
  var day = staffed(["A", "B surf"], ["ann", "bo surf"], Policy { ..usual, backups: 2 })
  expect day.enter("bo", "B") == "bo rescue B"
  expect day.enter("ann", "A") == "ann rescue A"
  expect day.sign_in("cy surf") == "cy back_up B"
  expect day.sign_in("di surf") == "di back_up A"
  expect day.sign_in("ed surf") == "ed back_up B" and day.board.short_of_backup == ["A"]
}

test "a policy may ask for any number of backups" {
  var day =
    staffed(["A", "B surf"], ["bo surf", "ann"], Policy { ..usual, backups: Int.max_value() })
  _ = day.enter("ann", "A")
  _ = day.enter("bo", "B")
  _ = day.send(:absent("bo"))
  expect day.sign_in("cy surf") == "cy back_up B"
  expect day.sign_in("di") == "di back_up A" and day.board.short_of_backup == ["A", "B"]
}

test "a rescue doesn't take the only guard who can back up another" {
  var day = staffed(["A", "B surf"], ["ann", "bo", "cy"])
  expect day.enter("bo", "A") == "bo rescue A, cy back_up A"
  expect day.sign_in("di surf") == "di walk B"

  // Cy sees a second swimmer. Di is the first choice for both rescues, but ann can only go to A.
  expect day.enter("cy", "B") == "ann back_up A, cy rescue B, di back_up B"
  expect day.board.short_of_backup.is_empty()
}

test "three rescues all get backup if there's a way to share it" {
  var day = Radio(["A", "B surf", "C rocks", "D"])
  for guard in ["ann", "bo", "cy", "di surf rocks", "ed surf rocks", "flo"] {
    _ = day.sign_in(guard)
  }

  for guard in ["di", "ed", "flo"] { _ = day.enter(guard, "D") }
  for (guard, stretch) in [("ann", "A"), ("bo", "B"), ("cy", "C")] { _ = day.enter(guard, stretch) }
  expect day.board.short_of_backup == ["A", "B", "C"]

  // Neither B nor C needs both di and ed, but between them they do.
  expect day.send(:rescue_over("D")) == "di back_up B, ed back_up C, flo back_up A"
}

test "the nearest guard is kept for a rescue that nobody else can back up" {
  var day = Radio(["A", "B surf", "C"], Policy { ..hourly, reach: 2m }, [1m, 9m])
  for guard in ["ann", "bo", "cy"] { _ = day.sign_in(guard) }
  for guard in ["bo", "cy"] { _ = day.enter(guard, "A") }
  _ = day.send(:absent("ann"))
  expect day.sign_in("ed") == "ed walk A"
  expect day.sign_in("ann") == "ann walk C" and day.sign_in("di surf") == "di walk B"
  _ = day.send(:absent("ed"))

  // Cy sees a second swimmer. Only di is within reach of either rescue, but ann can only go to A.
  expect day.enter("cy", "B") == "ann back_up A, cy rescue B, di back_up B"
}
