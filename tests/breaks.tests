import ../src/state { Policy }
import ./beaches { four_towers, staffed, staggered }
import ./radio { Radio, hourly }

test "a break starts when the relief arrives, and the rested guard gives the next" {
  var day = staggered()
  expect day.sign_in("di") == "di stand_by"
  expect day.tick(30m - 1us) == ""
  expect day.tick(30m) == "di walk B"
  expect day.tick(33m) == ""
  expect day.arrive("di", "B") == "bo take_break, di watch B"
  expect day.due_time_of("bo") == 48m and day.guard("bo").watched == 33m
  expect day.tick(48m - 1us) == ""
  expect day.tick(48m) == "bo walk C" and day.guard("bo").watched == 0s
}

test "two spares go to the two who have watched longest" {
  var day = staggered()
  for spare in ["di", "ed"] { _ = day.sign_in(spare) }
  expect day.tick(40m) == "di walk B, ed walk C"
}

test "nobody gets a break without a spare" {
  var day = staggered()
  for days in 1..=365 * 1000 { expect day.tick(24h * days) == "" }
}

test "a tie goes to the first along the shore" {
  var day = staffed(["A", "B surf"], ["bo surf", "ann", "cy surf"])
  expect day.tick(30m) == "cy walk A"
}

test "a guard whom nobody can replace is passed over" {
  var day = staffed(["A surf", "B"], ["ann surf"])
  _ = day.sign_in("bo")
  _ = day.tick(1m)
  _ = day.arrive("bo", "B")
  _ = day.tick(40m)
  expect day.sign_in("cy") == "cy walk B"
}

test "a relieved guard walks on to free someone who has watched longer" {
  var day = staffed(["A surf", "B"], ["ann surf"])
  _ = day.sign_in("bo surf")
  _ = day.tick(1m)
  _ = day.arrive("bo", "B")
  _ = day.tick(40m)
  expect day.sign_in("cy") == "cy walk B"
  expect day.arrive("cy", "B") == "bo walk A, cy watch B"
  expect day.arrive("bo", "A") == "ann take_break, bo watch A"
}

test "a break that's cut short for a rescue is still owed" {
  var day = staffed(["A"], ["ann", "bo"])
  _ = day.tick(30m)
  _ = day.arrive("bo", "A")
  _ = day.tick(40m)
  expect day.enter("bo", "A") == "ann back_up A, bo rescue A"
  _ = day.tick(1h)
  expect day.send(:rescue_over("A")) == "ann take_break, bo walk A"
}

test "a break is cut short for an empty tower only while its water is open" {
  var day = staffed(["A"], ["ann", "bo"])
  _ = day.tick(30m)
  _ = day.arrive("bo", "A")
  _ = day.send(:closed("A"))
  expect day.send(:absent("bo")) == "bo absent"
  expect day.send(:reopened("A")) == "ann walk A" and day.guard("ann").watched == 30m
}

test "each break goes in turn, and the nearest spare gives it" {
  var day = four_towers([("ed", "D"), ("flo", "B")])
  expect day.tick(60m) == "ed walk B, flo walk A"
  expect day.due_times() == [("ed", 75m), ("flo", 67m)]
}

test "a spare passes nearer guards to free the one whose turn it is" {
  var day = four_towers([("ed", "D")])
  expect day.tick(60m) == "ed walk A"
}

// Di has watched since 0:00, and the others since 0:01. Ed stands by at A, and flo at D.
fn far_end_first() -> Radio {
  var day = Radio(["A", "B", "C", "D"], Policy { ..hourly, max_bumps: 3 }, [2m, 4m, 6m])
  day.staff([("di", "D")])
  day.staff([("ann", "A"), ("bo", "B"), ("cy", "C")], since: 1m)
  _ = day.sign_in_at("ed", "A")
  _ = day.sign_in_at("flo", "D")
  day
}

test "the spare nearest the guard's tower goes, wherever the chain starts" {
  var day = far_end_first()
  expect day.tick(60m) == "flo walk A" and day.due_times() == [("flo", 77m)]
}

test "a guard who has just been relieved carries the chain on, though a spare is nearer" {
  var day = far_end_first()
  _ = day.tick(60m)
  _ = day.send(:absent("ed"))
  _ = day.sign_in_at("ed", "D")
  expect day.arrive("flo", "A") == "ann walk B, flo watch A"
}

test "a nearer spare who would free someone else doesn't take this break's turn" {
  var day = Radio(["A", "B surf"], hourly, [9m])
  day.staff([("bo surf", "B")])
  day.staff([("ann", "A")], since: 1m)
  _ = day.sign_in_at("cy", "B")
  _ = day.sign_in_at("di surf", "A")
  expect day.tick(61m) == "cy walk A, di walk B"
}
