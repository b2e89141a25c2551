// Walkers who miss their due time. late_backup.tests has what happens to them in a rescue.

import ../lifeguard { Refusal }
import ./beaches {
  chain, four_towers, staffed, staggered, three_towers, two_ways_round, waiting_behind_a_relief,
}
import ./radio { Radio, arrival, hourly, hourly_with_bumps }

// --- Replacing a late walker ---

test "a walker is named once they're late" {
  var day = Radio(["A"])
  expect day.sign_in("ann") == "ann walk A"
  expect day.due_time_of("ann") == 5m
  expect day.tick(5m) == "" and day.board.late.is_empty()
  expect day.tick(5m + 1s) == "" and day.board.late == ["ann"]
  expect day.arrive("ann", "A") == "ann watch A" and day.board.late.is_empty()
}

// Ann is due a break, ed is late to relieve her, and flo has been sent in his place.
fn replaced(more_spares: [Str] = []) -> Radio {
  var day = staffed(["A"], ["ann", "ed", "flo"], hourly_with_bumps)
  for spare in more_spares { _ = day.sign_in(spare) }
  expect day.tick(60m) == "ed walk A" and day.due_times() == [("ed", 65m)]
  expect day.tick(65m) == ""
  expect day.tick(66m) == "flo walk A" and day.due_times() == [("flo", 71m)]
  expect day.water() == "A staffed ann" and day.board.late == ["ed"]
  day
}

test "a late relief is replaced, and stays named as late until they arrive as a spare" {
  var day = replaced()
  expect day.send_at(67m, arrival("flo", "A")) == "ann take_break, flo watch A"
  expect day.board.late == ["ed"]
  expect day.arrive("ed", "A") == "ed stand_by" and day.board.late.is_empty()
}

test "a late relief who gets there first takes over, and the replacement is a spare" {
  var day = replaced()
  expect day.send_at(71m, arrival("ed", "A")) == "ann take_break, ed watch A, flo stand_by"
  expect day.arrive("flo", "A") fails Refusal { reason: :not_sent_there, subject: "flo" }
}

test "a late replacement is replaced in turn, and keeps their order when another arrives" {
  var day = replaced(["gus"])
  expect day.tick(72m) == "gus walk A" and day.board.late == ["ed", "flo"]
  expect day.arrive("ed", "A") == "ann take_break, ed watch A, gus stand_by"
  expect day.board.late == ["flo"]
  expect day.arrive("flo", "A") == "flo stand_by"
}

test "a late walker who was replaced still takes over a tower that's empty again" {
  var day = replaced(["gus"])
  _ = day.arrive("flo", "A")
  expect day.send(:absent("flo")) == "flo absent, gus walk A"
  expect day.arrive("ed", "A") == "ed watch A, gus stand_by"
}

test "a late walker who was replaced doesn't withdraw the next relief" {
  var day = replaced()
  _ = day.arrive("flo", "A")
  expect day.tick(126m) == "ann walk A"
  expect day.arrive("ed", "A") == "ed stand_by"
  expect day.roll_call() == "ann walk A, ed stand_by, flo watch A"
}

test "a late walker who arrives as a spare gets a new order if that tower's guard is due a break" {
  var day = replaced()
  _ = day.arrive("flo", "A")
  _ = day.send(:absent("ann"))
  expect day.send_at(126m, arrival("ed", "A")) == "ed walk A" and day.due_times() == [("ed", 131m)]
  expect day.board.late.is_empty()
  expect day.arrive("ed", "A") == "ed watch A, flo take_break"
}

// Ed is late for D, and flo has been sent there from C.
fn replaced_from_afar() -> Radio {
  var day = four_towers([("ed", "D"), ("flo", "C")])
  expect day.send_at(10m, :absent("di")) == "cy watch C+D, di absent, ed walk D"
  expect day.due_times() == [("ed", 15m)]
  expect day.tick(16m) == "flo walk D" and day.due_times() == [("flo", 27m)]
  expect day.board.late == ["ed"]
  day
}

test "a late walker who arrives after their replacement stands by there" {
  var day = replaced_from_afar()
  expect day.send_at(22m, arrival("flo", "D")) == "cy watch C, flo watch D"
  expect day.board.late == ["ed"]
  expect day.send_at(25m, arrival("ed", "D")) == "ed stand_by" and day.place_of("ed") == "D"
  expect day.watchers_of("D") == ["flo"] and day.board.late.is_empty()
}

test "a walk that was withdrawn still counts toward where a guard may be" {
  var day = replaced_from_afar()
  expect day.send_at(18m, arrival("ed", "D")) == "cy watch C, ed watch D, flo stand_by"
  expect day.send_at(20m, :absent("ann")) == "ann absent, bo watch B+A, flo walk A"
  expect day.due_times() == [("flo", 37m)]
}

// --- Empty towers ---

test "a late walker's empty tower cuts a break short" {
  var day = staffed(["A"], ["ann", "bo", "cy"], hourly_with_bumps)
  _ = day.tick(60m)
  _ = day.arrive("bo", "A")
  expect day.send(:absent("bo")) == "bo absent, cy walk A"
  expect day.tick(66m) == "ann walk A"
}

test "a chain may go through a tower whose walker is late" {
  var day = staffed(["A", "B surf"], ["bo surf", "ann surf", "cy", "di"], hourly)
  expect day.send(:absent("bo")) == "bo absent, ann watch A+B, cy walk A"
  expect day.tick(6m) == "di walk A"
  expect day.arrive("di", "A") == "ann walk B, di watch A"
}

test "a chain that's late doesn't keep another from starting" {
  var day = two_ways_round()
  expect day.sign_in("ed surf") == "ed stand_by"
  expect day.tick(5m) == ""
  expect day.tick(6m) == "ed walk D"
}

// --- Breaks ---

// Ann's break has been cut short to fill the tower, and she's late for it.
fn late_and_owed_a_break() -> Radio {
  var day = staffed(["A"], ["ann", "bo"], hourly_with_bumps)
  _ = day.tick(60m)
  _ = day.arrive("bo", "A")
  expect day.send(:absent("bo")) == "ann walk A, bo absent"
  _ = day.tick(66m)
  expect day.sign_in("cy") == "cy walk A"
  day
}

test "a replacement who is withdrawn may at once be sent to relieve the late walker" {
  var day = late_and_owed_a_break()
  expect day.send_at(68m, arrival("ann", "A")) == "ann watch A, cy walk A"
  expect day.due_times() == [("cy", 73m)]
}

test "a spare doesn't wait to give a late walker their break" {
  var day = late_and_owed_a_break()
  _ = day.arrive("cy", "A")
  _ = day.tick(126m)
  expect day.sign_in("di") == "di walk A"
}

test "a late relief holds up no break, and their absence changes nothing" {
  var day = staggered()
  _ = day.tick(40m)
  expect day.sign_in("di") == "di walk B"
  expect day.tick(50m) == "" and day.board.late == ["di"]
  expect day.sign_in("ed") == "ed walk B"
  expect day.send(:absent("di")) == "di absent"
  expect day.sign_in("flo") == "flo walk C"
}

test "other breaks stop waiting for a chain once it's late" {
  var day = three_towers(["cy C", "ann A", "bo B"])
  for spare in ["di", "ed"] { _ = day.sign_in(spare) }
  expect day.tick(45m) == ""
  expect day.tick(46m) == "ed walk A" and day.board.late == ["di"]
}

test "a guard doesn't lose their turn to a relief who is late for another tower" {
  var day = three_towers(["cy C", "bo B", "ann A"])
  expect day.sign_in("di") == "di walk A"
  expect day.tick(46m) == "" and day.board.late == ["di"]
  expect day.sign_in("ed") == "ed walk A"
  expect day.arrive("ed", "A") == "ann walk B, ed watch A"
  expect day.arrive("ann", "B") == "ann watch B, bo walk C"
  expect day.arrive("bo", "C") == "bo watch C, cy take_break"
}

test "a spare isn't left idle by a relief who is late for another tower" {
  var day = chain(["A", "B"], ["ann", "bo"], ["bo B", "ann A"])
  expect day.sign_in("di") == "di walk A"
  expect day.sign_in("ed") == "ed stand_by"
  expect day.tick(45m) == ""
  expect day.tick(46m) == "ed walk A"
  expect day.arrive("ed", "A") == "ann walk B, ed watch A"
  expect day.arrive("ann", "B") == "ann watch B, bo take_break"

  // Di arrives as a spare, and starts the chain for ann's break.
  expect day.arrive("di", "A") == "di walk A" and day.due_times() == [("di", 51m)]
}

test "a spare doesn't wait behind the guard whom a late walker was to free" {
  var day = waiting_behind_a_relief()
  expect day.tick(45m) == ""
  expect day.tick(46m) == "ed walk B"
  expect day.arrive("ed", "B") == "bo take_break, ed watch B"
}
