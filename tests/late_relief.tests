import ../lifeguard { Refusal }
import ./radio { Radio, arrival, hourly, hourly_with_bumps, staffed }

// Ann is due a break, ed is late to relieve her, and flo has been sent in his place.
fn replaced(more_spares: [Str] = []) -> Radio {
  var day = staffed(["A"], ["ann", "ed", "flo"], hourly_with_bumps)
  for spare in more_spares { _ = day.sign_in(spare) }
  expect day.tick(60m) == "ed walk A" and day.due_times() == [("ed", 65m)]
  expect day.tick(65m) == ""
  expect day.tick(66m) == "flo walk A" and day.due_times() == [("flo", 71m)]
  expect day.water() == "A staffed ann" and day.board.late == ["ed"]
  day
}

test "a late relief is replaced, and stays named as late until they arrive as a spare" {
  var day = replaced()
  expect day.send_at(67m, arrival("flo", "A")) == "ann take_break, flo watch A"
  expect day.board.late == ["ed"]
  expect day.arrive("ed", "A") == "ed stand_by" and day.board.late.is_empty()
}

test "a late relief who gets there first takes over, and the replacement is a spare" {
  var day = replaced()
  expect day.send_at(71m, arrival("ed", "A")) == "ann take_break, ed watch A, flo stand_by"
  expect day.arrive("flo", "A") fails Refusal { reason: :not_sent_there, subject: "flo" }
}

test "a late replacement is replaced in turn, and keeps their order when another arrives" {
  var day = replaced(["gus"])
  expect day.tick(72m) == "gus walk A" and day.board.late == ["ed", "flo"]
  expect day.arrive("ed", "A") == "ann take_break, ed watch A, gus stand_by"
  expect day.board.late == ["flo"]
  expect day.arrive("flo", "A") == "flo stand_by"
}

test "a late walker who was replaced still takes over a tower that's empty again" {
  var day = replaced(["gus"])
  _ = day.arrive("flo", "A")
  expect day.send(:absent("flo")) == "flo absent, gus walk A"
  expect day.arrive("ed", "A") == "ed watch A, gus stand_by"
}

test "a late walker who was replaced doesn't withdraw the next relief" {
  var day = replaced()
  _ = day.arrive("flo", "A")
  expect day.tick(126m) == "ann walk A"
  expect day.arrive("ed", "A") == "ed stand_by"
  expect day.roll_call() == "ann walk A, ed stand_by, flo watch A"
}

test "a late walker who arrives as a spare gets a new order if that tower's guard is due a break" {
  var day = replaced()
  _ = day.arrive("flo", "A")
  _ = day.send(:absent("ann"))
  expect day.send_at(126m, arrival("ed", "A")) == "ed walk A" and day.due_times() == [("ed", 131m)]
  expect day.board.late.is_empty()
  expect day.arrive("ed", "A") == "ed watch A, flo take_break"
}

// Ann's break has been cut short to fill the tower, and she's late for it.
fn late_and_owed_a_break() -> Radio {
  var day = staffed(["A"], ["ann", "bo"], hourly_with_bumps)
  _ = day.tick(60m)
  _ = day.arrive("bo", "A")
  expect day.send(:absent("bo")) == "ann walk A, bo absent"
  _ = day.tick(66m)
  expect day.sign_in("cy") == "cy walk A"
  day
}

test "a replacement who is withdrawn may at once be sent to relieve the late walker" {
  var day = late_and_owed_a_break()
  expect day.send_at(68m, arrival("ann", "A")) == "ann watch A, cy walk A"
  expect day.due_times() == [("cy", 73m)]
}

test "a spare doesn't wait to give a late walker their break" {
  var day = late_and_owed_a_break()
  _ = day.arrive("cy", "A")
  _ = day.tick(126m)
  expect day.sign_in("di") == "di walk A"
}

test "a late walker's empty tower cuts a break short" {
  var day = staffed(["A"], ["ann", "bo", "cy"], hourly_with_bumps)
  _ = day.tick(60m)
  _ = day.arrive("bo", "A")
  expect day.send(:absent("bo")) == "bo absent, cy walk A"
  expect day.tick(66m) == "ann walk A"
}

test "a chain may go through a tower whose walker is late" {
  var day = staffed(["A", "B surf"], ["bo surf", "ann surf", "cy", "di"], hourly)
  expect day.send(:absent("bo")) == "bo absent, ann watch A+B, cy walk A"
  expect day.tick(6m) == "di walk A"
  expect day.arrive("di", "A") == "ann walk B, di watch A"
}
