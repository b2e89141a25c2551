import ../lifeguard { Refusal }
import ./beaches { four_towers, relief_on_the_way, staffed, two_ways_round }
import ./radio { Radio, arrival, hourly }

test "guards go to the most demanding tower that they're fully qualified for" {
  var day = Radio(["A", "B surf", "C surf rocks"])
  expect day.sign_in("ann surf") == "ann walk B"
  expect day.sign_in("bo rocks") == "bo walk A"
  expect day.sign_in("cy surf") == "cy stand_by"
  expect day.sign_in("di rocks surf") == "di walk C"
}

test "an absence is filled by the least qualified spare who can do it" {
  var day = staffed(["A"], ["ann", "bo surf", "cy"])
  expect day.send(:absent("ann")) == "ann absent, cy walk A"
  expect day.send(:absent("cy")) == "bo walk A, cy absent"
}

test "a closed stretch's tower may take the only spare, and then nobody gets a break" {
  var day = four_towers([("ed", "C")])
  _ = day.send_at(5m, :closed("D"))
  expect day.send_at(10m, :absent("di")) == "di absent, ed walk D"
  expect day.due_times() == [("ed", 21m)]
  expect day.send_at(16m, arrival("ed", "D")) == "ed watch D"
  expect day.tick(2h) == ""
  expect ["ann", "bo", "cy", "ed"].all(name => day.guard(name).watched >= 60m)
}

test "each guard who signs in is sent to the nearest empty tower" {
  var day = Radio(["A", "B", "C", "D"], hourly, [2m, 4m, 6m])
  expect day.sign_in_at("ann", "C") == "ann walk C" and day.due_times() == [("ann", 5m)]
  expect day.sign_in_at("bo", "C") == "bo walk B" and day.due_times() == [("bo", 9m)]
  expect day.sign_in("cy") == "cy walk A" and day.due_times() == [("cy", 5m)]
  expect day.sign_in_at("di", "Z") fails Refusal { reason: :unknown_tower, subject: "Z" }
}

test "a more urgent tower is filled before a nearer one" {
  var day = Radio(["A", "B", "C surf"], hourly, [2m, 4m])
  _ = day.send(:closed("A"))
  expect day.sign_in("ann surf") == "ann walk C"
  expect day.sign_in("bo") == "bo walk B"
}

test "an empty tower gets the nearest spare, even if they're better qualified" {
  var day = four_towers([("ed", "A")])
  _ = day.sign_in_at("flo surf", "C")
  expect day.send(:absent("di")) == "cy watch C+D, di absent, flo walk D"
}

test "a spare who is far away goes before a break is cut short" {
  var day = Radio(["A", "B surf"], hourly, [9m])
  for guard in ["ann", "bo"] { _ = day.sign_in(guard) }
  _ = day.arrive("ann", "A")
  _ = day.tick(60m)
  expect day.arrive("bo", "A") == "ann take_break, bo watch A"
  _ = day.sign_in_at("cy", "B")
  expect day.send(:absent("bo")) == "bo absent, cy walk A"
}

// The guards have all gone in at B, and are freed by one report.
fn freed_together(towers: [Str], walking_times: [Duration], guards: [Str]) -> Text {
  var day = Radio(towers, hourly, walking_times)
  for guard in guards {
    _ = day.sign_in(guard)
    _ = day.enter(guard.cut(' ').0, "B")
  }

  day.send(:rescue_over("B"))
}

test "the shortest walk isn't ordered if it would leave another tower empty" {
  orders = freed_together(["A surf", "B rocks"], [9m], ["ann surf rocks", "bo rocks boat dive"])
  expect orders == "ann walk A, bo walk B"
}

test "a guard gets their shortest walk even if the first tower along the shore is waiting" {
  towers = ["A surf", "B rocks", "C surf"]
  expect freed_together(towers, [9m, 2m], ["ann surf rocks", "bo surf"]) == "ann walk B, bo walk C"
}

test "a tower doesn't take the only guard who can fill another" {
  var day = staffed(["A surf", "B rocks"], ["ann surf boat"])
  _ = day.sign_in("bo surf rocks")
  _ = day.tick(2m)
  _ = day.arrive("bo", "B")
  expect day.enter("ann", "A") == "ann rescue A, bo back_up A"
  expect day.send(:rescue_over("A")) == "ann walk A, bo walk B"
}

// Only bo can fill C, only ann can free bo, and the spares can only free ann.
fn ladder() -> Radio {
  staffed(
    ["A", "B surf", "C surf rocks"],
    ["cy surf rocks", "bo surf rocks", "ann surf", "di", "ed"],
  )
}

test "an unqualified spare frees a qualified guard, one handover at a time" {
  var day = ladder()
  expect day.send(:absent("cy")) == "cy absent, bo watch B+C, di walk A"
  expect day.arrive("di", "A") == "ann walk B, di watch A"
  expect day.arrive("ann", "B") == "bo walk C, ann watch B"
  expect day.arrive("bo", "C") == "bo watch C"
}

test "a chain starts at the nearest tower that keeps it as short" {
  var day = Radio(["A", "B surf", "C"], hourly, [2m, 4m])
  day.staff([("bo surf", "B"), ("ann surf", "A"), ("cy surf", "C")])
  _ = day.sign_in_at("di", "C")
  expect day.send(:absent("bo")) == "bo absent, ann watch A+B, cy watch C+B, di walk C"
  expect day.due_times() == [("di", 5m)]
}

test "a guard who can go straight there overtakes the chain" {
  var day = ladder()
  _ = day.send(:absent("cy"))
  expect day.sign_in("flo surf rocks") == "flo walk C"
  expect day.arrive("di", "A") == "ann stand_by, di watch A"
}

test "a chain that's been overtaken keeps its walker until the tower is filled" {
  var day = Radio(["A", "B surf", "C", "D"], hourly, [2m, 4m, 6m])
  day.staff([("bo surf", "B"), ("ann", "A"), ("cy", "C"), ("di surf", "D")])
  _ = day.sign_in_at("ed", "A")
  expect day.send_at(10m, :absent("bo")) == "bo absent, ed walk D"
  expect day.due_times() == [("ed", 27m)]
  _ = day.tick(11m)
  expect day.sign_in_at("flo surf", "C") == "flo walk B" and day.due_times() == [("flo", 20m)]
  expect day.send_at(12m, :absent("ann")) == "ann absent" and day.board.to_close == ["A", "B"]
  expect day.send_at(15m, arrival("flo", "B")) == "ed walk A, flo watch B+A"
  expect day.due_times() == [("ed", 32m)]
}

test "a chain starts again if its walker goes absent" {
  var day = ladder()
  _ = day.send(:absent("cy"))
  expect day.send(:absent("di")) == "di absent, ed walk A"
}

test "a chain that has broken doesn't keep another from starting" {
  var day = two_ways_round()
  _ = day.send(:absent("bo"))
  expect day.sign_in("ed surf") == "ed walk D"
}

test "a relief carries on to the guard who can fill an empty tower" {
  var day = relief_on_the_way()
  expect day.send_at(61m, :absent("bo")) == "bo absent, ann watch A+B"
  expect day.due_time_of("ed") == 65m
  expect day.send_at(62m, arrival("ed", "A")) == "ann walk B, ed watch A"
  expect day.due_times() == [("ann", 69m)]
  expect day.send_at(64m, arrival("ann", "B")) == "ann watch B"
}

test "a relief is still turned around for a chain that starts nearer" {
  var day = Radio(["A", "B surf", "C", "D"], hourly, [2m, 4m, 6m])
  day.staff([("bo surf", "B"), ("ann surf", "A"), ("cy surf", "C"), ("di surf", "D")])
  _ = day.sign_in_at("ed", "D")
  expect day.tick(60m) == "ed walk A"

  // He may be anywhere from A to D by now, so it's 12 minutes to A and 6 to C.
  expect day.send_at(61m, :absent("bo")) == "bo absent, ann watch A+B, cy watch C+B, ed walk C"
  expect day.due_times() == [("ed", 72m)]
}
