import ../lifeguard { Refusal }
import ../src/state { Policy }
import ./beaches { four_towers }
import ./radio { Radio, arrival, going_in, hourly }

test "the nearest spare is backup, and the other takes the tower" {
  var day = four_towers([("ed", "A"), ("flo", "D")])
  expect day.send_at(10m, going_in("di", "D"))
    == "cy watch C+D, di rescue D, ed walk D, flo back_up D"
  expect day.due_times() == [("ed", 27m), ("flo", 15m)]
  expect day.send_at(11m, arrival("flo", "D")) == "flo rescue D"
  expect day.tick(27m) == "" and day.board.late.is_empty()
  expect day.tick(27m + 1s) == "" and day.board.late == ["ed"]
}

test "a guard comes off a tower if no spare is within reach, even if they aren't either" {
  var day = four_towers([("ed", "A")], Policy { ..hourly, reach: each(1m, 7m, 12m - 1us) })
  expect day.send_at(10m, going_in("di", "D"))
    == "bo watch B+C, cy back_up D, di rescue D, ed walk C"
  expect day.due_times() == [("cy", 21m), ("ed", 21m)] and day.board.to_close == ["D"]
}

test "a spare who is just within reach goes before a nearer guard on a tower" {
  var day = four_towers([("ed", "A")], Policy { ..hourly, reach: each<Duration?>(12m, 2h, none) })
  expect day.send_at(10m, going_in("di", "D")) == "cy watch C+D, di rescue D, ed back_up D"
  expect day.due_times() == [("ed", 27m)]
}

test "beyond reach, a spare goes before a guard on a tower who is just as near" {
  var day = four_towers([("ed", "C")], Policy { ..hourly, reach: 1m })
  expect day.enter("di", "D") == "cy watch C+D, di rescue D, ed back_up D"
}

test "the nearest guard is kept for a rescue that nobody else can back up" {
  var day = Radio(["A", "B surf", "C"], Policy { ..hourly, reach: 2m }, [1m, 9m])
  for guard in ["ann", "bo", "cy"] { _ = day.sign_in(guard) }
  for guard in ["bo", "cy"] { _ = day.enter(guard, "A") }
  _ = day.send(:absent("ann"))
  expect day.sign_in("ed") == "ed walk A"
  expect day.sign_in("ann") == "ann walk C" and day.sign_in("di surf") == "di walk B"
  _ = day.send(:absent("ed"))

  // Cy sees a second swimmer. Only di is within reach of either rescue, but ann can only go to A.
  expect day.enter("cy", "B") == "ann back_up A, cy rescue B, di back_up B"
}

test "each guard who signs in is sent to the nearest empty tower" {
  var day = Radio(["A", "B", "C", "D"], hourly, [2m, 4m, 6m])
  expect day.sign_in_at("ann", "C") == "ann walk C" and day.due_times() == [("ann", 5m)]
  expect day.sign_in_at("bo", "C") == "bo walk B" and day.due_times() == [("bo", 9m)]
  expect day.sign_in("cy") == "cy walk A" and day.due_times() == [("cy", 5m)]
  expect day.sign_in_at("di", "Z") fails Refusal { reason: :unknown_tower, subject: "Z" }
}

test "a more urgent tower is filled before a nearer one" {
  var day = Radio(["A", "B", "C surf"], hourly, [2m, 4m])
  _ = day.send(:closed("A"))
  expect day.sign_in("ann surf") == "ann walk C"
  expect day.sign_in("bo") == "bo walk B"
}

test "an empty tower gets the nearest spare, even if they're better qualified" {
  var day = four_towers([("ed", "A")])
  _ = day.sign_in_at("flo surf", "C")
  expect day.send(:absent("di")) == "cy watch C+D, di absent, flo walk D"
}

test "a spare who is far away goes before a break is cut short" {
  var day = Radio(["A", "B surf"], hourly, [9m])
  for guard in ["ann", "bo"] { _ = day.sign_in(guard) }
  _ = day.arrive("ann", "A")
  _ = day.tick(60m)
  expect day.arrive("bo", "A") == "ann take_break, bo watch A"
  _ = day.sign_in_at("cy", "B")
  expect day.send(:absent("bo")) == "bo absent, cy walk A"
}

test "a chain starts at the nearest tower that keeps it as short" {
  var day = Radio(["A", "B surf", "C"], hourly, [2m, 4m])
  day.staff([("bo surf", "B"), ("ann surf", "A"), ("cy surf", "C")])
  _ = day.sign_in_at("di", "C")
  expect day.send(:absent("bo")) == "bo absent, ann watch A+B, cy watch C+B, di walk C"
  expect day.due_times() == [("di", 5m)]
}

// The guards have all gone in at B, and are freed by one report.
fn freed_together(towers: [Str], walking_times: [Duration], guards: [Str]) -> Text {
  var day = Radio(towers, hourly, walking_times)
  for guard in guards {
    _ = day.sign_in(guard)
    _ = day.enter(guard.cut(' ').0, "B")
  }

  day.send(:rescue_over("B"))
}

test "the shortest walk isn't ordered if it would leave another tower empty" {
  orders = freed_together(["A surf", "B rocks"], [9m], ["ann surf rocks", "bo rocks boat dive"])
  expect orders == "ann walk A, bo walk B"
}

test "a guard gets their shortest walk even if the first tower along the shore is waiting" {
  towers = ["A surf", "B rocks", "C surf"]
  expect freed_together(towers, [9m, 2m], ["ann surf rocks", "bo surf"]) == "ann walk B, bo walk C"
}

test "each break goes in turn, and the nearest spare gives it" {
  var day = four_towers([("ed", "D"), ("flo", "B")])
  expect day.tick(60m) == "ed walk B, flo walk A"
  expect day.due_times() == [("ed", 75m), ("flo", 67m)]
}

test "a spare passes nearer guards to free the one whose turn it is" {
  var day = four_towers([("ed", "D")])
  expect day.tick(60m) == "ed walk A"
}

// Di has watched since 0:00, and the others since 0:01. Ed stands by at A, and flo at D.
fn far_end_first() -> Radio {
  var day = Radio(["A", "B", "C", "D"], Policy { ..hourly, max_bumps: 3 }, [2m, 4m, 6m])
  day.staff([("di", "D")])
  day.staff([("ann", "A"), ("bo", "B"), ("cy", "C")], since: 1m)
  _ = day.sign_in_at("ed", "A")
  _ = day.sign_in_at("flo", "D")
  day
}

test "the spare nearest the guard's tower goes, wherever the chain starts" {
  var day = far_end_first()
  expect day.tick(60m) == "flo walk A" and day.due_times() == [("flo", 77m)]
}

test "a guard who has just been relieved carries the chain on, though a spare is nearer" {
  var day = far_end_first()
  _ = day.tick(60m)
  _ = day.send(:absent("ed"))
  _ = day.sign_in_at("ed", "D")
  expect day.arrive("flo", "A") == "ann walk B, flo watch A"
}

test "a nearer spare who would free someone else doesn't take this break's turn" {
  var day = Radio(["A", "B surf"], hourly, [9m])
  day.staff([("bo surf", "B")])
  day.staff([("ann", "A")], since: 1m)
  _ = day.sign_in_at("cy", "B")
  _ = day.sign_in_at("di surf", "A")
  expect day.tick(61m) == "cy walk A, di walk B"
}
