import ../lifeguard { Refusal }
import ./radio { Radio, arrival, four_towers, going_in, hourly }

test "a beach needs one walking time for each gap, from zero to an hour" {
  towers = ["A", "B", "C", "D"]
  times = each<List<Duration>>(
    [2m, 4m],
    [2m, 4m, 6m, 8m],
    [2m, 61m, 6m],
    [1h + 1us, 4m, 6m],
    [2m, 4m, -1us],
  )
  expect Radio(towers, hourly, times) fails Refusal {
    reason: :bad_policy,
    subject: "walking_times",
  }

  expect Radio(towers[..each(0, 1)], hourly, [0s]) fails Refusal { reason: :bad_policy, .. }
  _ = Radio(towers, hourly, [0s, 1h, 1us])
}

test "a guard is due after their walk plus the late time, in either direction" {
  (guard, tower, from, due) =
    each(("di", "D", "A", 27m), ("ann", "A", "D", 27m), ("bo", "B", "C", 19m))
  var day = four_towers([("ed", from)])
  _ = day.send_at(10m, :absent(guard))
  expect day.guard("ed").tower == tower and day.due_times() == [("ed", due)]
  expect day.tick(due) == "" and day.board.late.is_empty()
  expect day.tick(due + 1s) == "" and day.board.late == ["ed"]
}

test "a walker who is sent elsewhere may have got as far as their first tower" {
  var day = four_towers([("ed", "A")])
  expect day.send_at(10m, :absent("di")) == "cy watch C+D, di absent, ed walk D"
  expect day.due_times() == [("ed", 27m)]
  expect day.send_at(20m, going_in("bo", "B")) == "ann watch A+B, bo rescue B, ed back_up B"
  expect day.due_times() == [("ed", 35m)] and day.place_of("ed") == "A"
}

test "backup who never arrived may have got as far as the rescue" {
  var day = four_towers([("ed", "A")])
  _ = day.send_at(10m, going_in("bo", "D"))
  expect day.send_at(11m, :rescue_over("D")) == "bo stand_by, ed walk B"
  expect day.due_times() == [("ed", 26m)]
}

test "a late walker who is sent as backup keeps their due time, however far it is" {
  var day = four_towers([("ed", "D")])
  for guard in ["di", "bo", "cy"] { _ = day.send(:absent(guard)) }
  _ = day.tick(1h)
  due = day.due_time_of("ed")
  expect day.enter("ann", "A") == "ann rescue A, ed back_up A"
  expect day.due_time_of("ed") == due and day.board.late == ["ed"]
}

// Ed is late for D, and flo has been sent there from C.
fn replaced_from_afar() -> Radio {
  var day = four_towers([("ed", "D"), ("flo", "C")])
  expect day.send_at(10m, :absent("di")) == "cy watch C+D, di absent, ed walk D"
  expect day.due_times() == [("ed", 15m)]
  expect day.tick(16m) == "flo walk D" and day.due_times() == [("flo", 27m)]
  expect day.board.late == ["ed"]
  day
}

test "a late walker who arrives after their replacement stands by there" {
  var day = replaced_from_afar()
  expect day.send_at(22m, arrival("flo", "D")) == "cy watch C, flo watch D"
  expect day.board.late == ["ed"]
  expect day.send_at(25m, arrival("ed", "D")) == "ed stand_by" and day.place_of("ed") == "D"
  expect day.watchers_of("D") == ["flo"] and day.board.late.is_empty()
}

test "a walk that was withdrawn still counts toward where a guard may be" {
  var day = replaced_from_afar()
  expect day.send_at(18m, arrival("ed", "D")) == "cy watch C, ed watch D, flo stand_by"
  expect day.send_at(20m, :absent("ann")) == "ann absent, bo watch B+A, flo walk A"
  expect day.due_times() == [("flo", 37m)]
}
