import ../lifeguard { Refusal }
import ./beaches { four_towers }
import ./radio { Radio, going_in, hourly }

test "a beach needs one walking time for each gap, from zero to an hour" {
  towers = ["A", "B", "C", "D"]
  times = each<List<Duration>>(
    [2m, 4m],
    [2m, 4m, 6m, 8m],
    [2m, 61m, 6m],
    [1h + 1us, 4m, 6m],
    [2m, 4m, -1us],
  )
  expect Radio(towers, hourly, times) fails Refusal {
    reason: :bad_policy,
    subject: "walking_times",
  }

  expect Radio(towers[..each(0, 1)], hourly, [0s]) fails Refusal { reason: :bad_policy, .. }
  _ = Radio(towers, hourly, [0s, 1h, 1us])
}

test "a guard is due after their walk plus the late time, in either direction" {
  (guard, tower, from, due) =
    each(("di", "D", "A", 27m), ("ann", "A", "D", 27m), ("bo", "B", "C", 19m))
  var day = four_towers([("ed", from)])
  _ = day.send_at(10m, :absent(guard))
  expect day.guard("ed").tower == tower and day.due_times() == [("ed", due)]
  expect day.tick(due) == "" and day.board.late.is_empty()
  expect day.tick(due + 1s) == "" and day.board.late == ["ed"]
}

test "a walker who is sent elsewhere may have got as far as their first tower" {
  var day = four_towers([("ed", "A")])
  expect day.send_at(10m, :absent("di")) == "cy watch C+D, di absent, ed walk D"
  expect day.due_times() == [("ed", 27m)]
  expect day.send_at(20m, going_in("bo", "B")) == "ann watch A+B, bo rescue B, ed back_up B"
  expect day.due_times() == [("ed", 35m)] and day.place_of("ed") == "A"
}

test "backup who never arrived may have got as far as the rescue" {
  var day = four_towers([("ed", "A")])
  _ = day.send_at(10m, going_in("bo", "D"))
  expect day.send_at(11m, :rescue_over("D")) == "bo stand_by, ed walk B"
  expect day.due_times() == [("ed", 26m)]
}
