import ../src/state { Policy }
import ./radio { Radio, arrival, held_up, no_bumps }

// Bo has watched since 0:00, ann since 0:01, and cy and di since 0:02. Ed is on the way to A, to
// free bo, and the next turn is ann's. Flo and gus stand by.
fn bumping_ann() -> Radio {
  var day = Radio(["A", "B", "C", "D"], Policy { ..no_bumps, max_bumps: 1 }, [2m, 4m, 6m])
  for (guard, tower, time) in [
    ("bo", "B", 0m),
    ("ann", "A", 1m),
    ("cy", "C", 2m),
    ("di", "D", 2m),
  ] {
    _ = day.tick(time)
    _ = day.sign_in_at(guard, tower)
    _ = day.arrive(guard, tower)
  }

  for (spare, tower) in [("ed", "A"), ("flo", "C"), ("gus", "D")] {
    _ = day.sign_in_at(spare, tower)
  }

  expect day.tick(60m) == "ed walk A"
  day
}

test "no spare waits for a walker who has been given more time" {
  var day = bumping_ann()
  expect day.send_at(61m, held_up("ed", "A", 90m)) == "ed walk A"
  expect day.due_times() == [("ed", 95m)]
  expect day.tick(62m) == "flo walk C, gus walk D"
  expect day.due_times() == [("flo", 67m), ("gus", 67m)]
  expect day.send_at(63m, arrival("flo", "C")) == "cy take_break, flo watch C"
  expect day.send_at(63m, arrival("gus", "D")) == "di take_break, gus watch D"
  expect day.tick(89m) == "cy stand_by, di stand_by"
  expect day.send_at(90m, arrival("ed", "A")) == "ann walk B, ed watch A"
  expect day.due_times() == [("ann", 97m)] and day.board.orders[0].watched == 89m
}

test "the spares still wait for a walker who hasn't been given more time" {
  var day = bumping_ann()
  if each(false, true) { expect day.send_at(61m, held_up("ed", "A", 60m)) == "" }
  expect day.tick(62m) == ""
}
