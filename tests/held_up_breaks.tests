import ../src/state { Policy }
import ./beaches { four_towers }
import ./radio { Radio, arrival, held_up, hourly }

// Ed is on the way to A, to free bo, and the next turn is ann's. Flo and gus stand by.
fn bumping_ann() -> Radio {
  var day = Radio(["A", "B", "C", "D"], Policy { ..hourly, max_bumps: 1 }, [2m, 4m, 6m])
  day.staff([("bo", "B")])
  day.staff([("ann", "A")], since: 1m)
  day.staff([("cy", "C"), ("di", "D")], since: 2m)
  for (spare, tower) in [("ed", "A"), ("flo", "C"), ("gus", "D")] {
    _ = day.sign_in_at(spare, tower)
  }

  expect day.tick(60m) == "ed walk A"
  day
}

test "no spare waits for a walker who has been given more time" {
  var day = bumping_ann()
  expect day.send_at(61m, held_up("ed", "A", 90m)) == "ed walk A"
  expect day.due_times() == [("ed", 95m)]
  expect day.tick(62m) == "flo walk C, gus walk D"
  expect day.due_times() == [("flo", 67m), ("gus", 67m)]
  expect day.send_at(63m, arrival("flo", "C")) == "cy take_break, flo watch C"
  expect day.send_at(63m, arrival("gus", "D")) == "di take_break, gus watch D"
  expect day.tick(89m) == "cy stand_by, di stand_by"
  expect day.send_at(90m, arrival("ed", "A")) == "ann walk B, ed watch A"
  expect day.due_times() == [("ann", 97m)] and day.guard("ann").watched == 89m
}

test "the spares still wait for a walker who hasn't been given more time" {
  var day = bumping_ann()
  if each(false, true) { expect day.send_at(61m, held_up("ed", "A", 60m)) == "" }
  expect day.tick(62m) == ""
}

test "a guard is passed over only while the held-up walker is on time" {
  var day = bumping_ann()
  _ = day.send_at(61m, held_up("ed", "A", 65m))
  expect day.tick(70m) == "flo walk C, gus walk D" and day.sign_in("hal") == "hal stand_by"
  expect day.tick(70m + 1us) == "hal walk A" and day.board.late == ["ed"]
}

test "a held-up walker who is due a break is passed over too" {
  var day = four_towers([("ed", "A")])
  _ = day.tick(60m)
  _ = day.arrive("ed", "A")
  expect day.send(:absent("ed")) == "ann walk A, bo watch B+A, ed absent"

  // Ann's break was cut short, and it's still her turn.
  expect day.sign_in_at("flo", "B") == "flo stand_by"
  expect day.send(held_up("ann", "A", 70m)) == "ann walk A, flo walk B"
}

test "a guard whose only chain runs through a held-up move is passed over" {
  var day = Radio(["A", "B surf", "C surf", "D"], hourly, [2m, 4m, 6m])
  day.staff([("bo surf", "B")])
  day.staff([("cy surf", "C")], since: 1m)
  day.staff([("ann surf", "A")], since: 2m)
  day.staff([("di", "D")], since: 3m)
  _ = day.tick(70m)
  expect day.sign_in("ed") == "ed walk A" and day.sign_in("flo") == "flo stand_by"
  expect day.send(held_up("ed", "A", 90m)) == "ed walk A, flo walk D"

  // Gus needs no chain, so cy still has the next turn.
  expect day.sign_in("gus surf") == "gus walk C"
}

test "a spare still waits for another walker to the tower that a held-up relief is for" {
  var day = Radio(["A", "B rocks", "C surf", "D rocks", "E"], hourly, [1m, 1m, 1m, 1m])
  day.staff([("di rocks", "D")])
  day.staff([("bo rocks surf", "B")], since: 1m)
  day.staff([("ann rocks", "A"), ("cy surf", "C"), ("eve", "E")], since: 2m)
  _ = day.tick(70m)
  _ = day.sign_in("flo rocks")
  expect day.arrive("flo", "D") == "di take_break, flo watch D"

  // Ed is going to free bo through ann. Then di's break is cut short, to free bo for C.
  expect day.sign_in("ed") == "ed walk A"
  expect day.send(:absent("cy")) == "di walk B, bo watch B+C, cy absent"
  expect day.send(held_up("ed", "A", 90m)) == "ed walk A"
  expect day.sign_in("gus rocks") == "gus stand_by"
  expect day.arrive("di", "B") == "di watch B, bo walk C, gus walk B"
}
