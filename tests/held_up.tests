import ../lifeguard { Refusal }
import ../src/state { Policy }
import ./beaches { four_towers, relief_on_the_way }
import ./radio { Radio, arrival, at, going_in, held_up, hourly }

// --- Due times and refusals ---

// Di is absent, and ed is on the way from C to D.
fn walking_to_d(more_spares: [(Str, Str)] = [("flo", "A")]) -> Radio {
  var day = four_towers([("ed", "C")])
  for (spare, tower) in more_spares { _ = day.sign_in_at(spare, tower) }
  expect day.send_at(10m, :absent("di")) == "cy watch C+D, di absent, ed walk D"
  expect day.due_times() == [("ed", 21m)]
  day
}

test "a walker who is held up is due at the time that they expect, plus the late time" {
  var day = walking_to_d()
  expect day.send_at(14m, held_up("ed", "D", 25m)) == "ed walk D"
  expect day.due_times() == [("ed", 30m)] and day.place_of("ed") == "C"
  expect day.tick(30m) == "" and day.board.late.is_empty()
  expect day.tick(30m + 1s) == "flo walk D" and day.due_times() == [("flo", 47m + 1s)]
  expect day.board.late == ["ed"]
}

test "a walker may be held up again, and only a later time moves their due time" {
  var day = walking_to_d()
  _ = day.send_at(14m, held_up("ed", "D", 25m))
  expect day.send_at(15m, held_up("ed", "D", 25m)) == ""
  expect day.send_at(16m, held_up("ed", "D", 18m)) == "" and day.due_time_of("ed") == 30m
  expect day.send_at(28m, held_up("ed", "D", 35m)) == "ed walk D"
  expect day.due_times() == [("ed", 40m)]
  expect day.send_at(36m, arrival("ed", "D")) == "cy watch C, ed watch D"
  expect day.guard("flo").task == :stand_by
}

test "the expected time is at most 30 minutes after the board's" {
  var day = walking_to_d()
  expect day.send_at(14m, held_up("ed", "D", 44m + each(1us, 1s))) fails Refusal {
    reason: :bad_time,
    ..,
  }

  expect day.tick(14m) == "" and day.due_time_of("ed") == 21m
  expect day.send_at(12m, held_up("ed", "D", 44m)) == "ed walk D"
  expect day.due_times() == [("ed", 49m)] and day.board.now == at(14m)
}

test "a held-up report's own date is refused, and moves the clock, like a tick's" {
  var day = walking_to_d()
  expect day.send_at(25h, held_up("ed", "D", 25m)) fails Refusal {
    reason: :bad_time,
    subject: "{at(25h)}",
  }

  expect day.send_at(-24h, held_up("ed", "D", 25m)) == "" and day.board.now == at(10m)
  expect day.send_at(14m, held_up("ed", "D", 44m)) == "ed walk D" and day.board.now == at(14m)
}

test "only a guard who is walking to that tower can be held up" {
  (guard, tower, refusal) = each(
    ("ed", "B", Refusal { reason: :not_sent_there, subject: "ed" }),
    ("ed", "Z", Refusal { reason: :unknown_tower, subject: "Z" }),
    ("flo", "D", Refusal { reason: :not_sent_there, subject: "flo" }),
    ("cy", "C", Refusal { reason: :not_sent_there, subject: "cy" }),
    ("zed", "D", Refusal { reason: :unknown_guard, subject: "zed" }),
  )
  var day = walking_to_d()
  _ = day.tick(10m)
  before = day.board
  expect day.send_at(14m, held_up(guard, tower, 25m)) fails refusal
  expect day.tick(10m) == "" and day.board == before
}

test "backup can't be held up" {
  var day = walking_to_d()
  expect day.send_at(16m, going_in("bo", "B")) == "ann watch A+B, bo rescue B, flo back_up B"
  expect day.send_at(17m, held_up("flo", "B", 25m)) fails Refusal {
    reason: :not_sent_there,
    subject: "flo",
  }

  expect day.tick(17m) == "" and day.due_time_of("flo") == 23m
}

test "a walker who was given more time doesn't take it to a rescue" {
  var day = walking_to_d([])
  expect day.send_at(14m, held_up("ed", "D", 40m)) == "ed walk D" and day.due_time_of("ed") == 45m
  expect day.send_at(16m, going_in("bo", "B")) == "ann watch A+B, bo rescue B, ed back_up B"
  expect day.due_times() == [("ed", 31m)]
}

// Ann is due a break, and ed is on the way to give it, but is held up.
fn relief_held_up() -> Radio {
  var day = four_towers([("ed", "C")])
  expect day.tick(60m) == "ed walk A" and day.due_times() == [("ed", 71m)]
  expect day.send_at(65m, held_up("ed", "A", 75m)) == "ed walk A"
  expect day.due_times() == [("ed", 80m)]
  day
}

test "a relief who is held up still gives the same break" {
  var day = relief_held_up()
  expect day.tick(77m) == "" and day.watchers_of("A") == ["ann"]
  expect day.errand_of("ed") == "relieve ann"
  expect day.send_at(78m, arrival("ed", "A")) == "ann take_break, ed watch A"
}

test "a relief who is held up and then turned around is timed as usual" {
  var day = relief_held_up()
  expect day.send_at(66m, :absent("bo")) == "ann watch A+B, bo absent, cy watch C+B, ed walk B"
  expect day.due_times() == [("ed", 75m)]
}

test "a walker can be held up until the moment that they're due" {
  var day = walking_to_d()
  expect day.send_at(21m, held_up("ed", "D", 25m)) == "ed walk D" and day.due_time_of("ed") == 30m
}

test "a late walker who is held up stays late, and their replacement carries on" {
  var day = walking_to_d()
  expect day.tick(22m) == "flo walk D"
  expect day.send_at(each(20m, 23m), held_up("ed", "D", each(10m, 16m + 1s, 30m))) == ""
  expect day.board.late == ["ed"] and day.due_time_of("ed") == 21m
}

test "a held-up report that finds a walker late names them, as a tick would" {
  var day = walking_to_d(), alone = walking_to_d([])
  expect day.send_at(21m + 1us, held_up("ed", "D", 30m)) == "flo walk D"
  expect alone.send_at(21m + 1us, held_up("ed", "D", 30m)) == ""
  expect day.board.late == ["ed"] and alone.board.late == ["ed"]
}

test "a walker who is held up is believed, even if their whole walk would take longer" {
  var day = four_towers([("ed", "A")])
  _ = day.send_at(10m, :absent("di"))
  expect day.send_at(26m, held_up("ed", "D", 22m)) == "" and day.due_time_of("ed") == 27m
  expect day.send_at(26m, held_up("ed", "D", 28m)) == "ed walk D" and day.due_time_of("ed") == 33m
  expect day.send_at(30m, held_up("ed", "D", 28m)) == "" and day.due_time_of("ed") == 33m
  expect day.send_at(30m, held_up("ed", "D", 38m)) == "ed walk D" and day.due_time_of("ed") == 43m
}

test "a short hold-up near the end of a long walk gives just the time that's asked for" {
  var day = four_towers([("ed", "A")], walking_times: [20m, 20m, 20m])
  _ = day.send_at(10m, :absent("di"))
  expect day.due_times() == [("ed", 75m)]
  expect day.send_at(70m, held_up("ed", "D", 72m)) == "ed walk D"
  expect day.due_times() == [("ed", 77m)]
}

test "a walker who misses the time that they gave is replaced, however long their walk" {
  var day = four_towers([("ed", "A"), ("flo", "A")])
  _ = day.send_at(10m, :absent("di"))
  expect day.due_times() == [("ed", 27m)]
  expect day.send_at(26m, held_up("ed", "D", 28m)) == "ed walk D"
  expect day.due_times() == [("ed", 33m)]
  expect day.tick(33m) == "" and day.board.late.is_empty()
  expect day.tick(33m + 1s) == "flo walk D" and day.due_times() == [("flo", 50m + 1s)]
  expect day.board.late == ["ed"]
}

// --- Messages that are delayed or repeated ---

// Ed was held up on the way to D, was called away to a rescue, and was sent to D afresh at 0:18.
fn sent_afresh() -> Radio {
  var day = walking_to_d()
  expect day.send_at(14m, held_up("ed", "D", 44m)) == "ed walk D" and day.due_time_of("ed") == 49m
  _ = day.send_at(16m, going_in("ed", "D"))
  expect day.send_at(18m, :rescue_over("D")) == "ed walk D, flo stand_by"
  expect day.due_times() == [("ed", 23m)]
  day
}

test "a hold-up that's dated before a walk was ordered gives it no time" {
  var day = sent_afresh()
  expect day.send_at(each(14m, 18m - 1us), held_up("ed", "D", 44m)) == ""
  expect day.tick(23m + 1s) == "flo walk D" and day.due_times() == [("flo", 40m + 1s)]
  expect day.board.late == ["ed"]
}

test "a hold-up with the same date as the order counts for that walk" {
  var day = sent_afresh()
  _ = day.send_at(14m, held_up("ed", "D", 44m))
  expect day.send_at(18m, held_up("ed", "D", 30m)) == "ed walk D"
  expect day.due_times() == [("ed", 35m)]
}

test "a hold-up that's heard again with a fresh date counts as a new report" {
  var day = sent_afresh()
  expect day.send_at(19m, held_up("ed", "D", 44m)) == "ed walk D"
  expect day.due_times() == [("ed", 49m)]
}

test "a delayed hold-up counts if the walk had been ordered, whatever has happened to it since" {
  var day = walking_to_d()
  _ = day.send_at(14m, held_up("ed", "D", 25m))
  expect day.send_at(10m, held_up("ed", "D", 28m)) == "ed walk D" and day.due_time_of("ed") == 33m
}

test "a hold-up that's dated before the order is still refused if it asks for too long" {
  var day = sent_afresh()
  expect day.send_at(14m, held_up("ed", "D", 48m + 1us)) fails Refusal { reason: :bad_time, .. }
}

// --- Empty towers ---

test "a relief who is held up keeps a chain to an empty tower waiting until they're late" {
  var day = Radio(["A", "B surf"], hourly, [2m])
  day.staff([("bo surf", "B"), ("ann surf", "A")])
  _ = day.sign_in_at("ed", "A")
  expect day.tick(60m) == "ed walk A"
  expect day.send_at(61m, held_up("ed", "A", 90m)) == "ed walk A" and day.due_time_of("ed") == 95m
  expect day.send_at(62m, :absent("bo")) == "bo absent, ann watch A+B"
  expect day.sign_in_at("flo", "A") == "flo stand_by"
  expect day.tick(95m) == ""
  expect day.tick(95m + 1s) == "flo walk A" and day.due_times() == [("flo", 100m + 1s)]
  expect day.board.late == ["ed"]
}

test "a relief who carries on still has more time, and is now going for the empty tower" {
  var day = relief_on_the_way()
  _ = day.send_at(61m, held_up("ed", "A", 70m))
  expect day.send_at(62m, :absent("bo")) == "bo absent, ann watch A+B"
  expect day.due_time_of("ed") == 75m and day.errand_of("ed") == "fill B"

  // It's still the walk that was ordered at 1:00.
  expect day.send_at(60m, held_up("ed", "A", 72m)) == "ed walk A" and day.due_time_of("ed") == 77m
}

test "one report can give a relief more time, and make their walk the chain to an empty tower" {
  var day = relief_on_the_way()
  _ = day.send_at(60m, held_up("ed", "A", 70m))
  _ = day.send(:closed("B"))
  _ = day.send(:absent("bo"))
  expect day.sign_in_at("flo surf", "B") == "flo walk B"
  _ = day.send(:reopened("B"))

  // This report is the first to find flo late.
  expect day.send_at(66m, held_up("ed", "A", 72m)) == "ed walk A" and day.board.late == ["flo"]
  expect day.due_times() == [("ed", 77m)] and day.errand_of("ed") == "fill B"
}

// --- Other breaks ---

// Ed is on the way to A, to free bo, and the next turn is ann's. Flo and gus stand by.
fn bumping_ann() -> Radio {
  var day = Radio(["A", "B", "C", "D"], Policy { ..hourly, max_bumps: 1 }, [2m, 4m, 6m])
  day.staff([("bo", "B")])
  day.staff([("ann", "A")], since: 1m)
  day.staff([("cy", "C"), ("di", "D")], since: 2m)
  for (spare, tower) in [("ed", "A"), ("flo", "C"), ("gus", "D")] {
    _ = day.sign_in_at(spare, tower)
  }

  expect day.tick(60m) == "ed walk A"
  day
}

test "no spare waits for a walker who has been given more time" {
  var day = bumping_ann()
  expect day.send_at(61m, held_up("ed", "A", 90m)) == "ed walk A"
  expect day.due_times() == [("ed", 95m)]
  expect day.tick(62m) == "flo walk C, gus walk D"
  expect day.due_times() == [("flo", 67m), ("gus", 67m)]
  expect day.send_at(63m, arrival("flo", "C")) == "cy take_break, flo watch C"
  expect day.send_at(63m, arrival("gus", "D")) == "di take_break, gus watch D"
  expect day.tick(89m) == "cy stand_by, di stand_by"
  expect day.send_at(90m, arrival("ed", "A")) == "ann walk B, ed watch A"
  expect day.due_times() == [("ann", 97m)] and day.guard("ann").watched == 89m
}

test "the spares still wait for a walker who hasn't been given more time" {
  var day = bumping_ann()
  if each(false, true) { expect day.send_at(61m, held_up("ed", "A", 60m)) == "" }
  expect day.tick(62m) == ""
}

test "a guard is passed over only while the held-up walker is on time" {
  var day = bumping_ann()
  _ = day.send_at(61m, held_up("ed", "A", 65m))
  expect day.tick(70m) == "flo walk C, gus walk D" and day.sign_in("hal") == "hal stand_by"
  expect day.tick(70m + 1us) == "hal walk A" and day.board.late == ["ed"]
}

test "a held-up walker who is due a break is passed over too" {
  var day = four_towers([("ed", "A")])
  _ = day.tick(60m)
  _ = day.arrive("ed", "A")
  expect day.send(:absent("ed")) == "ann walk A, bo watch B+A, ed absent"

  // Ann's break was cut short, and it's still her turn.
  expect day.sign_in_at("flo", "B") == "flo stand_by"
  expect day.send(held_up("ann", "A", 70m)) == "ann walk A, flo walk B"
}

test "a guard whose only chain runs through a held-up move is passed over" {
  var day = Radio(["A", "B surf", "C surf", "D"], hourly, [2m, 4m, 6m])
  day.staff([("bo surf", "B")])
  day.staff([("cy surf", "C")], since: 1m)
  day.staff([("ann surf", "A")], since: 2m)
  day.staff([("di", "D")], since: 3m)
  _ = day.tick(70m)
  expect day.sign_in("ed") == "ed walk A" and day.sign_in("flo") == "flo stand_by"
  expect day.send(held_up("ed", "A", 90m)) == "ed walk A, flo walk D"

  // Gus needs no chain, so cy still has the next turn.
  expect day.sign_in("gus surf") == "gus walk C"
}

test "a spare still waits for another walker to the tower that a held-up relief is for" {
  var day = Radio(["A", "B rocks", "C surf", "D rocks", "E"], hourly, [1m, 1m, 1m, 1m])
  day.staff([("di rocks", "D")])
  day.staff([("bo rocks surf", "B")], since: 1m)
  day.staff([("ann rocks", "A"), ("cy surf", "C"), ("eve", "E")], since: 2m)
  _ = day.tick(70m)
  _ = day.sign_in("flo rocks")
  expect day.arrive("flo", "D") == "di take_break, flo watch D"

  // Ed is going to free bo through ann. Then di's break is cut short, to free bo for C.
  expect day.sign_in("ed") == "ed walk A"
  expect day.send(:absent("cy")) == "di walk B, bo watch B+C, cy absent"
  expect day.send(held_up("ed", "A", 90m)) == "ed walk A"
  expect day.sign_in("gus rocks") == "gus stand_by"
  expect day.arrive("di", "B") == "di watch B, bo walk C, gus walk B"
}
