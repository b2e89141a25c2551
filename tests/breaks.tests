import ./beaches { staffed, staggered }

test "a break starts when the relief arrives, and the rested guard gives the next" {
  var day = staggered()
  expect day.sign_in("di") == "di stand_by"
  expect day.tick(30m - 1us) == ""
  expect day.tick(30m) == "di walk B"
  expect day.tick(33m) == ""
  expect day.arrive("di", "B") == "bo take_break, di watch B"
  expect day.due_time_of("bo") == 48m and day.guard("bo").watched == 33m
  expect day.tick(48m - 1us) == ""
  expect day.tick(48m) == "bo walk C" and day.guard("bo").watched == 0s
}

test "two spares go to the two who have watched longest" {
  var day = staggered()
  for spare in ["di", "ed"] { _ = day.sign_in(spare) }
  expect day.tick(40m) == "di walk B, ed walk C"
}

test "nobody gets a break without a spare" {
  var day = staggered()
  for days in 1..=365 * 1000 { expect day.tick(24h * days) == "" }
}

test "a tie goes to the first along the shore" {
  var day = staffed(["A", "B surf"], ["bo surf", "ann", "cy surf"])
  expect day.tick(30m) == "cy walk A"
}

test "a guard whom nobody can replace is passed over" {
  var day = staffed(["A surf", "B"], ["ann surf"])
  _ = day.sign_in("bo")
  _ = day.tick(1m)
  _ = day.arrive("bo", "B")
  _ = day.tick(40m)
  expect day.sign_in("cy") == "cy walk B"
}

test "a relieved guard walks on to free someone who has watched longer" {
  var day = staffed(["A surf", "B"], ["ann surf"])
  _ = day.sign_in("bo surf")
  _ = day.tick(1m)
  _ = day.arrive("bo", "B")
  _ = day.tick(40m)
  expect day.sign_in("cy") == "cy walk B"
  expect day.arrive("cy", "B") == "bo walk A, cy watch B"
  expect day.arrive("bo", "A") == "ann take_break, bo watch A"
}

test "a break that's cut short for a rescue is still owed" {
  var day = staffed(["A"], ["ann", "bo"])
  _ = day.tick(30m)
  _ = day.arrive("bo", "A")
  _ = day.tick(40m)
  expect day.enter("bo", "A") == "ann back_up A, bo rescue A"
  _ = day.tick(1h)
  expect day.send(:rescue_over("A")) == "ann take_break, bo walk A"
}

test "a break is cut short for an empty tower only while its water is open" {
  var day = staffed(["A"], ["ann", "bo"])
  _ = day.tick(30m)
  _ = day.arrive("bo", "A")
  _ = day.send(:closed("A"))
  expect day.send(:absent("bo")) == "bo absent"
  expect day.send(:reopened("A")) == "ann walk A" and day.guard("ann").watched == 30m
}
