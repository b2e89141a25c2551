import ../lifeguard { Refusal }
import ./beaches { staffed }
import ./radio { Radio }

test "a sign-in gives a guard's place, which is the first tower if it names none" {
  var day = staffed(["A", "B"], ["ann", "bo"])
  expect day.sign_in_at("cy", "B") == "cy stand_by" and day.place_of("cy") == "B"
  _ = day.send(:absent("cy"))
  expect day.place_of("cy") == "B"
  expect day.sign_in("cy") == "cy stand_by" and day.place_of("cy") == "A"
}

test "a sign-in at an unknown tower is refused" {
  var day = staffed(["A"], ["ann"])
  _ = day.send(:absent("ann"))
  expect day.sign_in_at(each("ann", "di"), "Z") fails Refusal {
    reason: :unknown_tower,
    subject: "Z",
  }

  expect day.tick(1m) == "" and day.roll_call() == "ann absent"
}

test "an arrival or going into the water gives a new place, and an order doesn't" {
  var day = staffed(["A", "B", "C"], ["ann", "bo"])
  expect day.sign_in("cy") == "cy walk C" and day.place_of("cy") == "A"
  _ = day.arrive("cy", "C")
  expect day.place_of("cy") == "C"
  expect day.enter("cy", "A") == "ann back_up A, bo watch B+A, cy rescue A"
  expect day.place_of("cy") == "A"
}

test "a break is taken on the spot" {
  var day = staffed(["A surf", "B"], ["ann surf", "bo", "cy"])
  _ = day.send(:absent("ann"))
  _ = day.tick(30m)
  expect day.arrive("cy", "B") == "bo take_break, cy watch B" and day.place_of("bo") == "B"
}

test "a guard has no place on a beach with no towers" {
  var day = Radio([])
  expect day.sign_in("ann") == "ann stand_by" and day.place_of("ann") is none
}
