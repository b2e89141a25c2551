import ./beaches { chain, three_towers, waiting_behind_a_relief }
import ./radio { Radio }

test "each guard moves along as the next walks up, and the last one rests" {
  var day = three_towers(["cy C", "bo B", "ann A"], each(2, Int.max_value()))
  expect day.sign_in("di") == "di walk A"
  expect day.arrive("di", "A") == "ann walk B, di watch A"
  expect day.arrive("ann", "B") == "ann watch B, bo walk C"
  expect day.arrive("bo", "C") == "bo watch C, cy take_break"

  expect day.tick(55m) == "cy walk A"
  expect day.arrive("cy", "A") == "cy watch A, di walk B"
  expect day.arrive("di", "B") == "ann walk C, di watch B"
  expect day.arrive("ann", "C") == "ann watch C, bo take_break"
}

test "the policy limits how many are bumped" {
  var day = three_towers(["cy C", "bo B", "ann A"], 1)
  expect day.sign_in("di") == "di walk B"
}

test "the chain skips a tower that the walker can't take, or whose guard can't finish" {
  var day = chain(
    ["A rocks", "B", "C", "D surf"],
    ["ann rocks", "di surf", "bo", "cy surf"],
    ["di D", "cy C", "bo B", "ann A"],
  )
  expect day.sign_in("ed surf") == "ed walk C"
  expect day.arrive("ed", "C") == "cy walk D, ed watch C"
}

test "being bumped doesn't cost a guard their turn" {
  var day = three_towers(["cy C", "ann A", "bo B"])
  expect day.sign_in("di") == "di walk A"
  expect day.sign_in("ed") == "ed stand_by"
  expect day.arrive("di", "A") == "ann walk B, di watch A"
  expect day.arrive("ann", "B") == "ann watch B, bo walk C, ed walk A"
  expect day.arrive("ed", "A") == "di walk B, ed watch A"
  expect day.arrive("di", "B") == "ann take_break, di watch B"
}

test "a routine walker is turned around for an empty tower, unless it's closed or they're late" {
  var day = three_towers(["cy C", "bo B", "ann A"])
  expect day.sign_in("di") == "di walk A"

  var closed = copy day, late = copy day
  _ = closed.send(:closed("C"))
  _ = late.tick(50m)
  expect day.send(:absent("cy")) == "bo watch B+C, cy absent, di walk C"
  expect closed.send(:absent("cy")) == "cy absent"
  expect late.send(:absent("cy")) == "bo watch B+C, cy absent"
}

test "a rescue in the middle of a rotation takes its walker, and the rotation resumes afterward" {
  var day = three_towers(["cy C", "bo B", "ann A"])
  _ = day.sign_in("di")
  _ = day.arrive("di", "A")
  expect day.enter("di", "A") == "ann back_up A, bo watch B+A, di rescue A"
  expect day.send(:rescue_over("A")) == "ann walk B, di walk A"
  expect day.arrive("ann", "B") == "ann watch B+A, bo walk C"
  expect day.arrive("bo", "C") == "bo watch C, cy take_break"
}

// Di can only free cy through ann and then bo, and is on the way to A.
fn long_way_round() -> Radio {
  var day = chain(
    ["A", "B surf", "C surf rocks"],
    ["cy surf rocks", "bo surf rocks", "ann surf"],
    ["cy C", "bo B", "ann A"],
  )
  expect day.sign_in("di") == "di walk A"
  day
}

test "a guard keeps their turn when the chain to them breaks" {
  var day = long_way_round()
  _ = day.tick(41m)
  _ = day.send(:absent("bo"))
  expect day.sign_in("bo surf") == "bo walk B"
  _ = day.arrive("bo", "B")

  // Bo is no longer qualified for C, so di's walk can't free cy.
  expect day.sign_in("ed surf rocks") == "ed walk C"
  expect day.due_time_of("di") == 45m
}

test "a guard who has left their tower isn't still waiting for its relief" {
  var day = long_way_round()
  _ = day.tick(each(41m, 50m))
  _ = day.send(:absent("cy"))
  _ = day.sign_in("ed surf rocks")
  _ = day.arrive("ed", "C")
  expect day.sign_in("cy surf rocks") == "cy take_break"
}

test "a spare who was waiting goes at once when another takes that turn" {
  var day = waiting_behind_a_relief()
  expect day.sign_in("flo surf rocks") == "ed walk D, flo walk C"
}
