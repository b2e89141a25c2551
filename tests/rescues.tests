import ../lifeguard { Refusal }
import ./beaches { four_towers, staffed }
import ./radio { Radio, arrival, going_in }

test "a rescue widens the neighbors, gets backup, and ends with the tower filled" {
  var day = staffed(["A", "B", "C"], ["ann", "bo", "cy", "di"])
  expect day.enter("bo", "B") == "ann watch A+B, bo rescue B, cy watch C+B, di back_up B"
  expect day.board.to_close.is_empty() and day.board.short_of_backup.is_empty()
  expect day.enter("bo", "B") == ""
  expect day.arrive("di", "B") == "di rescue B"
  expect day.send(:rescue_over("B")) == "bo walk B, di stand_by"
  expect day.arrive("bo", "B") == "ann watch A, bo watch B, cy watch C"
  expect day.send(:rescue_over("B")) fails Refusal { reason: :no_rescue_there, subject: "B" }
}

test "a second spare takes the rescuer's tower" {
  var day = staffed(["A"], ["ann", "bo", "cy"])
  expect day.enter("ann", "A") == "ann rescue A, bo back_up A, cy walk A"
  expect day.board.to_close == ["A"]
}

test "missing backup is named, and goes as soon as someone can" {
  var day = staffed(["A surf"], ["ann surf", "bo"])
  expect day.enter("ann", "A") == "ann rescue A" and day.board.short_of_backup == ["A"]
  expect day.sign_in("cy surf") == "cy back_up A" and day.board.short_of_backup.is_empty()
  expect day.send(:absent("cy")) == "cy absent" and day.board.short_of_backup == ["A"]
}

test "a rescue is accepted from an absent, unqualified guard in closed water" {
  var day = staffed(["A surf"], ["ann surf", "bo"])
  _ = day.send(:absent("bo"))
  _ = day.send(:closed("A"))
  expect day.enter("bo", "A") == "ann back_up A, bo rescue A"
}

test "a rescue goes on when the guard who started it is reported absent" {
  var day = four_towers([("ed", "C"), ("flo", "A")])
  expect day.send_at(10m, going_in("bo", "B"))
    == "ann watch A+B, bo rescue B, cy watch C+B, ed walk B, flo back_up B"
  expect day.due_times() == [("ed", 19m), ("flo", 17m)]
  _ = day.send_at(12m, arrival("flo", "B"))
  expect day.send_at(13m, :absent("bo")) == "bo absent, ed back_up B"
  expect day.due_times() == [("ed", 22m)]
  expect day.send_at(20m, :rescue_over("B")) == "ed stand_by, flo walk B"
  expect day.due_times() == [("flo", 25m)] and day.guard("bo").task == :absent
}

// Bo was reported absent, and has then gone into the water at B. Ed is his backup.
fn absent_rescuer() -> Radio {
  var day = four_towers([("ed", "C"), ("flo", "A")])
  _ = day.send_at(5m, :absent("bo"))
  _ = day.send_at(7m, arrival("flo", "B"))
  expect day.send_at(10m, going_in("bo", "B")) == "bo rescue B, ed back_up B"
  expect day.send_at(14m, arrival("ed", "B")) == "ed rescue B"
  day
}

test "an absent guard who helps in a rescue is absent again until they sign in" {
  var day = absent_rescuer()
  expect day.send_at(20m, :rescue_over("B")) == "bo absent, ed stand_by"
  expect day.tick(60m) == "ed walk A" and day.due_times() == [("ed", 67m)]
  _ = day.tick(61m)
  expect day.sign_in_at("bo", "B") == "bo walk C" and day.due_times() == [("bo", 70m)]
}

test "an absent guard who goes on into other water is absent when that rescue ends" {
  var day = absent_rescuer()
  _ = day.send_at(15m, going_in("bo", "D"))
  _ = day.send_at(20m, :rescue_over("B"))
  expect day.guard("bo").task == :rescue
  _ = day.send_at(25m, :rescue_over("D"))
  expect day.guard("bo").task == :absent
}

test "an absent guard counts in the party, and can sign in once the rescue has ended" {
  var day = absent_rescuer()
  expect day.board.short_of_backup.is_empty()
  expect day.sign_in("bo") fails Refusal { reason: :already_on_duty, subject: "bo" }
  _ = day.send(:rescue_over("B"))
  expect day.sign_in("bo") == "bo stand_by"

  // After that he's a rescuer like any other.
  _ = day.enter("bo", "B")
  expect day.send(:rescue_over("B")) == "bo stand_by, ed stand_by"
}
