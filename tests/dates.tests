import ../lifeguard { Refusal }
import ./beaches { two_towers }
import ./radio { arrival, at, going_in }

test "a rescue isn't ended by a message from before a guard last went in" {
  var day = two_towers(["cy"])
  _ = day.send_at(10m, going_in("ann", "A"))
  _ = day.send_at(11m, arrival("cy", "A"))
  _ = day.send_at(21m, going_in("ann", "A"))

  expect day.send_at(20m, :rescue_over("A")) fails Refusal { reason: :out_of_date, subject: "A" }
  expect day.tick(21m) == "" and day.roll_call() == "ann rescue A, bo watch B+A, cy rescue A"
  expect day.send_at(21m, :rescue_over("A")) == "ann stand_by, cy walk A"
  expect day.send_at(20m, :rescue_over("A")) fails Refusal { reason: :no_rescue_there, .. }
}

test "backup's arrival doesn't make the end of a rescue out of date" {
  var day = two_towers(["cy"])
  _ = day.send_at(10m, going_in("ann", "A"))
  _ = day.send_at(13m, arrival("cy", "A"))
  expect day.send_at(12m, :rescue_over("A")) == "ann stand_by, cy walk A"
}

test "a rescue goes by its own reports' dates, and not by the clock or another stretch's" {
  var day = two_towers([])
  _ = day.send_at(30m, going_in("bo", "B"))
  _ = day.send_at(10m, going_in("ann", "A"))
  expect day.send_at(10m, :rescue_over("A")) == "ann back_up B"
}

test "a guard's going in still counts once that rescue has ended" {
  var day = two_towers([])
  _ = day.send_at(21m, going_in("ann", "A"))
  _ = day.send_at(25m, :rescue_over("A"))
  _ = day.send_at(10m, going_in("bo", "A"))
  expect day.send_at(15m, :rescue_over("A")) fails Refusal { reason: :out_of_date, .. }
}

test "water isn't closed by a message from before it was last reopened" {
  var day = two_towers([])
  expect day.send_at(5m, :absent("ann")) == "ann absent, bo watch B+A"
  _ = day.send_at(20m, :reopened("A"))

  expect day.send_at(10m, :closed("A")) fails Refusal { reason: :out_of_date, subject: "A" }
  expect day.tick(20m) == "" and day.water() == "A widened bo, B staffed bo"
  expect day.send_at(20m, :closed("A")) == "bo watch B"
  expect day.send_at(15m, :reopened("A")) == "bo watch B+A"
  expect day.send_at(17m, :closed("A")) fails Refusal { reason: :out_of_date, .. }
}

test "a report that's dated more than a day ahead is refused, and the clock carries on" {
  var day = two_towers([])
  expect day.tick(each(24h + 1us, 24h + 1s, 24h * 365)) fails Refusal { reason: :bad_time, .. }
  expect day.tick(30m) == "" and day.guard("ann").watched == 30m
  expect day.tick(24h + 30m) == "" and day.board.now == at(24h + 30m)
}

test "a guard who goes in with a wrong date is taken to have gone in now" {
  var day = two_towers(["cy"])
  _ = day.tick(10m)
  expect day.send_at(24h * 365, going_in("ann", "A")) == "ann rescue A, bo watch B+A, cy back_up A"
  expect day.board.now == at(10m) and day.due_time_of("cy") == 15m
  expect day.send_at(9m, :rescue_over("A")) fails Refusal { reason: :out_of_date, .. }
  expect day.send_at(12m, :rescue_over("A")) == "ann stand_by, cy walk A"
}
