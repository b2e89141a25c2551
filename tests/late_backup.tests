import ../src/state { Policy }
import ./beaches { four_towers, staffed, three_towers, two_towers }
import ./radio { Radio, arrival, going_in, hourly, hourly_with_bumps }

test "late backup is replaced on the tick that finds them late, and nobody is called back" {
  var day = two_towers(["cy", "di", "ed"])
  expect day.send_at(10m, going_in("ann", "A"))
    == "ann rescue A, bo watch B+A, cy back_up A, di walk A"
  _ = day.send_at(12m, arrival("di", "A"))

  expect day.tick(15m) == ""
  expect day.tick(15m + 1s) == "ed back_up A"
  expect day.board.late == ["cy"] and day.board.short_of_backup.is_empty()
  expect day.send_at(16m, arrival("cy", "A")) == "cy rescue A"
  expect day.roll_call() == "ann rescue A, bo watch B, cy rescue A, di watch A, ed back_up A"
}

test "late backup is replaced from a tower, and then the rescue is short until one arrives" {
  var day = two_towers(["cy"])
  _ = day.send_at(10m, going_in("ann", "A"))

  expect day.tick(16m) == "bo back_up A" and day.due_time_of("bo") == 21m
  expect day.board.to_close == ["A", "B"] and day.board.short_of_backup.is_empty()
  expect day.tick(22m) == ""
  expect day.board.late == ["bo", "cy"] and day.board.short_of_backup == ["A"]
  expect day.send_at(23m, arrival("cy", "A")) == "cy rescue A"
  expect day.board.late == ["bo"] and day.board.short_of_backup.is_empty()
}

test "backup whose arrival is never reported is replaced until every tower is empty" {
  var day = four_towers([])
  expect day.send_at(10m, going_in("bo", "B")) == "ann back_up B, bo rescue B, cy watch C+B"
  expect day.due_times() == [("ann", 17m)]
  expect day.tick(18m) == "cy back_up B, di watch D+C" and day.due_times() == [("cy", 27m)]
  expect day.tick(28m) == "di back_up B" and day.due_times() == [("di", 43m)]
  expect day.board.late == ["ann", "cy"] and day.board.to_close == ["A", "B", "C", "D"]
  expect day.board.short_of_backup.is_empty()
}

test "backup isn't replaced by the report of their own late arrival" {
  var day = two_towers(["cy"])
  _ = day.send_at(10m, going_in("ann", "A"))
  expect day.send_at(30m, arrival("cy", "A")) == "cy rescue A"
}

test "a relief whose arrival finds backup late may have to go straight on to the rescue" {
  var day = staffed(["A surf", "B"], ["ann surf", "bo", "cy surf"], hourly_with_bumps)
  _ = day.send(:closed("A"))
  _ = day.send_at(58m, going_in("ann", "A"))
  _ = day.tick(60m)
  expect day.sign_in("di surf") == "di walk A"
  expect day.sign_in("ed surf") == "ed walk B"
  _ = day.send(:absent("di"))
  expect day.send_at(64m, arrival("ed", "B")) == "bo walk B, ed back_up A"
}

test "the next guard goes to the rescue with the fewest who count, then the fewest late" {
  var day =
    staffed(["A", "B"], ["ann", "bo", "cy", "di"], Policy { ..hourly_with_bumps, backups: 2 })
  _ = day.send_at(10m, going_in("ann", "A"))
  expect day.send_at(16m, going_in("bo", "B")) == "bo rescue B" and day.board.late == ["cy", "di"]
  expect day.sign_in("ed") == "ed back_up B"
  expect day.sign_in("flo") == "flo back_up A"
  expect day.sign_in("gus") == "gus back_up B"
}

test "a late walker isn't relied on as backup while anyone else can go" {
  var day = three_towers(["cy C", "bo B", "ann A"])
  _ = day.sign_in("di")
  _ = day.tick(50m)
  expect day.enter("cy", "C") == "ann watch A+B, bo back_up C, cy rescue C"
}

test "a late walker within reach goes after a guard who is beyond it" {
  var day = four_towers([("ed", "D")], Policy { ..hourly, reach: 1m })
  _ = day.send(:absent("di"))
  expect day.send_at(6m, going_in("ann", "D")) == "ann rescue D, bo watch B+A, cy back_up D"
}

test "a late walker who is sent as backup is still late, and the rescue is still short" {
  var day = staffed(["A"], ["ann", "cy"], hourly_with_bumps)
  expect day.tick(60m) == "cy walk A"
  expect day.send_at(67m, going_in("ann", "A")) == "ann rescue A, cy back_up A"
  expect day.due_time_of("cy") == 65m
  expect day.board.late == ["cy"] and day.board.short_of_backup == ["A"]
  expect day.send_at(68m, arrival("cy", "A")) == "cy rescue A"
  expect day.board.late.is_empty() and day.board.short_of_backup.is_empty()
}

test "a late walker who is sent as backup keeps their due time, however far it is" {
  var day = four_towers([("ed", "D")])
  for guard in ["di", "bo", "cy"] { _ = day.send(:absent(guard)) }
  _ = day.tick(1h)
  due = day.due_time_of("ed")
  expect day.enter("ann", "A") == "ann rescue A, ed back_up A"
  expect day.due_time_of("ed") == due and day.board.late == ["ed"]
}

test "a rescue that's short gets every late walker" {
  var day = two_towers(["cy", "di"])
  expect day.tick(60m) == "cy walk A, di walk B"
  _ = day.send(:absent("bo"))
  expect day.send_at(67m, going_in("ann", "A")) == "ann rescue A, cy back_up A, di back_up A"
}

// The backup for both rescues is due at 0:11. Ed is late for C, and flo is on time for B.
fn two_rescues(ed: Str) -> Radio {
  var day = staffed(["A", "B surf", "C"], ["bo surf", "ann"], hourly_with_bumps)
  for guard in [ed, "cy", "di surf"] { _ = day.sign_in(guard) }
  _ = day.send_at(6m, going_in("ann", "A"))
  _ = day.send_at(6m, going_in("bo", "B"))
  _ = day.tick(10m)
  _ = day.sign_in("flo surf")
  expect day.roll_call()
    == "bo rescue B, ann rescue A, ed walk C, cy back_up A, di back_up B, flo walk B"
  day
}

test "a late walker goes to whichever rescue is short once everyone else is shared out" {
  var day = two_rescues("ed surf")
  expect day.tick(12m) == "ed back_up B, flo back_up A" and day.board.short_of_backup == ["B"]
}

test "a rescue isn't given a late walker so as to keep a guard for a later one" {
  var day = two_rescues("ed")
  expect day.tick(12m) == "flo back_up A" and day.board.short_of_backup == ["B"]
}

test "a rescue doesn't take the only late walker who can go to another" {
  var day = staffed(["A", "B surf", "C", "D"], ["bo surf", "ann"], hourly_with_bumps)
  expect day.sign_in("cy surf") == "cy walk C" and day.sign_in("di") == "di walk D"
  for spare in ["ed", "flo surf"] { _ = day.sign_in(spare) }
  _ = day.send_at(6m, going_in("ann", "A"))
  _ = day.send_at(6m, going_in("bo", "B"))
  expect day.tick(12m) == "cy back_up B, di back_up A" and day.board.short_of_backup == ["A", "B"]
}
