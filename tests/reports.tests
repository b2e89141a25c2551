import ../lifeguard { Beach, Refusal, SignIn }
import ../src/state { Policy, Tower }
import ./beaches { staffed }
import ./radio { Radio, at, hourly, usual }

test "a beach needs distinct towers and a sound policy" {
  expect Radio(["A", "B", "A"]) fails Refusal { reason: :duplicate_tower, subject: "A" }
  expect Beach([Tower { name: " " }], usual, at(0m)) fails Refusal { reason: :blank_name, .. }

  policy = each(
    Policy { ..usual, watch_before_break: 0s },
    Policy { ..usual, break_length: -1s },
    Policy { ..usual, late_after: 0s },
    Policy { ..usual, backups: 0 },
    Policy { ..usual, max_bumps: -1 },
    Policy { ..usual, reach: 0s },
    Policy { ..usual, reach: -1m },
  )
  expect Radio(["A"], policy) fails Refusal { reason: :bad_policy, .. }
}

test "a refused report changes nothing, not even the clock" {
  var day = staffed(["A", "B"], ["ann"])
  expect day.sign_in("bo") == "bo walk B"

  expect day.arrive("bo", "A") fails Refusal { reason: :not_sent_there, subject: "bo" }
  expect day.arrive("bo", "Z") fails Refusal { reason: :unknown_tower, subject: "Z" }
  expect day.sign_in("ann") fails Refusal { reason: :already_on_duty, subject: "ann" }
  expect day.send(:signed_in(SignIn { guard: "", qualifications: [] })) fails Refusal {
    reason: :blank_name,
    ..,
  }

  expect day.beach.report(at(9h), :absent("zed")) fails Refusal {
    reason: :unknown_guard,
    subject: "zed",
  }

  expect day.tick(1m) == ""
  expect day.board.now == at(1m) and day.roll_call() == "ann watch A+B, bo walk B"
}

test "a repeated arrival or absence is harmless" {
  var day = staffed(["A"], ["ann"])
  expect day.arrive("ann", "A") == ""
  expect day.send(:absent("ann")) == "ann absent"
  expect day.send(:absent("ann")) == ""
}

test "a guard can come back with other qualifications" {
  var day = staffed(["A surf"], ["ann"])
  expect day.send(:absent("ann")) == "ann absent"
  expect day.sign_in("ann surf") == "ann walk A"
}

test "names and qualifications are compared exactly as they're spelled" {
  var day = Radio(["A", "B surf", "C", "D"], hourly, [2m, 4m, 6m])
  day.staff([("bo surf", "B"), ("ann", "A"), ("cy", "C"), ("di", "D")])
  _ = day.send_at(10m, :absent("bo"))
  _ = day.tick(11m)
  expect day.sign_in_at("ed Surf", "B") == "ed stand_by"
  _ = day.tick(12m)
  expect day.sign_in_at("Ed surf", "B") == "Ed walk B" and day.due_times() == [("Ed", 17m)]
}
