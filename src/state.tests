const ann: GuardId = 0
const bo: GuardId = 1

fn at(time: Duration) -> Moment { Moment.epoch() + time }

// Ann is on the only tower, and Bo is walking up to it.
fn before_handover() -> State {
  policy = Policy {
    watch_before_break: 30m,
    break_length: 15m,
    late_after: 5m,
    backups: 1,
    max_bumps: 0,
  }

  var state = State([Tower { name: "A" }], Shore([]), policy, at(0m))
  state.add_guard("ann", [], 0)
  state.add_guard("bo", [], 0)
  state.assign(ann, :walking(0, :fill(0)))
  state.take_over(ann, 0)
  state.assign(bo, :walking(0, :fill(0)))
  state
}

test "a guard watches until the relief arrives, and walking isn't watching" {
  var state = before_handover()
  state.advance(at(7m))
  expect state.guard_on(0) == ann

  state.take_over(bo, 0)
  state.advance(at(9m))
  expect state.guard_on(0) == bo
  expect state.guards.map(guard => guard.watched) == [7m, 2m]
}

test "only a rest as long as a break clears the time watched" {
  var state = before_handover()
  state.advance(at(10m))
  if each(false, true) { state.sign_out(ann) } else { state.assign(ann, :standby) }
  state.advance(at(25m - 1us))
  expect state.guards[ann].watched == 10m
  state.advance(at(25m))
  expect state.guards[ann].watched == 0s
}

test "time that goes backward isn't counted twice" {
  var state = before_handover()
  for time in [10m, 4m, 11m] { state.advance(at(time)) }
  expect state.guards[ann].watched == 11m
}
