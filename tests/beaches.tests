// The beaches that tests in several files start from.

import ../src/state { Policy }
import ./radio { Radio, hourly, hourly_with_bumps, usual }

// A beach where the guards have signed in one at a time, and gone where they were sent.
pub fn staffed(towers: [Str], guards: [Str], policy: Policy = usual) -> Radio {
  var radio = Radio(towers, policy)
  for guard in guards {
    _ = radio.sign_in(guard)
    while radio.board.guards.first_where(entry => entry.task == :walk) is some(walker) {
      _ = radio.arrive(copy walker.guard, copy (walker.tower else panic("a walk has a tower")))
    }
  }

  radio
}

// Ann is on A and bo is on B, and the spares stand by.
pub fn two_towers(spares: [Str]) -> Radio {
  var radio = staffed(["A", "B"], ["ann", "bo"], hourly_with_bumps)
  for spare in spares { _ = radio.sign_in(spare) }
  radio
}

// Ann, bo, cy and di are on A to D. Each spare is a name and the tower where they stand by.
pub fn four_towers(
  spares: [(Str, Str)],
  policy: Policy = hourly,
  walking_times: [Duration] = [2m, 4m, 6m],
) -> Radio {
  var radio = Radio(["A", "B", "C", "D"], policy, walking_times)
  radio.staff([("ann", "A"), ("bo", "B"), ("cy", "C"), ("di", "D")])
  for (spare, tower) in spares { expect radio.sign_in_at(spare, tower) == "{spare} stand_by" }
  radio
}

// Bo has watched since 0:00, cy since 0:01 and ann since 0:02.
pub fn staggered() -> Radio {
  var day = staffed(["A", "B", "C"], ["ann", "bo"])
  _ = day.send(:absent("ann"))
  _ = day.sign_in("ann")
  _ = day.sign_in("cy")
  _ = day.tick(1m)
  _ = day.arrive("cy", "C")
  _ = day.tick(2m)
  _ = day.arrive("ann", "A")
  day
}

// The guards sign in in order, and reach their towers a minute apart, in the order of `arrivals`.
// It's then 0:40, when they're all due a break.
pub fn chain(towers: [Str], guards: [Str], arrivals: [Str], max_bumps: Int = 9) -> Radio {
  var day = Radio(towers, Policy { ..usual, max_bumps })
  for guard in guards { _ = day.sign_in(guard) }
  for minute, arrival in arrivals {
    (guard, tower) = arrival.cut(' ')
    _ = day.tick(minute * 1m)
    _ = day.arrive(guard, tower else panic("an arrival names its tower"))
  }

  _ = day.tick(40m)
  day
}

pub fn three_towers(arrivals: [Str], max_bumps: Int = 9) -> Radio {
  chain(["A", "B", "C"], ["ann", "bo", "cy"], arrivals, max_bumps)
}

// Di is on the way to A, to free bo. Cy is next, and ed could only free cy through bo.
pub fn waiting_behind_a_relief() -> Radio {
  var day = chain(
    ["A", "B surf", "C surf rocks", "D"],
    ["cy surf rocks", "bo surf rocks", "ann surf", "gus"],
    ["bo B", "cy C", "gus D", "ann A"],
    0,
  )
  expect day.sign_in("di") == "di walk A"
  expect day.sign_in("ed surf") == "ed stand_by"
  day
}

// Di is on the way to A, to fill C through ann and bo. The other way is through flo, on D.
pub fn two_ways_round() -> Radio {
  var day = staffed(
    ["A", "B boat", "C surf rocks", "D surf"],
    ["cy surf rocks", "bo boat surf rocks", "flo surf rocks", "ann boat", "di"],
  )
  expect day.send(:absent("cy")) == "cy absent, bo watch B+C, flo watch D+C, di walk A"
  day
}

// Ed is on the way to relieve ann. He can't take B, but she and di can.
pub fn relief_on_the_way() -> Radio {
  var day = Radio(["A", "B surf", "C", "D"], hourly, [2m, 4m, 6m])
  day.staff([("bo surf", "B"), ("ann surf", "A"), ("cy", "C"), ("di surf", "D")])
  _ = day.sign_in_at("ed", "A")
  expect day.tick(60m) == "ed walk A"
  day
}
