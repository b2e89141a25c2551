// What the supervisors are told after each report.

import ./state { Guard, State }

pub type Task =
  // Wait, ready to be sent somewhere.
  | stand_by
  // Walk to the tower, and report on arrival.
  | walk
  | watch
  | absent

// What one guard is to do.
pub data Assignment {
  guard: Text,
  task: Task,
  tower: Text?,
  // When a walk should be over.
  until: Moment?,
  // The time spent on towers since the last full rest.
  watched: Duration,
}

pub data Board {
  // The latest time that has been reported.
  now: Moment,
  // The assignments that this report changed, to be sent over the radio.
  orders: List<Assignment>,
  // Everyone's assignment, in the order that they first signed in.
  guards: List<Assignment>,
  // The guards who should have arrived by now.
  late: List<Text>,
}

// Orders are found by comparing duties with those `before`, so no change can go unannounced.
pub fn draw(state: State, before: [Guard]) -> Board {
  guards = state.guards.map(guard => assignment(state, guard))

  var orders = List<Assignment>()
  for id, guard in state.guards {
    if before.get(id)?.duty != guard.duty { orders.push(guards[id]) }
  }

  late = guards.filter(entry => entry.until is some(due) and due < state.now)
  Board { now: state.now, orders, guards, late: late.map(entry => entry.guard) }
}

fn assignment(state: State, guard: Guard) -> Assignment {
  task: Task = match guard.duty {
    :standby => :stand_by
    :walking(_) => :walk
    :watching(_) => :watch
    :absent => :absent
  }

  until: Moment? = match task {
    :walk => guard.since + state.policy.late_after
    :stand_by | :watch | :absent => none
  }

  tower: Text? = match guard.duty {
    :walking(at) | :watching(at) => state.towers[at].name
    :standby | :absent => none
  }

  Assignment { guard: guard.name, task, tower, until, watched: guard.watched }
}
