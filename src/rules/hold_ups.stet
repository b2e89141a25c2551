// The time that a walker is given when they're held up.

part of rules

pub spec fn who_is_held_up(event: Event) -> Text? {
  if event is :held_up(delay) { delay.guard } else { none }
}

// It says nothing of a walker whom the same report sends somewhere else.
pub spec fn records_hold_up(before: State, date: Moment, delay: Delay, after: State) -> Bool {
  asked = delay.expected + after.policy.late_after
  every id, was in before.guards {
    guard = after.guards[id]
    if was.name == delay.guard and is_same_task(guard.duty, was.duty) {
      counts = date >= was.since and not is_overdue(after, was)
      guard.due == if counts { max(asked, was.due) } else { was.due }
    }
  }
}

// A walker who wasn't late is now due later, and is known to have been given more time.
pub spec fn gets_more_time(state: State, was: Guard, guard: Guard) -> Bool {
  guard.duty is :walking(_, _) and state.now <= was.due < guard.due and guard.has_more_time
}

// The harm, in a guard's words: I have the same order as before, and less time for it.
pub spec fn hurries_a_guard(before: State, after: State) -> Bool {
  any id, was in before.guards {
    is_same_task(after.guards[id].duty, was.duty) and after.guards[id].due < was.due
  }
}

// The harm, in a supervisor's words: I'll wait longer to hear that a guard is late, though they
// haven't asked for that long since they were sent.
pub spec fn puts_off_alarm(before: State, date: Moment, delay: Delay, after: State) -> Bool {
  any id, was in before.guards {
    guard = after.guards[id]
    has_asked = was.name == delay.guard
      and date >= was.since
      and guard.due <= delay.expected + after.policy.late_after
    is_same_task(guard.duty, was.duty) and guard.due > was.due and not has_asked
  }
}
