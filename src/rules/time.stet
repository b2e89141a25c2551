// The time watched, how long a walk takes, and when a guard is due.

part of rules

pub spec fn is_within_span(guard: Guard) -> Bool {
  guard.span.first <= guard.place <= guard.span.last
    and if guard.duty is :walking(to, _) | :backing_up(to) {
      guard.span.first <= to <= guard.span.last
    }
}

// The guard has the same place, and may still be anywhere that they might have been.
pub spec fn keeps_place(was: Guard, guard: Guard) -> Bool {
  guard.place == was.place
    and guard.span.first <= was.span.first
    and was.span.last <= guard.span.last
}

pub spec fn time_between(state: State, a: Int, b: Int) -> Duration {
  offsets = state.shore.offsets
  if 0 <= a < offsets.size and 0 <= b < offsets.size { (offsets[a] - offsets[b]).abs() } else { 0s }
}

// A walk is measured from the far end of the guard's span.
pub spec fn longest_walk(state: State, guard: Guard, to: TowerId) -> Duration {
  max(time_between(state, guard.span.first, to), time_between(state, guard.span.last, to))
}

pub spec fn is_overdue(state: State, guard: Guard) -> Bool {
  guard.duty is :walking(_, _) | :backing_up(_) and state.now > guard.due
}

// A walker or backup who sets off now is due after their walk plus the late time.
pub spec fn is_newly_due(state: State, guard: Guard) -> Bool {
  if guard.duty is :walking(to, _) | :backing_up(to) {
    guard.due == state.now + longest_walk(state, guard, to) + state.policy.late_after
  }
}

// The harm, in a rescuer's words: my backup is due later than they were, or than their run needs.
pub spec fn lets_backup_dawdle(before: State, after: State) -> Bool {
  any id, guard in after.guards {
    guard.duty is :backing_up(to)
      and if before.guards.get(id) is some(was) and was.duty == guard.duty {
        guard.due > was.due
      } else {
        guard.due > after.now + longest_walk(after, guard, to) + after.policy.late_after
      }
  }
}

// The harm, in a guard's words: I've been given a new due time, and from where I am I can't make
// it. A guard who is `held_up` is believed about the walk that they're on.
pub spec fn asks_too_much(before: State, after: State, held_up: Text?) -> Bool {
  any id, guard in after.guards {
    is_old = before.guards.get(id) is some(was)
      and was.duty is :walking(_, _) | :backing_up(_)
      and (was.due == guard.due or (held_up == was.name and is_same_task(guard.duty, was.duty)))
    not is_old
      and guard.duty is :walking(to, _) | :backing_up(to)
      and any from in guard.span.first..=guard.span.last {
        guard.due < after.now + time_between(after, from, to)
      }
  }
}

// A walk is the same one whatever it's for.
pub spec fn is_same_task(a: Duty, b: Duty) -> Bool {
  a == b or (a is :walking(first, _) and b is :walking(second, _) and first == second)
}

pub spec fn is_bound_for(state: State, guard: Guard, name: Text?) -> Bool {
  guard.duty is :walking(to, _) and to < state.towers.size and name == state.towers[to].name
}

// Only time on a tower counts, and only a rest as long as a break clears it.
pub spec fn watched_by(state: State, guard: Guard, time: Moment) -> Duration {
  if time == state.now { return guard.watched }
  if guard.duty is :watching(_) { return guard.watched + (time - state.now) }
  is_resting = guard.duty is :standby | :on_break | :absent
  if is_resting and time - guard.since >= state.policy.break_length { 0s } else { guard.watched }
}

// The time watched is brought up to the later state's clock, and each task is timed from its start.
// A walk to the tower of a `late_arrival` may have ended and been ordered again.
// Otherwise only the guard who is `held_up` may get a new due time for the same task.
pub spec fn keeps_time(before: State, after: State, late_arrival: Text?, held_up: Text?) -> Bool {
  before.guards.size <= after.guards.size and every id, guard in after.guards {
    is_fresh = guard.since == after.now and is_newly_due(after, guard) and not guard.has_more_time
    if before.guards.get(id) is some(was) {
      is_timed = if is_same_task(guard.duty, was.duty) {
        has_time = (guard.due == was.due and guard.has_more_time == was.has_more_time)
          or (held_up == was.name and gets_more_time(after, was, guard))
        (guard.since == was.since and has_time)
          or (is_fresh and is_bound_for(before, was, late_arrival))
      } else {
        is_fresh or is_late_backup(after, was, guard)
      }

      guard.name == was.name and guard.watched == watched_by(before, was, after.now) and is_timed
    } else {
      guard.watched == 0s and is_fresh
    }
  }
}

// The tower that this report has a late walker arrive at.
pub spec fn late_arrival_at(event: Event, state: State, time: Moment) -> Text? {
  :arrived(at) = event else return none
  is_late = any guard in state.guards {
    guard.name == at.guard and guard.duty is :walking(_, _) and time > guard.due
  }

  if is_late { at.tower } else { none }
}

// A late walker who is now backup may keep their due time, which the claims on lateness settle.
spec fn is_late_backup(state: State, was: Guard, guard: Guard) -> Bool {
  was.duty is :walking(_, _)
    and is_overdue(state, was)
    and guard.duty is :backing_up(_)
    and guard.due == was.due
}
