// What each step of a report leaves alone. The proofs pass these from one step to the next.

part of rules

pub spec fn is_free(guard: Guard) -> Bool { guard.duty is :standby | :on_break | :walking(_, _) }

pub spec fn is_same_beach(before: State, after: State) -> Bool {
  after.towers == before.towers
    and after.shore == before.shore
    and after.policy == before.policy
    and after.now == before.now
    and after.closed == before.closed
    and after.rescues == before.rescues
    and after.entry_dates == before.entry_dates
    and after.reopening_dates == before.reopening_dates
    and after.guards.size == before.guards.size
}

pub spec fn keeps_watchers(before: State, after: State) -> Bool {
  after.towers == before.towers
    and after.guards.size == before.guards.size
    and every id, guard in before.guards {
      if guard.duty is :watching(_) { after.guards[id].duty == guard.duty }
    }
}

pub spec fn moves_only_backup(before: State, after: State) -> Bool {
  is_same_beach(before, after) and every id, guard in before.guards {
    after.guards[id].qualifications == guard.qualifications
      and (after.guards[id].duty == guard.duty or is_backup(after, after.guards[id]))
  }
}

// Nobody has joined or left a tower or a rescue.
pub spec fn moves_only_free_guards(before: State, after: State) -> Bool {
  is_same_beach(before, after) and every id, guard in before.guards {
    after.guards[id].qualifications == guard.qualifications
      and if is_free(guard) {
        is_free(after.guards[id])
      } else {
        after.guards[id].duty == guard.duty
      }
  }
}

pub spec fn moves_only_spares(before: State, after: State) -> Bool {
  is_same_beach(before, after) and every id, guard in before.guards {
    guard.duty is :standby or after.guards[id].duty == guard.duty
  }
}

// The clock does nothing to anyone's duty but end a break, which leaves nothing owed.
pub spec fn only_ends_breaks(before: State, after: State) -> Bool {
  after.guards.size == before.guards.size and every id, guard in after.guards {
    guard.duty == before.guards[id].duty
      or (before.guards[id].duty is :on_break and guard.duty is :standby and guard.watched == 0s)
  }
}

// A report takes nobody off a task that they could at once be given again, other than a walk to the
// tower of a `late_arrival`.
pub spec fn ends_tasks_for_good(before: State, after: State, late_arrival: Text?) -> Bool {
  before.guards.size <= after.guards.size
    and (every id in before.guards.size..after.guards.size { after.guards[id].duty is :standby })
    and every id, was in before.guards {
      after.guards[id].duty == was.duty or match after.guards[id].duty {
        :standby => match was.duty {
          :backing_up(stretch) => not after.rescues.has(stretch)
          :watching(_) | :rescuing(_) | :absent => true
          :walking(_, _) => is_bound_for(before, was, late_arrival)
          :standby | :on_break => false
        }
        :watching(_) => was.duty is :walking(_, _)
        :rescuing(_) | :absent => true
        :on_break | :walking(_, _) | :backing_up(_) => false
      }
    }
}

// Only a new order widens a span.
pub spec fn keeps_places(before: State, after: State) -> Bool {
  after.guards.size == before.guards.size and every id, was in before.guards {
    guard = after.guards[id]
    keeps_place(was, guard) and if is_same_task(guard.duty, was.duty) { guard.span == was.span }
  }
}

pub spec fn keeps_lateness(before: State, after: State) -> Bool {
  after.guards.size == before.guards.size and every id, was in before.guards {
    is_overdue(after, after.guards[id]) == is_overdue(before, was)
  }
}

// No time passes, and each guard either carries on, is sent somewhere, or starts a break that's
// due.
pub spec fn only_gives_orders(before: State, after: State) -> Bool {
  is_same_beach(before, after)
    and keeps_time(before, after, none, none)
    and keeps_lateness(before, after)
    and keeps_places(before, after)
    and every id, was in before.guards {
      is_same_task(after.guards[id].duty, was.duty) or match after.guards[id].duty {
        :walking(_, _) => is_free(was)
        :backing_up(stretch) =>
          before.rescues.has(stretch) and (is_free(was) or was.duty is :watching(_))
        :on_break => was.duty is :standby and was.watched >= before.policy.watch_before_break
        :standby | :watching(_) | :rescuing(_) | :absent => false
      }
    }
}
