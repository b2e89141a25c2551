// The party that a rescue needs.

part of rules

pub spec fn is_backup(state: State, guard: Guard) -> Bool {
  guard.duty is :backing_up(stretch) and state.rescues.has(stretch)
}

// Every guard on duty who is qualified for this stretch is already on a rescue.
pub spec fn has_nobody_left(state: State, stretch: TowerId) -> Bool {
  stretch < state.towers.size and every guard in state.guards {
    if is_free(guard) or guard.duty is :watching(_) {
      not guard.is_qualified(state.towers[stretch])
    }
  }
}

// The guard is in this stretch's water, or is on the way to it and on time.
pub spec fn is_helping(state: State, guard: Guard, stretch: TowerId) -> Bool {
  guard.duty is :backing_up(at) | :rescuing(at) and at == stretch and not is_overdue(state, guard)
}

pub spec fn has_full_party(state: State, stretch: TowerId) -> Bool {
  state.guards.count(guard => is_helping(state, guard, stretch)) >= 1 + state.policy.backups
}

pub spec fn lacks_backup(state: State, stretch: TowerId) -> Bool {
  state.rescues.has(stretch) and not has_full_party(state, stretch)
}

pub spec fn has_sent_all_backup(state: State) -> Bool {
  every stretch in state.rescues {
    has_full_party(state, stretch) or has_nobody_left(state, stretch)
  }
}

// Some backup who is on time now will be late by then.
pub spec fn finds_backup_late(state: State, time: Moment) -> Bool {
  any guard in state.guards {
    guard.duty is :backing_up(_) and state.now <= guard.due < time
  }
}

// No rescue is waiting for a guard who is on a tower.
pub spec fn needs_no_watcher(state: State) -> Bool {
  every stretch in state.rescues {
    has_full_party(state, stretch)
      or (stretch < state.towers.size and every guard in state.guards {
        if guard.duty is :watching(_) { not guard.is_qualified(state.towers[stretch]) }
      })
  }
}
