// Who is on each tower, the chains between towers, and the filling of empty ones.

part of rules

pub spec fn watches(guard: Guard, tower: Int) -> Bool {
  guard.duty is :watching(at) and at == tower
}

pub spec fn has_guard(state: State, tower: Int) -> Bool {
  any guard in state.guards { watches(guard, tower) }
}

// --- Handovers ---

// A guard stays on their tower until a relief arrives, unless an emergency takes them off it.
pub spec fn empties_no_tower(before: State, event: Event, after: State) -> Bool {
  before.guards.size <= after.guards.size and every id, guard in before.guards {
    if guard.duty is :watching(tower) and not watches(after.guards[id], tower) {
      calls_away(event, guard)
        or is_handover(event, after, tower)
        or (not is_routine(before, event, after.now)
          and (is_backup(after, after.guards[id]) or is_relief_diverted(event, after, tower)))
    }
  }
}

// Neither the event nor the time up to it gives any rescue a new need for backup.
pub spec fn is_routine(state: State, event: Event, time: Moment) -> Bool {
  event is not (:absent(_) | :entered_water(_)) and not finds_backup_late(state, time)
}

// Someone has just arrived at the tower, and is its guard.
spec fn is_handover(event: Event, state: State, tower: TowerId) -> Bool {
  any guard in state.guards {
    arrives(event, guard, state, tower) and watches(guard, tower)
  }
}

// Someone has just arrived at the tower, and has been sent straight on as backup.
spec fn is_relief_diverted(event: Event, state: State, tower: TowerId) -> Bool {
  any guard in state.guards {
    arrives(event, guard, state, tower) and is_backup(state, guard)
  }
}

spec fn arrives(event: Event, guard: Guard, state: State, tower: TowerId) -> Bool {
  event is :arrived(at)
    and at.guard == guard.name
    and tower < state.towers.size
    and at.tower == state.towers[tower].name
}

// --- Chains ---

pub spec fn may_take(state: State, guard: Guard, tower: TowerId, avoided: [TowerId]) -> Bool {
  tower < state.towers.size and guard.is_qualified(state.towers[tower]) and not avoided.has(tower)
}

pub spec fn is_link(state: State, from: TowerId, to: TowerId, avoided: [TowerId]) -> Bool {
  any guard in state.guards { watches(guard, from) and may_take(state, guard, to, avoided) }
}

// The walker may take the chain's first tower, and each tower's guard may take the next.
pub spec fn is_chain(state: State, walker: Guard, chain: [TowerId], avoided: [TowerId]) -> Bool {
  chain.size > 0
    and may_take(state, walker, chain[0], avoided)
    and every at in 1..chain.size { is_link(state, chain[at - 1], chain[at], avoided) }
}

pub spec fn has_chain(state: State, walker: Guard, tower: TowerId, avoided: [TowerId]) -> Bool {
  any chain: [TowerId] {
    is_chain(state, walker, chain, avoided) and chain[chain.size - 1] == tower
  }
}

// Whoever takes over `from` has taken over `goal`, or has freed a guard who can get that done.
pub spec fn leads_to(state: State, from: TowerId, goal: TowerId) -> Bool {
  from == goal
    or any guard in state.guards { watches(guard, from) and has_chain(state, guard, goal, []) }
}

// A walk to this tower leads to the empty tower, or to the guard, that it's for.
pub spec fn can_be_done(state: State, to: TowerId, errand: Errand) -> Bool {
  match errand {
    :fill(goal) => not has_guard(state, goal) and leads_to(state, to, goal)
    :relieve(id) => id < state.guards.size
      and state.guards[id].duty is :watching(goal)
      and leads_to(state, to, goal)
    :lapsed => true
  }
}

// Nothing is counted on from a walker who is late.
pub spec fn can_do_errand(state: State, guard: Guard) -> Bool {
  if guard.duty is :walking(to, errand) {
    can_be_done(state, to, errand) and (errand is :lapsed or not is_overdue(state, guard))
  }
}

pub spec fn can_do_all_errands(state: State) -> Bool {
  every guard in state.guards { can_do_errand(state, guard) }
}

// A walker who is on time is heading for this tower.
pub spec fn is_awaited(state: State, tower: Int) -> Bool {
  any guard in state.guards {
    guard.duty is :walking(to, _) and to == tower and not is_overdue(state, guard)
  }
}

// The guard is already heading for this tower, or else nobody who is on time is.
pub spec fn is_open_to(state: State, guard: Guard, tower: Int) -> Bool {
  (guard.duty is :walking(to, _) and to == tower) or not is_awaited(state, tower)
}

// --- Empty towers ---

// Nobody is on this tower, and anyone who is walking to it is late.
pub spec fn is_vacant(state: State, tower: Int) -> Bool {
  not has_guard(state, tower) and not is_awaited(state, tower)
}

// The guard is qualified for the tower, and is on standby or, if its water is open, on a break.
pub spec fn must_go(state: State, guard: Guard, tower: TowerId) -> Bool {
  may_take(state, guard, tower, [])
    and (guard.duty is :standby or (guard.duty is :on_break and not state.closed.has(tower)))
}

pub spec fn fills_every_tower(state: State) -> Bool {
  every tower in 0..state.towers.size {
    every guard in state.guards {
      if must_go(state, guard, tower) { not is_vacant(state, tower) }
    }
  }
}
