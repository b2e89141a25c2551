// Whose turn it is for a break, and when a spare may stay idle.

part of rules

pub spec fn has_relief_coming(state: State, id: GuardId) -> Bool {
  any walker in state.guards { walker.duty is :walking(_, :relieve(other)) and other == id }
}

// The walker is on time, and is heading for this tower or is on the way to free its guard.
pub spec fn is_move_of(state: State, walker: Guard, tower: TowerId) -> Bool {
  walker.duty is :walking(to, errand)
    and state.now <= walker.due
    and (to == tower
      or (errand is :relieve(id) and id < state.guards.size and watches(state.guards[id], tower)))
}

pub spec fn is_in_a_move(state: State, tower: TowerId) -> Bool {
  any walker in state.guards { is_move_of(state, walker, tower) }
}

// A walker who has been given more time, and is on time, is heading for this tower, or is on the
// way to free its guard. If another walker is heading there too, that guard needn't wait for them.
pub spec fn is_in_a_move_with_more_time(state: State, tower: TowerId) -> Bool {
  any walker in state.guards {
    walker.has_more_time
      and is_move_of(state, walker, tower)
      and ((walker.duty is :walking(to, _) and to == tower) or not is_awaited(state, tower))
  }
}

// The spare can get this tower taken over without waiting for a walker who has been given more
// time.
pub spec fn has_clear_chain(state: State, spare: Guard, goal: TowerId) -> Bool {
  any chain: [TowerId] {
    is_clear_chain(state, spare, chain) and chain[chain.size - 1] == goal
  }
}

pub spec fn is_clear_chain(state: State, spare: Guard, chain: [TowerId]) -> Bool {
  is_chain(state, spare, chain, [])
    and every tower in chain { not is_in_a_move_with_more_time(state, tower) }
}

// The guard is due a break, has no relief on the way, and can be freed by using the spare.
pub spec fn is_eligible(state: State, spare: GuardId, id: GuardId) -> Bool {
  spare < state.guards.size
    and id < state.guards.size
    and state.guards[id].watched >= state.policy.watch_before_break
    and not has_relief_coming(state, id)
    and (id == spare
      or (state.guards[id].duty is :watching(at) | :walking(at, _)
        and not is_overdue(state, state.guards[id])
        and has_clear_chain(state, state.guards[spare], at)))
}

pub spec fn is_next_for_break(state: State, spare: GuardId, id: GuardId) -> Bool {
  is_eligible(state, spare, id) and every other, guard in state.guards {
    if is_eligible(state, spare, other) { guard.watched <= state.guards[id].watched }
  }
}

// A relief who is qualified for the tower goes straight there, or else to a tower shortly before it
// whose guard is qualified for it too.
pub spec fn is_direct(state: State, walker: Guard, stop: TowerId, chosen: GuardId) -> Bool {
  chosen < state.guards.size
    and state.guards[chosen].duty is :watching(goal)
    and (stop == goal
      or not may_take(state, walker, goal, [])
      or (0 < goal - stop <= state.policy.max_bumps and is_link(state, stop, goal, [])))
}

// Every chain by which the spare could free this guard runs into another move.
pub spec fn is_caught_up(state: State, spare: Guard, guard: Guard) -> Bool {
  guard.duty is :watching(goal) | :walking(goal, _) and every chain: [TowerId] {
    if is_chain(state, spare, chain, []) and chain[chain.size - 1] == goal {
      any tower in chain { is_in_a_move(state, tower) }
    }
  }
}

// Nobody is eligible for a break from this spare, or the guard whose turn it is is in another move.
pub spec fn may_stay_idle(state: State, spare: GuardId) -> Bool {
  (every id in 0..state.guards.size { not is_eligible(state, spare, id) })
    or any id, guard in state.guards {
      is_next_for_break(state, spare, id) and is_caught_up(state, state.guards[spare], guard)
    }
}

pub spec fn gives_every_break(state: State) -> Bool {
  every id, guard in state.guards {
    if guard.duty is :standby { may_stay_idle(state, id) }
  }
}

// The harm, in a guard's words: I'm due a break, and a spare who could take my tower is doing
// nothing, though every walk is late or has been given more time, and none of those is for me or
// my tower.
pub spec fn is_wasting_a_spare(state: State) -> Bool {
  due = state.policy.watch_before_break
  are_all_walks_late_or_given_more_time(state) and any spare in state.guards {
    spare.duty is :standby
      and (spare.watched >= due or any guard in state.guards {
        guard.watched >= due
          and guard.duty is :watching(at)
          and may_take(state, spare, at, [])
          and not is_in_a_move(state, at)
      })
  }
}

pub spec fn are_all_walks_late_or_given_more_time(state: State) -> Bool {
  every guard in state.guards {
    if guard.duty is :walking(_, _) { is_overdue(state, guard) or guard.has_more_time }
  }
}
