// A move is a walk that's on time, since a late walker holds no tower. It takes in the tower ahead,
// which is awaited, and the tower of any guard whom it's to free, which is promised.

import ./rules
import ./state { Guard, GuardId, State, TowerId }

// The tower ahead of each move. No second walker is sent to one of these.
pub fn awaited_towers(state: State) -> List<TowerId> {
  claim every tower: TowerId { result.has(tower) == rules.is_awaited(state, tower) }

  state.guards.filter_map(guard => if guard.duty is :walking(to, _) and not state.is_late(guard) {
    to
  } else {
    none
  })
}

// The awaited towers and the promised ones. A spare who needs one of these to give a break waits.
pub fn towers_in_moves(state: State) -> List<TowerId> {
  proved require rules.can_do_all_errands(state)
  claim every tower in result { rules.is_in_a_move(state, tower) }
  claim every tower: TowerId {
    if rules.is_awaited(state, tower) { result.has(tower) }
  }

  awaited_towers(state) + state.guards.filter_map(walker => promised_tower(state, walker))
}

// The same, for just the walkers who have been given more time. No spare waits for one of these, so
// a promised tower is left out if another walker will free its guard anyway.
pub fn towers_in_moves_with_more_time(state: State) -> List<TowerId> {
  proved require rules.can_do_all_errands(state)
  claim every tower: TowerId {
    result.has(tower) == rules.is_in_a_move_with_more_time(state, tower)
  }

  walkers = state.guards.filter(guard => guard.has_more_time and not state.is_late(guard))
  if walkers.is_empty() { return [] }

  awaited = awaited_towers(state)
  promised = walkers.filter_map(walker => promised_tower(state, walker))
  walkers.filter_map(walker => walker.post()) + promised.filter(at => not awaited.has(at))
}

fn promised_tower(state: State, walker: Guard) -> TowerId? {
  :walking(_, :relieve(id)) = walker.duty else return none
  (try state.guards.get(id)).post()
}

// The guards who have a relief on the way.
pub fn promised_guards(state: State) -> List<GuardId> {
  claim every id: GuardId { result.has(id) == rules.has_relief_coming(state, id) }

  state.guards.filter_map(walker => if walker.duty is :walking(_, :relieve(id)) {
    id
  } else {
    none
  })
}
