// An errand keeps other guards from being sent to do the same thing, so it lasts only while its
// walk can still do it. The walker carries on either way, and whoever they free is a spare.

import ./chains
import ./state { Errand, State, TowerId }

// Call this whenever guards have joined or left towers.
pub fn drop_lapsed(edit state: State) {
  for id in 0..state.guards.size {
    if state.guards[id].duty is :walking(to, errand) and not can_be_done(state, to, errand) {
      state.drop_errand(id)
    }
  }
}

fn can_be_done(state: State, to: TowerId, errand: Errand) -> Bool {
  match errand {
    :fill(goal) => not state.is_staffed(goal) and leads_to(state, to, goal)
    :relieve(id) =>
      state.guards.get(id)?.duty is some(:watching(goal)) and leads_to(state, to, goal)
    :lapsed => true
  }
}

fn leads_to(state: State, from: TowerId, goal: TowerId) -> Bool {
  // Most walks need no search.
  if from == goal or state.has_guard_for(from, goal) { return true }

  id = state.guard_on(from) else return false
  goal < state.towers.size and chains.search(state, state.guards[id], [])[goal] is not none
}
