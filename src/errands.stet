// An errand keeps other guards from being sent to do the same thing, so it lasts only while its
// walk is on time and can still do it. The walker carries on either way, and whoever they free is a
// spare.

import ./chains
import ./rules
import ./state { Errand, State, TowerId }
import ./lemmas

// Call this whenever time has passed, or guards have joined or left towers.
pub fn drop_lapsed(edit state: State) {
  claim rules.moves_only_free_guards(old state, state)
  claim changes_only_errands(old state, state)
  claim rules.can_do_all_errands(state)

  for id in 0..state.guards.size {
    // One pass is enough, since dropping an errand breaks no chain.
    invariant every done in 0..id { rules.can_do_errand(state, state.guards[done]) }

    walker = state.guards[id]
    :walking(to, errand) = walker.duty else continue
    if state.is_late(walker) or not can_be_done(state, to, errand) { state.drop_errand(id) }
  }
}

pub spec fn changes_only_errands(before: State, after: State) -> Bool {
  rules.only_gives_orders(before, after)
    and every id, guard in before.guards { rules.is_same_task(after.guards[id].duty, guard.duty) }
}

fn can_be_done(state: State, to: TowerId, errand: Errand) -> Bool {
  claim result == rules.can_be_done(state, to, errand)

  match errand {
    :fill(goal) => not state.is_staffed(goal) and leads_to(state, to, goal)
    :relieve(id) =>
      state.guards.get(id)?.duty is some(:watching(goal)) and leads_to(state, to, goal)
    :lapsed => true
  }
}

fn leads_to(state: State, from: TowerId, goal: TowerId) -> Bool {
  claim result == rules.leads_to(state, from, goal)

  // Most walks need no search.
  proof lemmas.one_handover_leads(state, from, goal)
  if from == goal or state.has_guard_for(from, goal) { return true }

  id = state.guard_on(from) else return false
  goal < state.towers.size and chains.search(state, state.guards[id], [])[goal] is not none
}
