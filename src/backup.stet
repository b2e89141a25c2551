// Sends backup to rescues, ahead of every other need.

import ./state { Guard, GuardId, State, TowerId }

pub fn send(edit state: State) {
  while neediest_rescue(state) is some(stretch) {
    id = best_backup(state, stretch) else panic("the rescue was chosen because someone can go")
    state.assign(id, :backing_up(stretch))
  }
}

// A full party is the guard who went in, and the policy's backups.
pub fn is_short(state: State, stretch: TowerId) -> Bool {
  party_size(state, stretch) <= state.policy.backups
}

fn party_size(state: State, stretch: TowerId) -> Int {
  state.guards.count(guard => guard.is_on_rescue(stretch))
}

// The rescue with the fewest guards is helped first, or the older of two.
fn neediest_rescue(state: State) -> TowerId? {
  waiting = state.rescues.filter(at => is_short(state, at) and best_backup(state, at) is not none)
  waiting.min_by(at => party_size(state, at))
}

fn best_backup(state: State, stretch: TowerId) -> GuardId? {
  able = state.guard_ids().filter(id => can_go(state, state.guards[id], stretch))
  able.min_by(id => (reluctance(state.guards[id], stretch), state.guards[id].watched))
}

fn can_go(state: State, guard: Guard, stretch: TowerId) -> Bool {
  guard.duty is not (:backing_up(_) | :rescuing(_) | :absent)
    and guard.is_qualified(state.towers[stretch])
}

// A guard on a tower is the last resort, and then the nearest goes.
fn reluctance(guard: Guard, stretch: TowerId) -> (Int, Int) {
  match guard.duty {
    :standby => (0, 0)
    :walking(to, _) => (1, (to - stretch).abs())
    :on_break => (2, 0)
    :watching(at) => (3, (at - stretch).abs())
    :backing_up(_) | :rescuing(_) | :absent => panic("only a guard who can go is ranked")
  }
}
