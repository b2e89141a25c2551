// Sends backup to rescues, ahead of every other need.

import ./rules
import ./sharing { Candidates }
import ./state { Guard, GuardId, State, Tower, TowerId }

// The guards who are being shared among the rescues.
type Pool = on_time | everyone

// The order in which guards are sent to one rescue, lowest first.
data BackupRank {
  // The other rescues can't do without them.
  is_needed_elsewhere: Bool,
  is_beyond_reach: Bool,
  // Within reach, duty counts for more than the walk. Beyond it, this is the same for everyone.
  reluctance_within_reach: Int,
  walk: Duration,
  reluctance: Int,
  // From the tower that they're on or walking to. It matters where the walking times are zero.
  towers_away: Int,
  watched: Duration,
}

BackupRank is Ordered

pub fn send(edit state: State) {
  claim rules.moves_only_backup(old state, state)
  claim rules.only_gives_orders(old state, state)
  claim rules.has_sent_all_backup(state)
  claim if rules.needs_no_watcher(old state) { rules.keeps_watchers(old state, state) }

  // A late walker won't count, so they go only once everyone else has been shared out.
  while (next_backup(state, :on_time) else next_backup(state, :everyone)) is some((id, stretch)) {
    decreases state.guards.count(guard => guard.duty is not :backing_up(_))
    invariant rules.moves_only_backup(old state, state)
    invariant if rules.needs_no_watcher(old state) {
      rules.needs_no_watcher(state) and rules.keeps_watchers(old state, state)
    }

    // This step keeps the proof quick.
    prove if rules.needs_no_watcher(state) { rules.is_free(state.guards[id]) }
    state.assign(id, :backing_up(stretch))
  }
}

fn next_backup(state: State, pool: Pool) -> (GuardId, TowerId)? {
  stretch = try neediest_rescue(state, pool)
  id = best_backup(state, stretch, pool) else panic("the rescue was chosen because someone can go")
  (id, stretch)
}

pub fn is_short(state: State, stretch: TowerId) -> Bool {
  claim result == not rules.has_full_party(state, stretch)

  shortfall(state, stretch) > 0
}

// How many guards a rescue lacks. A full party is the guard who went in, and the policy's backups,
// which may be the largest Int.
fn shortfall(state: State, stretch: TowerId) -> i128 {
  1 + i128(state.policy.backups) - party_size(state, stretch)
}

// Late backup may never come, so they don't count until they arrive.
fn party_size(state: State, stretch: TowerId) -> Int {
  state.guards.count(guard => guard.is_on_rescue(stretch) and not state.is_late(guard))
}

fn late_count(state: State, stretch: TowerId) -> Int {
  state.guards.count(guard => guard.is_on_rescue(stretch) and state.is_late(guard))
}

// The rescue with the smallest party is helped first, then the one with the fewest late, and then
// the oldest.
fn neediest_rescue(state: State, pool: Pool) -> TowerId? {
  claim if result is some(stretch) {
    rules.lacks_backup(state, stretch)
  } else {
    pool == :on_time or rules.has_sent_all_backup(state)
  }

  waiting =
    state.rescues.filter(at => is_short(state, at) and not able_guards(state, at, pool).is_empty())
  waiting.min_by(at => (party_size(state, at), late_count(state, at)))
}

fn best_backup(state: State, stretch: TowerId, pool: Pool) -> GuardId? {
  require stretch < state.towers.size
  claim if result is some(id) {
    id < state.guards.size and can_go(state.guards[id], state.towers[stretch])
  } else {
    pool == :on_time or rules.has_nobody_left(state, stretch)
  }

  needed_elsewhere = sharing.indispensable(state, other_gaps(state, stretch, pool))
  able_guards(state, stretch, pool).min_by(id => {
    guard = state.guards[id]
    walk = state.walk_time(id, stretch)
    is_beyond_reach = state.policy.reach is some(reach) and walk > reach
    BackupRank {
      is_needed_elsewhere: needed_elsewhere.has(id),
      is_beyond_reach,
      reluctance_within_reach: if is_beyond_reach { 0 } else { guard.reluctance() },
      walk,
      reluctance: guard.reluctance(),
      towers_away: if guard.post() is some(at) { (at - stretch).abs() } else { 0 },
      watched: guard.watched,
    }
  })
}

// An opening for each guard that the other rescues still lack, as far as there are guards to go.
fn other_gaps(state: State, stretch: TowerId, pool: Pool) -> List<Candidates> {
  var gaps = List<Candidates>()
  for other in state.rescues {
    if other == stretch or not is_short(state, other) { continue }
    able = able_guards(state, other, pool)
    for _ in 0..Int(min(shortfall(state, other), able.size)) { gaps.push(able) }
  }

  gaps
}

fn able_guards(state: State, stretch: TowerId, pool: Pool) -> List<GuardId> {
  require stretch < state.towers.size

  state.guard_ids().filter(id => {
    guard = state.guards[id]
    can_go(guard, state.towers[stretch]) and (pool == :everyone or not state.is_late(guard))
  })
}

fn can_go(guard: Guard, tower: Tower) -> Bool {
  guard.duty is not (:backing_up(_) | :rescuing(_) | :absent) and guard.is_qualified(tower)
}
