// Uses the guards who aren't needed elsewhere to give breaks. A relieved guard is a spare like any
// other, so they walk on if that frees someone who has watched longer, and otherwise rest.

import ./chains
import ./lemmas
import ./moves
import ./rules
import ./state { Duty, Guard, GuardId, State, TowerId }

// `before` is the state before this report, which shows who has just been relieved.
pub fn issue(edit state: State, before: State) {
  proved require rules.can_do_all_errands(state)
  claim only_uses_spares(old state, state) and rules.can_do_all_errands(state)
  claim rules.gives_every_break(state)

  // A move can free a spare who was waiting, so they're all asked again until none moves.
  while use_spares(edit state, before) {
    decreases idle_count(state)
  }
}

spec fn idle_count(state: State) -> Int { state.guards.count(guard => guard.duty is :standby) }

pub spec fn only_uses_spares(before: State, after: State) -> Bool {
  rules.moves_only_free_guards(before, after)
    and rules.moves_only_spares(before, after)
    and rules.only_gives_orders(before, after)
}

// Asks each spare once, and returns whether any of them moved.
fn use_spares(edit state: State, before: State) -> Bool {
  proved require rules.can_do_all_errands(state)
  claim only_uses_spares(old state, state) and rules.can_do_all_errands(state)
  claim if result {
    idle_count(state) < idle_count(old state)
  } else {
    rules.gives_every_break(state)
  }

  idle = spares(state, before)
  var has_moved = false
  for at, spare in idle {
    invariant if has_moved {
      idle_count(state) < idle_count(old state)
    } else {
      identical(state, old state)
        and every asked in idle[..at] { rules.may_stay_idle(state, asked) }
    }

    // If a nearer spare goes instead, this one is asked again before the next.
    spec asked_in = state
    spec had_moved = has_moved
    while ask(edit state, before, idle, spare) {
      decreases idle_count(state)
      invariant if has_moved {
        idle_count(state) < idle_count(old state)
      } else {
        identical(state, asked_in) and not had_moved
      }

      has_moved = true
    }
  }

  has_moved
}

// Gives the break that an idle spare makes possible, and returns whether there was one.
fn ask(edit state: State, before: State, idle: [GuardId], spare: GuardId) -> Bool {
  require spare < state.guards.size
  proved require rules.can_do_all_errands(state) and every id in idle { id < state.guards.size }
  claim only_uses_spares(old state, state) and rules.can_do_all_errands(state)
  claim if result {
    idle_count(state) < idle_count(old state)
  } else {
    identical(state, old state)
      and if state.guards[spare].duty is :standby { rules.may_stay_idle(state, spare) }
  }

  if state.guards[spare].duty is not :standby { return false }
  planned = use_for(state, spare, tower_left(before, spare)) else return false
  (mover, duty) = nearer_relief(state, before, idle, spare, planned) else (spare, planned)
  state.assign(mover, duty)
  proof lemmas.chains_last(old state, state)
  true
}

// Another of the `idle` guards who would be sent to free the same guard as `spare`, and goes
// instead, with their order. One who has just been relieved comes first, and then the nearest to
// that tower.
fn nearer_relief(
  state: State,
  before: State,
  idle: [GuardId],
  spare: GuardId,
  planned: Duty,
) -> (GuardId, Duty)? {
  require spare < state.guards.size
  proved require rules.can_do_all_errands(state) and every id in idle { id < state.guards.size }
  claim if result is some((id, duty)) {
    is_fair_use(state, id, duty) and state.guards[id].duty is :standby
  }

  :walking(_, :relieve(chosen)) = planned else return none
  goal = try (try state.guards.get(chosen)).post()
  to_beat = nearness(state, before, spare, goal)
  rivals = idle.filter(
    id => state.guards[id].duty is :standby and nearness(state, before, id, goal) < to_beat
  )
  for id in rivals.sorted_by(id => nearness(state, before, id, goal)) {
    duty = use_for(state, id, tower_left(before, id)) else continue
    if duty is :walking(_, :relieve(other)) and other == chosen { return (id, duty) }
  }

  none
}

fn nearness(state: State, before: State, spare: GuardId, goal: TowerId) -> (Bool, Duration) {
  require spare < state.guards.size, goal < state.towers.size

  (tower_left(before, spare) is none, state.walk_time(spare, goal))
}

spec fn is_fair_use(state: State, spare: GuardId, duty: Duty) -> Bool {
  spare < state.guards.size and match duty {
    :on_break => rules.is_next_for_break(state, spare, spare)
    :walking(stop, :relieve(chosen)) => rules.is_next_for_break(state, spare, chosen)
      and rules.may_take(state, state.guards[spare], stop, [])
      and not rules.is_awaited(state, stop)
      and rules.can_be_done(state, stop, :relieve(chosen))
      and rules.is_direct(state, state.guards[spare], stop, chosen)
    else => false
  }
}

fn use_for(state: State, spare: GuardId, from: TowerId?) -> Duty? {
  require spare < state.guards.size
  proved require rules.can_do_all_errands(state) and state.guards[spare].duty is :standby
  claim if result is some(duty) {
    is_fair_use(state, spare, duty)
  } else {
    rules.may_stay_idle(state, spare)
  }

  chosen = try next_break(state, spare)
  if chosen == spare { return :on_break }
  :walking(try first_stop(state, state.guards[spare], from, chosen), :relieve(chosen))
}

// A guard who has just been relieved comes first, or another spare would start their chain over.
// After that the freshest go first, and the best qualified are kept for emergencies.
fn spares(state: State, before: State) -> List<GuardId> {
  claim every id in result { id < state.guards.size and state.guards[id].duty is :standby }
  claim every a, id in result {
    every b in 0..a { result[b] != id }
  }

  claim every id, guard in state.guards {
    if guard.duty is :standby { result.has(id) }
  }

  state.guard_ids().filter(id => state.guards[id].duty is :standby).sorted_by(id => {
    guard = state.guards[id]
    (tower_left(before, id) is none, guard.watched, guard.qualifications.size, guard.since)
  })
}

fn tower_left(before: State, spare: GuardId) -> TowerId? {
  if before.guards.get(spare)?.duty is some(:watching(tower)) { tower } else { none }
}

// Returns the guard whose break `spare` makes possible. That may be the spare, who wins a tie.
// Other ties go to the first along the shore.
fn next_break(state: State, spare: GuardId) -> GuardId? {
  require spare < state.guards.size
  proved require rules.can_do_all_errands(state)
  claim if result is some(id) {
    rules.is_next_for_break(state, spare, id)
  } else {
    every id in 0..state.guards.size { not rules.is_eligible(state, spare, id) }
  }

  avoided = moves.towers_in_moves_with_more_time(state)
  chain_to = chains.search(state, state.guards[spare], avoided)
  proof lemmas.avoiding_is_clear(state, state.guards[spare], avoided)
  promised = moves.promised_guards(state)
  eligible = state.guard_ids().filter(id => {
    guard = state.guards[id]

    // A late walker gets no turn, or the spare would wait for them.
    can_be_freed = id == spare
      or (guard.post() is some(at) and chain_to[at] is not none and not state.is_late(guard))
    can_be_freed and guard.watched >= state.policy.watch_before_break and not promised.has(id)
  })

  eligible.min_by(id => (-state.guards[id].watched, state.guards[id].post() else -1))
}

// Returns none if another move is in the way. The spare then waits for it, since going to someone
// else would give away the chosen guard's break.
fn first_stop(state: State, walker: Guard, from: TowerId?, chosen: GuardId) -> TowerId? {
  require chosen < state.guards.size
  proved require rules.can_do_all_errands(state) and state.guards[chosen].post() is not none
  proved require not rules.is_overdue(state, state.guards[chosen])
  claim if result is some(stop) {
    rules.may_take(state, walker, stop, [])
      and not rules.is_awaited(state, stop)
      and rules.can_be_done(state, stop, :relieve(chosen))
      and rules.is_direct(state, walker, stop, chosen)
  } else {
    rules.is_caught_up(state, walker, state.guards[chosen])
  }

  :watching(goal) = state.guards[chosen].duty else return none
  in_moves = moves.towers_in_moves(state)
  chain = try chains.search(state, walker, in_moves)[goal]
  proof lemmas.first_leads_to_last(state, walker, chain, in_moves)
  if chain.size > 1 { return chain[0] }

  // Bumps only go forward, and only move a guard who could finish the job, so the chain ends.
  start = if from is some(left) { left + 1 } else { 0 }
  for stop in start..goal {
    if goal - stop > state.policy.max_bumps or in_moves.has(stop) { continue }
    proof lemmas.one_handover_leads(state, stop, goal)
    if walker.is_qualified(state.towers[stop]) and state.has_guard_for(stop, goal) { return stop }
  }

  goal
}
