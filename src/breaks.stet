// Uses the guards who aren't needed elsewhere to give breaks. A relieved guard is a spare like any
// other, so they walk on if that frees someone who has watched longer, and otherwise rest.

import ./chains
import ./lemmas
import ./moves
import ./rules
import ./state { Duty, Guard, GuardId, State, TowerId }

// A guard who was on standby when breaks came to be given, and the tower where this report relieved
// them, if it did.
data Spare { id: GuardId, relieved_at: TowerId? }

// How a spare would be used: for a break of their own, or for a walk toward another guard's.
data Plan { spare: Spare, duty: Duty }

// The order in which spares are asked for a break to give, lowest first.
data AskingRank {
  // A guard who has just been relieved comes first, or another spare would start their chain over.
  was_idle: Bool,
  watched: Duration,
  // The best qualified are kept for emergencies.
  qualifications: Size,
  since: Moment,
}

AskingRank is Ordered

// The order in which spares are sent to free one guard, lowest first. The walk is to that guard's
// tower, wherever the chain starts.
data ReliefRank { was_idle: Bool, walk: Duration }

ReliefRank is Ordered

// Each round makes two choices: which break is given next, and which spare gives it. `before` is
// the state before this report, which shows who has just been relieved.
pub fn issue(edit state: State, before: State) {
  proved require rules.can_do_all_errands(state)
  claim only_uses_spares(old state, state) and rules.can_do_all_errands(state)
  claim rules.gives_every_break(state)

  spares = in_asking_order(state, before)
  var last_asked: Size = 0
  while next_plan(state, spares, last_asked) is some((asked, plan)) {
    decreases idle_count(state)

    carry_out(edit state, with_best_spare(state, spares, plan))
    last_asked = asked
  }
}

fn carry_out(edit state: State, plan: Plan) {
  proved require rules.can_do_all_errands(state) and plan.is_fair(state)
  claim only_uses_spares(old state, state) and rules.can_do_all_errands(state)
  claim idle_count(state) < idle_count(old state)

  state.assign(plan.spare.id, plan.duty)
  proof lemmas.chains_last(old state, state)
}

spec fn idle_count(state: State) -> Int { state.guards.count(guard => guard.duty is :standby) }

pub spec fn only_uses_spares(before: State, after: State) -> Bool {
  rules.moves_only_free_guards(before, after)
    and rules.moves_only_spares(before, after)
    and rules.only_gives_orders(before, after)
}

fn in_asking_order(state: State, before: State) -> List<Spare> {
  claim every spare in result {
    spare.id < state.guards.size and state.guards[spare.id].duty is :standby
  }

  claim every a, spare in result {
    every b in 0..a { result[b].id != spare.id }
  }

  claim every id, guard in state.guards {
    if guard.duty is :standby {
      any spare in result { spare.id == id }
    }
  }

  state.guard_ids()
    .filter(id => state.guards[id].duty is :standby)
    .map(id => Spare { id, relieved_at: tower_watched(before, id) })
    .sorted_by(spare => {
      guard = state.guards[spare.id]
      AskingRank {
        was_idle: spare.relieved_at is none,
        watched: guard.watched,
        qualifications: guard.qualifications.size,
        since: guard.since,
      }
    })
}

fn tower_watched(state: State, id: GuardId) -> TowerId? {
  if state.guards.get(id)?.duty is some(:watching(tower)) { tower } else { none }
}

// Asks the spares from `start` on, and returns the position and the plan of the first who has one.
// It goes all the way round, since a move can unblock a spare who was asked earlier.
fn next_plan(state: State, spares: [Spare], start: Size) -> (Size, Plan)? {
  proved require rules.can_do_all_errands(state) and start <= spares.size
  proved require every spare in spares { spare.id < state.guards.size }
  claim if result is some((at, plan)) {
    at < spares.size and plan.is_fair(state)
  } else {
    every spare in spares {
      if state.guards[spare.id].duty is :standby { rules.may_stay_idle(state, spare.id) }
    }
  }

  for at in start..spares.size {
    if plan_for(state, spares[at]) is some(plan) { return (at, plan) }
  }

  for at in 0..start {
    if plan_for(state, spares[at]) is some(plan) { return (at, plan) }
  }

  none
}

// Gives a relief to the spare who ranks first, of those who would be sent to free the same guard.
// The plan's own spare wins a tie, so only those who outrank them need to be asked.
fn with_best_spare(state: State, spares: [Spare], plan: Plan) -> Plan {
  proved require rules.can_do_all_errands(state) and plan.is_fair(state)
  proved require every spare in spares { spare.id < state.guards.size }
  claim result.is_fair(state)

  chosen = plan.relieves() else return plan
  goal = state.guards[chosen].post() else return plan
  to_beat = relief_rank(state, plan.spare, goal)
  better = spares.filter(spare => relief_rank(state, spare, goal) < to_beat)
  for spare in better.sorted_by(spare => relief_rank(state, spare, goal)) {
    if plan_for(state, spare) is some(other) and other.relieves() == chosen { return other }
  }

  plan
}

fn relief_rank(state: State, spare: Spare, goal: TowerId) -> ReliefRank {
  require spare.id < state.guards.size, goal < state.towers.size

  ReliefRank { was_idle: spare.relieved_at is none, walk: state.walk_time(spare.id, goal) }
}

fn Plan.relieves(self) -> GuardId? {
  if @duty is :walking(_, :relieve(id)) { id } else { none }
}

spec fn Plan.is_fair(self, state: State) -> Bool {
  id = @spare.id
  id < state.guards.size and state.guards[id].duty is :standby and match @duty {
    :on_break => rules.is_next_for_break(state, id, id)
    :walking(stop, :relieve(chosen)) => rules.is_next_for_break(state, id, chosen)
      and rules.may_take(state, state.guards[id], stop, [])
      and not rules.is_awaited(state, stop)
      and rules.can_be_done(state, stop, :relieve(chosen))
      and rules.is_direct(state, state.guards[id], stop, chosen)
    else => false
  }
}

// Returns none if the spare has been used already, has no break to give, or has to wait.
fn plan_for(state: State, spare: Spare) -> Plan? {
  require spare.id < state.guards.size
  proved require rules.can_do_all_errands(state)
  claim if result is some(plan) {
    plan.is_fair(state)
  } else {
    if state.guards[spare.id].duty is :standby { rules.may_stay_idle(state, spare.id) }
  }

  if state.guards[spare.id].duty is not :standby { return none }
  chosen = try next_break(state, spare.id)
  if chosen == spare.id { return Plan { spare, duty: :on_break } }
  stop = try first_stop(state, state.guards[spare.id], spare.relieved_at, chosen)
  Plan { spare, duty: :walking(stop, :relieve(chosen)) }
}

// Returns the guard whose break `spare` makes possible. That may be the spare, who wins a tie.
// Other ties go to the first along the shore.
fn next_break(state: State, spare: GuardId) -> GuardId? {
  require spare < state.guards.size
  proved require rules.can_do_all_errands(state)
  claim if result is some(id) {
    rules.is_next_for_break(state, spare, id)
  } else {
    every id in 0..state.guards.size { not rules.is_eligible(state, spare, id) }
  }

  avoided = moves.towers_in_moves_with_more_time(state)
  chain_to = chains.search(state, state.guards[spare], avoided)
  proof lemmas.avoiding_is_clear(state, state.guards[spare], avoided)
  promised = moves.promised_guards(state)
  eligible = state.guard_ids().filter(id => {
    guard = state.guards[id]

    // A late walker gets no turn, or the spare would wait for them.
    can_be_freed = id == spare
      or (guard.post() is some(at) and chain_to[at] is not none and not state.is_late(guard))
    can_be_freed and guard.watched >= state.policy.watch_before_break and not promised.has(id)
  })

  eligible.min_by(id => (-state.guards[id].watched, state.guards[id].post() else -1))
}

// Returns none if another move is in the way. The spare then waits for it, since going to someone
// else would give away the chosen guard's break.
fn first_stop(state: State, walker: Guard, relieved_at: TowerId?, chosen: GuardId) -> TowerId? {
  require chosen < state.guards.size
  proved require rules.can_do_all_errands(state) and state.guards[chosen].post() is not none
  proved require not rules.is_overdue(state, state.guards[chosen])
  claim if result is some(stop) {
    rules.may_take(state, walker, stop, [])
      and not rules.is_awaited(state, stop)
      and rules.can_be_done(state, stop, :relieve(chosen))
      and rules.is_direct(state, walker, stop, chosen)
  } else {
    rules.is_caught_up(state, walker, state.guards[chosen])
  }

  :watching(goal) = state.guards[chosen].duty else return none
  in_moves = moves.towers_in_moves(state)
  chain = try chains.search(state, walker, in_moves)[goal]
  proof lemmas.first_leads_to_last(state, walker, chain, in_moves)
  if chain.size > 1 { return chain[0] }

  // Bumps only go forward, and only move a guard who could finish the job, so the chain ends.
  start = if relieved_at is some(left) { left + 1 } else { 0 }
  for stop in start..goal {
    if goal - stop > state.policy.max_bumps or in_moves.has(stop) { continue }
    proof lemmas.one_handover_leads(state, stop, goal)
    if walker.is_qualified(state.towers[stop]) and state.has_guard_for(stop, goal) { return stop }
  }

  goal
}
