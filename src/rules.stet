// The terms in which the claims state the rules. None of this runs, and it calls none of the code
// that it judges, apart from `is_qualified`, which has a claim of its own.

import ./board { Assignment, Board, Stretch }
import ./state { Duty, Errand, Guard, GuardId, State, TowerId }

// --- Towers and chains ---

pub spec fn watches(guard: Guard, tower: Int) -> Bool {
  guard.duty is :watching(at) and at == tower
}

pub spec fn has_guard(state: State, tower: Int) -> Bool {
  any guard in state.guards { watches(guard, tower) }
}

pub spec fn may_take(state: State, guard: Guard, tower: TowerId, avoided: [TowerId]) -> Bool {
  tower < state.towers.size and guard.is_qualified(state.towers[tower]) and not avoided.has(tower)
}

pub spec fn is_link(state: State, from: TowerId, to: TowerId, avoided: [TowerId]) -> Bool {
  any guard in state.guards { watches(guard, from) and may_take(state, guard, to, avoided) }
}

// The walker may take the chain's first tower, and each tower's guard may take the next.
pub spec fn is_chain(state: State, walker: Guard, chain: [TowerId], avoided: [TowerId]) -> Bool {
  chain.size > 0
    and may_take(state, walker, chain[0], avoided)
    and every at in 1..chain.size { is_link(state, chain[at - 1], chain[at], avoided) }
}

pub spec fn can_reach(state: State, walker: Guard, tower: TowerId, avoided: [TowerId]) -> Bool {
  any chain: [TowerId] {
    is_chain(state, walker, chain, avoided) and chain[chain.size - 1] == tower
  }
}

// Whoever takes over `from` has taken over `goal`, or has freed a guard who can get that done.
pub spec fn leads_to(state: State, from: TowerId, goal: TowerId) -> Bool {
  from == goal
    or any guard in state.guards { watches(guard, from) and can_reach(state, guard, goal, []) }
}

// A walk to this tower leads to the empty tower, or to the guard, that it's for.
pub spec fn can_be_done(state: State, to: TowerId, errand: Errand) -> Bool {
  match errand {
    :fill(goal) => not has_guard(state, goal) and leads_to(state, to, goal)
    :relieve(id) => id < state.guards.size
      and state.guards[id].duty is :watching(goal)
      and leads_to(state, to, goal)
    :lapsed => true
  }
}

// Nothing is counted on from a walker who is late.
pub spec fn can_do_errand(state: State, guard: Guard) -> Bool {
  if guard.duty is :walking(to, errand) {
    can_be_done(state, to, errand) and (errand is :lapsed or not is_overdue(state, guard))
  }
}

pub spec fn can_do_all_errands(state: State) -> Bool {
  every guard in state.guards { can_do_errand(state, guard) }
}

// A walker who is on time is heading for this tower.
pub spec fn is_awaited(state: State, tower: Int) -> Bool {
  any guard in state.guards {
    guard.duty is :walking(to, _) and to == tower and not is_overdue(state, guard)
  }
}

// The guard is already heading for this tower, or else nobody who is on time is.
pub spec fn is_open_to(state: State, guard: Guard, tower: Int) -> Bool {
  (guard.duty is :walking(to, _) and to == tower) or not is_awaited(state, tower)
}

// A beach with no towers still takes sign-ins, and puts them all at 0.
pub spec fn is_place(state: State, place: TowerId) -> Bool {
  place == 0 or place < state.towers.size
}

// --- Walks ---

pub spec fn is_within_span(guard: Guard) -> Bool {
  guard.span.first <= guard.place <= guard.span.last
    and if guard.duty is :walking(to, _) | :backing_up(to) {
      guard.span.first <= to <= guard.span.last
    }
}

// The guard has the same place, and may still be anywhere that they might have been.
pub spec fn keeps_place(was: Guard, guard: Guard) -> Bool {
  guard.place == was.place
    and guard.span.first <= was.span.first
    and was.span.last <= guard.span.last
}

pub spec fn time_between(state: State, a: Int, b: Int) -> Duration {
  offsets = state.shore.offsets
  if 0 <= a < offsets.size and 0 <= b < offsets.size { (offsets[a] - offsets[b]).abs() } else { 0s }
}

// A walk is measured from the far end of the guard's span.
pub spec fn longest_walk(state: State, guard: Guard, to: TowerId) -> Duration {
  max(time_between(state, guard.span.first, to), time_between(state, guard.span.last, to))
}

// A walker or backup who sets off now is due after their walk plus the late time.
pub spec fn is_newly_due(state: State, guard: Guard) -> Bool {
  if guard.duty is :walking(to, _) | :backing_up(to) {
    guard.due == state.now + longest_walk(state, guard, to) + state.policy.late_after
  }
}

// A walker who wasn't late is now due later, and is known to have been given more time.
pub spec fn is_extended(state: State, was: Guard, guard: Guard) -> Bool {
  guard.duty is :walking(_, _) and state.now <= was.due < guard.due and guard.has_more_time
}

// The harm, in a rescuer's words: my backup is due later than they were, or than their run needs.
pub spec fn lets_backup_dawdle(before: State, after: State) -> Bool {
  any id, guard in after.guards {
    guard.duty is :backing_up(to)
      and if before.guards.get(id) is some(was) and was.duty == guard.duty {
        guard.due > was.due
      } else {
        guard.due > after.now + longest_walk(after, guard, to) + after.policy.late_after
      }
  }
}

// The harm, in a guard's words: I've been given a new due time, and from where I am I can't make
// it. A guard who is `held_up` is believed about the walk that they're on.
pub spec fn asks_too_much(before: State, after: State, held_up: Text?) -> Bool {
  any id, guard in after.guards {
    is_old = before.guards.get(id) is some(was)
      and was.duty is :walking(_, _) | :backing_up(_)
      and (was.due == guard.due or (held_up == was.name and is_same_task(guard.duty, was.duty)))
    not is_old
      and guard.duty is :walking(to, _) | :backing_up(to)
      and any from in guard.span.first..=guard.span.last {
        guard.due < after.now + time_between(after, from, to)
      }
  }
}

// --- Cover ---

// The guard is qualified for the stretch, and is on its tower or the next one.
pub spec fn can_see(state: State, guard: Guard, stretch: Int) -> Bool {
  0 <= stretch < state.towers.size
    and guard.is_qualified(state.towers[stretch])
    and guard.duty is :watching(at)
    and stretch - 1 <= at <= stretch + 1
}

pub spec fn describes(stretch: Stretch, state: State, at: Size) -> Bool {
  at < state.towers.size
    and stretch.tower == state.towers[at].name
    and (stretch.cover == :closed) == state.closed.has(at)
    and (stretch.cover == :staffed) == (has_guard(state, at) and not state.closed.has(at))
    and (stretch.cover == :uncovered) == (stretch.watchers.is_empty() and not state.closed.has(at))
    and (every name in stretch.watchers {
      any guard in state.guards { guard.name == name and can_see(state, guard, at) }
    })
    and every guard in state.guards {
      if watches(guard, at) { stretch.watchers.has(guard.name) }
    }
}

// Every open stretch has a named, qualified watcher, or is uncovered and named for closing.
pub spec fn accounts_for_all_water(board: Board, state: State) -> Bool {
  board.stretches.size == state.towers.size
    and (every at, stretch in board.stretches { describes(stretch, state, at) })
    and (every stretch in board.stretches {
      if stretch.cover == :uncovered { board.to_close.has(stretch.tower) }
    })
    and every name in board.to_close {
      any stretch in board.stretches { stretch.tower == name and stretch.cover == :uncovered }
    }
}

pub spec fn is_told_to_watch(entry: Assignment, stretch: Stretch) -> Bool {
  entry.task == :watch and (entry.tower == stretch.tower or entry.also_watches == stretch.tower)
}

// A stretch's named watchers are exactly the guards whose assignment is to watch it.
pub spec fn names_those_told(board: Board) -> Bool {
  every stretch in board.stretches {
    (every name in stretch.watchers {
      any entry in board.guards { entry.guard == name and is_told_to_watch(entry, stretch) }
    })
      and every entry in board.guards {
        if is_told_to_watch(entry, stretch) { stretch.watchers.has(entry.guard) }
      }
  }
}

// The harm: one pair of eyes is counted on for three stretches.
pub spec fn overloads_a_guard(board: Board) -> Bool {
  any c, third in board.stretches {
    any b in 0..c {
      any a in 0..b {
        any name in third.watchers {
          board.stretches[a].watchers.has(name) and board.stretches[b].watchers.has(name)
        }
      }
    }
  }
}

pub spec fn has_widened(guard: Guard, stretch: Stretch, must_be_alone: Bool) -> Bool {
  stretch.cover == :widened
    and stretch.watchers.has(guard.name)
    and if must_be_alone {
      every name in stretch.watchers { name == guard.name }
    }
}

// Every guard beside an empty tower on open water widens, if they're qualified for it. If it's
// still uncovered, that's because each of them is the only watcher of another such stretch.
pub spec fn widens_where_needed(stretches: [Stretch], state: State) -> Bool {
  every at, stretch in stretches {
    every guard in state.guards {
      if stretch.cover is :widened | :uncovered and can_see(state, guard, at) {
        any other in stretches { has_widened(guard, other, stretch.cover == :uncovered) }
      }
    }
  }
}

// --- Orders and warnings ---

// The assignment says what was decided for this guard, and when it should be over.
pub spec fn tells(entry: Assignment, state: State, guard: Guard) -> Bool {
  has_task = match guard.duty {
    :standby => entry.task == :stand_by and entry.until is none
    :on_break =>
      entry.task == :take_break and entry.until == guard.since + state.policy.break_length
    :walking(_, _) => entry.task == :walk and entry.until == guard.due
    :watching(_) => entry.task == :watch and entry.until is none
    :backing_up(_) => entry.task == :back_up and entry.until == guard.due
    :rescuing(_) => entry.task == :rescue and entry.until is none
    :absent => entry.task == :absent and entry.until is none
  }

  has_tower = match guard.duty {
    :walking(at, _) | :watching(at) | :backing_up(at) | :rescuing(at) =>
      at < state.towers.size and entry.tower == state.towers[at].name
    :standby | :on_break | :absent => entry.tower is none
  }

  has_place = if guard.place < state.towers.size {
    entry.place == state.towers[guard.place].name
  } else {
    entry.place is none
  }

  entry.guard == guard.name
    and entry.watched == guard.watched
    and has_task
    and has_tower
    and has_place
}

pub spec fn tells_everyone(board: Board, state: State) -> Bool {
  board.guards.size == state.guards.size
    and every id, entry in board.guards { tells(entry, state, state.guards[id]) }
}

pub spec fn is_news(previous: [Assignment], id: Int, entry: Assignment) -> Bool {
  last = previous.get(id) else return true
  (last.task, last.tower, last.also_watches, last.until)
    != (entry.task, entry.tower, entry.also_watches, entry.until)
}

// The orders are exactly the assignments that differ from the previous board's.
pub spec fn are_changes(
  orders: [Assignment],
  guards: [Assignment],
  previous: [Assignment],
) -> Bool {
  (every id, entry in guards {
    if is_news(previous, id, entry) { orders.has(entry) }
  })
    and every order in orders {
      any id, entry in guards { entry == order and is_news(previous, id, entry) }
    }
}

pub spec fn is_overdue(state: State, guard: Guard) -> Bool {
  guard.duty is :walking(_, _) | :backing_up(_) and state.now > guard.due
}

// Of the guards, just the late ones are named, and of the towers, just those that lack backup.
pub spec fn gives_warnings(board: Board, state: State) -> Bool {
  (every guard in state.guards { board.late.has(guard.name) == is_overdue(state, guard) })
    and every at, tower in state.towers {
      board.short_of_backup.has(tower.name) == lacks_backup(state, at)
    }
}

// --- Backup ---

pub spec fn is_backup(state: State, guard: Guard) -> Bool {
  guard.duty is :backing_up(stretch) and state.rescues.has(stretch)
}

// Every guard on duty who is qualified for this stretch is already on a rescue.
pub spec fn has_nobody_left(state: State, stretch: TowerId) -> Bool {
  stretch < state.towers.size and every guard in state.guards {
    if is_free(guard) or guard.duty is :watching(_) {
      not guard.is_qualified(state.towers[stretch])
    }
  }
}

// The guard is in this stretch's water, or is on the way to it and on time.
pub spec fn is_helping(state: State, guard: Guard, stretch: TowerId) -> Bool {
  guard.duty is :backing_up(at) | :rescuing(at) and at == stretch and not is_overdue(state, guard)
}

pub spec fn has_full_party(state: State, stretch: TowerId) -> Bool {
  state.guards.count(guard => is_helping(state, guard, stretch)) >= 1 + state.policy.backups
}

pub spec fn lacks_backup(state: State, stretch: TowerId) -> Bool {
  state.rescues.has(stretch) and not has_full_party(state, stretch)
}

pub spec fn has_sent_all_backup(state: State) -> Bool {
  every stretch in state.rescues {
    has_full_party(state, stretch) or has_nobody_left(state, stretch)
  }
}

// Some backup who is on time now will be late by then.
pub spec fn finds_backup_late(state: State, time: Moment) -> Bool {
  any guard in state.guards {
    guard.duty is :backing_up(_) and state.now <= guard.due < time
  }
}

// No rescue is waiting for a guard who is on a tower.
pub spec fn needs_no_watcher(state: State) -> Bool {
  every stretch in state.rescues {
    has_full_party(state, stretch)
      or (stretch < state.towers.size and every guard in state.guards {
        if guard.duty is :watching(_) { not guard.is_qualified(state.towers[stretch]) }
      })
  }
}

// --- Empty towers ---

// Nobody is on this tower, and anyone who is walking to it is late.
pub spec fn is_vacant(state: State, tower: Int) -> Bool {
  not has_guard(state, tower) and not is_awaited(state, tower)
}

// The guard is qualified for the tower, and is on standby or, if its water is open, on a break.
pub spec fn must_go(state: State, guard: Guard, tower: TowerId) -> Bool {
  may_take(state, guard, tower, [])
    and (guard.duty is :standby or (guard.duty is :on_break and not state.closed.has(tower)))
}

pub spec fn fills_every_tower(state: State) -> Bool {
  every tower in 0..state.towers.size {
    every guard in state.guards {
      if must_go(state, guard, tower) { not is_vacant(state, tower) }
    }
  }
}

// --- Breaks ---

pub spec fn has_relief_coming(state: State, id: GuardId) -> Bool {
  any walker in state.guards { walker.duty is :walking(_, :relieve(other)) and other == id }
}

// A walker who has been given more time, and is on time, is heading for this tower, or is on the
// way to free its guard. If another walker is heading there too, that guard needn't wait for them.
pub spec fn is_held_up(state: State, tower: TowerId) -> Bool {
  any walker in state.guards {
    walker.has_more_time
      and is_move_of(state, walker, tower)
      and ((walker.duty is :walking(to, _) and to == tower) or not is_awaited(state, tower))
  }
}

// The spare can get this tower taken over without waiting for a walker who is held up.
pub spec fn has_clear_chain(state: State, spare: Guard, goal: TowerId) -> Bool {
  any chain: [TowerId] {
    is_clear_chain(state, spare, chain) and chain[chain.size - 1] == goal
  }
}

pub spec fn is_clear_chain(state: State, spare: Guard, chain: [TowerId]) -> Bool {
  is_chain(state, spare, chain, []) and every tower in chain { not is_held_up(state, tower) }
}

// The guard is due a break, has no relief on the way, and can be freed by using the spare.
pub spec fn is_eligible(state: State, spare: GuardId, id: GuardId) -> Bool {
  spare < state.guards.size
    and id < state.guards.size
    and state.guards[id].watched >= state.policy.watch_before_break
    and not has_relief_coming(state, id)
    and (id == spare
      or (state.guards[id].duty is :watching(at) | :walking(at, _)
        and not is_overdue(state, state.guards[id])
        and has_clear_chain(state, state.guards[spare], at)))
}

pub spec fn is_next_for_break(state: State, spare: GuardId, id: GuardId) -> Bool {
  is_eligible(state, spare, id) and every other, guard in state.guards {
    if is_eligible(state, spare, other) { guard.watched <= state.guards[id].watched }
  }
}

// A relief who is qualified for the tower goes straight there, or else to a tower shortly before it
// whose guard is qualified for it too.
pub spec fn is_direct(state: State, walker: Guard, stop: TowerId, chosen: GuardId) -> Bool {
  chosen < state.guards.size
    and state.guards[chosen].duty is :watching(goal)
    and (stop == goal
      or not may_take(state, walker, goal, [])
      or (0 < goal - stop <= state.policy.max_bumps and is_link(state, stop, goal, [])))
}

// The walker is on time, and is heading for this tower or is on the way to free its guard.
pub spec fn is_move_of(state: State, walker: Guard, tower: TowerId) -> Bool {
  walker.duty is :walking(to, errand)
    and state.now <= walker.due
    and (to == tower
      or (errand is :relieve(id) and id < state.guards.size and watches(state.guards[id], tower)))
}

pub spec fn is_in_a_move(state: State, tower: TowerId) -> Bool {
  any walker in state.guards { is_move_of(state, walker, tower) }
}

// Every chain by which the spare could free this guard runs into another move.
pub spec fn is_caught_up(state: State, spare: Guard, guard: Guard) -> Bool {
  guard.duty is :watching(goal) | :walking(goal, _) and every chain: [TowerId] {
    if is_chain(state, spare, chain, []) and chain[chain.size - 1] == goal {
      any tower in chain { is_in_a_move(state, tower) }
    }
  }
}

// Nobody is eligible for a break from this spare, or the guard whose turn it is is in another move.
pub spec fn may_stay_idle(state: State, spare: GuardId) -> Bool {
  (every id in 0..state.guards.size { not is_eligible(state, spare, id) })
    or any id, guard in state.guards {
      is_next_for_break(state, spare, id) and is_caught_up(state, state.guards[spare], guard)
    }
}

pub spec fn gives_every_break(state: State) -> Bool {
  every id, guard in state.guards {
    if guard.duty is :standby { may_stay_idle(state, id) }
  }
}

// The harm, in a guard's words: I'm due a break, and a spare who could take my tower is doing
// nothing, though every walk is late or has been given more time, and none of those is for me or
// my tower.
pub spec fn is_wasting_a_spare(state: State) -> Bool {
  due = state.policy.watch_before_break
  are_all_walks_delayed(state) and any spare in state.guards {
    spare.duty is :standby
      and (spare.watched >= due or any guard in state.guards {
        guard.watched >= due
          and guard.duty is :watching(at)
          and may_take(state, spare, at, [])
          and not is_in_a_move(state, at)
      })
  }
}

pub spec fn are_all_walks_delayed(state: State) -> Bool {
  every guard in state.guards {
    if guard.duty is :walking(_, _) { is_overdue(state, guard) or guard.has_more_time }
  }
}

// --- Time ---

// A walk is the same one whatever it's for.
pub spec fn is_same_task(a: Duty, b: Duty) -> Bool {
  a == b or (a is :walking(first, _) and b is :walking(second, _) and first == second)
}

pub spec fn is_bound_for(state: State, guard: Guard, name: Text?) -> Bool {
  guard.duty is :walking(to, _) and to < state.towers.size and name == state.towers[to].name
}

// Only time on a tower counts, and only a rest as long as a break clears it.
pub spec fn watched_by(state: State, guard: Guard, time: Moment) -> Duration {
  if time == state.now { return guard.watched }
  if guard.duty is :watching(_) { return guard.watched + (time - state.now) }
  is_resting = guard.duty is :standby | :on_break | :absent
  if is_resting and time - guard.since >= state.policy.break_length { 0s } else { guard.watched }
}

// The time watched is brought up to the later state's clock, and each task is timed from its start.
// A walk to a tower that a late walker has just `reached` may have ended and been ordered again.
// Otherwise only the guard who is `held_up` may get a new due time for the same task.
pub spec fn keeps_time(before: State, after: State, reached: Text?, held_up: Text?) -> Bool {
  before.guards.size <= after.guards.size and every id, guard in after.guards {
    is_fresh = guard.since == after.now and is_newly_due(after, guard) and not guard.has_more_time
    if before.guards.get(id) is some(was) {
      is_timed = if is_same_task(guard.duty, was.duty) {
        has_time = (guard.due == was.due and guard.has_more_time == was.has_more_time)
          or (held_up == was.name and is_extended(after, was, guard))
        (guard.since == was.since and has_time) or (is_fresh and is_bound_for(before, was, reached))
      } else {
        is_fresh or is_late_backup(after, was, guard)
      }

      guard.name == was.name and guard.watched == watched_by(before, was, after.now) and is_timed
    } else {
      guard.watched == 0s and is_fresh
    }
  }
}

// A late walker who is now backup may keep their due time, which the claims on lateness settle.
spec fn is_late_backup(state: State, was: Guard, guard: Guard) -> Bool {
  was.duty is :walking(_, _)
    and is_overdue(state, was)
    and guard.duty is :backing_up(_)
    and guard.due == was.due
}

// --- What each part of a report leaves alone ---

pub spec fn is_free(guard: Guard) -> Bool { guard.duty is :standby | :on_break | :walking(_, _) }

pub spec fn is_same_beach(before: State, after: State) -> Bool {
  after.towers == before.towers
    and after.shore == before.shore
    and after.policy == before.policy
    and after.now == before.now
    and after.closed == before.closed
    and after.rescues == before.rescues
    and after.entry_dates == before.entry_dates
    and after.reopening_dates == before.reopening_dates
    and after.guards.size == before.guards.size
}

pub spec fn keeps_watchers(before: State, after: State) -> Bool {
  after.towers == before.towers
    and after.guards.size == before.guards.size
    and every id, guard in before.guards {
      if guard.duty is :watching(_) { after.guards[id].duty == guard.duty }
    }
}

pub spec fn moves_only_backup(before: State, after: State) -> Bool {
  is_same_beach(before, after) and every id, guard in before.guards {
    after.guards[id].qualifications == guard.qualifications
      and (after.guards[id].duty == guard.duty or is_backup(after, after.guards[id]))
  }
}

// Nobody has joined or left a tower or a rescue.
pub spec fn moves_only_free_guards(before: State, after: State) -> Bool {
  is_same_beach(before, after) and every id, guard in before.guards {
    after.guards[id].qualifications == guard.qualifications
      and if is_free(guard) {
        is_free(after.guards[id])
      } else {
        after.guards[id].duty == guard.duty
      }
  }
}

pub spec fn moves_only_spares(before: State, after: State) -> Bool {
  is_same_beach(before, after) and every id, guard in before.guards {
    guard.duty is :standby or after.guards[id].duty == guard.duty
  }
}

// The clock does nothing to anyone's duty but end a break, which leaves nothing owed.
pub spec fn only_ends_breaks(before: State, after: State) -> Bool {
  after.guards.size == before.guards.size and every id, guard in after.guards {
    guard.duty == before.guards[id].duty
      or (before.guards[id].duty is :on_break and guard.duty is :standby and guard.watched == 0s)
  }
}

// A report takes nobody off a task that they could at once be given again, other than a walk to the
// tower that a late walker has `reached`.
pub spec fn ends_tasks_for_good(before: State, after: State, reached: Text?) -> Bool {
  before.guards.size <= after.guards.size
    and (every id in before.guards.size..after.guards.size { after.guards[id].duty is :standby })
    and every id, was in before.guards {
      after.guards[id].duty == was.duty or match after.guards[id].duty {
        :standby => match was.duty {
          :backing_up(stretch) => not after.rescues.has(stretch)
          :watching(_) | :rescuing(_) | :absent => true
          :walking(_, _) => is_bound_for(before, was, reached)
          :standby | :on_break => false
        }
        :watching(_) => was.duty is :walking(_, _)
        :rescuing(_) | :absent => true
        :on_break | :walking(_, _) | :backing_up(_) => false
      }
    }
}

// Only a new order widens a span.
pub spec fn keeps_places(before: State, after: State) -> Bool {
  after.guards.size == before.guards.size and every id, was in before.guards {
    guard = after.guards[id]
    keeps_place(was, guard) and if is_same_task(guard.duty, was.duty) { guard.span == was.span }
  }
}

pub spec fn keeps_lateness(before: State, after: State) -> Bool {
  after.guards.size == before.guards.size and every id, was in before.guards {
    is_overdue(after, after.guards[id]) == is_overdue(before, was)
  }
}

// No time passes, and each guard either carries on, is sent somewhere, or starts a break that's
// due.
pub spec fn only_gives_orders(before: State, after: State) -> Bool {
  is_same_beach(before, after)
    and keeps_time(before, after, none, none)
    and keeps_lateness(before, after)
    and keeps_places(before, after)
    and every id, was in before.guards {
      is_same_task(after.guards[id].duty, was.duty) or match after.guards[id].duty {
        :walking(_, _) => is_free(was)
        :backing_up(stretch) =>
          before.rescues.has(stretch) and (is_free(was) or was.duty is :watching(_))
        :on_break => was.duty is :standby and was.watched >= before.policy.watch_before_break
        :standby | :watching(_) | :rescuing(_) | :absent => false
      }
    }
}
