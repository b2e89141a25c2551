// Facts about the terms in rules.stet that several proofs use.

import ./rules { has_chain, is_chain, leads_to, may_take, moves_only_free_guards, watches }
import ./state { Guard, State, TowerId }

// Chains are made of the guards on towers, so they're the same whatever the others are sent to do.
pub proof fn chains_last(before: State, after: State) {
  require moves_only_free_guards(before, after)
  claim every from: TowerId {
    rules.has_guard(after, from) == rules.has_guard(before, from)
  }

  claim every from: TowerId {
    every goal: TowerId { leads_to(after, from, goal) == leads_to(before, from, goal) }
  } by {
    // Each state keeps the other's chains.
    lead_lasts(before, after, from, goal)
    lead_lasts(after, before, from, goal)
  }
}

proof fn lead_lasts(before: State, after: State, from: TowerId, goal: TowerId) {
  require moves_only_free_guards(before, after)
  claim if leads_to(before, from, goal) { leads_to(after, from, goal) }

  prove every id, guard in before.guards {
    if watches(guard, from) and has_chain(before, guard, goal, []) {
      watches(after.guards[id], from) and has_chain(after, after.guards[id], goal, [])
    }
  } by {
    one_chain_lasts(before, after, guard, after.guards[id], goal, [])
  }
}

pub proof fn one_chain_lasts(
  before: State,
  after: State,
  walker: Guard,
  same: Guard,
  goal: TowerId,
  avoided: [TowerId],
) {
  require moves_only_free_guards(before, after), same.qualifications == walker.qualifications
  claim if has_chain(before, walker, goal, avoided) { has_chain(after, same, goal, avoided) }
}

// A walk to the first tower of a chain leads to its last.
pub proof fn first_leads_to_last(
  state: State,
  walker: Guard,
  chain: [TowerId],
  avoided: [TowerId],
) {
  require is_chain(state, walker, chain, avoided)
  claim leads_to(state, chain[0], chain[chain.size - 1])

  if chain.size > 1 {
    prove every guard in state.guards {
      if may_take(state, guard, chain[1], avoided) {
        is_chain(state, guard, chain[1..], [])
          and has_chain(state, guard, chain[chain.size - 1], [])
      }
    }
  }
}

pub proof fn one_handover_leads(state: State, from: TowerId, goal: TowerId) {
  claim if rules.is_link(state, from, goal, []) { leads_to(state, from, goal) }

  prove every guard in state.guards {
    if may_take(state, guard, goal, []) {
      is_chain(state, guard, [goal], []) and has_chain(state, guard, goal, [])
    }
  }
}

// A chain is clear just when it avoids the moves of walkers who have been given more time.
pub proof fn avoiding_is_clear(state: State, spare: Guard, avoided: [TowerId]) {
  require every tower: TowerId {
    avoided.has(tower) == rules.is_in_a_move_with_more_time(state, tower)
  }

  claim every goal: TowerId {
    has_chain(state, spare, goal, avoided) == rules.has_clear_chain(state, spare, goal)
  }

  prove every chain: [TowerId] {
    is_chain(state, spare, chain, avoided) == rules.is_clear_chain(state, spare, chain)
  }
}

pub proof fn no_spare_is_wasted(state: State) {
  require rules.gives_every_break(state), rules.can_do_all_errands(state)
  claim not rules.is_wasting_a_spare(state)

  if rules.are_all_walks_late_or_given_more_time(state) {
    prove every spare in state.guards {
      every at in 0..state.towers.size {
        if may_take(state, spare, at, []) and not rules.is_in_a_move(state, at) {
          rules.is_clear_chain(state, spare, [at]) and rules.has_clear_chain(state, spare, at)
        }
      }
    }
  }
}

// Only a walk to the tower of a `late_arrival` can end and start again within one report, so no
// other task that carries on is timed afresh.
pub proof fn time_is_kept(
  before: State,
  advanced: State,
  recorded: State,
  after: State,
  late_arrival: Text?,
  held_up: Text?,
) {
  require advanced.towers == before.towers
  require advanced.shore == after.shore, advanced.policy == after.policy
  require rules.keeps_time(before, advanced, none, none), rules.only_ends_breaks(before, advanced)
  require rules.keeps_time(advanced, recorded, none, held_up),
    rules.ends_tasks_for_good(advanced, recorded, late_arrival)
  require recorded.now == advanced.now, rules.only_gives_orders(recorded, after)
  claim rules.keeps_time(before, after, late_arrival, held_up)
}

// No tower in a span is farther away than both of its ends.
pub proof fn time_is_enough(before: State, after: State, late_arrival: Text?, held_up: Text?) {
  require rules.keeps_time(before, after, late_arrival, held_up)
  claim not rules.asks_too_much(before, after, held_up)
}

// The clock alone leaves a rescue short only by making its backup late.
pub proof fn backup_lasts(before: State, after: State) {
  require rules.keeps_time(before, after, none, none), rules.only_ends_breaks(before, after)
  require after.towers == before.towers, after.policy == before.policy
  require after.rescues == before.rescues, after.now >= before.now
  require every id, guard in before.guards {
    after.guards[id].qualifications == guard.qualifications
  }

  require rules.has_sent_all_backup(before)
  claim rules.finds_backup_late(before, after.now) or rules.has_sent_all_backup(after)
}

pub proof fn staffing_lasts(before: State, after: State) {
  require moves_only_free_guards(before, after), rules.moves_only_spares(before, after)
  require rules.fills_every_tower(before), rules.keeps_lateness(before, after)
  claim rules.fills_every_tower(after)
}
