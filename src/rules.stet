// The terms in which the claims state the rules. None of this runs, and it calls none of the code
// that it judges, apart from `is_qualified`, which has a claim of its own.

import ./board { Board, Stretch }
import ./state { Guard, State, TowerId }

pub spec fn watches(guard: Guard, tower: Int) -> Bool {
  guard.duty is :watching(at) and at == tower
}

pub spec fn has_guard(state: State, tower: Int) -> Bool {
  any guard in state.guards { watches(guard, tower) }
}

// The guard is qualified for the stretch, and is on its tower or the next one.
pub spec fn can_see(state: State, guard: Guard, stretch: Int) -> Bool {
  0 <= stretch < state.towers.size
    and guard.is_qualified(state.towers[stretch])
    and guard.duty is :watching(at)
    and stretch - 1 <= at <= stretch + 1
}

pub spec fn describes(stretch: Stretch, state: State, at: Size) -> Bool {
  at < state.towers.size
    and stretch.tower == state.towers[at].name
    and (stretch.cover == :closed) == state.closed.has(at)
    and (stretch.cover == :uncovered) == (stretch.watchers.is_empty() and not state.closed.has(at))
    and (every name in stretch.watchers {
      any guard in state.guards { guard.name == name and can_see(state, guard, at) }
    })
    and every guard in state.guards {
      if watches(guard, at) { stretch.watchers.has(guard.name) }
    }
}

// Every open stretch has a named, qualified watcher, or is uncovered and named for closing.
pub spec fn accounts_for_all_water(board: Board, state: State) -> Bool {
  board.stretches.size == state.towers.size
    and (every at, stretch in board.stretches { describes(stretch, state, at) })
    and (every stretch in board.stretches {
      if stretch.cover == :uncovered { board.to_close.has(stretch.tower) }
    })
    and every name in board.to_close {
      any stretch in board.stretches { stretch.tower == name and stretch.cover == :uncovered }
    }
}

pub spec fn may_take(state: State, guard: Guard, tower: TowerId, avoided: [TowerId]) -> Bool {
  tower < state.towers.size and guard.is_qualified(state.towers[tower]) and not avoided.has(tower)
}

pub spec fn is_link(state: State, from: TowerId, to: TowerId, avoided: [TowerId]) -> Bool {
  any guard in state.guards { watches(guard, from) and may_take(state, guard, to, avoided) }
}

// The walker may take the chain's first tower, and each tower's guard may take the next.
pub spec fn is_chain(state: State, walker: Guard, chain: [TowerId], avoided: [TowerId]) -> Bool {
  chain.size > 0
    and may_take(state, walker, chain[0], avoided)
    and every at in 1..chain.size { is_link(state, chain[at - 1], chain[at], avoided) }
}
