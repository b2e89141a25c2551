// Who watches each stretch.

part of rules

// The guard is qualified for the stretch, and is on its tower or the next one.
pub spec fn can_see(state: State, guard: Guard, stretch: Int) -> Bool {
  0 <= stretch < state.towers.size
    and guard.is_qualified(state.towers[stretch])
    and guard.duty is :watching(at)
    and stretch - 1 <= at <= stretch + 1
}

pub spec fn describes(stretch: Stretch, state: State, at: Size) -> Bool {
  at < state.towers.size
    and stretch.tower == state.towers[at].name
    and (stretch.cover == :closed) == state.closed.has(at)
    and (stretch.cover == :staffed) == (has_guard(state, at) and not state.closed.has(at))
    and (stretch.cover == :uncovered) == (stretch.watchers.is_empty() and not state.closed.has(at))
    and (every name in stretch.watchers {
      any guard in state.guards { guard.name == name and can_see(state, guard, at) }
    })
    and every guard in state.guards {
      if watches(guard, at) { stretch.watchers.has(guard.name) }
    }
}

// Every open stretch has a named, qualified watcher, or is uncovered and named for closing.
pub spec fn accounts_for_all_water(board: Board, state: State) -> Bool {
  board.stretches.size == state.towers.size
    and (every at, stretch in board.stretches { describes(stretch, state, at) })
    and (every stretch in board.stretches {
      if stretch.cover == :uncovered { board.to_close.has(stretch.tower) }
    })
    and every name in board.to_close {
      any stretch in board.stretches { stretch.tower == name and stretch.cover == :uncovered }
    }
}

pub spec fn is_told_to_watch(entry: Assignment, stretch: Stretch) -> Bool {
  entry.task == :watch and (entry.tower == stretch.tower or entry.also_watches == stretch.tower)
}

// A stretch's named watchers are exactly the guards whose assignment is to watch it.
pub spec fn names_those_told(board: Board) -> Bool {
  every stretch in board.stretches {
    (every name in stretch.watchers {
      any entry in board.guards { entry.guard == name and is_told_to_watch(entry, stretch) }
    })
      and every entry in board.guards {
        if is_told_to_watch(entry, stretch) { stretch.watchers.has(entry.guard) }
      }
  }
}

// The harm: one pair of eyes is counted on for three stretches.
pub spec fn overloads_a_guard(board: Board) -> Bool {
  any c, third in board.stretches {
    any b in 0..c {
      any a in 0..b {
        any name in third.watchers {
          board.stretches[a].watchers.has(name) and board.stretches[b].watchers.has(name)
        }
      }
    }
  }
}

pub spec fn has_widened(guard: Guard, stretch: Stretch, must_be_alone: Bool) -> Bool {
  stretch.cover == :widened
    and stretch.watchers.has(guard.name)
    and if must_be_alone {
      every name in stretch.watchers { name == guard.name }
    }
}

// Every guard beside an empty tower on open water widens, if they're qualified for it. If it's
// still uncovered, that's because each of them is the only watcher of another such stretch.
pub spec fn widens_where_needed(stretches: [Stretch], state: State) -> Bool {
  every at, stretch in stretches {
    every guard in state.guards {
      if stretch.cover is :widened | :uncovered and can_see(state, guard, at) {
        any other in stretches { has_widened(guard, other, stretch.cover == :uncovered) }
      }
    }
  }
}
