// Widens the stretches next to an empty tower. A guard takes on at most one stretch besides their
// own, and it has to be next to it.

import ./rules
import ./state { State, TowerId }

// Whether `stretch` needs a neighbor's eyes, and the guard on `tower` is qualified for it.
fn can_help(state: State, tower: Int, stretch: Int) -> Bool {
  claim result == could_help(state, tower, stretch)

  state.has_guard_for(tower, stretch) and state.is_exposed(stretch)
}

spec fn could_help(state: State, tower: Int, stretch: Int) -> Bool {
  0 <= stretch < state.towers.size
    and not rules.has_guard(state, stretch)
    and not state.closed.has(stretch)
    and any guard in state.guards {
      rules.watches(guard, tower) and guard.is_qualified(state.towers[stretch])
    }
}

// The guard on `tower` widens if they can help on either side, and only where they can. They look
// ahead unless nobody else has the stretch behind them.
pub spec fn is_well_placed(extra: [TowerId?], state: State, tower: Int) -> Bool {
  is_covered_behind = 2 <= tower <= extra.size and extra[tower - 2] == tower - 1
  0 <= tower < extra.size and match extra[tower] {
    none => not could_help(state, tower, tower - 1) and not could_help(state, tower, tower + 1)
    some(stretch) if stretch == tower + 1 => could_help(state, tower, stretch)
      and (is_covered_behind or not could_help(state, tower, tower - 1))
    some(stretch) => stretch == tower - 1
      and could_help(state, tower, stretch)
      and not (is_covered_behind and could_help(state, tower, tower + 1))
  }
}

// Each guard can see the extra stretch that they're given.
pub spec fn is_safe(extra: [TowerId?], state: State) -> Bool {
  extra.size == state.towers.size and every guard in state.guards {
    if guard.duty is :watching(own) and own < extra.size and extra[own] is some(stretch) {
      rules.can_see(state, guard, stretch)
    }
  }
}

// Returns the extra stretch that's watched from each tower. Going along the shore, a guard is the
// last hope of the stretch behind them, so that comes first. This leaves the fewest uncovered.
pub fn widen(state: State) -> List<TowerId?> {
  claim is_safe(result, state)
  claim every tower in 0..state.towers.size { is_well_placed(result, state, tower) }

  var extra = List<TowerId?>()
  for tower in 0..state.towers.size {
    can_look_back = can_help(state, tower, tower - 1)
    is_last_hope = can_look_back and not (tower >= 2 and extra[tower - 2] == tower - 1)

    if can_help(state, tower, tower + 1) and not is_last_hope {
      extra.push(tower + 1)
    } else if can_look_back {
      extra.push(tower - 1)
    } else {
      extra.push(none)
    }
  }

  extra
}
