// The orders and warnings on a board.

part of rules

// The assignment says what was decided for this guard, and when it should be over.
pub spec fn tells(entry: Assignment, state: State, guard: Guard) -> Bool {
  has_task = match guard.duty {
    :standby => entry.task == :stand_by and entry.until is none
    :on_break =>
      entry.task == :take_break and entry.until == guard.since + state.policy.break_length
    :walking(_, _) => entry.task == :walk and entry.until == guard.due
    :watching(_) => entry.task == :watch and entry.until is none
    :backing_up(_) => entry.task == :back_up and entry.until == guard.due
    :rescuing(_) => entry.task == :rescue and entry.until is none
    :absent => entry.task == :absent and entry.until is none
  }

  has_tower = match guard.duty {
    :walking(at, _) | :watching(at) | :backing_up(at) | :rescuing(at) =>
      at < state.towers.size and entry.tower == state.towers[at].name
    :standby | :on_break | :absent => entry.tower is none
  }

  has_place = if guard.place < state.towers.size {
    entry.place == state.towers[guard.place].name
  } else {
    entry.place is none
  }

  entry.guard == guard.name
    and entry.watched == guard.watched
    and has_task
    and has_tower
    and has_place
}

pub spec fn tells_everyone(board: Board, state: State) -> Bool {
  board.guards.size == state.guards.size
    and every id, entry in board.guards { tells(entry, state, state.guards[id]) }
}

pub spec fn is_news(previous: [Assignment], id: Int, entry: Assignment) -> Bool {
  last = previous.get(id) else return true
  (last.task, last.tower, last.also_watches, last.until)
    != (entry.task, entry.tower, entry.also_watches, entry.until)
}

// The orders are exactly the assignments that differ from the previous board's.
pub spec fn are_changes(
  orders: [Assignment],
  guards: [Assignment],
  previous: [Assignment],
) -> Bool {
  (every id, entry in guards {
    if is_news(previous, id, entry) { orders.has(entry) }
  })
    and every order in orders {
      any id, entry in guards { entry == order and is_news(previous, id, entry) }
    }
}

// Of the guards, just the late ones are named, and of the towers, just those that lack backup.
pub spec fn gives_warnings(board: Board, state: State) -> Bool {
  (every guard in state.guards { board.late.has(guard.name) == is_overdue(state, guard) })
    and every at, tower in state.towers {
      board.short_of_backup.has(tower.name) == lacks_backup(state, at)
    }
}

// A guard who was due before this board's time is named as late, unless the report accounts for
// them.
pub spec fn keeps_late_warnings(before: State, event: Event, board: Board) -> Bool {
  every guard in before.guards {
    if guard.duty is :walking(_, _) | :backing_up(_) and board.now > guard.due {
      board.late.has(guard.name) == not accounts_for(event, guard, before)
    }
  }
}

// The guard has arrived, is absent or in the water, or their rescue has ended.
pub spec fn accounts_for(event: Event, guard: Guard, state: State) -> Bool {
  match event {
    :arrived(at) => at.guard == guard.name
    :rescue_over(name) =>
      guard.duty is :backing_up(at) and at < state.towers.size and state.towers[at].name == name
    else => calls_away(event, guard)
  }
}
