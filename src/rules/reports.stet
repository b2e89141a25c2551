// Which reports are accepted, and what each one records.

part of rules

// --- Refusals ---

// A library that refused every report would keep most of the other
pub spec fn is_valid(event: Event, state: State, time: Moment) -> Bool {
  match event {
    :tick => true
    :signed_in(entry) => not entry.guard.is_blank()
      and every guard in state.guards { guard.name != entry.guard or guard.duty is :absent }
      and if entry.tower is some(name) { state.towers.any(tower => tower.name == name) }
    :arrived(at) => any guard in state.guards {
      guard.name == at.guard and was_sent(guard, at.tower, state)
    }
    :entered_water(at) => is_known(at, state)
    :rescue_over(name) => has_rescue(state, name)
    :absent(name) => state.guards.any(guard => guard.name == name)
    :closed(name) | :reopened(name) => state.towers.any(tower => tower.name == name)
    :held_up(delay) => delay.expected - time <= 30m and any guard in state.guards {
      guard.name == delay.guard and is_bound_for(state, guard, delay.tower)
    }
  }
}

spec fn was_sent(guard: Guard, name: Str, state: State) -> Bool {
  guard.duty is :walking(at, _) | :watching(at) | :backing_up(at) | :rescuing(at)
    and at < state.towers.size
    and state.towers[at].name == name
}

pub spec fn is_known(at: GuardAt, state: State) -> Bool {
  state.guards.any(guard => guard.name == at.guard)
    and state.towers.any(tower => tower.name == at.tower)
}

pub spec fn has_rescue(state: State, name: Str) -> Bool {
  any stretch in state.rescues {
    stretch < state.towers.size and state.towers[stretch].name == name
  }
}

// The report would undo one with a later date.
pub spec fn is_stale(date: Moment, event: Event, state: State) -> Bool {
  any at, tower in state.towers {
    match event {
      :rescue_over(name) =>
        name == tower.name and state.entry_dates.get(at) is some(newer) and newer > date
      :closed(name) =>
        name == tower.name and state.reopening_dates.get(at) is some(newer) and newer > date
      else => false
    }
  }
}

// --- Records ---

// The other claims rest on which water is open, who is qualified and where the rescues are. Each of
// those is as it was last reported.
pub spec fn records_facts(before: State, event: Event, after: State) -> Bool {
  after.towers == before.towers
    and after.shore == before.shore
    and after.policy == before.policy
    and (every at, tower in after.towers { records_water(before, event, after, at, tower.name) })
    and every id, guard in after.guards {
      if event is :signed_in(entry) and entry.guard == guard.name {
        guard.qualifications == entry.qualifications
      } else {
        id < before.guards.size and guard.qualifications == before.guards[id].qualifications
      }
    }
}

spec fn records_water(before: State, event: Event, after: State, at: TowerId, name: Str) -> Bool {
  is_closed = match event {
    :closed(tower) if tower == name => true
    :reopened(tower) if tower == name => false
    else => before.closed.has(at)
  }

  is_rescue = match event {
    :entered_water(entry) if entry.tower == name => true
    :rescue_over(tower) if tower == name => false
    else => before.rescues.has(at)
  }

  after.closed.has(at) == is_closed and after.rescues.has(at) == is_rescue
}

// Each stretch keeps the latest date on which a guard went in, and on which it was reopened.
pub spec fn records_dates(before: State, date: Moment, event: Event, after: State) -> Bool {
  every at, tower in after.towers {
    is_entry = event is :entered_water(entry) and entry.tower == tower.name
    is_reopening = event is :reopened(name) and name == tower.name
    keeps_latest(before.entry_dates.get(at), is_entry, date, after.entry_dates.get(at))
      and keeps_latest(
        before.reopening_dates.get(at),
        is_reopening,
        date,
        after.reopening_dates.get(at),
      )
  }
}

spec fn keeps_latest(before: Moment?, is_reported: Bool, date: Moment, after: Moment?) -> Bool {
  if is_reported and not (before is some(kept) and kept > date) {
    after == date
  } else {
    after == before
  }
}

// Only a guard's own sign-in or absence changes whether they're signed in.
pub spec fn records_attendance(before: State, event: Event, after: State) -> Bool {
  every id, guard in after.guards {
    match event {
      :signed_in(entry) if entry.guard == guard.name => guard.is_signed_in
      :absent(name) if name == guard.name => not guard.is_signed_in
      else => id < before.guards.size and guard.is_signed_in == before.guards[id].is_signed_in
    }
  }
}

// Only a report that says where a guard is changes their place, or rules out anywhere they might
// be.
pub spec fn records_places(before: State, event: Event, after: State) -> Bool {
  every id, guard in after.guards {
    match event {
      :signed_in(entry) if entry.guard == guard.name => if entry.tower is some(name) {
        is_placed(after, guard, name)
      } else {
        guard.place == 0
      }
      :arrived(at) | :entered_water(at) if at.guard == guard.name =>
        is_placed(after, guard, at.tower)
      else => id < before.guards.size and keeps_place(before.guards[id], guard)
    }
  }
}

// A beach with no towers still takes sign-ins, and puts them all at 0.
pub spec fn is_place(state: State, place: TowerId) -> Bool {
  place == 0 or place < state.towers.size
}

spec fn is_placed(state: State, guard: Guard, name: Str) -> Bool {
  guard.place < state.towers.size and state.towers[guard.place].name == name
}

// A guard who is reported absent or in the water isn't counted on for anything else.
pub spec fn releases_guard(event: Event, state: State) -> Bool {
  every guard in state.guards {
    if calls_away(event, guard) { guard.duty is :absent | :rescuing(_) }
  }
}

spec fn calls_away(event: Event, guard: Guard) -> Bool {
  match event {
    :absent(name) => name == guard.name
    :entered_water(at) => at.guard == guard.name
    else => false
  }
}
