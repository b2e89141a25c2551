// What the supervisors are told after each report.

import ./backup
import ./cover
import ./rules
import ./state { Guard, GuardId, State, TowerId }

pub type Task =
  // Wait, ready to be sent somewhere.
  | stand_by
  | take_break
  // Walk to the tower, and report on arrival.
  | walk
  | watch
  // Run to the rescue in the tower's stretch, and report on arrival.
  | back_up
  | rescue
  | absent

// What one guard is to do.
pub data Assignment {
  guard: Text,
  task: Task,
  tower: Text?,
  // The neighboring stretch that a guard on a tower watches as well as their own.
  also_watches: Text?,
  // When a walk or a break should be over.
  until: Moment?,
  // The time spent on towers since the last full rest.
  watched: Duration,
  // The tower where they last signed in, arrived or went into the water, if the beach has any.
  place: Text?,
}

pub type Cover =
  // Its own tower has a guard.
  | staffed
  // Its tower is empty, and one neighbor or both are watching it.
  | widened
  // It's open, and nobody is watching it.
  | uncovered
  | closed

// The water in front of one tower.
pub data Stretch { tower: Text, cover: Cover, watchers: List<Text> }

pub data Board {
  // The latest time that has been accepted.
  now: Moment,
  // The assignments that this report changed, to be sent over the radio.
  orders: List<Assignment>,
  // Everyone's assignment, in the order that they first signed in.
  guards: List<Assignment>,
  // Every stretch, in order along the shore.
  stretches: List<Stretch>,
  // The uncovered stretches, which should be closed.
  to_close: List<Text>,
  // The rescues that lack backup because nobody qualified is left. They need outside help.
  short_of_backup: List<Text>,
  // The guards who should have arrived by now.
  late: List<Text>,
}

// Orders are found by comparing with the state `before`, so no change can go unannounced.
pub fn draw(state: State, before: State) -> Board {
  claim result.now == state.now
  claim rules.accounts_for_all_water(result, state)
  claim rules.names_those_told(result) and not rules.overloads_a_guard(result)
  claim rules.widens_where_needed(result.stretches, state)
  claim rules.tells_everyone(result, state) and rules.gives_warnings(result, state)
  claim result.guards == roll_call(state)
    and rules.are_changes(result.orders, result.guards, roll_call(before))

  extra = cover.widen(state)
  guards = assignments(state, extra)
  stretches = survey(state, extra)
  proof neighbors_widen(stretches, state, extra)
  Board {
    now: state.now,
    orders: changes(guards, roll_call(before)),
    guards,
    stretches,
    to_close: stretches
      .filter(stretch => stretch.cover == :uncovered)
      .map(stretch => stretch.tower),
    short_of_backup: short_of_backup(state),
    late: late_guards(state),
  }
}

fn changes(guards: [Assignment], previous: [Assignment]) -> List<Assignment> {
  claim rules.are_changes(result, guards, previous)

  var orders = List<Assignment>()
  for id, entry in guards {
    if not (previous.get(id) is some(last) and is_same_order(last, entry)) { orders.push(entry) }
  }

  orders
}

// A late arrival can end a walk that's ordered again at once, and then only its due time is new.
fn is_same_order(a: Assignment, b: Assignment) -> Bool {
  a.task == b.task
    and a.tower == b.tower
    and a.also_watches == b.also_watches
    and a.until == b.until
}

fn short_of_backup(state: State) -> List<Text> {
  claim every at, tower in state.towers { result.has(tower.name) == rules.lacks_backup(state, at) }

  state.rescues.filter(at => backup.is_short(state, at)).map(at => state.towers[at].name)
}

fn late_guards(state: State) -> List<Text> {
  claim every guard in state.guards { result.has(guard.name) == rules.is_overdue(state, guard) }

  state.guards.filter(guard => state.is_late(guard)).map(guard => guard.name)
}

fn survey(state: State, extra: [TowerId?]) -> List<Stretch> {
  proved require cover.is_safe(extra, state)
  claim is_survey(result, state, extra)

  List.filled_by(state.towers.size, at => stretch_at(state, extra, at))
}

spec fn is_watching(guard: Guard, extra: [TowerId?], at: Int) -> Bool {
  guard.duty is :watching(own) and (own == at or (own < extra.size and extra[own] == at))
}

spec fn lists_watchers(stretch: Stretch, state: State, extra: [TowerId?], at: Int) -> Bool {
  (every name in stretch.watchers {
    any guard in state.guards { guard.name == name and is_watching(guard, extra, at) }
  })
    and every guard in state.guards {
      if is_watching(guard, extra, at) { stretch.watchers.has(guard.name) }
    }
}

fn stretch_at(state: State, extra: [TowerId?], at: TowerId) -> Stretch {
  proved require at < state.towers.size and cover.is_safe(extra, state)
  claim rules.describes(result, state, at) and lists_watchers(result, state, extra, at)

  watchers = state.guards
    .filter(guard => guard.duty is :watching(own) and (own == at or extra[own] == at))
    .map(guard => guard.name)

  Stretch {
    tower: state.towers[at].name,
    cover: cover_of(state.closed.has(at), state.is_staffed(at), not watchers.is_empty()),
    watchers,
  }
}

table cover_of(is_closed: Bool, is_staffed: Bool, is_watched: Bool) -> Cover {
  true | _    | _    => :closed
  _    | true | _    => :staffed
  _    | _    | true => :widened
  _    | _    | _    => :uncovered
}

pub fn roll_call(state: State) -> List<Assignment> { assignments(state, cover.widen(state)) }

fn assignments(state: State, extra: [TowerId?]) -> List<Assignment> {
  proved require cover.is_safe(extra, state)

  state.guard_ids().map(id => assignment(state, extra, id))
}

fn assignment(state: State, extra: [TowerId?], id: GuardId) -> Assignment {
  require id < state.guards.size
  proved require cover.is_safe(extra, state)

  guard = state.guards[id]
  task: Task = match guard.duty {
    :standby => :stand_by
    :on_break => :take_break
    :walking(_, _) => :walk
    :watching(_) => :watch
    :backing_up(_) => :back_up
    :rescuing(_) => :rescue
    :absent => :absent
  }

  until: Moment? = match task {
    :walk | :back_up => guard.due
    :take_break => guard.since + state.policy.break_length
    :stand_by | :watch | :rescue | :absent => none
  }

  tower: Text? = match guard.duty {
    :walking(at, _) | :watching(at) | :backing_up(at) | :rescuing(at) => state.towers[at].name
    :standby | :on_break | :absent => none
  }

  also_watches: Text? = if guard.duty is :watching(own) and extra[own] is some(other) {
    state.towers[other].name
  } else {
    none
  }

  place: Text? = state.towers.get(guard.place)?.name
  Assignment { guard: guard.name, task, tower, also_watches, until, watched: guard.watched, place }
}

spec fn is_survey(stretches: [Stretch], state: State, extra: [TowerId?]) -> Bool {
  stretches.size == state.towers.size and every at, stretch in stretches {
    rules.describes(stretch, state, at) and lists_watchers(stretch, state, extra, at)
  }
}

proof fn neighbors_widen(stretches: [Stretch], state: State, extra: [TowerId?]) {
  require is_survey(stretches, state, extra), extra.size == state.towers.size
  require every tower in 0..extra.size { cover.is_well_placed(extra, state, tower) }
  claim rules.widens_where_needed(stretches, state)

  // The stretch that shows it is the one that the guard was given.
  prove every at, stretch in stretches {
    every guard in state.guards {
      if stretch.cover is :widened | :uncovered and rules.can_see(state, guard, at) {
        guard.duty is :watching(own)
          and extra[own] is some(other)
          and other < stretches.size
          and rules.has_widened(guard, stretches[other], stretch.cover == :uncovered)
      }
    }
  } by {
    // A guard looks away from an uncovered stretch only to look back.
    if guard.duty is :watching(own) and stretch.cover == :uncovered {
      prove own < 2 or extra[own - 2] != at
      prove at == own + 1 and extra[own] == own - 1
    }
  }
}
