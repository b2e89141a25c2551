// Moves lifeguards along a chain of towers for relief and breaks, and rearranges cover when one of
// them enters the water. The caller keeps the clock and the radio.

// A panic would cost the caller the whole day's state.
must only panic explicitly

import ./src/backup
import ./src/board { Board }
import ./src/breaks
import ./src/errands
import ./src/lemmas
import ./src/reports
import ./src/rules
import ./src/shore { Shore }
import ./src/staffing
import ./src/state { Policy, State, Tower }

// The longest walk that a beach may give between one tower and the next.
const max_walking_time = 1h

pub data SignIn {
  guard: Text,
  qualifications: List<Text>,
  // Where the guard is. With none, it's the first tower.
  tower: Text? = none,
}

pub data GuardAt { guard: Text, tower: Text }

pub data Delay { guard: Text, tower: Text, expected: Moment }

pub type Event =
  // Only time has passed.
  | tick
  // A new or absent guard is ready for duty.
  | signed_in(SignIn)
  // A guard has reached the tower or the rescue that they were sent to.
  | arrived(GuardAt)
  // A guard has gone into this tower's stretch, which starts a rescue or joins one.
  | entered_water(GuardAt)
  // The rescue in this tower's stretch has ended. Its guards are free, or absent again.
  | rescue_over(Text)
  // A guard is gone, from wherever they were.
  | absent(Text)
  // This tower's stretch has been closed to swimmers.
  | closed(Text)
  | reopened(Text)
  // A guard has been stopped on their walk to this tower, and now expects to get there later.
  | held_up(Delay)

pub type Reason =
  | bad_policy
  | blank_name
  | duplicate_tower
  | unknown_tower
  | unknown_guard
  | already_on_duty
  | not_sent_there
  | no_rescue_there
  | out_of_date
  | bad_time

// Why a call was refused. `subject` is the guard, tower, setting or time at fault.
pub data Refusal { reason: Reason, subject: Text }

pub type Beach { internal readonly state: State }
  // Each rescue has its backup, in the water or on time, unless nobody qualified is left.
  claim rules.has_sent_all_backup(@state)
  // A walk is for a guard or an empty tower only while it's on time and leads there.
  claim rules.can_do_all_errands(@state)
  // No tower is left waiting while someone who could go straight there is idle.
  claim rules.fills_every_tower(@state)
  // Every break that has become possible has been started.
  claim rules.gives_every_break(@state) and not rules.is_wasting_a_spare(@state)

// Starts a day with no guards. `towers` are in their order along the shore.
// `walking_times` has the time between each tower and the next. If it's empty, they're all zero.
export fn Beach.new(
  towers: [Tower],
  policy: Policy,
  now: Moment,
  walking_times: [Duration] = [],
) -> Beach fails Refusal {
  claim terminates
  claim if succeeds {
    result.state.towers == towers
      and result.state.policy == policy
      and result.state.now == now
      and result.state.entry_dates.is_empty()
      and result.state.reopening_dates.is_empty()
  }

  claim if succeeds {
    offsets = result.state.shore.offsets
    every at in 1..towers.size {
      offsets[at] == offsets[at - 1] + (walking_times.get(at - 1) else 0s)
    }
  }

  if bad_setting(policy) is some(subject) { fail Refusal { reason: :bad_policy, subject } }
  for at, tower in towers {
    if tower.name.is_blank() { fail Refusal { reason: :blank_name, subject: tower.name } }
    if towers[..at].any(other => other.name == tower.name) {
      fail Refusal { reason: :duplicate_tower, subject: tower.name }
    }
  }

  Beach { state: State(towers, measure(towers, walking_times), policy, now) }
}

fn measure(towers: [Tower], times: [Duration]) -> Shore {
  gaps = max(towers.size - 1, 0)
  if times.is_empty() { return Shore(List.filled(gaps, 0s)) }
  if times.size != gaps or not times.all(time => 0s <= time <= max_walking_time) {
    fail Refusal { reason: :bad_policy, subject: "walking_times" }
  }

  Shore(times)
}

fn bad_setting(policy: Policy) -> Text? {
  if policy.watch_before_break <= 0s { return "watch_before_break" }
  if policy.break_length <= 0s { return "break_length" }
  if policy.late_after <= 0s { return "late_after" }
  if policy.backups < 1 { return "backups" }
  if policy.max_bumps < 0 { return "max_bumps" }
  if policy.reach is some(reach) and reach <= 0s { return "reach" }
  none
}

// Records what happened at `now`, and decides what everyone does next.
export fn Beach.report(edit self, now: Moment, event: Event) -> Board fails Refusal {
  spec is_far_ahead = now > old @state.now + 24h
  spec counted_date = if is_far_ahead { old @state.now } else { now }

  // A call that hung would block every later report, a rescue included.
  claim terminates

  // Refusals. One changes nothing, and a rescue with known names is never refused or lost.
  claim succeeds
    == (rules.is_valid(event, old @state, max(old @state.now, now))
      and not rules.is_stale(now, event, old @state)
      and (not is_far_ahead or event is :entered_water(_)))
  claim if fails { identical(self, old self) }
  claim if event is :entered_water(at) and rules.is_known(at, old @state) {
    succeeds and rules.has_rescue(@state, at.tower)
  }

  // The clock. It never goes back, and no one report puts it more than a day ahead.
  claim if succeeds { @state.now == max(old @state.now, counted_date) }
  claim @state.now - old @state.now <= 24h

  // Records. The water, and each guard's attendance and place, are as they were last reported.
  claim if succeeds {
    rules.records_facts(old @state, event, @state)
      and rules.records_dates(old @state, counted_date, event, @state)
      and rules.releases_guard(event, @state)
  }

  claim if succeeds { rules.records_attendance(old @state, event, @state) }
  claim if succeeds { rules.records_places(old @state, event, @state) }

  // Due times. Each task is timed from its start, and leaves time for the walk. Backup gets no
  // more, and no order hides a guard who is late.
  claim rules.keeps_time(
    old @state,
    @state,
    rules.late_arrival_at(event, old @state, @state.now),
    rules.who_is_held_up(event),
  )
  claim if succeeds {
    not rules.asks_too_much(old @state, @state, rules.who_is_held_up(event))
  }

  claim not rules.lets_backup_dawdle(old @state, @state)
  claim if succeeds { rules.keeps_late_warnings(old @state, event, result) }

  // Hold-ups. The walker gets the time that they should, and nobody else gains or loses any.
  claim if succeeds and event is :held_up(delay) {
    rules.records_hold_up(old @state, now, delay, @state)
      and not rules.hurries_a_guard(old @state, @state)
  }

  claim if event is :held_up(delay) { not rules.puts_off_alarm(old @state, now, delay, @state) }

  // Cover. No routine move empties a tower, and the water is watched as the board says, by as many
  // neighbors as can help.
  claim rules.empties_no_tower(old @state, event, @state)
  claim if succeeds {
    rules.accounts_for_all_water(result, @state)
      and rules.names_those_told(result)
      and not rules.overloads_a_guard(result)
      and rules.widens_where_needed(result.stretches, @state)
  }

  // The board. It says what was decided, and the next report's orders start from its assignments.
  claim if succeeds {
    result.now == @state.now
      and rules.tells_everyone(result, @state)
      and rules.gives_warnings(result, @state)
      and result.guards == board.roll_call(@state)
      and rules.are_changes(result.orders, result.guards, board.roll_call(old @state))
  }

  // The work is done on a copy, which a refusal throws away.
  date = reports.checked_date(now, event, @state.now)
  var next = copy @state
  next.advance(date)
  spec advanced = next
  proof lemmas.backup_lasts(@state, advanced)
  reports.record(edit next, date, event)
  spec recorded = next
  spec late_arrival = rules.late_arrival_at(event, @state, next.now)
  dispatch(edit next, @state)
  proof lemmas.time_is_kept(
    @state,
    advanced,
    recorded,
    next,
    late_arrival,
    rules.who_is_held_up(event),
  )
  proof lemmas.time_is_enough(@state, next, late_arrival, rules.who_is_held_up(event))
  prove if rules.is_routine(@state, event, next.now) { rules.needs_no_watcher(recorded) }

  drawn = board.draw(next, @state)
  @state = next
  drawn
}

// Meets the most urgent needs first.
fn dispatch(edit state: State, before: State) {
  claim rules.has_sent_all_backup(state) and rules.can_do_all_errands(state)
  claim rules.only_gives_orders(old state, state)
  claim every id, guard in state.guards {
    was = (old state).guards[id]
    guard.qualifications == was.qualifications and guard.is_signed_in == was.is_signed_in
  }

  claim rules.fills_every_tower(state)
  claim if rules.needs_no_watcher(old state) { rules.keeps_watchers(old state, state) }
  claim rules.gives_every_break(state) and not rules.is_wasting_a_spare(state)

  backup.send(edit state)
  spec backed_up = state
  errands.drop_lapsed(edit state)
  staffing.fill_towers(edit state)
  spec staffed = state
  breaks.issue(edit state, before)
  proof lemmas.staffing_lasts(staffed, state)
  prove rules.moves_only_free_guards(backed_up, state)
  proof lemmas.no_spare_is_wasted(state)
}
