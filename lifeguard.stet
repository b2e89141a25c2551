// Moves lifeguards along a chain of towers for relief and breaks, and rearranges cover when one of
// them enters the water. The caller keeps the clock and the radio.

// A panic would cost the caller the whole day's state.
must only panic explicitly

import ./src/backup
import ./src/board { Board }
import ./src/breaks
import ./src/errands
import ./src/lemmas
import ./src/rules
import ./src/shore { Shore }
import ./src/staffing
import ./src/state { Guard, GuardId, Policy, State, Tower, TowerId }

// How far ahead of the clock a report may be dated. The clock never goes back, so it would stand
// still until a wrong date came round.
const max_time_ahead = 24h

// The longest walk that a beach may give between one tower and the next.
const max_walking_time = 1h

// How far ahead of the clock a walker who is held up may expect to arrive.
const max_delay = 30m

pub data SignIn {
  guard: Text,
  qualifications: List<Text>,
  // Where the guard is. With none, it's the first tower.
  tower: Text? = none,
}

pub data GuardAt { guard: Text, tower: Text }

pub data Delay { guard: Text, tower: Text, expected: Moment }

pub type Event =
  // Only time has passed.
  | tick
  // A new or absent guard is ready for duty.
  | signed_in(SignIn)
  // A guard has reached the tower or the rescue that they were sent to.
  | arrived(GuardAt)
  // A guard has gone into this tower's stretch, which starts a rescue or joins one.
  | entered_water(GuardAt)
  // The rescue in this tower's stretch has ended. Its guards are free, or absent again.
  | rescue_over(Text)
  // A guard is gone, from wherever they were.
  | absent(Text)
  // This tower's stretch has been closed to swimmers.
  | closed(Text)
  | reopened(Text)
  // A guard has been stopped on their walk to this tower, and now expects to get there later.
  | held_up(Delay)

pub type Reason =
  | bad_policy
  | blank_name
  | duplicate_tower
  | unknown_tower
  | unknown_guard
  | already_on_duty
  | not_sent_there
  | no_rescue_there
  | out_of_date
  | bad_time

// Why a call was refused. `subject` is the guard, tower, setting or time at fault.
pub data Refusal { reason: Reason, subject: Text }

pub type Beach { state: State }
  // Each rescue has its backup, in the water or on time, unless nobody qualified is left.
  claim rules.has_sent_all_backup(@state)
  // A walk is for a guard or an empty tower only while it's on time and leads there.
  claim rules.can_do_all_errands(@state)
  // No tower is left waiting while someone who could go straight there is idle.
  claim rules.fills_every_tower(@state)
  // Every break that has become possible has been started.
  claim rules.gives_every_break(@state) and not rules.is_wasting_a_spare(@state)

// Starts a day with no guards. `towers` are in their order along the shore.
// `walking_times` has the time between each tower and the next. If it's empty, they're all zero.
export fn Beach.new(
  towers: [Tower],
  policy: Policy,
  now: Moment,
  walking_times: [Duration] = [],
) -> Beach fails Refusal {
  claim terminates
  claim if succeeds {
    result.state.towers == towers
      and result.state.policy == policy
      and result.state.now == now
      and result.state.entry_dates.is_empty()
      and result.state.reopening_dates.is_empty()
  }

  claim if succeeds {
    offsets = result.state.shore.offsets
    every at in 1..towers.size {
      offsets[at] == offsets[at - 1] + (walking_times.get(at - 1) else 0s)
    }
  }

  if bad_setting(policy) is some(subject) { fail Refusal { reason: :bad_policy, subject } }
  for at, tower in towers {
    if tower.name.is_blank() { fail Refusal { reason: :blank_name, subject: tower.name } }
    if towers[..at].any(other => other.name == tower.name) {
      fail Refusal { reason: :duplicate_tower, subject: tower.name }
    }
  }

  Beach { state: State(towers, measure(towers, walking_times), policy, now) }
}

fn measure(towers: [Tower], times: [Duration]) -> Shore {
  gaps = max(towers.size - 1, 0)
  if times.is_empty() { return Shore(List.filled(gaps, 0s)) }
  if times.size != gaps or not times.all(time => 0s <= time <= max_walking_time) {
    fail Refusal { reason: :bad_policy, subject: "walking_times" }
  }

  Shore(times)
}

fn bad_setting(policy: Policy) -> Text? {
  if policy.watch_before_break <= 0s { return "watch_before_break" }
  if policy.break_length <= 0s { return "break_length" }
  if policy.late_after <= 0s { return "late_after" }
  if policy.backups < 1 { return "backups" }
  if policy.max_bumps < 0 { return "max_bumps" }
  if policy.reach is some(reach) and reach <= 0s { return "reach" }
  none
}

// Records what happened at `now`, and decides what everyone does next.
export fn Beach.report(edit self, now: Moment, event: Event) -> Board fails Refusal {
  // A call that hung would block every later report, a rescue included.
  claim terminates
  spec is_far_ahead = now > old @state.now + 24h
  spec counted_date = if is_far_ahead { old @state.now } else { now }
  claim succeeds
    == (is_valid(event, old @state, max(old @state.now, now))
      and not is_stale(now, event, old @state)
      and (not is_far_ahead or event is :entered_water(_)))
  claim if fails { identical(self, old self) }
  claim empties_no_tower(old @state, event, @state)

  // No one report can put the clock more than a day ahead.
  claim @state.now - old @state.now <= 24h

  // The report is recorded, and the time up to it is counted.
  claim rules.keeps_time(
    old @state,
    @state,
    reached_late(event, old @state, @state.now),
    who_is_held_up(event),
  )
  claim if succeeds {
    @state.now == max(old @state.now, counted_date)
      and records_facts(old @state, event, @state)
      and records_dates(old @state, counted_date, event, @state)
      and releases_guard(event, @state)
  }

  // Whoever was reported absent stays off duty until they sign in, and nobody else is absent.
  claim if succeeds { records_attendance(old @state, event, @state) }

  // Each guard is where they were last reported, and has time for their walk from wherever they may
  // be.
  claim if succeeds {
    records_places(old @state, event, @state)
      and not rules.asks_too_much(old @state, @state, who_is_held_up(event))
  }

  // A walker who is held up gets the time that they should, which never costs anyone time.
  claim if succeeds and event is :held_up(delay) {
    records_delay(old @state, now, delay, @state) and not hurries_a_guard(old @state, @state)
  }

  claim if event is :held_up(delay) { not puts_off_alarm(old @state, now, delay, @state) }
  claim not rules.lets_backup_dawdle(old @state, @state)

  // The water is watched as the board says, and by as many neighbors as can help.
  claim if succeeds {
    rules.accounts_for_all_water(result, @state)
      and rules.names_those_told(result)
      and not rules.overloads_a_guard(result)
      and rules.widens_where_needed(result.stretches, @state)
  }

  // The board says what was decided. Its assignments are where the next report's orders start from.
  claim if succeeds {
    result.now == @state.now
      and rules.tells_everyone(result, @state)
      and rules.gives_warnings(result, @state)
      and result.guards == board.roll_call(@state)
      and rules.are_changes(result.orders, result.guards, board.roll_call(old @state))
  }

  // No order hides a guard who is late.
  claim if succeeds { keeps_late_warnings(old @state, event, result) }

  // A rescue is never refused or lost if its names are known, whatever its date.
  claim if event is :entered_water(at) and is_known(at, old @state) {
    succeeds and has_rescue(@state, at.tower)
  }

  date = checked_date(now, event, @state.now)
  var next = copy @state
  next.advance(date)
  spec advanced = next
  proof lemmas.backup_lasts(@state, advanced)
  record(edit next, date, event)
  spec recorded = next
  spec reached = reached_late(event, @state, next.now)
  dispatch(edit next, @state)
  proof lemmas.time_is_kept(@state, advanced, recorded, next, reached, who_is_held_up(event))
  proof lemmas.time_is_enough(@state, next, reached, who_is_held_up(event))
  prove if is_routine(@state, event, next.now) { rules.needs_no_watcher(recorded) }

  drawn = board.draw(next, @state)
  @state = next
  drawn
}

// Whether this guard already had their present task at that date.
pub spec fn Beach.had_sent(self, guard: Str, date: Moment) -> Bool {
  every other in @state.guards {
    if other.name == guard { other.since <= date }
  }
}

// A guard in the water needs backup whatever the date says, so that report is taken as dated now.
fn checked_date(date: Moment, event: Event, clock: Moment) -> Moment {
  if date - clock <= max_time_ahead { return date }
  if event is :entered_water(_) { return clock }
  fail Refusal { reason: :bad_time, subject: "{date}" }
}

// A guard stays on their tower until a relief arrives, unless an emergency takes them off it.
spec fn empties_no_tower(before: State, event: Event, after: State) -> Bool {
  before.guards.size <= after.guards.size and every id, guard in before.guards {
    if guard.duty is :watching(tower) and not rules.watches(after.guards[id], tower) {
      calls_away(event, guard)
        or is_handover(event, after, tower)
        or (not is_routine(before, event, after.now)
          and (rules.is_backup(after, after.guards[id]) or is_relief_diverted(event, after, tower)))
    }
  }
}

// The other claims rest on which water is open, who is qualified and where the rescues are. Each of
// those is as it was last reported.
spec fn records_facts(before: State, event: Event, after: State) -> Bool {
  after.towers == before.towers
    and after.shore == before.shore
    and after.policy == before.policy
    and (every at, tower in after.towers { records_water(before, event, after, at, tower.name) })
    and every id, guard in after.guards {
      if event is :signed_in(entry) and entry.guard == guard.name {
        guard.qualifications == entry.qualifications
      } else {
        id < before.guards.size and guard.qualifications == before.guards[id].qualifications
      }
    }
}

spec fn records_water(before: State, event: Event, after: State, at: TowerId, name: Str) -> Bool {
  is_closed = match event {
    :closed(tower) if tower == name => true
    :reopened(tower) if tower == name => false
    else => before.closed.has(at)
  }

  is_rescue = match event {
    :entered_water(entry) if entry.tower == name => true
    :rescue_over(tower) if tower == name => false
    else => before.rescues.has(at)
  }

  after.closed.has(at) == is_closed and after.rescues.has(at) == is_rescue
}

// Only a guard's own sign-in or absence changes whether they're signed in.
spec fn records_attendance(before: State, event: Event, after: State) -> Bool {
  every id, guard in after.guards {
    match event {
      :signed_in(entry) if entry.guard == guard.name => guard.is_signed_in
      :absent(name) if name == guard.name => not guard.is_signed_in
      else => id < before.guards.size and guard.is_signed_in == before.guards[id].is_signed_in
    }
  }
}

// Only a report that says where a guard is changes their place, or rules out anywhere they might
// be.
spec fn records_places(before: State, event: Event, after: State) -> Bool {
  every id, guard in after.guards {
    match event {
      :signed_in(entry) if entry.guard == guard.name => if entry.tower is some(name) {
        is_placed(after, guard, name)
      } else {
        guard.place == 0
      }
      :arrived(at) | :entered_water(at) if at.guard == guard.name =>
        is_placed(after, guard, at.tower)
      else => id < before.guards.size and rules.keeps_place(before.guards[id], guard)
    }
  }
}

spec fn is_placed(state: State, guard: Guard, name: Str) -> Bool {
  guard.place < state.towers.size and state.towers[guard.place].name == name
}

// Each stretch keeps the latest date on which a guard went in, and on which it was reopened.
spec fn records_dates(before: State, date: Moment, event: Event, after: State) -> Bool {
  every at, tower in after.towers {
    is_entry = event is :entered_water(entry) and entry.tower == tower.name
    is_reopening = event is :reopened(name) and name == tower.name
    keeps_latest(before.entry_dates.get(at), is_entry, date, after.entry_dates.get(at))
      and keeps_latest(
        before.reopening_dates.get(at),
        is_reopening,
        date,
        after.reopening_dates.get(at),
      )
  }
}

spec fn keeps_latest(before: Moment?, is_reported: Bool, date: Moment, after: Moment?) -> Bool {
  if is_reported and not (before is some(kept) and kept > date) {
    after == date
  } else {
    after == before
  }
}

// It says nothing of a walker whom the same report sends somewhere else.
spec fn records_delay(before: State, date: Moment, delay: Delay, after: State) -> Bool {
  asked = delay.expected + after.policy.late_after
  every id, was in before.guards {
    guard = after.guards[id]
    if was.name == delay.guard and rules.is_same_task(guard.duty, was.duty) {
      counts = date >= was.since and not rules.is_overdue(after, was)
      guard.due == if counts { max(asked, was.due) } else { was.due }
    }
  }
}

// The harm, in a guard's words: I have the same order as before, and less time for it.
spec fn hurries_a_guard(before: State, after: State) -> Bool {
  any id, was in before.guards {
    rules.is_same_task(after.guards[id].duty, was.duty) and after.guards[id].due < was.due
  }
}

// The harm, in a supervisor's words: I'll wait longer to hear that a guard is late, though they
// haven't asked for that long since they were sent.
spec fn puts_off_alarm(before: State, date: Moment, delay: Delay, after: State) -> Bool {
  any id, was in before.guards {
    guard = after.guards[id]
    has_asked = was.name == delay.guard
      and date >= was.since
      and guard.due <= delay.expected + after.policy.late_after
    rules.is_same_task(guard.duty, was.duty) and guard.due > was.due and not has_asked
  }
}

spec fn who_is_held_up(event: Event) -> Text? {
  if event is :held_up(delay) { delay.guard } else { none }
}

// The report would undo one with a later date.
spec fn is_stale(date: Moment, event: Event, state: State) -> Bool {
  any at, tower in state.towers {
    match event {
      :rescue_over(name) =>
        name == tower.name and state.entry_dates.get(at) is some(newer) and newer > date
      :closed(name) =>
        name == tower.name and state.reopening_dates.get(at) is some(newer) and newer > date
      else => false
    }
  }
}

// A guard who is reported absent or in the water isn't counted on for anything else.
spec fn releases_guard(event: Event, state: State) -> Bool {
  every guard in state.guards {
    if calls_away(event, guard) { guard.duty is :absent | :rescuing(_) }
  }
}

// A guard who was due before this board's time is named as late, unless the report accounts for
// them.
spec fn keeps_late_warnings(before: State, event: Event, board: Board) -> Bool {
  every guard in before.guards {
    if guard.duty is :walking(_, _) | :backing_up(_) and board.now > guard.due {
      board.late.has(guard.name) == not accounts_for(event, guard, before)
    }
  }
}

// The guard has arrived, is absent or in the water, or their rescue has ended.
spec fn accounts_for(event: Event, guard: Guard, state: State) -> Bool {
  match event {
    :arrived(at) => at.guard == guard.name
    :rescue_over(name) =>
      guard.duty is :backing_up(at) and at < state.towers.size and state.towers[at].name == name
    else => calls_away(event, guard)
  }
}

// A library that refused every report would keep most of the other rules.
spec fn is_valid(event: Event, state: State, time: Moment) -> Bool {
  match event {
    :tick => true
    :signed_in(entry) => not entry.guard.is_blank()
      and every guard in state.guards { guard.name != entry.guard or guard.duty is :absent }
      and if entry.tower is some(name) { state.towers.any(tower => tower.name == name) }
    :arrived(at) => any guard in state.guards {
      guard.name == at.guard and was_sent(guard, at.tower, state)
    }
    :entered_water(at) => is_known(at, state)
    :rescue_over(name) => has_rescue(state, name)
    :absent(name) => state.guards.any(guard => guard.name == name)
    :closed(name) | :reopened(name) => state.towers.any(tower => tower.name == name)
    :held_up(delay) => delay.expected - time <= 30m and any guard in state.guards {
      guard.name == delay.guard and rules.is_bound_for(state, guard, delay.tower)
    }
  }
}

spec fn was_sent(guard: Guard, name: Str, state: State) -> Bool {
  guard.duty is :walking(at, _) | :watching(at) | :backing_up(at) | :rescuing(at)
    and at < state.towers.size
    and state.towers[at].name == name
}

spec fn is_known(at: GuardAt, state: State) -> Bool {
  state.guards.any(guard => guard.name == at.guard)
    and state.towers.any(tower => tower.name == at.tower)
}

spec fn has_rescue(state: State, name: Str) -> Bool {
  any stretch in state.rescues {
    stretch < state.towers.size and state.towers[stretch].name == name
  }
}

// Neither the event nor the time up to it gives any rescue a new need for backup.
spec fn is_routine(state: State, event: Event, time: Moment) -> Bool {
  event is not (:absent(_) | :entered_water(_)) and not rules.finds_backup_late(state, time)
}

// Someone has just arrived at the tower, and is its guard.
spec fn is_handover(event: Event, state: State, tower: TowerId) -> Bool {
  any guard in state.guards {
    arrives(event, guard, state, tower) and rules.watches(guard, tower)
  }
}

// Someone has just arrived at the tower, and has been sent straight on as backup.
spec fn is_relief_diverted(event: Event, state: State, tower: TowerId) -> Bool {
  any guard in state.guards {
    arrives(event, guard, state, tower) and rules.is_backup(state, guard)
  }
}

spec fn arrives(event: Event, guard: Guard, state: State, tower: TowerId) -> Bool {
  event is :arrived(at)
    and at.guard == guard.name
    and tower < state.towers.size
    and at.tower == state.towers[tower].name
}

// The tower that this report has a late walker arrive at.
spec fn reached_late(event: Event, state: State, time: Moment) -> Text? {
  :arrived(at) = event else return none
  is_late = any guard in state.guards {
    guard.name == at.guard and guard.duty is :walking(_, _) and time > guard.due
  }

  if is_late { at.tower } else { none }
}

spec fn calls_away(event: Event, guard: Guard) -> Bool {
  match event {
    :absent(name) => name == guard.name
    :entered_water(at) => at.guard == guard.name
    else => false
  }
}

fn record(edit state: State, date: Moment, event: Event) {
  claim succeeds
    == (is_valid(event, old state, old state.now) and not is_stale(date, event, old state))
  claim empties_no_tower(old state, event, state)
  claim if succeeds {
    records_facts(old state, event, state)
      and records_dates(old state, date, event, state)
      and releases_guard(event, state)
  }

  claim if succeeds {
    every id, was in (old state).guards {
      if rules.is_overdue(old state, was) {
        rules.is_overdue(state, state.guards[id]) == not accounts_for(event, was, old state)
      }
    }
  }

  claim if succeeds { records_attendance(old state, event, state) }
  claim if succeeds { records_places(old state, event, state) }
  claim state.now == old state.now
    and rules.keeps_time(old state, state, none, who_is_held_up(event))
  claim if succeeds and event is :held_up(delay) { records_delay(old state, date, delay, state) }
  claim state.policy == old state.policy
    and rules.ends_tasks_for_good(old state, state, reached_late(event, old state, state.now))
  claim if is_routine(old state, event, state.now) and rules.has_sent_all_backup(old state) {
    rules.needs_no_watcher(state)
  }

  claim if event is :entered_water(at) and is_known(at, old state) {
    succeeds and has_rescue(state, at.tower)
  }

  match event {
    :tick => {}
    :signed_in(entry) => sign_in(edit state, entry)
    :arrived(at) => arrive(edit state, find_guard(state, at.guard), find_tower(state, at.tower))
    :entered_water(at) =>
      state.enter_water(find_guard(state, at.guard), find_tower(state, at.tower), date)
    :rescue_over(tower) => end_rescue(edit state, find_tower(state, tower), date)
    :absent(guard) => state.sign_out(find_guard(state, guard))
    :closed(tower) => close(edit state, find_tower(state, tower), date)
    :reopened(tower) => state.reopen(find_tower(state, tower), date)
    :held_up(delay) => hold_up(edit state, date, delay)
  }
}

// Meets the most urgent needs first.
fn dispatch(edit state: State, before: State) {
  claim rules.has_sent_all_backup(state) and rules.can_do_all_errands(state)
  claim rules.only_gives_orders(old state, state)
  claim every id, guard in state.guards {
    was = (old state).guards[id]
    guard.qualifications == was.qualifications and guard.is_signed_in == was.is_signed_in
  }

  claim rules.fills_every_tower(state)
  claim if rules.needs_no_watcher(old state) { rules.keeps_watchers(old state, state) }
  claim rules.gives_every_break(state) and not rules.is_wasting_a_spare(state)

  backup.send(edit state)
  spec backed_up = state
  errands.drop_lapsed(edit state)
  staffing.fill_towers(edit state)
  spec staffed = state
  breaks.issue(edit state, before)
  proof lemmas.staffing_lasts(staffed, state)
  prove rules.moves_only_free_guards(backed_up, state)
  proof lemmas.no_spare_is_wasted(state)
}

fn sign_in(edit state: State, entry: SignIn) {
  claim if rules.has_sent_all_backup(old state) { rules.needs_no_watcher(state) }

  if entry.guard.is_blank() { fail Refusal { reason: :blank_name, subject: entry.guard } }
  match state.guards.find_where(guard => guard.name == entry.guard) {
    none => state.add_guard(entry.guard, entry.qualifications, place_of(state, entry))
    some(id) if state.guards[id].duty is :absent =>
      state.bring_back(id, entry.qualifications, place_of(state, entry))
    some(_) => fail Refusal { reason: :already_on_duty, subject: entry.guard }
  }
}

fn place_of(state: State, entry: SignIn) -> TowerId {
  if entry.tower is some(name) { find_tower(state, name) } else { 0 }
}

fn arrive(edit state: State, id: GuardId, tower: TowerId) {
  require id < state.guards.size
  claim if rules.has_sent_all_backup(old state) { rules.needs_no_watcher(state) }

  match state.guards[id].duty {
    :walking(to, _) if to == tower and state.is_replaced(state.guards[id]) =>
      state.assign(id, :standby)
    :walking(to, _) if to == tower => state.take_over(id, tower)
    :backing_up(at) if at == tower => state.assign(id, :rescuing(tower))
    // Radio messages get repeated.
    :watching(at) | :rescuing(at) if at == tower => {}
    else => fail Refusal { reason: :not_sent_there, subject: state.guards[id].name }
  }

  state.locate(id, tower)
}

fn hold_up(edit state: State, date: Moment, delay: Delay) {
  id = find_guard(state, delay.guard)
  if not state.guards[id].is_walking_to(find_tower(state, delay.tower)) {
    fail Refusal { reason: :not_sent_there, subject: delay.guard }
  }

  if delay.expected - state.now > max_delay {
    fail Refusal { reason: :bad_time, subject: "{delay.expected}" }
  }

  state.extend_walk(id, date, delay.expected)
}

fn end_rescue(edit state: State, stretch: TowerId, date: Moment) {
  require stretch < state.towers.size

  if not state.rescues.has(stretch) {
    fail Refusal { reason: :no_rescue_there, subject: state.towers[stretch].name }
  }

  check_date(date, state.entry_dates.get(stretch), state.towers[stretch])
  state.end_rescue(stretch)
}

fn close(edit state: State, stretch: TowerId, date: Moment) {
  require stretch < state.towers.size

  check_date(date, state.reopening_dates.get(stretch), state.towers[stretch])
  state.close(stretch)
}

// Refuses a report that's older than the one that it would undo.
fn check_date(date: Moment, undone: Moment?, tower: Tower) {
  if undone is some(other) and date < other {
    fail Refusal { reason: :out_of_date, subject: tower.name }
  }
}

fn find_guard(state: State, name: Str) -> GuardId {
  state.guards.find_where(guard => guard.name == name)
    else fail Refusal { reason: :unknown_guard, subject: name }
}

fn find_tower(state: State, name: Str) -> TowerId {
  state.towers.find_where(tower => tower.name == name)
    else fail Refusal { reason: :unknown_tower, subject: name }
}
