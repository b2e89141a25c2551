// Refuses a report, or records what it says. Nobody is sent anywhere here.

import ../lifeguard { Delay, Event, Refusal, SignIn }
import ./rules
import ./state { GuardId, State, Tower, TowerId }

// How far ahead of the clock a report may be dated. The clock never goes back, so it would stand
// still until a wrong date came round.
const max_time_ahead = 24h

// How far ahead of the clock a walker who is held up may expect to arrive.
const max_delay = 30m

// The date that a report counts as having. A guard in the water needs backup whatever the date
// says, so that report is taken as dated now if it's too far ahead.
pub fn checked_date(date: Moment, event: Event, clock: Moment) -> Moment {
  if date - clock <= max_time_ahead { return date }
  if event is :entered_water(_) { return clock }
  fail Refusal { reason: :bad_time, subject: "{date}" }
}

pub fn record(edit state: State, date: Moment, event: Event) {
  claim succeeds
    == (rules.is_valid(event, old state, old state.now)
      and not rules.is_stale(date, event, old state))
  claim rules.empties_no_tower(old state, event, state)
  claim if succeeds {
    rules.records_facts(old state, event, state)
      and rules.records_dates(old state, date, event, state)
      and rules.releases_guard(event, state)
  }

  claim if succeeds {
    every id, was in (old state).guards {
      if rules.is_overdue(old state, was) {
        rules.is_overdue(state, state.guards[id]) == not rules.accounts_for(event, was, old state)
      }
    }
  }

  claim if succeeds { rules.records_attendance(old state, event, state) }
  claim if succeeds { rules.records_places(old state, event, state) }
  claim state.now == old state.now
    and rules.keeps_time(old state, state, none, rules.who_is_held_up(event))
  claim if succeeds and event is :held_up(delay) {
    rules.records_hold_up(old state, date, delay, state)
  }

  claim state.policy == old state.policy
    and rules.ends_tasks_for_good(
      old state,
      state,
      rules.late_arrival_at(event, old state, state.now),
    )
  claim if rules.is_routine(old state, event, state.now) and rules.has_sent_all_backup(old state) {
    rules.needs_no_watcher(state)
  }

  claim if event is :entered_water(at) and rules.is_known(at, old state) {
    succeeds and rules.has_rescue(state, at.tower)
  }

  match event {
    :tick => {}
    :signed_in(entry) => sign_in(edit state, entry)
    :arrived(at) => arrive(edit state, find_guard(state, at.guard), find_tower(state, at.tower))
    :entered_water(at) =>
      state.enter_water(find_guard(state, at.guard), find_tower(state, at.tower), date)
    :rescue_over(tower) => end_rescue(edit state, find_tower(state, tower), date)
    :absent(guard) => state.sign_out(find_guard(state, guard))
    :closed(tower) => close(edit state, find_tower(state, tower), date)
    :reopened(tower) => state.reopen(find_tower(state, tower), date)
    :held_up(delay) => hold_up(edit state, date, delay)
  }
}

fn sign_in(edit state: State, entry: SignIn) {
  claim if rules.has_sent_all_backup(old state) { rules.needs_no_watcher(state) }

  if entry.guard.is_blank() { fail Refusal { reason: :blank_name, subject: entry.guard } }
  match state.guards.find_where(guard => guard.name == entry.guard) {
    none => state.add_guard(entry.guard, entry.qualifications, place_of(state, entry))
    some(id) if state.guards[id].duty is :absent =>
      state.bring_back(id, entry.qualifications, place_of(state, entry))
    some(_) => fail Refusal { reason: :already_on_duty, subject: entry.guard }
  }
}

fn place_of(state: State, entry: SignIn) -> TowerId {
  if entry.tower is some(name) { find_tower(state, name) } else { 0 }
}

fn arrive(edit state: State, id: GuardId, tower: TowerId) {
  require id < state.guards.size
  claim if rules.has_sent_all_backup(old state) { rules.needs_no_watcher(state) }

  match state.guards[id].duty {
    :walking(to, _) if to == tower and state.is_replaced(state.guards[id]) =>
      state.assign(id, :standby)
    :walking(to, _) if to == tower => state.take_over(id, tower)
    :backing_up(at) if at == tower => state.assign(id, :rescuing(tower))
    // Radio messages get repeated.
    :watching(at) | :rescuing(at) if at == tower => {}
    else => fail Refusal { reason: :not_sent_there, subject: state.guards[id].name }
  }

  state.locate(id, tower)
}

fn hold_up(edit state: State, date: Moment, delay: Delay) {
  id = find_guard(state, delay.guard)
  if not state.guards[id].is_walking_to(find_tower(state, delay.tower)) {
    fail Refusal { reason: :not_sent_there, subject: delay.guard }
  }

  if delay.expected - state.now > max_delay {
    fail Refusal { reason: :bad_time, subject: "{delay.expected}" }
  }

  state.give_more_time(id, date, delay.expected)
}

fn end_rescue(edit state: State, stretch: TowerId, date: Moment) {
  require stretch < state.towers.size

  if not state.rescues.has(stretch) {
    fail Refusal { reason: :no_rescue_there, subject: state.towers[stretch].name }
  }

  refuse_if_stale(date, state.entry_dates.get(stretch), state.towers[stretch])
  state.end_rescue(stretch)
}

fn close(edit state: State, stretch: TowerId, date: Moment) {
  require stretch < state.towers.size

  refuse_if_stale(date, state.reopening_dates.get(stretch), state.towers[stretch])
  state.close(stretch)
}

// Refuses a report that's older than the one that it would undo.
fn refuse_if_stale(date: Moment, undone: Moment?, tower: Tower) {
  if undone is some(other) and date < other {
    fail Refusal { reason: :out_of_date, subject: tower.name }
  }
}

fn find_guard(state: State, name: Str) -> GuardId {
  state.guards.find_where(guard => guard.name == name)
    else fail Refusal { reason: :unknown_guard, subject: name }
}

fn find_tower(state: State, name: Str) -> TowerId {
  state.towers.find_where(tower => tower.name == name)
    else fail Refusal { reason: :unknown_tower, subject: name }
}
