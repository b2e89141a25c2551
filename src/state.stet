// Who is where. A tower's id is its position along the shore, and also stands for its stretch of
// water. A guard's id is their position in the roster, from which nobody is ever removed.

import ./lemmas
import ./rules
import ./shore { Shore, Span }

pub type TowerId = Size
pub type GuardId = Size

// A tower, and the stretch of water in front of it.
pub data Tower {
  name: Text,
  // A guard needs all of these qualifications to watch this stretch, or be sent into it.
  needs: List<Text> = [],
}

// The beach's own rules. Each time has to be more than zero.
pub data Policy {
  // How long a guard watches before a break is due.
  watch_before_break: Duration,
  break_length: Duration,
  // A walk that overruns its walking time by more than this is reported as late.
  late_after: Duration,
  // How many guards are sent after one who enters the water. It has to be at least 1.
  backups: Int,
  // A relief joins the chain up to this many towers before the guard whose break it is, and the
  // guards in between each move along. With 0, guards move only where qualifications call for it.
  max_bumps: Int,
  // Guards whose walk is at most this are called on first as backup. With none, everyone's is.
  reach: Duration? = none,
}

// What a chain of walks is for. Only its next walk is stored, and the rest is decided again at each
// arrival, so a rescue or an absence never leaves a stale plan behind.
pub type Errand =
  | fill(TowerId)
  | relieve(GuardId)
  // The walk is late, or no longer leads to what it was for.
  | lapsed

pub type Duty =
  | standby
  | on_break
  | walking(TowerId, Errand)
  | watching(TowerId)
  | backing_up(TowerId)
  | rescuing(TowerId)
  | absent

pub data Guard {
  name: Text,
  qualifications: List<Text>,
  duty: Duty,
  // This is false from when they're reported absent until they sign in, even if they go into the
  // water meanwhile.
  is_signed_in: Bool = true,
  // When this duty began.
  since: Moment,
  // When they should arrive, if they're a walker or backup.
  due: Moment,
  // Whether a hold-up has moved that due time.
  has_more_time: Bool = false,
  // The time spent on towers since the last full rest.
  watched: Duration = 0s,
  // Where they last signed in, arrived or went into the water.
  place: TowerId,
  // It covers their place, and every tower that they've been sent to since that was reported.
  span: Span,
}

pub fn Guard.is_qualified(self, tower: Tower) -> Bool {
  claim result == every need in tower.needs { @qualifications.has(need) }

  tower.needs.all(need => @qualifications.has(need))
}

pub fn Guard.is_on(self, tower: Int) -> Bool { @duty is :watching(at) and at == tower }

pub fn Guard.is_walking_to(self, tower: Int) -> Bool { @duty is :walking(to, _) and to == tower }

pub fn Guard.is_on_rescue(self, stretch: Int) -> Bool {
  @duty is :backing_up(at) | :rescuing(at) and at == stretch
}

// The tower that a guard is on, or is walking to.
pub fn Guard.post(self) -> TowerId? {
  if @duty is :watching(at) | :walking(at, _) { at } else { none }
}

// The order in which guards are called on in an emergency, lowest first.
pub fn Guard.reluctance(self) -> Int {
  match @duty {
    :standby => 0
    :walking(_, _) => 1
    :on_break => 2
    :watching(_) => 3
    :backing_up(_) | :rescuing(_) | :absent => 4
  }
}

// Every change of task goes through here.
fn Guard.begin(edit self, duty: Duty, now: Moment) {
  @duty = duty
  @since = now
  @has_more_time = false
}

pub spec fn may_do(guard: Guard, duty: Duty, towers: [Tower]) -> Bool {
  match duty {
    :walking(at, _) | :watching(at) | :backing_up(at) =>
      at < towers.size and guard.is_qualified(towers[at])
    // Nobody is sent into the water unqualified, but whoever sees someone drowning may go in.
    :rescuing(at) => at < towers.size
    :standby | :on_break | :absent => true
  }
}

// For each stretch, the latest date on any accepted report of one kind.
pub type Dates = Map<TowerId, Moment>

fn note_date(edit dates: Dates, stretch: TowerId, date: Moment) {
  dates[stretch] = max(dates.get(stretch) else date, date)
}

pub type State {
  pub readonly towers: List<Tower>,
  pub readonly shore: Shore,
  pub readonly policy: Policy,
  pub readonly now: Moment,
  pub readonly guards: List<Guard> = [],
  // The stretches that the supervisors have closed to swimmers.
  pub readonly closed: Set<TowerId> = Set(),
  // The stretches with a rescue under way, oldest first.
  pub readonly rescues: List<TowerId> = [],
  // These are the reports' own dates, and not the clock's time when they came through.
  pub readonly entry_dates: Dates = Map(),
  pub readonly reopening_dates: Dates = Map(),
}
  claim @policy.watch_before_break > 0s and @policy.break_length > 0s and @policy.late_after > 0s
  // A break ends by the clock.
  claim every guard in @guards {
    if guard.duty is :on_break { @now - guard.since < @policy.break_length }
  }
  // Reports and boards go by name, so no name stands for two towers or two guards.
  claim every a, tower in @towers {
    every b in 0..a { @towers[b].name != tower.name }
  }
  claim every a, guard in @guards {
    every b in 0..a { @guards[b].name != guard.name }
  }
  claim @shore.offsets.size == max(@towers.size, 1)
  // A guard may be at their place, or at the tower of their task, or anywhere between.
  claim every guard in @guards {
    rules.is_within_span(guard) and guard.span.last < @shore.offsets.size
  }
  // Only a walk is given more time.
  claim every guard in @guards {
    if guard.has_more_time { guard.duty is :walking(_, _) }
  }
  claim every stretch in @rescues { stretch < @towers.size }
  // Nobody is on a tower, or sent anywhere, without the qualifications for it.
  claim every guard in @guards { may_do(guard, guard.duty, @towers) }
  // A guard who isn't in the water is absent just when they aren't signed in.
  claim every guard in @guards {
    guard.duty is :rescuing(_) or (guard.duty is :absent) == not guard.is_signed_in
  }
  // Nobody is left on a rescue that has ended.
  claim every guard in @guards {
    if guard.duty is :backing_up(stretch) | :rescuing(stretch) { @rescues.has(stretch) }
  }
  // No tower has two guards.
  claim every a in 0..@guards.size {
    every b in 0..@guards.size {
      if @guards[a].duty is :watching(tower) and rules.watches(@guards[b], tower) { a == b }
    }
  }
  // No tower has two walkers who are on time.
  claim every a, guard in @guards {
    every b, other in @guards {
      if guard.duty is :walking(to, _) and other.duty is :walking(same, _) and to == same {
        a == b or @now > guard.due or @now > other.due
      }
    }
  }

pub fn State.new(
  take towers: List<Tower>,
  take shore: Shore,
  policy: Policy,
  now: Moment,
) -> State {
  proved require shore.offsets.size == max(towers.size, 1)
  proved require policy.watch_before_break > 0s, policy.break_length > 0s, policy.late_after > 0s
  proved require every a, tower in towers {
    every b in 0..a { towers[b].name != tower.name }
  }

  State { towers, shore, policy, now }
}

pub fn State.tower_ids(self) -> List<TowerId> { List.filled_by(@towers.size, id => id) }

pub fn State.guard_ids(self) -> List<GuardId> { List.filled_by(@guards.size, id => id) }

pub fn State.guard_on(self, tower: Int) -> GuardId? {
  @guards.find_where(guard => guard.is_on(tower))
}

pub fn State.is_staffed(self, tower: Int) -> Bool { @guards.any(guard => guard.is_on(tower)) }

// Whether a tower is empty while its stretch is open.
pub fn State.is_exposed(self, tower: TowerId) -> Bool {
  not @is_staffed(tower) and not @closed.has(tower)
}

// Whether there's a guard on `from` who is qualified for `to`.
pub fn State.has_guard_for(self, from: Int, to: Int) -> Bool {
  0 <= to < @towers.size
    and @guards.any(guard => guard.is_on(from) and guard.is_qualified(@towers[to]))
}

pub fn State.is_late(self, guard: Guard) -> Bool {
  guard.duty is :walking(_, _) | :backing_up(_) and @now > guard.due
}

// How long a guard may take to get to a tower, from wherever they may be.
pub fn State.walk_time(self, id: GuardId, to: TowerId) -> Duration {
  require id < @guards.size, to < @towers.size

  @shore.walk(@guards[id].span, to)
}

// Whether a chain has started on this errand.
pub fn State.is_under_way(self, errand: Errand) -> Bool {
  @guards.any(guard => guard.duty is :walking(_, purpose) and purpose == errand)
}

// Counts the time up to `now`. An earlier time counts as no time passing, so that two radio
// messages that cross can't get a rescue refused.
pub fn State.advance(edit self, now: Moment) {
  claim @now == max(old @now, now) and rules.keeps_time(old self, self, none, none)
  claim rules.only_ends_breaks(old self, self) and rules.keeps_places(old self, self)

  if now <= @now { return }
  for edit guard in @guards { guard.pass_time(@now, now, @policy) }
  @now = now
}

fn Guard.pass_time(edit self, from: Moment, to: Moment, policy: Policy) {
  if @duty is :watching(_) { @watched += to - from }
  if @duty is :standby | :on_break | :absent and to - @since >= policy.break_length {
    @watched = 0s
    if @duty is :on_break { @begin(:standby, to) }
  }
}

pub fn State.add_guard(edit self, name: Str, qualifications: [Text], place: TowerId) {
  proved require rules.is_place(self, place)
  proved require every guard in @guards { guard.name != name }

  @guards.push(Guard {
    name,
    qualifications,
    duty: :standby,
    since: @now,
    due: @now,
    place,
    span: Span.of(place),
  })
}

pub fn State.bring_back(edit self, id: GuardId, qualifications: [Text], place: TowerId) {
  require id < @guards.size
  proved require rules.is_place(self, place)

  @guards[id].begin(:standby, @now)
  @guards[id].is_signed_in = true
  @guards[id].qualifications = qualifications
  @locate(id, place)
}

pub fn State.sign_out(edit self, id: GuardId) {
  require id < @guards.size

  if @guards[id].duty is not :absent { @guards[id].begin(:absent, @now) }
  @guards[id].is_signed_in = false
}

// Records where a report has put a guard.
pub fn State.locate(edit self, id: GuardId, place: TowerId) {
  require id < @guards.size
  proved require rules.is_place(self, place)
  proved require @guards[id].duty is not (:walking(_, _) | :backing_up(_))

  @guards[id].place = place
  @guards[id].span = Span.of(place)
}

// Gives a guard any duty but watching or absence, which only `take_over` and `sign_out` start.
// - The same duty again changes nothing.
// - The same walk with a new errand keeps its start, its due time and any more time that it got.
// - Anything else begins now. A walker or backup is then due as `due_time` says, which for a late
//   walker is when they were due before.
pub fn State.assign(edit self, id: GuardId, duty: Duty) {
  require id < @guards.size
  proved require duty is not (:watching(_) | :absent) and may_do(@guards[id], duty, @towers)
  proved require if duty is :backing_up(stretch) | :rescuing(stretch) { @rescues.has(stretch) }

  // A guard who was reported absent is sent nowhere.
  proved require @guards[id].is_signed_in or duty is :rescuing(_)

  // Nobody is sent to a rescue that has its full party.
  proved require if duty is :backing_up(stretch) { rules.lacks_backup(self, stretch) }

  // A walk leads to what it's for, and nobody else who is on time is already making it.
  proved require if duty is :walking(to, errand) {
    rules.can_be_done(self, to, errand) and rules.is_open_to(self, @guards[id], to)
  }

  // A break, or a relief for one, goes only to the eligible guard who has watched longest. Nobody
  // is passed over then for a relief that can't free them.
  proved require if duty is :on_break | :walking(_, :relieve(_)) { rules.can_do_all_errands(self) }
  proved require if duty is :on_break { rules.is_next_for_break(self, id, id) }
  proved require if duty is :walking(to, :relieve(chosen)) {
    rules.is_next_for_break(self, id, chosen) and rules.is_direct(self, @guards[id], to, chosen)
  }

  if @guards[id].duty == duty { return }
  if duty is :walking(to, _) and @guards[id].is_walking_to(to) {
    @guards[id].duty = duty
    return
  }

  if duty is :walking(to, _) | :backing_up(to) {
    @guards[id].due = @due_time(id, to)
    @guards[id].span = @guards[id].span.including(to)
  }

  @guards[id].begin(duty, @now)
}

// When a guard who is sent to a tower now is due. Nobody knows where a late walker is, so a new
// order doesn't give them a new due time.
fn State.due_time(self, id: GuardId, to: TowerId) -> Moment {
  require id < @guards.size, to < @towers.size

  if @is_late(@guards[id]) { return @guards[id].due }
  @now + @walk_time(id, to) + @policy.late_after
}

// The walker gets no new order, and is due at the same time as before.
pub fn State.drop_errand(edit self, id: GuardId) {
  require id < @guards.size

  if @guards[id].duty is :walking(to, _) { @guards[id].duty = :walking(to, :lapsed) }
}

// Gives more time to a walker who is held up. One who is already late stays late, and someone else
// may be on the way in their place. A report that's dated before the walk was ordered is about an
// earlier one.
pub fn State.give_more_time(edit self, id: GuardId, date: Moment, expected: Moment) {
  require id < @guards.size
  proved require @guards[id].duty is :walking(_, _)

  asked = expected + @policy.late_after
  if @is_late(@guards[id]) or date < @guards[id].since or asked <= @guards[id].due { return }

  @guards[id].due = asked
  @guards[id].has_more_time = true
}

// Whether a late walker's tower has a guard who took over after they were sent. That was also after
// they were due, since a handover withdraws a walk that's on time.
pub fn State.is_replaced(self, walker: Guard) -> Bool {
  :walking(to, _) = walker.duty else return false
  @is_late(walker) and @guards.any(guard => guard.is_on(to) and guard.since > walker.due)
}

// Puts a walker on the tower that they've reached. Only now may its guard come down. Anyone who was
// sent in their place, and is still on time, is no longer needed.
pub fn State.take_over(edit self, id: GuardId, tower: TowerId) {
  require id < @guards.size
  proved require @guards[id].is_walking_to(tower)

  if @guard_on(tower) is some(relieved) { @assign(relieved, :standby) }
  @guards[id].begin(:watching(tower), @now)

  replacement = @guards.find_where(guard => guard.is_walking_to(tower) and not @is_late(guard))
  if replacement is some(other) { @assign(other, :standby) }
}

pub fn State.close(edit self, stretch: TowerId) { _ = @closed.add(stretch) }

pub fn State.reopen(edit self, stretch: TowerId, date: Moment) {
  note_date(edit @reopening_dates, stretch, date)
  _ = @closed.swap_remove(stretch)
}

pub fn State.enter_water(edit self, id: GuardId, stretch: TowerId, date: Moment) {
  require id < @guards.size, stretch < @towers.size

  note_date(edit @entry_dates, stretch, date)
  _ = @rescues.push_unique(stretch)
  @assign(id, :rescuing(stretch))
  @locate(id, stretch)
}

pub fn State.end_rescue(edit self, stretch: TowerId) {
  claim rules.keeps_watchers(old self, self)
  claim if rules.has_sent_all_backup(old self) { rules.needs_no_watcher(self) }

  @rescues.retain(other => other != stretch)
  for edit guard in @guards {
    if not guard.is_on_rescue(stretch) { continue }
    guard.begin(if guard.is_signed_in { :standby } else { :absent }, @now)
  }
}
