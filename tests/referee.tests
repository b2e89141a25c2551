// Judges each board by the rules in NOTES.md. It calls none of the library's code. It knows what
// went over the radio, and is told what each walk is for, which it doesn't take on trust.

import ../lifeguard { Delay, Event, GuardAt, Refusal, SignIn }
import ../src/board { Assignment, Board, Task }
import ../src/state { Errand, Policy, Tower }

data Person {
  name: Text,
  qualifications: List<Text>,
  task: Task = :absent,
  tower: Text? = none,
  also_watches: Text? = none,
  errand: Errand? = none,
  // When they began this task.
  since: Moment,
  // When their walk or break should be over.
  until: Moment? = none,
  // Whether a hold-up has moved that.
  has_more_time: Bool = false,
  watched: Duration = 0s,
  place: Text? = none,
  // Their place, and every tower that they've been sent to since.
  may_be_at: List<Text> = [],
  // Whether someone else has taken over the tower since this walker was sent to it.
  is_overtaken: Bool = false,
}

pub type Referee {
  towers: List<Tower>,
  walking_times: List<Duration>,
  policy: Policy,
  now: Moment,
  people: List<Person> = [],
  closed: Set<Text> = Set(),
  // Oldest first.
  rescues: List<Text> = [],
  // Every report that was accepted, with its own date.
  log: List<(Moment, Event)> = [],
}

pub fn Referee.new(
  towers: [Tower],
  policy: Policy,
  now: Moment,
  walking_times: [Duration],
) -> Referee {
  Referee { towers, walking_times, policy, now }
}

// Why the library should refuse this report, if it should.
pub fn Referee.refusal(self, date: Moment, event: Event) -> Refusal? {
  if @is_too_far_ahead(date) and event is not :entered_water(_) {
    return Refusal { reason: :bad_time, subject: "{date}" }
  }

  @mistake(event, max(date, @now)) else @out_of_date(date, event)
}

fn Referee.is_too_far_ahead(self, date: Moment) -> Bool { date > @now + 24h }

fn Referee.out_of_date(self, date: Moment, event: Event) -> Refusal? {
  :rescue_over(tower) | :closed(tower) = event else return none
  would_undo = @log.any(
    ((heard_at, heard)) => heard_at > date and match heard {
      :entered_water(at) => event == :rescue_over(at.tower)
      :reopened(stretch) => event == :closed(stretch)
      else => false
    }
  )

  if would_undo { Refusal { reason: :out_of_date, subject: tower } } else { none }
}

fn Referee.mistake(self, event: Event, time: Moment) -> Refusal? {
  match event {
    :tick => none
    :signed_in(entry) if entry.guard.is_blank() => Refusal {
      reason: :blank_name,
      subject: entry.guard,
    }
    :signed_in(entry) if @people.any(p => p.name == entry.guard and p.task != :absent) => Refusal {
      reason: :already_on_duty,
      subject: entry.guard,
    }
    :signed_in(entry) => @unknown_tower(try entry.tower)
    :arrived(at) => @unknown_guard(at.guard) else @unknown_tower(at.tower) else @not_sent(at)
    :entered_water(at) => @unknown_guard(at.guard) else @unknown_tower(at.tower)
    :rescue_over(tower) if not @rescues.has(tower) => @unknown_tower(tower)
      else Refusal { reason: :no_rescue_there, subject: tower }
    :absent(guard) => @unknown_guard(guard)
    :rescue_over(tower) | :closed(tower) | :reopened(tower) => @unknown_tower(tower)
    :held_up(delay) =>
      @unknown_guard(delay.guard) else @unknown_tower(delay.tower) else @bad_delay(delay, time)
  }
}

fn Referee.unknown_guard(self, name: Str) -> Refusal? {
  if @people.any(p => p.name == name) { return none }
  Refusal { reason: :unknown_guard, subject: name }
}

fn Referee.unknown_tower(self, name: Str) -> Refusal? {
  if @towers.any(tower => tower.name == name) { return none }
  Refusal { reason: :unknown_tower, subject: name }
}

fn Referee.not_sent(self, at: GuardAt) -> Refusal? {
  if @people.any(p => p.name == at.guard and p.tower == at.tower) { return none }
  Refusal { reason: :not_sent_there, subject: at.guard }
}

fn Referee.bad_delay(self, delay: Delay, time: Moment) -> Refusal? {
  if not @people.any(p => p.name == delay.guard and p.task == :walk and p.tower == delay.tower) {
    return Refusal { reason: :not_sent_there, subject: delay.guard }
  }

  if delay.expected <= time + 30m { return none }
  Refusal { reason: :bad_time, subject: "{delay.expected}" }
}

// Judges the answer to a report that was accepted. The referee never hears of a refused one, so
// anything that it changed shows on the next board.
pub fn Referee.judge(edit self, date: Moment, event: Event, board: Board, errands: [Errand?]) {
  before = copy @people
  were_on_time = @on_time()
  @hear_report(date, event)
  undecided = copy @people
  @hear_decisions(board.guards, errands)

  @check_board(board, before, undecided)
  is_emergency = event is :absent(_) | :entered_water(_)
    or were_on_time.any(p => p.task == :back_up and @is_late(p))
  for at, tower in @towers {
    @check_handover(tower, before, undecided, event, is_emergency)
    @check_staffing(at)
    @check_water(at, board)
    @check_backup(tower, board)
    @check_choice_of_backup(tower, undecided)
  }

  @check_widening(board)
  @check_sharing_of_backup(undecided)
  @check_sharing_of_spares(undecided)
  @check_shortest_walks(undecided)
  @check_moves(undecided)
  for id, was in undecided {
    @check_errand(@people[id], was)
    @check_breaks(id, undecided)
    @check_nearest_relief(id, before, undecided)
  }
}

fn Referee.check_board(self, board: Board, before: [Person], undecided: [Person]) {
  expect board.now == @now
  expect board.guards.map(g => (g.guard, g.until, g.watched, g.place))
    == @people.map(p => (p.name, p.until, p.watched, p.place))

  // The orders alone keep everyone up to date, and none is a repeat.
  expect board.orders == board.guards.filter(g => not before.any(was => was.knows(g)))

  // No order hides a late guard.
  expect board.late == @people.filter(p => @is_late(p)).map(p => p.name)
  expect board.late == undecided.filter(was => @is_late(was)).map(was => was.name)
}

fn Person.knows(self, entry: Assignment) -> Bool {
  (@name, @task, @tower, @also_watches, @until)
    == (entry.guard, entry.task, entry.tower, entry.also_watches, entry.until)
}

// Puts everyone where the clock and the event leave them, before the library has decided anything.
fn Referee.hear_report(edit self, date: Moment, event: Event) {
  counted = if @is_too_far_ahead(date) { @now } else { date }
  @log.push((counted, event))
  @pass_time(max(counted, @now))
  match event {
    :tick => {}
    :signed_in(entry) => @hear_sign_in(entry)
    :arrived(at) => @hear_arrival(@id_of(at.guard), at.tower)
    :entered_water(at) => @hear_going_in(@id_of(at.guard), at.tower)
    :rescue_over(tower) => @hear_rescue_over(tower)
    :absent(guard) => @give_task(@id_of(guard), :absent)
    :closed(tower) => _ = @closed.add(tower)
    :reopened(tower) => _ = @closed.swap_remove(tower)
    :held_up(delay) => @hear_hold_up(@id_of(delay.guard), counted, delay.expected)
  }
}

// Takes the library's word for who was sent where and why, but not for when they're due.
fn Referee.hear_decisions(edit self, guards: [Assignment], errands: [Errand?]) {
  for id, entry in guards {
    @give_task(id, entry.task, entry.tower)
    @people[id].also_watches = entry.also_watches
    @people[id].errand = errands[id]
  }
}

fn Referee.pass_time(edit self, time: Moment) {
  elapsed = time - @now
  @now = time
  for id, person in copy @people {
    if person.task == :watch { @people[id].watched += elapsed }
    is_resting = person.task is :take_break | :stand_by | :absent
    if not is_resting or @now - person.since < @policy.break_length { continue }
    @people[id].watched = 0s
    if person.task == :take_break { @give_task(id, :stand_by) }
  }
}

fn Referee.hear_sign_in(edit self, entry: SignIn) {
  if not @people.any(p => p.name == entry.guard) {
    @people.push(Person { name: entry.guard, qualifications: [], since: @now })
  }

  id = @id_of(entry.guard)
  @people[id].qualifications = entry.qualifications
  @give_task(id, :stand_by)
  @locate(id, copy (entry.tower else @towers[0].name))
}

fn Referee.hear_arrival(edit self, id: Int, tower: Str) {
  person = copy @people[id]
  has_guard = @people.any(p => p.task == :watch and p.tower == tower)
  match person.task {
    :walk if @is_late(person) and person.is_overtaken and has_guard => @give_task(id, :stand_by)
    :walk => @hand_over(id, tower)
    :back_up => @give_task(id, :rescue, tower)
    else => {}
  }

  @locate(id, tower)
}

// The tower's guard gives way to the walker, and so does any other walker who is on time.
fn Referee.hand_over(edit self, walker: Int, tower: Str) {
  for id, person in copy @people {
    if id == walker or person.tower != tower or person.is_on_rescue() { continue }
    if @is_late(person) { @people[id].is_overtaken = true } else { @give_task(id, :stand_by) }
  }

  @give_task(walker, :watch, tower)
}

fn Referee.hear_going_in(edit self, id: Int, tower: Str) {
  _ = @rescues.push_unique(tower)
  @give_task(id, :rescue, tower)
  @locate(id, tower)
}

fn Referee.hear_rescue_over(edit self, tower: Str) {
  @rescues.retain(other => other != tower)
  for id, person in copy @people {
    if not person.is_on_rescue() or person.tower != tower { continue }
    @give_task(id, if @is_signed_in(person) { :stand_by } else { :absent })
  }
}

// Whether the last that was heard of their coming and going is a sign-in.
fn Referee.is_signed_in(self, person: Person) -> Bool {
  last = @log.last_where(((_, heard)) => match heard {
    :signed_in(entry) => entry.guard == person.name
    :absent(guard) => guard == person.name
    else => false
  })

  last is some((_, :signed_in(_)))
}

fn Referee.hear_hold_up(edit self, id: Int, date: Moment, expected: Moment) {
  walker = copy @people[id]
  due = walker.until else panic("a walk has a due time")
  asked_for = expected + @policy.late_after
  if asked_for <= due or @is_late(walker) or date < walker.since { return }
  @people[id].until = asked_for
  @people[id].has_more_time = true
}

// A person who already has the task just carries on.
fn Referee.give_task(edit self, id: Int, task: Task, tower: Text? = none) {
  was = copy @people[id]
  if (was.task, was.tower) == (task, tower) { return }

  var person = Person {
    name: was.name,
    qualifications: was.qualifications,
    task,
    tower,
    since: @now,
    watched: was.watched,
    place: was.place,
    may_be_at: was.may_be_at,
  }

  if task == :take_break { person.until = @now + @policy.break_length }
  if task is :walk | :back_up {
    // No order resets a late guard's due time.
    fresh = @now + @walk(was, @position(person)) + @policy.late_after
    person.until = if @is_late(was) { was.until } else { fresh }
    person.may_be_at.push(tower else panic("a walk has a tower"))
  }

  @people[id] = person
}

fn Referee.locate(edit self, id: Int, place: Str) {
  @people[id].place = place
  @people[id].may_be_at = [place]
}

fn Referee.id_of(self, name: Str) -> Int {
  @people.find_where(p => p.name == name) else panic("a report about a stranger was accepted")
}

// The longest of the walks to a tower from each one where the person may be.
fn Referee.walk(self, person: Person, to: Int) -> Duration {
  var longest = 0s
  for from, tower in @towers {
    if not person.may_be_at.has(tower.name) { continue }
    var total = 0s
    for at, time in @walking_times {
      if min(from, to) <= at < max(from, to) { total += time }
    }

    longest = max(longest, total)
  }

  longest
}

fn Person.suits(self, tower: Tower) -> Bool { Set.of(@qualifications).has_all(Set.of(tower.needs)) }

fn Person.is_on_rescue(self) -> Bool { @task is :back_up | :rescue }

fn Person.could_back_up(self, tower: Tower) -> Bool {
  @task != :absent and not @is_on_rescue() and @suits(tower)
}

fn party_at(people: [Person], tower: Tower) -> List<Person> {
  people.filter(p => p.is_on_rescue() and p.tower == tower.name)
}

// Those of the party who are in the water or on time.
fn Referee.helpers_at(self, people: [Person], tower: Tower) -> List<Person> {
  party_at(people, tower).filter(p => not @is_late(p))
}

fn doing(people: [Person], task: Task, tower: Tower) -> List<Person> {
  people.filter(p => p.task == task and p.tower == tower.name)
}

fn Referee.is_late(self, person: Person) -> Bool {
  person.task != :take_break and person.until is some(due) and @now > due
}

// Nobody else can be counted on to finish a chain.
fn Referee.on_time(self) -> List<Person> { @people.filter(p => not @is_late(p)) }

fn Referee.position(self, person: Person) -> Int {
  @towers.find_where(tower => person.tower == tower.name) else -1
}

// The towers that `spare` could get taken over, by any number of handovers.
fn Referee.chain_ends(self, spare: Person, avoided: [Int]) -> List<Int> {
  var ends = List<Int>(), freed: List<Person> = [spare]
  while freed.pop() is some(mover) {
    for at, tower in @towers {
      if ends.has(at) or avoided.has(at) or not mover.suits(tower) { continue }
      ends.push(at)
      freed += doing(@people, :watch, tower)
    }
  }

  ends
}

fn Referee.awaited_towers(self) -> List<Int> {
  @on_time().filter(p => p.task == :walk).map(p => @position(p))
}

// The towers that somebody else has been sent to, and is on time for.
fn Referee.taken_by_others(self, people: [Person], person: Person) -> List<Int> {
  people
    .filter(p => p.name != person.name and p.task == :walk and not @is_late(p))
    .map(p => @position(p))
}

fn is_new_walk(person: Person, was: Person) -> Bool {
  person.task == :walk and (was.task != :walk or was.tower != person.tower)
}

fn Referee.check_handover(
  self,
  tower: Tower,
  before: [Person],
  undecided: [Person],
  event: Event,
  is_emergency: Bool,
) {
  was = doing(before, :watch, tower).map(p => p.name)
  now = doing(@people, :watch, tower).map(p => p.name)
  if was == now { return }

  if now is [relief] {
    expect event is :arrived(at) and at.guard == relief and at.tower == tower.name
  } else if doing(undecided, :watch, tower) is [last] {
    expect is_emergency and @people.any(p => p.name == last.name and p.task == :back_up)
  } else {
    expect match event {
      :absent(guard) => guard == was[0]
      :entered_water(at) => at.guard == was[0]
      else => false
    }
  }
}

// The report was taken up, and everyone who has moved since is someone that the library may move.
fn Referee.check_moves(self, undecided: [Person]) {
  for id, was in undecided {
    person = @people[id]
    if person.task == was.task and person.tower == was.tower { continue }
    expect match was.task {
      :stand_by => person.task is :back_up | :walk | :take_break
      :take_break | :walk => person.task is :back_up | :walk
      :watch => person.task == :back_up
      :back_up | :rescue | :absent => false
    }
  }
}

fn Referee.check_staffing(self, at: Int) {
  tower = @towers[at]
  watchers = doing(@people, :watch, tower)
  walkers = doing(@on_time(), :walk, tower)
  expect watchers.size <= 1 and walkers.size <= 1
  expect (watchers + doing(@people, :walk, tower)).all(p => p.suits(tower))
  if watchers.size + walkers.size > 0 { return }

  has_chain_coming = @on_time().any(p => p.errand is some(:fill(goal)) and goal == at)
  for person in @people.filter(p => @may_be_sent(p, tower)) {
    expect not person.suits(tower)
    taken = @taken_by_others(@people, person)
    expect has_chain_coming or not @chain_ends(person, taken).has(at)
  }
}

// A spare goes to any empty tower. Open water also cuts a break short, or turns a walker around if
// they're on time and aren't needed for other open water.
fn Referee.may_be_sent(self, person: Person, tower: Tower) -> Bool {
  if person.task == :stand_by { return true }
  if @closed.has(tower.name) { return false }
  if person.task != :walk { return person.task == :take_break }

  var goals: List<Int> = [@position(person)]
  if person.errand is some(:fill(goal)) { goals.push(goal) }
  not @is_late(person)
    and goals
      .map(at => @towers[at])
      .all(goal => @closed.has(goal.name) or not doing(@people, :watch, goal).is_empty())
}

fn Referee.check_water(self, at: Int, board: Board) {
  tower = @towers[at]
  nearby = @towers[max(at - 1, 0)..min(at + 2, @towers.size)]
  helpers = @people.filter(p => p.also_watches == tower.name)
  expect helpers.all(
    p => p.task == :watch and p.suits(tower) and nearby.any(t => p.tower == t.name)
  )

  watchers = (doing(@people, :watch, tower) + helpers).map(p => p.name)
  is_uncovered = watchers.is_empty() and not @closed.has(tower.name)
  expect board.stretches[at].watchers.sorted() == watchers.sorted()
  expect (board.stretches[at].cover == :uncovered) == is_uncovered
  expect board.to_close.has(tower.name) == is_uncovered
}

// The empty towers on open water.
fn Referee.exposed(self) -> List<Tower> {
  @towers.filter(t => not @closed.has(t.name) and doing(@people, :watch, t).is_empty())
}

fn Referee.check_widening(self, board: Board) {
  exposed = @exposed()
  var choices = List<List<Text>>()
  for person in @people.filter(p => p.task == :watch) {
    at = @position(person)
    nearby = @towers[max(at - 1, 0)..min(at + 2, @towers.size)]
    open: List<Text> = nearby.filter(t => exposed.has(t) and person.suits(t)).map(t => t.name)
    expect if person.also_watches is some(stretch) { open.has(stretch) } else { open.is_empty() }
    if not open.is_empty() { choices.push(open) }
  }

  expect board.to_close.size == exposed.size - most_picked(choices)
}

// The most names that can be picked, with at most one from each list. It tries every way.
fn most_picked(choices: [List<Text>], picked: [Text] = []) -> Int {
  first = choices.first() else return picked.size
  var most = most_picked(choices[1..], picked)
  for name in first.filter(name => not picked.has(name)) {
    most = max(most, most_picked(choices[1..], picked + [name]))
  }

  most
}

// No other way of sharing the guards would have given the rescues more backup.
fn Referee.check_sharing_of_backup(self, undecided: [Person]) {
  if not @towers.any(tower => @is_short(tower)) { return }

  var openings = List<List<Text>>(), sent = 0
  for scene in @towers.filter(tower => @rescues.has(tower.name)) {
    had = @helpers_at(undecided, scene).size
    sent += @helpers_at(@people, scene).size - had
    able: List<Text> =
      undecided.filter(was => was.could_back_up(scene) and not @is_late(was)).map(was => was.name)
    for _ in had..1 + @policy.backups {
      if not able.is_empty() { openings.push(able) }
    }
  }

  expect sent == most_picked(openings)
}

// No other way of sharing the guards would have sent more of them straight to open water's towers.
fn Referee.check_sharing_of_spares(self, undecided: [Person]) {
  var just_sent = List<Person>()
  for id, person in @people {
    if is_new_walk(person, undecided[id]) { just_sent.push(person) }
  }

  var openings = List<List<Text>>(), sent = 0
  for tower in @exposed() {
    walkers = doing(@on_time(), :walk, tower)
    if not walkers.all(p => just_sent.has(p)) { continue }
    sent += walkers.size
    able = @people.filter(p => p.suits(tower) and (just_sent.has(p) or @may_be_sent(p, tower)))
    openings.push(able.map(p => p.name))
  }

  expect sent == most_picked(openings)
}

// A guard who was sent to fill a tower had no shorter first walk to one that's just as urgent and
// is still waiting, and nobody of their kind who was left behind had a shorter one to theirs.
fn Referee.check_shortest_walks(self, undecided: [Person]) {
  for id, was in undecided {
    person = @people[id]
    if not is_new_walk(person, was) and person.errand == was.errand { continue }
    some(:fill(goal)) = person.errand else continue
    tower = @towers[goal]
    walk = @walk(was, @position(person))
    if @position(person) != goal {
      // No other chain with one handover starts nearer.
      is_short = doing(@people, :watch, @towers[@position(person)]).any(p => p.suits(tower))
      taken = @taken_by_others(undecided + @people, person)
      for at, stop in @towers {
        is_start = person.suits(stop) and doing(@people, :watch, stop).any(p => p.suits(tower))
        if is_start and not taken.has(at) { expect is_short and walk <= @walk(was, at) }
      }

      continue
    }

    for other_id, other in undecided {
      // However near a walker or a break is, a spare goes first.
      is_spare = other.task == :stand_by and @people[other_id].task is :stand_by | :take_break
      if is_spare and other.suits(tower) { expect was.task == :stand_by }

      is_left = other.task == was.task and @people[other_id] == other
      if is_left and other.suits(tower) and @may_be_sent(other, tower) {
        expect walk <= @walk(other, goal)
      }
    }

    for at, rival in @towers {
      is_waiting = doing(@people, :watch, rival).is_empty() and not @awaited_towers().has(at)
      was_awaited = doing(undecided, :walk, rival).any(p => not @is_late(p))
      is_as_urgent =
        rival.needs.size == tower.needs.size and @closed.has(rival.name) == @closed.has(tower.name)
      if is_waiting and not was_awaited and is_as_urgent and person.suits(rival) {
        expect walk <= @walk(was, at)
      }
    }
  }
}

fn Referee.is_short(self, tower: Tower) -> Bool {
  @rescues.has(tower.name) and @helpers_at(@people, tower).size < 1 + @policy.backups
}

fn Referee.check_backup(self, tower: Tower, board: Board) {
  expect doing(@people, :back_up, tower).all(p => p.suits(tower))
  expect @rescues.has(tower.name) or party_at(@people, tower).is_empty()
  expect board.short_of_backup.has(tower.name) == @is_short(tower)
  if @is_short(tower) { expect not @people.any(p => p.could_back_up(tower)) }
}

// README's order for backup, lowest first. Those within reach go by duty and then by their walk,
// and the rest by their walk. Ties go by duty, then by the towers between, and then to the
// freshest.
fn Referee.backup_rank(
  self,
  person: Person,
  scene: Tower,
) -> ((Bool, Int, Duration), (Int, Int, Duration)) {
  usual_order: List<Task> = [:stand_by, :walk, :take_break, :watch]
  duty = usual_order.find(person.task) else panic("backup is on duty, and on no rescue")
  names = @towers.map(tower => tower.name)
  to = names.find(scene.name) else panic("a rescue is on the beach")
  from = names.find_where(name => person.tower == name) else to
  walk = @walk(person, to)
  group = if walk <= (@policy.reach else walk) { duty } else { usual_order.size }
  ((@is_late(person), group, walk), (duty, (to - from).abs(), person.watched))
}

fn Referee.check_choice_of_backup(self, scene: Tower, undecided: [Person]) {
  party = party_at(@people, scene)
  sent = undecided.filter(was => not was.is_on_rescue() and party.any(p => p.name == was.name))
  if sent.is_empty() { return }
  expect @helpers_at(@people, scene).size <= 1 + @policy.backups
  expect @is_short(scene) or not sent.any(was => @is_late(was))

  left = undecided.filter(was => @people.any(p => p.name == was.name and p.could_back_up(scene)))
  for chosen in sent {
    expect left.all(other => @backup_rank(chosen, scene) <= @backup_rank(other, scene))
  }

  // A guard whom both rescues could use went to the one whose turn it was. Those on time went
  // first.
  (helping, _, age) = @backup_turn(@people, scene)
  (had, had_late, _) = @backup_turn(undecided, scene)
  for rival in @towers.filter(tower => tower != scene and @is_short(tower)) {
    (rival_helping, rival_late, rival_age) = @backup_turn(@people, rival)
    (_, rival_had_late, _) = @backup_turn(undecided, rival)
    wanted = sent.count(p => p.suits(rival) and not @is_late(p))
    if wanted > 0 {
      // No rescue is left short by a choice that someone else could have spared it.
      expect left.all(p => @is_late(p))
      expect (had + wanted - 1, had_late, age) < (rival_helping, rival_had_late, rival_age)
    }

    wanted_late = sent.count(p => p.suits(rival) and @is_late(p))
    if wanted_late > 0 {
      expect (helping, had_late + wanted_late - 1, age) < (rival_helping, rival_late, rival_age)
    }
  }
}

// Lowest first: the rescue with the fewest who count, then the fewest late, and then the oldest.
fn Referee.backup_turn(self, people: [Person], scene: Tower) -> (Int, Int, Int) {
  late = party_at(people, scene).count(p => @is_late(p))
  (@helpers_at(people, scene).size, late, @rescues.find(scene.name) else 0)
}

// Whether the handovers that start with this walk could carry out the errand.
fn Referee.can_be_done(self, walker: Person, errand: Errand) -> Bool {
  goal: Int = match errand {
    :fill(at) if doing(@people, :watch, @towers[at]).is_empty() => at
    :relieve(id) if @people[id].task == :watch => @position(@people[id])
    else => return false
  }

  stop = @position(walker)
  stop == goal or doing(@people, :watch, @towers[stop]).any(p => @chain_ends(p, []).has(goal))
}

fn Referee.check_errand(self, walker: Person, was: Person) {
  errand = walker.errand else return
  if is_new_walk(walker, was) {
    expect @can_be_done(walker, errand)
  } else {
    // An errand lasts exactly as long as it's on time and can be done, unless open water needs the
    // same walk.
    first = was.errand else panic("a walk has an errand")
    kept = if not @is_late(walker) and @can_be_done(walker, first) { first } else { Errand.lapsed }
    if errand != kept and errand is :fill(goal) {
      expect @may_be_sent(Person { ..walker, errand: kept }, @towers[goal])
      expect @can_be_done(walker, errand)
    } else {
      expect errand == kept
    }
  }

  if errand is :relieve(_) { expect @people.count(p => p.errand == errand) == 1 }
}

// The towers that a spare could use only by waiting for a walker who has been given more time.
fn Referee.towers_in_moves_with_more_time(self) -> List<Int> {
  var towers = List<Int>()
  for walker in @on_time().filter(p => p.task == :walk and p.has_more_time) {
    towers.push(@position(walker))
    some(:relieve(id)) = walker.errand else continue
    if not @awaited_towers().has(@position(@people[id])) { towers.push(@position(@people[id])) }
  }

  towers
}

// The guards who are eligible for a break from `spare`.
fn Referee.eligible(self, spare: Int) -> List<Int> {
  ends = @chain_ends(@people[spare], @towers_in_moves_with_more_time())
  List.filled_by(@people.size, id => id).filter(id => {
    person = @people[id]
    has_post = person.task is :watch | :walk and not @is_late(person)
    can_be_freed = id == spare or (has_post and ends.has(@position(person)))
    has_relief = @on_time().any(p => p.errand is some(:relieve(other)) and other == id)
    can_be_freed and not has_relief and person.watched >= @policy.watch_before_break
  })
}

// Lowest first: whoever has watched longest, then the spare, and then the first along the shore.
fn Referee.turn(self, spare: Int, id: Int) -> (Duration, Int) {
  (-@people[id].watched, if id == spare { -1 } else { @position(@people[id]) })
}

fn Referee.check_breaks(self, id: Int, undecided: [Person]) {
  person = @people[id]
  if person.task == :stand_by {
    @check_idle_spare(id)
  } else if person.task == :take_break {
    expect @now - person.since < @policy.break_length
    if undecided[id].task != :take_break { @check_turn(id, id, undecided) }
  } else if new_relief(person, undecided[id]) is some(chosen) {
    @check_turn(id, chosen, undecided)
    @check_route(person, @position(@people[chosen]))
  }
}

// The guard whom this report sent a person to relieve.
fn new_relief(person: Person, was: Person) -> Int? {
  if is_new_walk(person, was) and person.errand is some(:relieve(id)) { id } else { none }
}

fn Referee.check_turn(self, spare: Int, chosen: Int, undecided: [Person]) {
  expect undecided[spare].task == :stand_by
  expect @people[chosen].watched >= @policy.watch_before_break
  for other in @eligible(spare) {
    // Another spare who has only just set off may have been on standby when this one was asked.
    if other != spare and new_relief(@people[other], undecided[other]) is not none { continue }
    expect @turn(spare, chosen) <= @turn(spare, other)
  }
}

// A spare with the same qualifications would have been sent to free the same guard, if it wasn't
// their own turn. None who was left behind, or sent for a later turn, should have gone first.
fn Referee.check_nearest_relief(self, id: Int, before: [Person], undecided: [Person]) {
  chosen = @people[new_relief(@people[id], undecided[id]) else return]
  goal = @position(chosen)
  for other, was in undecided {
    is_twin = Set.of(was.qualifications) == Set.of(@people[id].qualifications)
    is_later = match new_relief(@people[other], was) {
      some(next) => (-@people[next].watched, @position(@people[next])) > (-chosen.watched, goal)
      none => @people[other].task is :stand_by | :take_break
    }

    if was.task == :stand_by and is_twin and is_later and was.watched < chosen.watched {
      expect (not was_watching(before, id), @walk(undecided[id], goal))
        <= (not was_watching(before, other), @walk(was, goal))
    }
  }
}

fn was_watching(before: [Person], id: Int) -> Bool { before.get(id)?.task == :watch }

// A relief who is qualified for the tower goes there, or bumps a guard shortly before it who is
// too.
fn Referee.check_route(self, walker: Person, goal: Int) {
  stop = @position(walker)
  if stop == goal or not walker.suits(@towers[goal]) { return }
  expect 0 < goal - stop <= @policy.max_bumps
  expect doing(@people, :watch, @towers[stop]).all(p => p.suits(@towers[goal]))
}

// A spare is idle only if nobody is eligible, or the guard whose turn it is is caught up in a move.
fn Referee.check_idle_spare(self, spare: Int) {
  next = @eligible(spare).min_by(id => @turn(spare, id)) else return
  expect next != spare
  if @people[next].task == :walk { return }

  var in_moves = @awaited_towers()
  for walker in @on_time() {
    if walker.errand is some(:relieve(id)) { in_moves.push(@position(@people[id])) }
  }

  expect not @chain_ends(@people[spare], in_moves).has(@position(@people[next]))
}
