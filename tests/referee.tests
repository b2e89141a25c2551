// Judges each board by the rules in NOTES.md. It knows only what went over the radio, and calls
// none of the library's code.

import ../lifeguard { Event, GuardAt, Refusal }
import ../src/board { Assignment, Board, Task }
import ../src/state { Policy, Tower }

data Person {
  name: Text,
  qualifications: List<Text>,
  task: Task = :absent,
  tower: Text? = none,
  also_watches: Text? = none,
  since: Moment,
  watched: Duration = 0s,
}

pub type Referee {
  towers: List<Tower>,
  policy: Policy,
  now: Moment,
  people: List<Person> = [],
  closed: Set<Text> = Set(),
  // Oldest first.
  rescues: List<Text> = [],
}

pub fn Referee.new(towers: [Tower], policy: Policy, now: Moment) -> Referee {
  Referee { towers, policy, now }
}

// Why the library should refuse this report, if it should.
pub fn Referee.refusal(self, event: Event) -> Refusal? {
  match event {
    :tick => none
    :signed_in(entry) if entry.guard.is_blank() => Refusal {
      reason: :blank_name,
      subject: entry.guard,
    }
    :signed_in(entry) if @people.any(p => p.name == entry.guard and p.task != :absent) => Refusal {
      reason: :already_on_duty,
      subject: entry.guard,
    }
    :signed_in(_) => none
    :arrived(at) => @unknown_guard(at.guard) else @unknown_tower(at.tower) else @not_sent(at)
    :entered_water(at) => @unknown_guard(at.guard) else @unknown_tower(at.tower)
    :rescue_over(tower) if not @rescues.has(tower) => @unknown_tower(tower)
      else Refusal { reason: :no_rescue_there, subject: tower }
    :absent(guard) => @unknown_guard(guard)
    :rescue_over(tower) | :closed(tower) | :reopened(tower) => @unknown_tower(tower)
  }
}

fn Referee.unknown_guard(self, name: Str) -> Refusal? {
  if @people.any(p => p.name == name) { return none }
  Refusal { reason: :unknown_guard, subject: name }
}

fn Referee.unknown_tower(self, name: Str) -> Refusal? {
  if @towers.any(tower => tower.name == name) { return none }
  Refusal { reason: :unknown_tower, subject: name }
}

fn Referee.not_sent(self, at: GuardAt) -> Refusal? {
  if @people.any(p => p.name == at.guard and p.tower == at.tower) { return none }
  Refusal { reason: :not_sent_there, subject: at.guard }
}

// Judges the answer to a report that was accepted. The referee never hears of a refused one, so
// anything that it changed shows on the next board.
pub fn Referee.judge(edit self, time: Moment, event: Event, board: Board) {
  @pass_time(max(time, @now))
  before = copy @people
  @hear_event(event)
  undecided = @people.map(person => @before_decisions(person, event))
  for order in board.orders { @hear_order(order) }

  // The orders alone keep everyone up to date.
  expect board.guards.map(g => (g.guard, g.task, g.tower, g.also_watches, g.watched))
    == @people.map(p => (p.name, p.task, p.tower, p.also_watches, p.watched))
  expect board.now == @now and board.guards.map(g => g.until) == @people.map(p => @due_time(p))
  expect board.orders.all(order => board.guards.has(order))
  expect board.late == @people.filter(p => @is_late(p)).map(p => p.name)

  for at, tower in @towers {
    @check_handover(tower, before, event)
    @check_staffing(tower)
    @check_water(at, board)
    @check_backup(tower, board)
    @check_choice_of_backup(tower, undecided)
  }

  @check_moves(undecided)
  @check_breaks(board)
}

fn Referee.pass_time(edit self, time: Moment) {
  for edit person in @people {
    if person.task == :watch { person.watched += time - @now }
    is_resting = person.task is :take_break | :stand_by | :absent
    if is_resting and time - person.since >= @policy.break_length { person.watched = 0s }
  }

  @now = time
}

fn Referee.hear_event(edit self, event: Event) {
  match event {
    :signed_in(entry) => match @people.find_where(p => p.name == entry.guard) {
      some(at) => @people[at].qualifications = entry.qualifications
      none => @people.push(Person {
        name: entry.guard,
        qualifications: entry.qualifications,
        since: @now,
      })
    }
    :entered_water(at) => _ = @rescues.push_unique(at.tower)
    :rescue_over(tower) => @rescues.retain(other => other != tower)
    :closed(tower) => _ = @closed.add(tower)
    :reopened(tower) => _ = @closed.swap_remove(tower)
    :tick | :arrived(_) | :absent(_) => {}
  }
}

// Where the clock and the event leave a person, before the library has decided anything.
fn Referee.before_decisions(self, person: Person, event: Event) -> Person {
  spare = Person { ..person, task: :stand_by, tower: none }
  match event {
    :signed_in(entry) if entry.guard == person.name => spare
    :absent(guard) if guard == person.name => Person { ..spare, task: :absent }
    :entered_water(at) if at.guard == person.name => Person {
      ..person,
      task: :rescue,
      tower: at.tower,
    }
    :arrived(at) if at.guard == person.name => Person {
      ..person,
      task: if person.is_on_rescue() { :rescue } else { :watch },
    }
    :arrived(at) if person.task == :watch and person.tower == at.tower => if @people.any(
      p => p.name == at.guard and p.task == :walk
    ) {
      spare
    } else {
      person
    }
    :rescue_over(tower) if person.is_on_rescue() and person.tower == tower => spare
    _ if person.task == :take_break and @now - person.since >= @policy.break_length => spare
    else => person
  }
}

fn Referee.hear_order(edit self, order: Assignment) {
  edit person = @people.first_where(p => p.name == order.guard) else panic("an order to a stranger")
  expect (person.task, person.tower, person.also_watches)
    != (order.task, order.tower, order.also_watches)

  person.task = order.task
  person.tower = order.tower
  person.also_watches = order.also_watches
  person.since = @now
}

fn Person.suits(self, tower: Tower) -> Bool { Set.of(@qualifications).has_all(Set.of(tower.needs)) }

fn Person.is_on_rescue(self) -> Bool { @task is :back_up | :rescue }

fn Person.could_back_up(self, tower: Tower) -> Bool {
  @task != :absent and not @is_on_rescue() and @suits(tower)
}

fn party_at(people: [Person], tower: Tower) -> List<Person> {
  people.filter(p => p.is_on_rescue() and p.tower == tower.name)
}

fn doing(people: [Person], task: Task, tower: Tower) -> List<Person> {
  people.filter(p => p.task == task and p.tower == tower.name)
}

fn Referee.due_time(self, person: Person) -> Moment? {
  match person.task {
    :walk | :back_up => person.since + @policy.late_after
    :take_break => person.since + @policy.break_length
    :stand_by | :watch | :rescue | :absent => none
  }
}

fn Referee.is_late(self, person: Person) -> Bool {
  person.task != :take_break and @due_time(person) is some(due) and @now > due
}

// The towers that `spare` could get taken over, by any number of handovers.
fn Referee.within_reach(self, spare: Person) -> List<Text> {
  var reached = List<Text>(), freed: List<Person> = [spare]
  while freed.pop() is some(mover) {
    for tower in @towers {
      if reached.has(tower.name) or not mover.suits(tower) { continue }
      if doing(@people, :walk, tower).any(p => @is_late(p)) { continue }
      reached.push(tower.name)
      freed += doing(@people, :watch, tower)
    }
  }

  reached
}

fn Referee.check_handover(self, tower: Tower, before: [Person], event: Event) {
  was = doing(before, :watch, tower).map(p => p.name)
  now = doing(@people, :watch, tower).map(p => p.name)
  if was == now { return }

  if now is [relief] {
    expect event is :arrived(at) and at.guard == relief and at.tower == tower.name
  } else {
    went_as_backup = @people.any(p => p.name == was[0] and p.task == :back_up)
    expect match event {
      :absent(guard) => guard == was[0] or went_as_backup
      :entered_water(at) => at.guard == was[0] or went_as_backup
      else => false
    }
  }
}

// The report was taken up, and everyone who has moved since is someone that the library may move.
fn Referee.check_moves(self, undecided: [Person]) {
  for id, was in undecided {
    person = @people[id]
    if person.task == was.task and person.tower == was.tower { continue }
    expect match was.task {
      :stand_by => person.task is :back_up | :walk | :take_break
      :take_break | :walk => person.task is :back_up | :walk
      :watch => person.task == :back_up
      :back_up | :rescue | :absent => false
    }
  }
}

fn Referee.check_staffing(self, tower: Tower) {
  watchers = doing(@people, :watch, tower)
  walkers = doing(@people, :walk, tower)
  expect watchers.size <= 1 and walkers.size <= 1
  expect (watchers + walkers).all(p => p.suits(tower))
  if watchers.size + walkers.size > 0 { return }

  for person in @people.filter(p => p.suits(tower)) {
    expect person.task != :stand_by
    expect person.task != :take_break or @closed.has(tower.name)
  }
}

fn Referee.check_water(self, at: Int, board: Board) {
  tower = @towers[at]
  nearby = @towers[max(at - 1, 0)..min(at + 2, @towers.size)]
  helpers = @people.filter(p => p.also_watches == tower.name)
  expect helpers.all(
    p => p.task == :watch and p.suits(tower) and nearby.any(t => p.tower == t.name)
  )

  watchers = (doing(@people, :watch, tower) + helpers).map(p => p.name)
  is_uncovered = watchers.is_empty() and not @closed.has(tower.name)
  expect board.stretches[at].watchers.sorted() == watchers.sorted()
  expect (board.stretches[at].cover == :uncovered) == is_uncovered
  expect board.to_close.has(tower.name) == is_uncovered
}

fn Referee.is_short(self, tower: Tower) -> Bool {
  @rescues.has(tower.name) and party_at(@people, tower).size < 1 + @policy.backups
}

fn Referee.check_backup(self, tower: Tower, board: Board) {
  expect doing(@people, :back_up, tower).all(p => p.suits(tower))
  expect @rescues.has(tower.name) or party_at(@people, tower).is_empty()
  expect board.short_of_backup.has(tower.name) == @is_short(tower)
  if @is_short(tower) { expect not @people.any(p => p.could_back_up(tower)) }
}

// README's order for backup, lowest first: by duty, then the nearest, and then the freshest.
fn Referee.backup_rank(self, person: Person, scene: Tower) -> (Int, Int, Duration) {
  usual_order: List<Task> = [:stand_by, :walk, :take_break, :watch]
  turn = if @is_late(person) { none } else { usual_order.find(person.task) }
  names = @towers.map(tower => tower.name)
  to = names.find(scene.name) else panic("a rescue is on the beach")
  from = names.find_where(name => person.tower == name) else to
  (turn else usual_order.size, (to - from).abs(), person.watched)
}

fn Referee.check_choice_of_backup(self, scene: Tower, undecided: [Person]) {
  party = party_at(@people, scene)
  sent = undecided.filter(was => not was.is_on_rescue() and party.any(p => p.name == was.name))
  if sent.is_empty() { return }
  expect party.size <= 1 + @policy.backups

  left = undecided.filter(was => @people.any(p => p.name == was.name and p.could_back_up(scene)))
  for chosen in sent {
    expect left.all(other => @backup_rank(chosen, scene) <= @backup_rank(other, scene))
  }

  for rival in @towers.filter(tower => tower != scene and @is_short(tower)) {
    // A guard whom both rescues could use went to the one with the fewest, or else the older.
    wanted = sent.count(p => p.suits(rival))
    if wanted == 0 { continue }

    // Neither of two rescues is left short by a choice that someone else could have spared it.
    expect left.is_empty() or @rescues.size > 2
    had = party.size - sent.size + wanted - 1
    expect (had, @rescues.find(scene.name) else 0)
      < (party_at(@people, rival).size, @rescues.find(rival.name) else 0)
  }
}

fn Referee.check_breaks(self, board: Board) {
  walkers = @people.count(p => p.task == :walk)
  for spare in @people.filter(p => p.task is :stand_by | :take_break) {
    reach = @within_reach(spare)
    others = @people.filter(p => p.task == :watch and reach.any(tower => p.tower == tower))

    if spare.task == :stand_by {
      // Once the moves have ended, no spare is idle while they could give a break that's due.
      expect walkers > 0 or (others + [spare]).all(p => p.watched < @policy.watch_before_break)
    } else if board.orders.any(order => order.guard == spare.name) {
      // Anyone who has watched longer than a guard who starts a break has a walker of their own.
      expect spare.watched >= @policy.watch_before_break
      expect others.count(p => p.watched > spare.watched) <= walkers
    } else {
      expect @now - spare.since < @policy.break_length
    }
  }
}
