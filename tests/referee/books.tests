// What the referee knows of a day, from the reports and the boards. Nothing is judged here.

import ../../lifeguard { Event, SignIn }
import ../../src/board { Assignment, Task }
import ../../src/state { Errand, Policy, Tower }

pub data Person {
  name: Text,
  qualifications: List<Text>,
  task: Task = :absent,
  tower: Text? = none,
  also_watches: Text? = none,
  errand: Errand? = none,
  // When they began this task.
  since: Moment,
  // When their walk or break should be over.
  until: Moment? = none,
  // Whether a hold-up has moved that.
  has_more_time: Bool = false,
  watched: Duration = 0s,
  place: Text? = none,
  // Their place, and every tower that they've been sent to since.
  may_be_at: List<Text> = [],
  // Whether someone else has taken over the tower since this walker was sent to it.
  is_overtaken: Bool = false,
}

pub fn Person.suits(self, tower: Tower) -> Bool {
  Set.of(@qualifications).has_all(Set.of(tower.needs))
}

pub fn Person.is_on_rescue(self) -> Bool { @task is :back_up | :rescue }

pub fn doing(people: [Person], task: Task, tower: Tower) -> List<Person> {
  people.filter(p => p.task == task and p.tower == tower.name)
}

pub fn is_new_walk(person: Person, was: Person) -> Bool {
  person.task == :walk and (was.task != :walk or was.tower != person.tower)
}

pub data Books {
  towers: List<Tower>,
  walking_times: List<Duration>,
  policy: Policy,
  now: Moment,
  people: List<Person> = [],
  closed: Set<Text> = Set(),
  // Oldest first.
  rescues: List<Text> = [],
  // Every report that was accepted, with its own date.
  log: List<(Moment, Event)> = [],
}

// --- Keeping the books ---

// Puts everyone where the clock and the event leave them, before the library has decided anything.
pub fn Books.hear_report(edit self, date: Moment, event: Event) {
  counted = if @is_too_far_ahead(date) { @now } else { date }
  @log.push((counted, event))
  @pass_time(max(counted, @now))
  match event {
    :tick => {}
    :signed_in(entry) => @hear_sign_in(entry)
    :arrived(at) => @hear_arrival(@id_of(at.guard), at.tower)
    :entered_water(at) => @hear_going_in(@id_of(at.guard), at.tower)
    :rescue_over(tower) => @hear_rescue_over(tower)
    :absent(guard) => @give_task(@id_of(guard), :absent)
    :closed(tower) => _ = @closed.add(tower)
    :reopened(tower) => _ = @closed.swap_remove(tower)
    :held_up(delay) => @hear_hold_up(@id_of(delay.guard), counted, delay.expected)
  }
}

// Takes the library's word for who was sent where and why, but not for when they're due.
pub fn Books.hear_decisions(edit self, guards: [Assignment], errands: [Errand?]) {
  for id, entry in guards {
    @give_task(id, entry.task, entry.tower)
    @people[id].also_watches = entry.also_watches
    @people[id].errand = errands[id]
  }
}

fn Books.pass_time(edit self, time: Moment) {
  elapsed = time - @now
  @now = time
  for id, person in copy @people {
    if person.task == :watch { @people[id].watched += elapsed }
    is_resting = person.task is :take_break | :stand_by | :absent
    if not is_resting or @now - person.since < @policy.break_length { continue }
    @people[id].watched = 0s
    if person.task == :take_break { @give_task(id, :stand_by) }
  }
}

fn Books.hear_sign_in(edit self, entry: SignIn) {
  if not @people.any(p => p.name == entry.guard) {
    @people.push(Person { name: entry.guard, qualifications: [], since: @now })
  }

  id = @id_of(entry.guard)
  @people[id].qualifications = entry.qualifications
  @give_task(id, :stand_by)
  @locate(id, copy (entry.tower else @towers[0].name))
}

fn Books.hear_arrival(edit self, id: Int, tower: Str) {
  person = copy @people[id]
  has_guard = @people.any(p => p.task == :watch and p.tower == tower)
  match person.task {
    :walk if @is_late(person) and person.is_overtaken and has_guard => @give_task(id, :stand_by)
    :walk => @hand_over(id, tower)
    :back_up => @give_task(id, :rescue, tower)
    else => {}
  }

  @locate(id, tower)
}

// The tower's guard gives way to the walker, and so does any other walker who is on time.
fn Books.hand_over(edit self, walker: Int, tower: Str) {
  for id, person in copy @people {
    if id == walker or person.tower != tower or person.is_on_rescue() { continue }
    if @is_late(person) { @people[id].is_overtaken = true } else { @give_task(id, :stand_by) }
  }

  @give_task(walker, :watch, tower)
}

fn Books.hear_going_in(edit self, id: Int, tower: Str) {
  _ = @rescues.push_unique(tower)
  @give_task(id, :rescue, tower)
  @locate(id, tower)
}

fn Books.hear_rescue_over(edit self, tower: Str) {
  @rescues.retain(other => other != tower)
  for id, person in copy @people {
    if not person.is_on_rescue() or person.tower != tower { continue }
    @give_task(id, if @is_signed_in(person) { :stand_by } else { :absent })
  }
}

// Whether the last that was heard of their coming and going is a sign-in.
fn Books.is_signed_in(self, person: Person) -> Bool {
  last = @log.last_where(((_, heard)) => match heard {
    :signed_in(entry) => entry.guard == person.name
    :absent(guard) => guard == person.name
    else => false
  })

  last is some((_, :signed_in(_)))
}

fn Books.hear_hold_up(edit self, id: Int, date: Moment, expected: Moment) {
  walker = copy @people[id]
  due = walker.until else panic("a walk has a due time")
  asked_for = expected + @policy.late_after
  if asked_for <= due or @is_late(walker) or date < walker.since { return }
  @people[id].until = asked_for
  @people[id].has_more_time = true
}

// A person who already has the task just carries on.
fn Books.give_task(edit self, id: Int, task: Task, tower: Text? = none) {
  was = copy @people[id]
  if (was.task, was.tower) == (task, tower) { return }

  var person = Person {
    name: was.name,
    qualifications: was.qualifications,
    task,
    tower,
    since: @now,
    watched: was.watched,
    place: was.place,
    may_be_at: was.may_be_at,
  }

  if task == :take_break { person.until = @now + @policy.break_length }
  if task is :walk | :back_up {
    // No order resets a late guard's due time.
    fresh = @now + @walk(was, @position(person)) + @policy.late_after
    person.until = if @is_late(was) { was.until } else { fresh }
    person.may_be_at.push(tower else panic("a walk has a tower"))
  }

  @people[id] = person
}

fn Books.locate(edit self, id: Int, place: Str) {
  @people[id].place = place
  @people[id].may_be_at = [place]
}

fn Books.id_of(self, name: Str) -> Int {
  @people.find_where(p => p.name == name) else panic("a report about a stranger was accepted")
}

// --- Reading them ---

pub fn Books.is_too_far_ahead(self, date: Moment) -> Bool { date > @now + 24h }

// The longest of the walks to a tower from each one where the person may be.
pub fn Books.walk(self, person: Person, to: Int) -> Duration {
  var longest = 0s
  for from, tower in @towers {
    if not person.may_be_at.has(tower.name) { continue }
    var total = 0s
    for at, time in @walking_times {
      if min(from, to) <= at < max(from, to) { total += time }
    }

    longest = max(longest, total)
  }

  longest
}

pub fn Books.is_late(self, person: Person) -> Bool {
  person.task != :take_break and person.until is some(due) and @now > due
}

// Nobody else can be counted on to finish a chain.
pub fn Books.on_time(self) -> List<Person> { @people.filter(p => not @is_late(p)) }

pub fn Books.position(self, person: Person) -> Int {
  @towers.find_where(tower => person.tower == tower.name) else -1
}

pub fn Books.awaited_towers(self) -> List<Int> {
  @on_time().filter(p => p.task == :walk).map(p => @position(p))
}

// The empty towers on open water.
pub fn Books.exposed(self) -> List<Tower> {
  @towers.filter(t => not @closed.has(t.name) and doing(@people, :watch, t).is_empty())
}

// The towers that `spare` could get taken over, by any number of handovers.
pub fn Books.chain_ends(self, spare: Person, avoided: [Int]) -> List<Int> {
  var ends = List<Int>(), freed: List<Person> = [spare]
  while freed.pop() is some(mover) {
    for at, tower in @towers {
      if ends.has(at) or avoided.has(at) or not mover.suits(tower) { continue }
      ends.push(at)
      freed += doing(@people, :watch, tower)
    }
  }

  ends
}
