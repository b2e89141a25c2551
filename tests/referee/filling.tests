// Judges who was sent to each empty tower.

import ../../src/state { Tower }
import ./books { Books, Person, doing, is_new_walk }
import ./sharing { most_picked }

pub fn check(books: Books, undecided: [Person]) {
  for at in 0..books.towers.size { check_staffing(books, at) }
  check_sharing_of_spares(books, undecided)
  check_shortest_walks(books, undecided)
}

fn check_staffing(books: Books, at: Int) {
  tower = books.towers[at]
  watchers = doing(books.people, :watch, tower)
  walkers = doing(books.on_time(), :walk, tower)
  expect watchers.size <= 1 and walkers.size <= 1
  expect (watchers + doing(books.people, :walk, tower)).all(p => p.suits(tower))
  if watchers.size + walkers.size > 0 { return }

  has_chain_coming = books.on_time().any(p => p.errand is some(:fill(goal)) and goal == at)
  for person in books.people.filter(p => may_be_sent(books, p, tower)) {
    expect not person.suits(tower)
    taken = taken_by_others(books, books.people, person)
    expect has_chain_coming or not books.chain_ends(person, taken).has(at)
  }
}

// No other way of sharing the guards would have sent more of them straight to open water's towers.
fn check_sharing_of_spares(books: Books, undecided: [Person]) {
  var just_sent = List<Person>()
  for id, person in books.people {
    if is_new_walk(person, undecided[id]) { just_sent.push(person) }
  }

  var openings = List<List<Text>>(), sent = 0
  for tower in books.exposed() {
    walkers = doing(books.on_time(), :walk, tower)
    if not walkers.all(p => just_sent.has(p)) { continue }
    sent += walkers.size
    able = books.people.filter(
      p => p.suits(tower) and (just_sent.has(p) or may_be_sent(books, p, tower))
    )
    openings.push(able.map(p => p.name))
  }

  expect sent == most_picked(openings)
}

// A guard who was sent to fill a tower had no shorter first walk to one that's just as urgent and
// is still waiting, and nobody of their kind who was left behind had a shorter one to theirs.
fn check_shortest_walks(books: Books, undecided: [Person]) {
  for id, was in undecided {
    person = books.people[id]
    if not is_new_walk(person, was) and person.errand == was.errand { continue }
    some(:fill(goal)) = person.errand else continue
    tower = books.towers[goal]
    walk = books.walk(was, books.position(person))
    if books.position(person) != goal {
      // No other chain with one handover starts nearer.
      is_short =
        doing(books.people, :watch, books.towers[books.position(person)]).any(p => p.suits(tower))
      taken = taken_by_others(books, undecided + books.people, person)
      for at, stop in books.towers {
        is_start = person.suits(stop) and doing(books.people, :watch, stop).any(p => p.suits(tower))
        if is_start and not taken.has(at) { expect is_short and walk <= books.walk(was, at) }
      }

      continue
    }

    for other_id, other in undecided {
      // However near a walker or a break is, a spare goes first.
      is_spare = other.task == :stand_by and books.people[other_id].task is :stand_by | :take_break
      if is_spare and other.suits(tower) { expect was.task == :stand_by }

      is_left = other.task == was.task and books.people[other_id] == other
      if is_left and other.suits(tower) and may_be_sent(books, other, tower) {
        expect walk <= books.walk(other, goal)
      }
    }

    for at, rival in books.towers {
      is_waiting =
        doing(books.people, :watch, rival).is_empty() and not books.awaited_towers().has(at)
      was_awaited = doing(undecided, :walk, rival).any(p => not books.is_late(p))
      is_as_urgent = rival.needs.size == tower.needs.size
        and books.closed.has(rival.name) == books.closed.has(tower.name)
      if is_waiting and not was_awaited and is_as_urgent and person.suits(rival) {
        expect walk <= books.walk(was, at)
      }
    }
  }
}

// A spare goes to any empty tower. Open water also cuts a break short, or turns a walker around if
// they're on time and aren't needed for other open water.
pub fn may_be_sent(books: Books, person: Person, tower: Tower) -> Bool {
  if person.task == :stand_by { return true }
  if books.closed.has(tower.name) { return false }
  if person.task != :walk { return person.task == :take_break }

  var goals: List<Int> = [books.position(person)]
  if person.errand is some(:fill(goal)) { goals.push(goal) }
  not books.is_late(person)
    and goals
      .map(at => books.towers[at])
      .all(goal => books.closed.has(goal.name) or not doing(books.people, :watch, goal).is_empty())
}

// The towers that somebody else has been sent to, and is on time for.
fn taken_by_others(books: Books, people: [Person], person: Person) -> List<Int> {
  people
    .filter(p => p.name != person.name and p.task == :walk and not books.is_late(p))
    .map(p => books.position(p))
}
