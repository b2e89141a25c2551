// Judges who got each break, which spare gave it, and which spares stayed idle.

import ./books { Books, Person, doing, is_new_walk }

pub fn check(books: Books, before: [Person], undecided: [Person]) {
  for id in 0..books.people.size {
    check_breaks(books, id, undecided)
    check_nearest_relief(books, id, before, undecided)
  }
}

fn check_breaks(books: Books, id: Int, undecided: [Person]) {
  person = books.people[id]
  if person.task == :stand_by {
    check_idle_spare(books, id)
  } else if person.task == :take_break {
    expect books.now - person.since < books.policy.break_length
    if undecided[id].task != :take_break { check_turn(books, id, id, undecided) }
  } else if new_relief(person, undecided[id]) is some(chosen) {
    check_turn(books, id, chosen, undecided)
    check_route(books, person, books.position(books.people[chosen]))
  }
}

fn check_turn(books: Books, spare: Int, chosen: Int, undecided: [Person]) {
  expect undecided[spare].task == :stand_by
  expect books.people[chosen].watched >= books.policy.watch_before_break
  for other in eligible(books, spare) {
    // Another spare who has only just set off may have been on standby when this one was asked.
    if other != spare and new_relief(books.people[other], undecided[other]) is not none { continue }
    expect turn(books, spare, chosen) <= turn(books, spare, other)
  }
}

// A relief who is qualified for the tower goes there, or bumps a guard shortly before it who is
// too.
fn check_route(books: Books, walker: Person, goal: Int) {
  stop = books.position(walker)
  if stop == goal or not walker.suits(books.towers[goal]) { return }
  expect 0 < goal - stop <= books.policy.max_bumps
  expect doing(books.people, :watch, books.towers[stop]).all(p => p.suits(books.towers[goal]))
}

// A spare with the same qualifications would have been sent to free the same guard, if it wasn't
// their own turn. None who was left behind, or sent for a later turn, should have gone first.
fn check_nearest_relief(books: Books, id: Int, before: [Person], undecided: [Person]) {
  chosen = books.people[new_relief(books.people[id], undecided[id]) else return]
  goal = books.position(chosen)
  for other, was in undecided {
    is_twin = Set.of(was.qualifications) == Set.of(books.people[id].qualifications)
    is_later = match new_relief(books.people[other], was) {
      some(next) =>
        (-books.people[next].watched, books.position(books.people[next])) > (-chosen.watched, goal)
      none => books.people[other].task is :stand_by | :take_break
    }

    if was.task == :stand_by and is_twin and is_later and was.watched < chosen.watched {
      expect (not was_watching(before, id), books.walk(undecided[id], goal))
        <= (not was_watching(before, other), books.walk(was, goal))
    }
  }
}

// A spare is idle only if nobody is eligible, or the guard whose turn it is is caught up in a move.
fn check_idle_spare(books: Books, spare: Int) {
  next = eligible(books, spare).min_by(id => turn(books, spare, id)) else return
  expect next != spare
  if books.people[next].task == :walk { return }

  expect not books.chain_ends(books.people[spare], towers_in_moves(books))
    .has(books.position(books.people[next]))
}

// The guard whom this report sent a person to relieve.
fn new_relief(person: Person, was: Person) -> Int? {
  if is_new_walk(person, was) and person.errand is some(:relieve(id)) { id } else { none }
}

fn was_watching(before: [Person], id: Int) -> Bool { before.get(id)?.task == :watch }

// The guards who are eligible for a break from `spare`.
fn eligible(books: Books, spare: Int) -> List<Int> {
  ends = books.chain_ends(books.people[spare], towers_in_moves_with_more_time(books))
  List.filled_by(books.people.size, id => id).filter(id => {
    person = books.people[id]
    has_post = person.task is :watch | :walk and not books.is_late(person)
    can_be_freed = id == spare or (has_post and ends.has(books.position(person)))
    has_relief = books.on_time().any(p => p.errand is some(:relieve(other)) and other == id)
    can_be_freed and not has_relief and person.watched >= books.policy.watch_before_break
  })
}

// Lowest first: whoever has watched longest, then the spare, and then the first along the shore.
fn turn(books: Books, spare: Int, id: Int) -> (Duration, Int) {
  (-books.people[id].watched, if id == spare { -1 } else { books.position(books.people[id]) })
}

// The towers that a spare could use only by waiting for a walker.
fn towers_in_moves(books: Books) -> List<Int> {
  var towers = books.awaited_towers()
  for walker in books.on_time() {
    if walker.errand is some(:relieve(id)) { towers.push(books.position(books.people[id])) }
  }

  towers
}

// The towers that a spare could use only by waiting for a walker who has been given more time.
fn towers_in_moves_with_more_time(books: Books) -> List<Int> {
  var towers = List<Int>()
  for walker in books.on_time().filter(p => p.task == :walk and p.has_more_time) {
    towers.push(books.position(walker))
    some(:relieve(id)) = walker.errand else continue
    if not books.awaited_towers().has(books.position(books.people[id])) {
      towers.push(books.position(books.people[id]))
    }
  }

  towers
}
