// Judges who was sent to each rescue.

import ../../src/board { Board, Task }
import ../../src/state { Tower }
import ./books { Books, Person, doing }
import ./sharing { most_picked }

pub fn check(books: Books, board: Board, undecided: [Person]) {
  for tower in books.towers {
    check_backup(books, tower, board)
    check_choice_of_backup(books, tower, undecided)
  }

  check_sharing_of_backup(books, undecided)
}

fn check_backup(books: Books, tower: Tower, board: Board) {
  expect doing(books.people, :back_up, tower).all(p => p.suits(tower))
  expect books.rescues.has(tower.name) or party_at(books.people, tower).is_empty()
  expect board.short_of_backup.has(tower.name) == is_short(books, tower)
  if is_short(books, tower) { expect not books.people.any(p => could_back_up(p, tower)) }
}

fn check_choice_of_backup(books: Books, scene: Tower, undecided: [Person]) {
  party = party_at(books.people, scene)
  sent = undecided.filter(was => not was.is_on_rescue() and party.any(p => p.name == was.name))
  if sent.is_empty() { return }
  expect helpers_at(books, books.people, scene).size <= 1 + books.policy.backups
  expect is_short(books, scene) or not sent.any(was => books.is_late(was))

  left =
    undecided.filter(was => books.people.any(p => p.name == was.name and could_back_up(p, scene)))
  for chosen in sent {
    expect left.all(other => backup_rank(books, chosen, scene) <= backup_rank(books, other, scene))
  }

  // A guard whom both rescues could use went to the one whose turn it was. Those on time went
  // first.
  (helping, _, age) = backup_turn(books, books.people, scene)
  (had, had_late, _) = backup_turn(books, undecided, scene)
  for rival in books.towers.filter(tower => tower != scene and is_short(books, tower)) {
    (rival_helping, rival_late, rival_age) = backup_turn(books, books.people, rival)
    (_, rival_had_late, _) = backup_turn(books, undecided, rival)
    wanted = sent.count(p => p.suits(rival) and not books.is_late(p))
    if wanted > 0 {
      // No rescue is left short by a choice that someone else could have spared it.
      expect left.all(p => books.is_late(p))
      expect (had + wanted - 1, had_late, age) < (rival_helping, rival_had_late, rival_age)
    }

    wanted_late = sent.count(p => p.suits(rival) and books.is_late(p))
    if wanted_late > 0 {
      expect (helping, had_late + wanted_late - 1, age) < (rival_helping, rival_late, rival_age)
    }
  }
}

// README's order for backup, lowest first. Those within reach go by duty and then by their walk,
// and the rest by their walk. Ties go by duty, then by the towers between, and then to the
// freshest.
fn backup_rank(
  books: Books,
  person: Person,
  scene: Tower,
) -> ((Bool, Int, Duration), (Int, Int, Duration)) {
  usual_order: List<Task> = [:stand_by, :walk, :take_break, :watch]
  duty = usual_order.find(person.task) else panic("backup is on duty, and on no rescue")
  names = books.towers.map(tower => tower.name)
  to = names.find(scene.name) else panic("a rescue is on the beach")
  from = names.find_where(name => person.tower == name) else to
  walk = books.walk(person, to)
  group = if walk <= (books.policy.reach else walk) { duty } else { usual_order.size }
  ((books.is_late(person), group, walk), (duty, (to - from).abs(), person.watched))
}

// Lowest first: the rescue with the fewest who count, then the fewest late, and then the oldest.
fn backup_turn(books: Books, people: [Person], scene: Tower) -> (Int, Int, Int) {
  late = party_at(people, scene).count(p => books.is_late(p))
  (helpers_at(books, people, scene).size, late, books.rescues.find(scene.name) else 0)
}

// No other way of sharing the guards would have given the rescues more backup.
fn check_sharing_of_backup(books: Books, undecided: [Person]) {
  if not books.towers.any(tower => is_short(books, tower)) { return }

  var openings = List<List<Text>>(), sent = 0
  for scene in books.towers.filter(tower => books.rescues.has(tower.name)) {
    had = helpers_at(books, undecided, scene).size
    sent += helpers_at(books, books.people, scene).size - had
    able: List<Text> = undecided
      .filter(was => could_back_up(was, scene) and not books.is_late(was))
      .map(was => was.name)
    for _ in had..1 + books.policy.backups {
      if not able.is_empty() { openings.push(able) }
    }
  }

  expect sent == most_picked(openings)
}

fn is_short(books: Books, tower: Tower) -> Bool {
  books.rescues.has(tower.name)
    and helpers_at(books, books.people, tower).size < 1 + books.policy.backups
}

fn could_back_up(person: Person, tower: Tower) -> Bool {
  person.task != :absent and not person.is_on_rescue() and person.suits(tower)
}

fn party_at(people: [Person], tower: Tower) -> List<Person> {
  people.filter(p => p.is_on_rescue() and p.tower == tower.name)
}

// Those of the party who are in the water or on time.
fn helpers_at(books: Books, people: [Person], tower: Tower) -> List<Person> {
  party_at(people, tower).filter(p => not books.is_late(p))
}
