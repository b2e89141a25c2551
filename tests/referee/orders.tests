// Judges what the board tells each guard, who was moved, and what each walk is for.

import ../../src/board { Assignment, Board }
import ../../src/state { Errand }
import ./books { Books, Person, doing, is_new_walk }
import ./filling { may_be_sent }

pub fn check(books: Books, board: Board, before: [Person], undecided: [Person]) {
  check_board(books, board, before, undecided)
  check_moves(books, undecided)
  for id, was in undecided { check_errand(books, books.people[id], was) }
}

fn check_board(books: Books, board: Board, before: [Person], undecided: [Person]) {
  expect board.now == books.now
  expect board.guards.map(g => (g.guard, g.until, g.watched, g.place))
    == books.people.map(p => (p.name, p.until, p.watched, p.place))

  // The orders alone keep everyone up to date, and none is a repeat.
  expect board.orders == board.guards.filter(g => not before.any(was => knows(was, g)))

  // No order hides a late guard.
  expect board.late == books.people.filter(p => books.is_late(p)).map(p => p.name)
  expect board.late == undecided.filter(was => books.is_late(was)).map(was => was.name)
}

fn knows(person: Person, entry: Assignment) -> Bool {
  (person.name, person.task, person.tower, person.also_watches, person.until)
    == (entry.guard, entry.task, entry.tower, entry.also_watches, entry.until)
}

// The report was taken up, and everyone who has moved since is someone that the library may move.
fn check_moves(books: Books, undecided: [Person]) {
  for id, was in undecided {
    person = books.people[id]
    if person.task == was.task and person.tower == was.tower { continue }
    expect match was.task {
      :stand_by => person.task is :back_up | :walk | :take_break
      :take_break | :walk => person.task is :back_up | :walk
      :watch => person.task == :back_up
      :back_up | :rescue | :absent => false
    }
  }
}

fn check_errand(books: Books, walker: Person, was: Person) {
  errand = walker.errand else return
  if is_new_walk(walker, was) {
    expect can_be_done(books, walker, errand)
  } else {
    // An errand lasts exactly as long as it's on time and can be done, unless open water needs the
    // same walk.
    first = was.errand else panic("a walk has an errand")
    kept = if not books.is_late(walker) and can_be_done(books, walker, first) {
      first
    } else {
      Errand.lapsed
    }

    if errand != kept and errand is :fill(goal) {
      expect may_be_sent(books, Person { ..walker, errand: kept }, books.towers[goal])
      expect can_be_done(books, walker, errand)
    } else {
      expect errand == kept
    }
  }

  if errand is :relieve(_) { expect books.people.count(p => p.errand == errand) == 1 }
}

// Whether the handovers that start with this walk could carry out the errand.
fn can_be_done(books: Books, walker: Person, errand: Errand) -> Bool {
  goal: Int = match errand {
    :fill(at) if doing(books.people, :watch, books.towers[at]).is_empty() => at
    :relieve(id) if books.people[id].task == :watch => books.position(books.people[id])
    else => return false
  }

  stop = books.position(walker)
  stop == goal
    or doing(books.people, :watch, books.towers[stop]).any(p => books.chain_ends(p, []).has(goal))
}
