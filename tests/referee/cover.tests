// Judges who left a tower, and who watches each stretch.

import ../../lifeguard { Event }
import ../../src/board { Board }
import ../../src/state { Tower }
import ./books { Books, Person, doing }
import ./sharing { most_picked }

// `were_on_time` has those who weren't late before the clock moved.
pub fn check_handovers(
  books: Books,
  event: Event,
  before: [Person],
  were_on_time: [Person],
  undecided: [Person],
) {
  is_emergency = event is :absent(_) | :entered_water(_)
    or were_on_time.any(p => p.task == :back_up and books.is_late(p))
  for tower in books.towers {
    check_handover(books, tower, before, undecided, event, is_emergency)
  }
}

pub fn check_watchers(books: Books, board: Board) {
  for at in 0..books.towers.size { check_water(books, at, board) }
  check_widening(books, board)
}

fn check_handover(
  books: Books,
  tower: Tower,
  before: [Person],
  undecided: [Person],
  event: Event,
  is_emergency: Bool,
) {
  was = doing(before, :watch, tower).map(p => p.name)
  now = doing(books.people, :watch, tower).map(p => p.name)
  if was == now { return }

  if now is [relief] {
    expect event is :arrived(at) and at.guard == relief and at.tower == tower.name
  } else if doing(undecided, :watch, tower) is [last] {
    expect is_emergency and books.people.any(p => p.name == last.name and p.task == :back_up)
  } else {
    expect match event {
      :absent(guard) => guard == was[0]
      :entered_water(at) => at.guard == was[0]
      else => false
    }
  }
}

fn check_water(books: Books, at: Int, board: Board) {
  tower = books.towers[at]
  nearby = books.towers[max(at - 1, 0)..min(at + 2, books.towers.size)]
  helpers = books.people.filter(p => p.also_watches == tower.name)
  expect helpers.all(
    p => p.task == :watch and p.suits(tower) and nearby.any(t => p.tower == t.name)
  )

  watchers = (doing(books.people, :watch, tower) + helpers).map(p => p.name)
  is_uncovered = watchers.is_empty() and not books.closed.has(tower.name)
  expect board.stretches[at].watchers.sorted() == watchers.sorted()
  expect (board.stretches[at].cover == :uncovered) == is_uncovered
  expect board.to_close.has(tower.name) == is_uncovered
}

fn check_widening(books: Books, board: Board) {
  exposed = books.exposed()
  var choices = List<List<Text>>()
  for person in books.people.filter(p => p.task == :watch) {
    at = books.position(person)
    nearby = books.towers[max(at - 1, 0)..min(at + 2, books.towers.size)]
    open: List<Text> = nearby.filter(t => exposed.has(t) and person.suits(t)).map(t => t.name)
    expect if person.also_watches is some(stretch) { open.has(stretch) } else { open.is_empty() }
    if not open.is_empty() { choices.push(open) }
  }

  expect board.to_close.size == exposed.size - most_picked(choices)
}
