// Judges each board by the rules in README.md and NOTES.md. It calls none of the library's code. It
// knows what went over the radio, and is told what each walk is for, which it doesn't take on
// trust.

import ../lifeguard { Event, Refusal }
import ../src/board { Board }
import ../src/state { Errand, Policy, Tower }
import ./referee/backup
import ./referee/books { Books }
import ./referee/breaks
import ./referee/cover
import ./referee/filling
import ./referee/orders
import ./referee/refusals

pub type Referee { books: Books }

pub fn Referee.new(
  towers: [Tower],
  policy: Policy,
  now: Moment,
  walking_times: [Duration],
) -> Referee {
  Referee { books: Books { towers, walking_times, policy, now } }
}

// Why the library should refuse this report, if it should.
pub fn Referee.refusal(self, date: Moment, event: Event) -> Refusal? {
  refusals.refusal(@books, date, event)
}

// Judges the answer to a report that was accepted. The referee never hears of a refused one, so
// anything that it changed shows on the next board.
pub fn Referee.judge(edit self, date: Moment, event: Event, board: Board, errands: [Errand?]) {
  // The checks compare everyone before the report, after it but `undecided`, and as they are now.
  before = copy @books.people
  were_on_time = @books.on_time()
  @books.hear_report(date, event)
  undecided = copy @books.people
  @books.hear_decisions(board.guards, errands)

  orders.check(@books, board, before, undecided)
  cover.check_handovers(@books, event, before, were_on_time, undecided)
  cover.check_watchers(@books, board)
  backup.check(@books, board, undecided)
  filling.check(@books, undecided)
  breaks.check(@books, before, undecided)
}
