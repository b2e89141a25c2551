// The rules that are about several reports.

import ./lifeguard { Beach, Delay }
import ./src/board { Assignment }

// The same message heard twice gives no more time than once. The exception is one that was dated
// before the walk was ordered, and comes again with a later date, like a new report.
pub fn repeat_gives_no_time(
  edit beach: Beach,
  first: Moment,
  again: Moment,
  delay: Delay,
) -> ProofOnly<Bool> {
  claim if succeeds and (again <= first or had_sent(old beach, delay.guard, first)) { result }

  once = beach.report(first, :held_up(delay))
  twice = beach.report(again, :held_up(delay))
  proof_only(
    every id,
    entry in once.guards {
      if is_same_walk(entry, twice.guards[id]) { twice.guards[id].until == entry.until }
    },
  )
}

// Whether this guard already had their present task at that date.
spec fn had_sent(beach: Beach, guard: Str, date: Moment) -> Bool {
  every other in beach.state.guards {
    if other.name == guard { other.since <= date }
  }
}

spec fn is_same_walk(a: Assignment, b: Assignment) -> Bool {
  a.task == :walk and b.task == :walk and a.tower == b.tower
}
