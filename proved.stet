// The rules that are about several reports.

import ./lifeguard { Beach, Delay }
import ./src/board { Assignment }

// The same message heard twice gives no more time than once. The exception is one that was dated
// before the walk was ordered, and comes again with a later date, like a new report.
pub fn repeat_gives_no_time(
  edit beach: Beach,
  first: Moment,
  again: Moment,
  delay: Delay,
) -> ProofOnly<Bool> {
  claim if succeeds and (again <= first or (old beach).had_sent(delay.guard, first)) { result }

  once = beach.report(first, :held_up(delay))
  twice = beach.report(again, :held_up(delay))
  proof_only(
    every id,
    entry in once.guards {
      if is_same_walk(entry, twice.guards[id]) { twice.guards[id].until == entry.until }
    },
  )
}

spec fn is_same_walk(a: Assignment, b: Assignment) -> Bool {
  a.task == :walk and b.task == :walk and a.tower == b.tower
}
