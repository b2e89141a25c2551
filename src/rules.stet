// The terms in which the claims state the rules. None of this runs, and it calls none of the code
// that it judges, apart from `is_qualified`, which has a claim of its own.

import ../lifeguard { Delay, Event, GuardAt }
import ./board { Assignment, Board, Stretch }
import ./state { Duty, Errand, Guard, GuardId, State, TowerId }

part rules/reports, rules/towers, rules/backup, rules/breaks, rules/time, rules/hold_ups
part rules/cover, rules/board, rules/steps
