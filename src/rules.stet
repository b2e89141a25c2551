// The terms in which the claims state the rules. None of this runs, and it calls none of the code
// that it judges, apart from `is_qualified`, which has a claim of its own.

import ./board { Assignment, Board, Stretch }
import ./state { Duty, Errand, Guard, GuardId, State, TowerId }

part rules/towers, rules/backup, rules/breaks, rules/time, rules/cover, rules/board, rules/steps
