# Notes

## Open questions
- **Should there be a way to take back a date that's less than 24 hours too late?** There's none but a replay. If such a date is on a guard going into the water, or on a "reopened", then a "rescue over" or a "closed" with the true date is refused there as out of date, until the wrong date comes round. Sending it with the board's time gets it accepted.
- **Should backup who never arrived be trusted again when the rescue ends?** They are, since the ticket ends their late warning there. They can be sent to another rescue on that same report, and then count until they're late again.

## Rules that must always hold
1. A routine move never leaves a tower empty. I leave my tower only once my relief has walked up.
2. Every open stretch has a named, qualified watcher, or is reported as uncovered and named for closing.
3. When a break becomes possible, it goes to the eligible guard who has watched longest.
4. Nobody is sent to a tower or a rescue that they aren't qualified for, and no tower has two guards.
5. Every rescue has its full backup, in the water or on time, or else is named as short, with nobody qualified left to send.
6. A report that's refused changes nothing, and a rescue is never refused if its names are known, whatever its date.
7. A guard who is late stays named as late until they arrive, are reported absent or in the water, or their rescue ends.
8. An older message never ends a newer rescue or closes reopened water.
9. Every call comes to an end.

## Other rules
- Only time on a tower counts as watching. It carries over from tower to tower, and is cleared by a whole break, or by an unbroken standby or absence that's as long. A break that's cut short is still owed.
- A break ends by the clock, with no report. A rescue earns no break by itself, so report a guard who needs to recover as absent.
- A guard is eligible for a break if they've watched for the policy's time, have no relief on the way, and the spare can take over their tower, directly or by a chain of qualified moves that avoids any tower whose walker is late. A guard who is walking is eligible as if at the tower ahead, and a spare who is due a break is eligible too.
- A chain goes only through the guards who are on towers now. A spare doesn't wait for one that another's walk will open, and may free a guard who has watched less.
- A tie for a break goes to the guard who is already off a tower, and then to the first along the shore.
- A relief is on the way only while the guard is on a tower, and the walk is on time and still leads there by qualified moves. Otherwise the guard has their turn back, and the walker carries on as they were told. A chain to an empty tower lapses in the same way.
- If the guard whose turn it is is caught up in another move, the spare waits for that move rather than give the break to someone else. A spare never waits for a walker who is late.
- A late walker bound for a tower isn't replaced while they keep that order, so report a missing one as absent. The tower waits, even if it's empty and a spare is idle.
- An empty tower on open water cuts a break short or turns a routine walker around. A closed stretch keeps its guard, but its tower is refilled only from standby, and nobody widens over it.
- The library only advises closing. A stretch is open until it's reported closed, and closed until it's reported reopened.
- A guard watches at most their own stretch and one next to it. One who is between two stretches that nobody else can watch takes the one that's earlier along the shore.
- Late backup doesn't count in the party. The report that finds them late, even a tick, sends someone else. The late guard keeps their order, and counts again if they arrive. Nobody is called back.
- Backup comes off a tower as a last resort, even if that leaves a stretch to be closed. Replacing late backup is a rescue move too, so it may take a relief who has only just arrived.
- With several rescues, the next free guard goes to the one with the fewest who count, then the fewest late, and then the oldest. Nobody is moved from one rescue to another.
- Late walkers are sent to a rescue that's short once everyone else has been shared out. They keep their old due time, so they're late backup from the start. The rescue stays short, and takes as many of them as are qualified, in turn with the other short rescues.
- A guard whom the other rescues can't do without is sent to one only if nobody else can go there, so as much backup goes as possible. Guards who can go straight to empty towers are shared in the same way.
- Anyone who has ever signed in may be reported in the water, whatever their duty or qualifications.
- An arrival anywhere but where the guard was last sent is refused, and that tower's guard stays. Reporting a guard where they already are moves nobody.
- A "rescue over" for a rescue that's under way is out of date if it's dated before any accepted report of a guard going into that stretch's water. A repeated report counts, and so does one from an earlier rescue. Backup's arrival doesn't.
- A "closed" is out of date if it's dated before any accepted "reopened" for that stretch, even one that found it already open, and even if it's closed now.
- Those two rules compare the reports' own dates, to the microsecond, and accept an equal one. Any other report with an earlier date is accepted, and counts as no time passing.
- A date that's too far ahead is the reason given for a refusal, even if the report has other faults.
- Names and qualifications are compared exactly as they're spelled.
