# Notes

## Open questions
None.

## Rules that must always hold
1. A routine move never leaves a tower empty, and nor does a handover. I leave my tower only once my relief has walked up.
2. Every open stretch has a named, qualified watcher, or is reported as uncovered and named for closing.
3. When a break becomes possible, it goes to the eligible guard who has watched longest.
4. Nobody is sent to a tower or a rescue that they aren't qualified for, and no tower has two guards, or two walkers who are on time.
5. Every rescue has its full backup, in the water or on time, or else is named as short, with nobody qualified left to send.
6. A report that's refused changes nothing, and a rescue is never refused if its names are known, whatever its date.
7. A guard who is late stays named as late until they arrive, are reported absent or in the water, or their rescue ends.
8. An older message never ends a newer rescue or closes reopened water.
9. Every call comes to an end.
10. No walk or backup is ordered with a new due time that the guard couldn't meet, at the given pace, from anywhere that they may be.
11. A late walker never keeps a tower empty, or a guard from a break, while a spare could go instead.
12. Being held up never brings a due time forward, and the same message heard twice gives a walk no more time than once.
13. Backup is never given more time.
14. A hold-up gives time only to a walk that had been ordered by its date, and never beyond the expected time plus the late time.
15. A held-up walker never delays a break that could be given without their move.
16. A guard who was reported absent is sent nowhere until they sign in.

## Other rules
- Only time on a tower counts as watching. It carries over from tower to tower, and is cleared by a whole break, or by an unbroken standby or absence that's as long. A break that's cut short is still owed.
- A break ends by the clock, with no report. A rescue earns no break by itself, so report a guard who needs to recover as absent.
- A guard is eligible for a break if they've watched for the policy's time, have no relief on the way, and the spare can take over their tower, directly or by a chain of qualified moves. A guard who is walking and on time is eligible as if at the tower ahead, and a spare who is due a break is eligible too.
- A chain goes only through the guards who are on towers now. A spare doesn't wait for one that another's walk will open, and may free a guard who has watched less.
- A tie for a break goes to the guard who is already off a tower, and then to the first along the shore.
- A relief is on the way only while the guard is on a tower, and the walk is on time and still leads there by qualified moves. Otherwise the guard has their turn back, and the walker carries on as they were told. A chain to an empty tower lapses in the same way.
- If the guard whose turn it is is caught up in another move, the spare waits for that move rather than give the break to someone else. A spare never waits for a walker who is late, or who has been given more time.
- While a walk that has been given more time lasts and is on time, its walker isn't eligible for a break, and nor is a guard who can be freed only through its move. They keep their time watched. The move covers the tower ahead, and that of the guard whom it's to free, unless another walker who is on time is bound there. That guard still has a relief on the way, so no second one is sent.
- Distance never changes whose turn it is for a break, or a spare's route. Of the spares who would be sent to free the same guard, one who has just been relieved goes, or else the nearest to that guard's tower, even if their first stop is another. They go even if they're the only one who could give another break, or are owed one themselves.
- A walker who is held up is due at the time that they expect plus the late time, if that's later than they were due, however long the walk. It's the same walk, for the same purpose, and their next order is timed as usual.
- A held-up report gives no time to a walker who is late at its board's time, even if it's the first report to find them late, or is dated before they were due. It's accepted, and they stay named as late.
- A held-up report that's dated before the board that ordered the walk is accepted, and gives no time. An equal date counts for the walk. More time, or a new purpose, doesn't make it a new walk.
- A held-up report is refused for an unknown guard, an unknown tower, a guard who isn't walking there (backup isn't), or an expected time more than 30 minutes after its board's, in that order. An expected time may be in the past, and repeated reports have no limit.
- A late walker holds no tower. From the report that finds them late, even a tick, it's filled, relieved or used in a chain as if nobody were walking there. They keep their order, and a late replacement is replaced in turn.
- A late walker who arrives takes over, and a walker bound there who is still on time becomes a spare. But if someone else has taken over that tower since they were sent, and it has a guard now, they become a spare there and no walk is withdrawn.
- Either of those spares may at once be sent to the same tower, if its guard is due a break. That's a new order, with a new due time.
- Among equally urgent empty towers, and guards of the same kind, the shortest first walk that still lets the most towers be filled is ordered first. Urgency goes by open water, then the fewest walks, and then the most qualifications needed. Of a guard's equally short chains to a tower, the one that starts nearest is taken.
- A walker's own walk never bars them from a chain to an empty tower. If their chain starts where they're already going, they keep that walk and its due time, with no new order. It's then for the empty tower, so a guard whom they were to relieve has their turn back.
- An empty tower on open water cuts a break short or turns a routine walker around. A closed stretch keeps its guard, but its tower is refilled only from standby, and nobody widens over it.
- The library only advises closing. A stretch is open until it's reported closed, and closed until it's reported reopened.
- A guard watches at most their own stretch and one next to it. One who is between two stretches that nobody else can watch takes the one that's earlier along the shore.
- Late backup doesn't count in the party. The report that finds them late, even a tick, sends someone else. The late guard keeps their order, and counts again if they arrive. Nobody is called back.
- Backup who never arrived is trusted again when the rescue ends, and may be sent to another on that same report.
- Backup comes off a tower if nobody else is within reach, even if that leaves a stretch to be closed. A reach has no upper limit. Beyond it, equally near guards go in the usual order of duties. Replacing late backup is a rescue move too, so it may take a relief who has only just arrived.
- With several rescues, the next free guard goes to the one with the fewest who count, then the fewest late, and then the oldest. Nobody is moved from one rescue to another.
- Late walkers are sent to a rescue that's short once everyone else has been shared out. They keep their old due time, so they're late backup from the start. The rescue stays short, and takes as many of them as are qualified, in turn with the other short rescues.
- A guard whom the other rescues can't do without is sent to one only if nobody else can go there, so as much backup goes as possible. Guards who can go straight to empty towers are shared in the same way.
- Anyone who has ever signed in may be reported in the water, whatever their duty or qualifications.
- An absent guard who goes into the water counts in that rescue's party, and is absent again when the rescue that they're on ends. Until then, their sign-in is refused as already on duty.
- A guard's place is the tower of their last sign-in, accepted arrival or going into the water. A sign-in that names none gives the first tower, even for a guard who was last seen elsewhere. Breaks and standby are taken on the spot.
- A guard may have got as far as any tower that they've been sent to since, even if that order was withdrawn. Their walk is measured from whichever of those, or their place, is farthest, and they're due after it plus the policy's late time.
- An arrival anywhere but where the guard was last sent is refused, and that tower's guard stays. So is one for a walk that has been withdrawn. Reporting a guard where they already are moves nobody.
- A "rescue over" for a rescue that's under way is out of date if it's dated before any accepted report of a guard going into that stretch's water. A repeated report counts, and so does one from an earlier rescue. Backup's arrival doesn't.
- A "closed" is out of date if it's dated before any accepted "reopened" for that stretch, even one that found it already open, and even if it's closed now.
- Those two rules compare the reports' own dates, to the microsecond, and accept an equal one. Any other report with an earlier date is accepted, and counts as no time passing.
- Only a replay takes back a wrong date that was accepted. Until it comes round, a "rescue over" or a "closed" that it makes out of date gets through if it's sent with the board's time.
- A date that's too far ahead is the reason given for a refusal, even if the report has other faults.
- Names and qualifications are compared exactly as they're spelled.
