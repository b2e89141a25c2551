# Notes

## Rules that must always hold
1. A routine move never leaves a tower empty, and nor does a handover. A guard leaves their tower only once their relief has walked up.
2. Every open stretch has a named, qualified watcher, or is reported as uncovered and named for closing.
3. When a break becomes possible, it goes to the eligible guard who has watched longest.
4. Nobody is sent to a tower or a rescue that they aren't qualified for, and no tower has two guards, or two walkers who are on time.
5. Every rescue has its full backup, in the water or on time, or else is named as short, with nobody qualified left to send. Backup is never given more time.
6. A report that's refused changes nothing, and a rescue is never refused if its names are known, whatever its date.
7. An older message never ends a newer rescue or closes reopened water.
8. A guard who was reported absent is sent nowhere until they sign in.
9. No walk or backup is ordered with a new due time that the guard couldn't meet, at the given pace, from anywhere that they may be.
10. A guard who is late stays named as late until they arrive, are reported absent or in the water, or their rescue ends.
11. A late walker never keeps a tower empty, or a guard from a break, while a spare could go instead. A held-up walker never delays a break that could be given without their move.
12. A hold-up never brings a due time forward. It gives time only to a walk that had been ordered by its date, never beyond the expected time plus the late time, and no more if the same message is heard twice.
13. Every call comes to an end.

## Other rules

### Breaks
- Only time on a tower counts as watching. It carries over from tower to tower, and is cleared by a whole break, or by an unbroken standby or absence that's as long. A break ends by the clock, and one that's cut short is still owed.
- A rescue earns no break by itself, so report a guard who needs to recover as absent.
- A guard is eligible for a break if they've watched for the policy's time, have no relief on the way, and the spare can take over their tower, directly or by a chain. A walker who is on time is eligible as if at the tower ahead, and a spare who is due a break is eligible too. A tie goes to the guard who is already off a tower, and then to the first along the shore.
- A chain goes only through the guards who are on towers now. A spare doesn't wait for one that another's walk will open, and may free a guard who has watched less.
- A relief is on the way only while the guard is on a tower, and the walk is on time and still leads there by qualified moves. Otherwise the guard has their turn back, and the walker carries on as they were told. A chain to an empty tower lapses in the same way.
- A move is a walk that's on time. It takes in the tower ahead, and that of any guard whom it's to free. If the guard whose turn it is is caught up in one, the spare waits for it rather than give the break to someone else.
- If a move has been given more time, its walker and the guards who can be freed only through it are passed over instead, and keep their time watched. That leaves out the tower of the guard whom it's to free if another walker who is on time is bound there. That guard still has a relief on the way, so no second one is sent.
- Distance never changes whose turn it is, or a spare's route. Of the spares who would be sent to free the same guard, one who has just been relieved goes, or else the nearest to that guard's tower, even if their first stop is another. They go even if they're the only one who could give another break, or are owed one themselves.

### Empty towers and cover
- Urgency goes by open water, then the fewest walks, and then the most qualifications needed. Among equally urgent towers, and guards of the same kind, the shortest first walk that still lets the most towers be filled is ordered first. Of a guard's equally short chains to a tower, the one that starts nearest is taken.
- An empty tower on open water cuts a break short or turns a routine walker around. A closed stretch's tower is refilled only from standby, and nobody widens over it.
- A walker's own walk never bars them from a chain to an empty tower. If the chain starts where they're already going, they keep that walk and its due time, with no new order. It's then for the empty tower, so a guard whom they were to relieve has their turn back.
- A guard watches at most their own stretch and one next to it. One who is between two stretches that nobody else can watch takes the one that's earlier along the shore.
- The library only advises closing. A stretch is open until it's reported closed, and closed until it's reported reopened.

### Rescues
- Anyone who has ever signed in may be reported in the water, whatever their duty or qualifications. An absent guard counts in that party, and is absent again when the rescue that they're on ends. Until then, their sign-in is refused as already on duty.
- Backup may come off a tower even if that leaves a stretch to be closed. A reach has no upper limit. Beyond it, equally near guards go in the usual order of duties.
- With several rescues, the next free guard goes to the one with the fewest who count, then the fewest late, and then the oldest. Nobody is moved from one rescue to another.
- A guard whom the other rescues can't do without is sent to one only if nobody else can go there. Guards who can go straight to empty towers are shared in the same way.
- Late backup keeps their order, but doesn't count in the party until they arrive, and nobody is called back then. Replacing them is a rescue move, so it may take a relief who has only just arrived. If they never arrive, they're trusted again when the rescue ends, and may be sent to another on that same report.
- Late walkers are sent to a rescue that's short once everyone else has been shared out. They keep their old due time, so they're late backup from the start. The rescue stays short, and takes as many of them as are qualified, in turn with the other short rescues.

### Walks
- A guard's place is the tower of their last sign-in, accepted arrival or going into the water. A sign-in that names none gives the first tower, even for a guard who was last seen elsewhere. Breaks and standby are taken on the spot.
- A guard may have got as far as any tower that they've been sent to since, even if that order was withdrawn. Their walk is measured from whichever of those, or their place, is farthest.
- An arrival anywhere but where the guard was last sent is refused, and so is one for a walk that has been withdrawn. Reporting a guard where they already are moves nobody.
- Any report can find a walker or backup late, even a tick or their own hold-up, and that report sends someone else. A late walker's tower is filled, relieved or used in a chain as if nobody were walking there, and a late replacement is replaced in turn.
- A late walker who arrives takes over, and a walker bound there who is still on time becomes a spare. But if someone else has taken over that tower since they were sent, and it has a guard now, they become a spare there and no walk is withdrawn. Either spare may at once be sent to the same tower, with a new due time, if its guard is due a break.
- More time goes out as an order, but it's the same walk for the same purpose, and the walker's next order is timed as usual. A new purpose doesn't make it a new walk either.
- A hold-up is accepted but gives no time if the walker is late at its board's time, whatever its date, or if it's dated before the board that ordered the walk. An equal date counts for the walk. Its expected time may be in the past, and there's no limit on repeats.

### Dates and refusals
- A "rescue over" for a rescue that's under way is out of date if it's dated before any accepted report of a guard going into that water, even a repeated one or one from an earlier rescue. Backup's arrival doesn't count.
- A "closed" is out of date if it's dated before any accepted "reopened" for that stretch, even one that found it already open, and even if it's closed now.
- Those two rules compare the reports' own dates, to the microsecond, and accept an equal one. Any other report with an earlier date counts as no time passing. If a wrong date has made one of the two out of date, it gets through when it's sent with the board's time.
- A date that's too far ahead is the reason given for a refusal, even if the report has other faults. For a hold-up, the reasons are then an unknown guard, an unknown tower, a guard who isn't walking there, and an expected time that's too far ahead, in that order.
