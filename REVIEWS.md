# Reviews

## 2027-01-08, after "Let a walker who is held up have more time"
One bug, which NOTES.md has as an open question, and six things for the owner to decide.

Unless it says otherwise, each case is on the ticket's beach. Towers A to D are 2, 4 and 6 minutes apart, ann, bo, cy and di are on them from 9:00, a break is due after 60 minutes, and the late time is 5.

### What was tried
All of it went through the Go package, from a caller that isn't committed.
- 30,000 generated days (1.6 million reports, with 57,000 accepted hold-ups) on up to 6 towers, with qualifications, bumps, reach, rescues and closures. Due times and hold-up refusals matched a separate model. A refusal changed nothing, a second tick gave no orders, every chain ended, and no open tower stayed empty that a chain could fill.
- Hold-ups that were repeated, delayed, just late or over the limit. Expected times that were zero, in another zone or at the ends of the range, and names with a NUL or bad UTF-8.
- Eight goroutines making 960,000 calls to one beach. The due time was right and memory stayed flat.
- 160 towers and 256 guards. The slowest call took 0.26 s, on a tick that found every walker late.

### Bug: a hold-up that's heard twice gives its time to the guard's next walk
Ed stands by at C, and flo at A.

| Report | Orders |
|-|-|
| 9:10, di is absent | ed to D, due at 9:21 |
| 9:14, ed is held up, and expects D at 9:44 | ed to D, due at 9:49 |
| 9:16, ed goes into the water at D | flo is backup |
| 9:18, the rescue at D is over | ed to D, due at 9:23 |
| The 9:14 message again, still dated 9:14 | **ed to D, due at 9:49** |

**The right answer:** he's still due at 9:23. The ticket's first "must hold", which is rule 12 in NOTES.md, says that "the same message heard twice gives no more time than once". The ticket also says that "the extra time belongs to that walk alone". NOTES.md reads rule 12 as being about one walk, but the ticket makes no such exception.

**What it did:** it gave him 26 more minutes. Without the repeat, a tick at 9:24 names ed as late and sends flo. With it, ticks at 9:24 and 9:49 name nobody and send nobody, while D is empty and flo stands by. It also gives him until 9:49 if his first walk ends with an absence and a new sign-in.

### For the owner to decide
These follow README.md and NOTES.md, but could hurt.
1. **One held-up relief can stop every break on the beach.** Allow 1 bump. Bo has watched since 9:00, ann since 9:01, and cy and di since 9:02. Ed stands by at A, flo at C and gus at D. At 10:00 ed is sent to A, to free bo, and at 10:01 he expects to be there at 10:30. The next turn is ann's, and her tower is in that move. So at 10:35 flo and gus are still idle beside cy and di, who have watched for 93 minutes. Each new hold-up extends the wait. SPEC.md begins with this very problem: "one late relief delays everybody".
2. **A held-up routine relief can keep another tower empty.** There are just A and B, and B needs surf. Ann, on A, and bo, on B, have it, and the spares ed and flo don't. At 10:00 ed is sent to relieve ann, and is then held up until 10:30. Bo is absent at 10:02. Flo could free ann for B, but isn't sent until ed is late, after 10:35. Ann watches both stretches meanwhile.
3. **A short delay near the end of a long walk puts off the alarm by the whole walk** (an open question in NOTES.md). Make the towers 20 minutes apart. Ed is sent from A to D at 9:10, due at 10:15. At 10:10 he expects to be there at 10:12, and becomes due at 11:10. The ticket's rule gives 10:17, and its 30-minute limit would allow 10:45 at most.
4. **A hold-up that's heard a second too late still sends a second guard** (an open question in NOTES.md). Ed is due at 9:21. His report at 9:21:01 is accepted, gives him no time, and itself sends flo. One dated 9:20 gives no time either, if a tick at 9:21:01 got in first. The ticket was written to save that walk.
5. **Backup whose arrival isn't reported empties the beach.** With no spares, bo goes in at B at 9:10 and ann is sent. If no arrival is reported, ticks take cy off at 9:18 and di at 9:28. All four stretches are then named for closing.
6. **Most stale messages are still believed,** as an earlier ticket chose. Bo's 9:10 "in the water", heard again after the rescue ended at 9:12, starts a new rescue and sends ann as backup. A "reopened" dated 9:05 reopens water that was closed at 9:10.

## 2027-01-08, a second review of the same code
Two more bugs, both in filling an empty tower by a chain, and four more things for the owner to decide. The bug above is still there.

The beach is the same, with no bumps. Only the qualifications named are needed or held, and guards walk at the given pace.

### What was tried
This looked at what the first review didn't: which chain is chosen, closed water, long days and many beaches. It all went through the Go package, from a caller that isn't committed.
- Towers that empty during a relief or another chain, and two that need chains at once.
- 4,000 ten-hour days on 2 to 8 towers, with qualifications, bumps and rescues, and guards who do as they're told. No report was refused. No day ended with a guard who had watched for six hours while an idle or resting one was qualified for their tower. A second process, with freed memory overwritten, gave the same orders.
- 160 towers and 256 guards, with mixed qualifications and a tower that nobody can fill, for three hours. The slowest call took 0.12 s.
- 150,000 beaches made and released, with flat memory, 10,000 alive at once, and `Release` racing a report. Policies with the largest and smallest values that are allowed.

### Bug 1: a relief is turned away from the very guard who could fill an empty tower
B needs surf, which ann, bo and di have. Ed, who doesn't, stands by at A.

| Report | Orders |
|-|-|
| 10:00, a tick | ed to A, due at 10:05 |
| 10:01, bo is absent | ann watches B too, and **ed to D, due at 10:18** |
| 10:13, ed arrives at D | di to B |
| 10:23, di arrives at B | di watches B |

**The right answer:** ed carries on to A, and ann goes to B. Both chains have two walks, and NOTES.md says that "of a guard's equally short chains to a tower, the one that starts nearest is taken". Ed is already at A, and D is 12 minutes away. The only walker bound for A is ed himself.

**What it did:** it sent him to the far end of the beach, and di most of the way back, so B was empty for 22 minutes. Without the 10:00 tick, the same absence sends ed to A, and B is filled in 2. If he reports from A at 10:02, that's refused.

### Bug 2: of two towers that could be filled at once, one waits while a spare stands by
B needs surf and C needs boat. Ann has both, bo and di have surf, and cy has boat. Ed stands by at A and flo at D, with neither.

| Report | Orders |
|-|-|
| 9:05, ed goes into the water at A | flo is backup, and arrives at 9:17 |
| 9:18, bo and cy are absent | ann watches B too, and C is named for closing |
| 9:20, the rescue is over | ed to A, and **flo stands by** |
| 9:20, ed arrives at A | **ann to B**, though only she can take C |
| 9:22, ann arrives at B | flo to D |
| 9:34, flo arrives at D | di to B |
| 9:44, di arrives at B | ann to C, where she arrives at 9:48 |

**The right answer:** both spares go at 9:20, ed to free ann for C, and flo to free di for B. That fills C at 9:26 and B at 9:42. README.md says that empty towers are filled "as many at once as qualifications allow", and NOTES.md that the walk ordered first is the shortest "that still lets the most towers be filled". NOTES.md's rule on sharing speaks only of guards who can go straight there, but neither of those sentences leaves out chains.

**What it did:** it filled one tower after the other, and moved ann twice. C was empty until 9:48. If B and C swap their needs, and bo and cy their qualifications, both spares are sent at 9:20.

### For the owner to decide
NOTES.md allows these, but they could hurt.
1. **A guard stays at closed water while open water has nobody.** With no spares, A is closed at 9:05, and cy and di are absent at 9:10. At 13:00 ann is still on A, and D is still uncovered and named for closing. Likewise, if D is closed and bo goes in at B, ann is taken as backup and A is named for closing, while di stays on D.
2. **A closed stretch can take the only spare, and stop every break.** D is closed at 9:05, and di is absent at 9:10. Ed, at C, is sent to D. At 14:00 ann, bo and cy have watched for five hours with no break, and ed is still watching closed water.
3. **A chain that's been overtaken keeps its walker from other open water.** B needs surf, which bo and di have. Bo is absent at 9:10, and ed is sent from A to D, to free di. At 9:11 flo signs in at C with surf, and is sent straight to B. Ann is absent at 9:12, and A is named for closing, but ed walks on away from it. He's turned around only when flo arrives, at 9:15.
4. **An absent guard who helps in a rescue is put back on duty.** Bo is absent at 9:05, and goes into the water at B at 9:10. When the rescue ends, he's told to stand by, with no sign-in, and is counted on as a spare until he's reported absent again.
