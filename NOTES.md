# Notes

## Open questions
- **Who is "eligible" for a break?** Taken to be a guard who has watched for the policy's time, has no relief on the way, and whose tower the spare guard can take over, directly or by a chain of qualified moves.
- **How much water can one guard watch?** Taken to be their own stretch and one next to it.
- **May backup come off a tower?** Yes, as a last resort, since someone is in the water. That can leave a stretch to be closed.
- **Should a late relief be replaced automatically?** It isn't, because the library can't tell where the guard is. It names them as late, and reporting them absent sends someone else.

## Rules that must always hold
1. A routine move never leaves a tower empty. I leave my tower only once my relief has walked up.
2. Every open stretch has a named, qualified watcher, or is reported as uncovered and named for closing.
3. When a break becomes possible, it goes to the eligible guard who has watched longest.
4. Nobody is sent to a tower or a rescue that they aren't qualified for, and no tower has two guards.
5. A rescue gets its backup at once, if anyone qualified can go.
6. A report that's refused changes nothing, and a rescue is never refused if its names are known.
