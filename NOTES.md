# Notes

## Open questions
- **Should a `GROUP` line that puts a slowed group back to its old pace be refused?** The ticket
  defines a missed group by its name, so such a line, later in the `SLOW`'s own transaction, is
  committed as it's written. Rule 16 is read in the same way.

## Rules that must always hold
1. No path ever has more people on it than its capacity, however fast or slowly each group walks
   within its stated ranges.
2. A group stays together: it has one departure, and counts once, in full, wherever it may be.
3. A group is only away from its camp within one of its permitted windows.
4. A rescheduling happens whole or not at all. If it fails, every group has exactly its previous
   departure, and if it's confirmed, it survives a crash.
5. Nobody sees my changes before I commit them, and my commit never overwrites a change that I
   couldn't have seen.
6. A time that I'm offered really fits, and a bottleneck names exactly the groups that may be in it.
7. Only a steward can read or change the plan.
8. A conflict leaves the plan alone, and names only rows that are in conflict.
9. Sending a refused transaction again, with no look in between, never gets it past a conflict.
   That's about one connection, since a new one knows nothing of my earlier conflicts.
10. My `PATH` or `GROUP` line never changes a committed path or group unless I've seen it as it now
    is, my own changes aside. Being shown my own uncommitted change, of any kind, isn't seeing it.
11. A replan that succeeds leaves my plan with no bottleneck, and changes only departures. One
    that's refused changes no group.
12. A replan never moves a held group, and moves none to before the `FROM` time.
13. No group that a replan moved had a fitting departure nearer its old one, with the others where
    they end up.
14. A `SLOW` that's accepted adds exactly its minutes to the slowest time of every leg on its path,
    in every group that departs at or after its time.
15. It changes nothing else in the plan, and one that's refused changes nothing.
16. When my transaction is committed, each `SLOW` in it has slowed every group that then uses its
    path and departs at or after its time.

## Other rules
- A window limits the whole journey. A group has to be back before it closes, even at its slowest.
- The return isn't a second departure. A group walks out, stays for a stated range of minutes and
  walks back, so a delay on the way out carries over.
- A capacity is the number of people on the path at one time, with both directions counted together.
- A group that has already left may be moved, since the server never looks at the clock. Only its
  `FROM` time tells a replan which groups have left.
- A replan works on the plan that was committed when it began. What others commit while it runs is
  met at my `COMMIT`, as a conflict or a bottleneck.
- A `SLOW` also works on the plan that was committed when it began. A group that anyone then adds,
  or moves to after its time, isn't slowed. My `COMMIT` then calls it `unslowed`, not a conflict.
- A `SLOW` only reads its path. It's neither a look at the path nor a change to it.
- If several kept groups don't exist, `missing` names the first after `KEEP`. One that I've dropped
  doesn't exist.
- A leg takes at least a minute, and a stay may take none. A group that's staying is on no path.
- A group is on one path at a time, so its own length has to be allowed for in the ranges.
- Nothing says that one leg's path joins the next. The stewards supply the routes.
- A journey can't run from one window into another, even if they touch or overlap.
- A capacity of 0 closes a path, and a path that's dropped while a group uses it counts as closed.
- Windows are checked at each change, and capacities only at the commit, so groups can swap times.
- A session reads the latest committed plan, even in a transaction. So an alternative isn't
  reserved, and another steward may take the room first.
- Declaring `ALTERNATIVES` for a group that I haven't been shown isn't a look, but my changes to it
  are then compared with the group as it was at `BEGIN`, or at the `DECLARE` if no transaction was
  open.
- Once `SHOW`, `PATHS` or `GROUPS` has shown me my own change, my later changes to that row are
  compared with the row that it was made from, even after a rollback. If I've never looked at it, it
  also has to be as it was at `BEGIN`, except for a `SHIFT`. A row of `CHANGES` doesn't tie me.
- A row that I've committed a line for, but never been shown, also has to be as it was at `BEGIN`,
  except for a `SHIFT`.
- A fetched row is as old as its cursor, even if all that has happened since is my own commit.
- A row's absence from a listing isn't a look at it.
- Lines carry no version. Rows are compared by value, so one that was changed and changed back isn't
  a conflict, unless I saw it, changed it or had a conflict over it in between. Nor is a change to a
  row that I only read.
- A cursor outlives its transaction, and declaring its name again replaces it.
- A transaction may touch 20,000 paths and 100,000 groups. A capacity or a size is at most
  10,000,000.
- A session that remembers 250,000 different names, existing or not, gets `full` for every `SHOW`,
  `DECLARE`, `FETCH` and `BEGIN`. Those in its committed lines and its conflicts count. It can still
  finish its transaction, and then has to reconnect.
- Any steward may change any group or path.
- A connection is closed after 30 seconds without signing in, 30 seconds over one line, or 30 idle
  minutes.
