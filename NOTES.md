# Notes

## Rules that must always hold
1. No path ever has more people on it than its capacity, however fast or slowly each group walks
   within its stated ranges.
2. A group stays together: it has one departure, and counts once, in full, wherever it may be. It's
   only away from its camp within one of its permitted windows.
3. A rescheduling happens whole or not at all. A change, a replan or a `SLOW` that's refused changes
   nothing. A commit that fails leaves every group with exactly its previous departure, and one
   that's confirmed survives a crash.
4. Only a steward can read or change the plan, and nobody sees my changes before I commit them.
5. My commit never overwrites a change that I couldn't have seen. My `PATH` or `GROUP` line only
   changes a committed row that I've seen as it now is, my own changes aside, and being shown my own
   uncommitted change isn't seeing it. A conflict names only rows that are in conflict, and on that
   connection, trying again with no look in between never gets past it.
6. A time that I'm offered really fits, and a bottleneck names exactly the groups that may be in it.
7. A replan that succeeds leaves my plan with no bottleneck, and changes only departures. It never
   moves a held group, and moves none to before the `FROM` time. No group that it moved had a
   fitting departure nearer its old one, with the others where they end up.
8. A `SLOW` that's accepted adds exactly its minutes to the slowest time of every leg on its path,
   in every group that departs at or after its time, and changes nothing else. When my transaction
   is committed, it has slowed every group that then uses its path and departs at or after its time.
   That goes by name, so a `GROUP` line after a `SLOW` is committed as it's written.

## Other rules

### Journeys and paths
- A group walks out, stays for a stated range of minutes and walks back. The return isn't a second
  departure, so a delay on the way out carries over.
- A group has to be back before its window closes, even at its slowest. It can't run from one window
  into another, even if they touch or overlap.
- A leg takes at least a minute, and a stay may take none. A group that's staying is on no path.
- A group is on one path at a time, so its own length has to be allowed for in the ranges.
- Nothing says that one leg's path joins the next. The stewards supply the routes.
- A capacity counts both directions together. A capacity of 0 closes a path, and a path that's
  dropped while a group uses it counts as closed.

### Transactions and cursors
- Any steward may change any group or path.
- Windows are checked at each change, and capacities only at the commit, so groups can swap times.
- A group that has already left may be moved, since the server never looks at the clock.
- Neither an alternative nor a replan reserves any room, so another steward may commit a group into
  it first.
- If several kept groups don't exist, `missing` names the first after `KEEP`. One that I've dropped
  doesn't exist.
- A cursor outlives its transaction, and declaring its name again replaces it.

### Looks and conflicts
- Rows are compared by value, so one that was changed and changed back isn't a conflict, unless I
  saw it, changed it or had a conflict over it in between.
- A change to a row that I only read isn't a conflict. A `SLOW` only reads its path.
- A row's absence from a listing isn't a look at it.
- Even my own commit doesn't bring the rows of an older cursor up to date.
- Declaring `ALTERNATIVES` for a group that I haven't been shown ties my changes to the group as it
  was at `BEGIN`, or at the `DECLARE` if no transaction was open.
- Once `SHOW`, `PATHS` or `GROUPS` has shown me my own change, my later changes to that row are tied
  to the row that it was made from, even after a rollback. A row of `CHANGES` doesn't tie me.
- A row also has to be as it was at `BEGIN`, except for a `SHIFT`, if I've been shown only my own
  change to it and have never looked at it, or if I've committed a line for it and never been shown
  it.

### Limits
- A transaction may touch 20,000 paths and 100,000 groups. A capacity or a size is at most
  10,000,000.
- A session that remembers 250,000 different names, existing or not, gets `full` for every `SHOW`,
  `DECLARE`, `FETCH` and `BEGIN`. Those in its committed lines and its conflicts count. It can still
  finish its transaction, and then has to reconnect.
- A connection is closed after 30 seconds without signing in, 30 seconds over one line, or 30 idle
  minutes.
