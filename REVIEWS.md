# Reviews

## 2027-01-08, at 63b8e45 (after `SLOW`)
**No bug found.**

### What I tried
All of it was on the built server, over TCP.
- 28,000 random transactions by one steward, with restarts, against a new minute-by-minute model.
  They had every kind of change, `SLOW`, `REPLAN` and the cursors. Every reply agreed.
- Odd times, numbers, bytes and tokens, both ends of the calendar, the edges of a window, of a
  leg's week, of the 8 KB line and of the 250,000 names, a `COMMIT` cut short, and strangers.
- Conflicts with old cursors, with `CHANGES`, with a dropped path and after a `crowded` commit. Six
  connections racing 270 `SLOW`s added exactly the 166 confirmed minutes, even after `kill -9`.
- `kill -9`, a shutdown and a hang-up during a large commit. Each left all of it or none.
- Data files cut short, damaged, removed, replaced in use and reached through a link, and two
  servers on one folder. See the last gap below.
- 50,000 groups of 40 legs: a `SLOW` of 32,000 took 0.3 s, a replan that moved 42,000 took 6 s, and
  another steward's `SHOW` waited at most 0.2 s. Over 30 days, with 8 legs each and half of the
  groups stuck, a replan took 20 s.

I didn't try a full disk, the timeouts or using up the memory.

### Gaps for the owner to decide
These follow the tickets or NOTES.md, but could hurt. The worst is first. Each starts from
`PATH p 100`, `PATH q 1000`, and groups a, b, c and d of 100 people at 06:00, 06:10, 06:20 and 06:30,
each with the window 05:00/12:00 and `OUT p:8-10 STAY 0-0 BACK q:10-10`.

1. **A replan can move groups into the slow hours at their old pace.** Send `SLOW p 5 FROM 06:30`,
   add x and y like a, and send `REPLAN FROM 06:00`. They go to 06:45 and 06:55, still with `p:8-10`,
   and `COMMIT` gives `OK 3`. If p takes the 15 minutes just allowed for, it has 200 people from
   06:55 to 07:00. Should such a move be slowed, refused or pointed out?
2. **A `SLOW` misses groups that someone moves past its time before I commit.** Amina sends
   `SLOW p 5 FROM 06:30`. Bilal commits `MOVE a 08:00` and `MOVE b 08:10`. Her `COMMIT` gives `OK 1`,
   a still has `p:8-10`, and neither is told. Should that be a conflict?
3. **Reloading an old file can undo a narrowed path, or a dropped group.** Bilal commits
   `PATH q 200`. A connection that hasn't looked at q commits `PATH q 1000`: `OK 1`. Likewise c's old
   line brings c back after his `DROP GROUP c`. README.md's "only the lines that differ need a look"
   is true just of groups that exist. Should raising a capacity need a look?
4. **Reconnecting gets past a conflict.** Amina's `MOVE d 08:20` is refused, since Bilal has shifted
   d. She sends the same lines on a new connection, with no look: `OK 1`, and his shift is gone. The
   ticket spoke of one connection, but rule 9 in NOTES.md says "never".
5. **A `SLOW` whose confirmation is lost may be added twice.** A `COMMIT` followed by a hang-up was
   saved. Sending it all again on a new connection adds again, so look first.
6. **`FROM` goes by departure, and not by when a group is on the path.** `SLOW q 5 FROM 06:01` leaves
   a alone, though it only reaches q at 06:08.
7. **One tight window stops a whole `SLOW`.** After `SLOW q 310 FROM 00:00`, one more minute gives
   `ERR window group d`. This is the open question in NOTES.md. Refusing seems the safe answer.
8. **The store doesn't stop for every accident to its files.** With 200 bytes cut from the journal
   after a `kill -9`, the server started without two confirmed commits, and only logged a torn end.
   After a clean stop, it refused to start. And when the data folder was swapped for a copy between
   two commits under 10 ms apart, the second got `OK` but was saved only in the old folder. With
   more time between them, it got `unsaved`.
