# Reviews

## 2027-01-08, at 63b8e45 (after `SLOW`)
**No bug found.**

### What I tried
All of it was on the built server, over TCP.
- 28,000 random transactions by one steward, with restarts, against a new minute-by-minute model.
  They had every kind of change, `SLOW`, `REPLAN` and the cursors. Every reply agreed.
- Odd times, numbers, bytes and tokens, both ends of the calendar, the edges of a window, of a
  leg's week, of the 8 KB line and of the 250,000 names, a `COMMIT` cut short, and strangers.
- Conflicts with old cursors, with `CHANGES`, with a dropped path and after a `crowded` commit. Six
  connections racing 270 `SLOW`s added exactly the 166 confirmed minutes, even after `kill -9`.
- `kill -9`, a shutdown and a hang-up during a large commit. Each left all of it or none.
- Data files cut short, damaged, removed, replaced in use and reached through a link, and two
  servers on one folder. See the last gap below.
- 50,000 groups of 40 legs: a `SLOW` of 32,000 took 0.3 s, a replan that moved 42,000 took 6 s, and
  another steward's `SHOW` waited at most 0.2 s. Over 30 days, with 8 legs each and half of the
  groups stuck, a replan took 20 s.

I didn't try a full disk, the timeouts or using up the memory.

### Gaps for the owner to decide
These follow the tickets or NOTES.md, but could hurt. The worst is first. Each starts from
`PATH p 100`, `PATH q 1000`, and groups a, b, c and d of 100 people at 06:00, 06:10, 06:20 and 06:30,
each with the window 05:00/12:00 and `OUT p:8-10 STAY 0-0 BACK q:10-10`.

1. **A replan can move groups into the slow hours at their old pace.** Send `SLOW p 5 FROM 06:30`,
   add x and y like a, and send `REPLAN FROM 06:00`. They go to 06:45 and 06:55, still with `p:8-10`,
   and `COMMIT` gives `OK 3`. If p takes the 15 minutes just allowed for, it has 200 people from
   06:55 to 07:00. Should such a move be slowed, refused or pointed out?
2. **A `SLOW` misses groups that someone moves past its time before I commit.** Amina sends
   `SLOW p 5 FROM 06:30`. Bilal commits `MOVE a 08:00` and `MOVE b 08:10`. Her `COMMIT` gives `OK 1`,
   a still has `p:8-10`, and neither is told. Should that be a conflict?
3. **Reloading an old file can undo a narrowed path, or a dropped group.** Bilal commits
   `PATH q 200`. A connection that hasn't looked at q commits `PATH q 1000`: `OK 1`. Likewise c's old
   line brings c back after his `DROP GROUP c`. README.md's "only the lines that differ need a look"
   is true just of groups that exist. Should raising a capacity need a look?
4. **Reconnecting gets past a conflict.** Amina's `MOVE d 08:20` is refused, since Bilal has shifted
   d. She sends the same lines on a new connection, with no look: `OK 1`, and his shift is gone. The
   ticket spoke of one connection, but rule 9 in NOTES.md says "never".
5. **A `SLOW` whose confirmation is lost may be added twice.** A `COMMIT` followed by a hang-up was
   saved. Sending it all again on a new connection adds again, so look first.
6. **`FROM` goes by departure, and not by when a group is on the path.** `SLOW q 5 FROM 06:01` leaves
   a alone, though it only reaches q at 06:08.
7. **One tight window stops a whole `SLOW`.** After `SLOW q 310 FROM 00:00`, one more minute gives
   `ERR window group d`. This is the open question in NOTES.md. Refusing seems the safe answer.
8. **The store doesn't stop for every accident to its files.** With 200 bytes cut from the journal
   after a `kill -9`, the server started without two confirmed commits, and only logged a torn end.
   After a clean stop, it refused to start. And when the data folder was swapped for a copy between
   two commits under 10 ms apart, the second got `OK` but was saved only in the old folder. With
   more time between them, it got `unsaved`.

## 2027-01-08, at d5bbde1 (where the review above didn't look)
**One bug: a replan of a crowded month takes minutes.** I found no wrong answer and no lost data.

### Bug: a replan takes minutes where seconds would do
**Input.** Commit paths p0 to p19, each with a capacity of 11,000, and 50,000 groups. For i from 0,
and rounding down, group i is:

- named `g` and i in five digits, with `20 + (37 * i) % 231` people;
- to depart `i * 42900 / 50000` minutes after 2027-05-16T00:00, with the one window
  `2027-05-16T00:00/2027-06-15T00:00`;
- routed `OUT` over the 20 paths from `p(i % 20)` on, wrapping round, and `BACK` over them in
  reverse. Every leg is `5-6`, and it has `STAY 30-40`.

Then send `BEGIN`, narrow every path to 10,700, and send `REPLAN FROM 2027-05-16T00:00 SPREAD`.

**The right answer** is `ERR stuck`, for 11,888 groups, within seconds. The plan is inside every
limit. A short C program that follows README.md's steps, with a count for each path and minute,
finds that number in 11 s. The ticket's minute is only for a one-day plan, but the slowest replan
that README.md warns of is 40 s, for twelve years.

**The program** gave that number after 211 s, on an idle machine. These are slow too, from the same
plan and without `SPREAD`. They were timed beside other runs, and each ends in `stuck`.

| Change before the `REPLAN` | The server | The C program |
|-|-|-|
| `SLOW p0 10 FROM 2027-05-16T00:00` | 145 s | not run |
| Every path narrowed to 9,000 | 109 s | 7 s |
| Every path narrowed to 5,000 | 335 s | 16 s |
| Only the first 10 paths of each route, out and back, and every capacity 1,500 | 84 s | 12 s |

One that succeeds can be as slow, though the plan is less likely. Take `PATH p 100`, `PATH q 100`
and 50,000 groups of 100, all at one minute, with an eight-year window and
`OUT p:5-8 q:5-8 STAY 30-40 BACK q:5-8 p:5-8`. That took 496 s, and 10,000 such groups took 17 s.
No one-day replan that I tried took over 5 s.

### What else I tried
All of it was on the built server, over TCP, and all of it was right.
- Four stewards' interleaved requests, with 160,000 commits, old cursors, `SLOW`, `REPLAN` and
  reconnects. Every conflict that README.md calls for was named, and one fresh look always cleared it.
- Commits that couldn't be written, because of a limit on file size, with other stewards' commits,
  cursors and transactions open. Nobody saw the unsaved changes, and later commits were saved.
- Using up 64 to 200 MB of memory. Only connections were lost, and a restart had the same plan.
- 40 `kill -9`s while the journal was being rewritten. No confirmed commit was lost.
- The timeouts, in real time: signing in, a dripped line, 30 idle minutes and backed-up replies.
- A commit, reads and new connections beside a 52 s commit. 1,500 commits at once. A client that
  closes its sending side, CR LF, a shutdown during a replan, and 22 odd `STEWARDS` settings.

I didn't try a disk that's really full, backups or data from an older build.

### More gaps for the owner to decide
The small plan is the one in the review above.

1. **A replan can't be stopped.** After its steward hung up on a slow one, it still used a whole
   core a minute later. While one ran, another steward's 20,000 `SHIFT`s took 7 s instead of 0.2 s.
2. **`SPREAD` can say `stuck` where a plain replan succeeds.** In the bug's input, a plain replan
   gives `OK 405 WORST 654` in 2 s. In the small plan, give d the window 06:30/06:50 and add x like
   a. `REPLAN FROM 06:00 SPREAD` gives `ERR stuck group d`, and without `SPREAD` it's
   `OK 1 WORST 40`. That follows the ticket, but a steward may take `stuck` to mean no plan exists.
3. **A long `KEEP` loses the transaction.** It has to fit in one 8 KB line. With 250 names of 32
   characters, or 1,200 like `g10000`, the reply is `ERR too-long` and the connection is closed.
4. **A token with a `"` stops the server without saying whose it is.** `amina:long"random-token-1`
   meets README.md's rule, but exits with code 2. The message does say to use a JSON form, which
   README.md doesn't mention.
