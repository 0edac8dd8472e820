# Pilgrim Group Departure Planner

This is a TCP server on which stewards plan when walking groups leave their camps. They give it the
paths with their capacities, and each group's size, route and permitted times. It projects each
group out along its paths and back, at every pace within its walking time ranges. Departures are
moved in a transaction, which is committed only if no path can go over its capacity at any minute.

## Running it
Build the server, and start it with the stewards' names and tokens.

    stet build
    STEWARDS=amina:a-long-random-token tmp/main --listen 127.0.0.1:7000 --data data

It saves the plan in the `--data` folder. It has no TLS, so use a trusted network or a tunnel.

`STEWARDS` is a list of `name:token` pairs, with commas and no spaces between them. A token has to
be 1 to 507 bytes of UTF-8, with no spaces, tabs, line breaks or other ASCII control characters, and
no token may appear twice. Make each one random and at least 16 bytes long, or it can be guessed.

A token with a double quote or a comma can't go in that list. For those, give `STEWARDS` as JSON,
with each token before its name. There, write a quote as `\"`, a backslash as `\\` and a `}` as
`\u007d`.

    STEWARDS='{"long\"random-token-1":"amina"}' tmp/main --listen 127.0.0.1:7000 --data data

If the setting is malformed, or has a token that isn't allowed, the server exits with code 2.

## An example
Start the server by the first command above, with a new data folder. Connect with any client that
sends lines, such as `nc 127.0.0.1 7000`, and sign in within 30 seconds. Here `>` marks what you
send, so don't type it. First commit three paths, and two groups that share a bridge.

    > AUTH a-long-random-token
    OK amina
    > BEGIN
    OK
    > PATH road 1000
    OK
    > PATH tunnel 1000
    OK
    > PATH bridge 500
    OK
    > GROUP near 300 DEPART 2027-05-16T06:00 WINDOWS 2027-05-16T05:00/2027-05-16T12:00 OUT road:10-15 bridge:5-8 STAY 30-40 BACK bridge:5-8 road:10-15
    OK
    > GROUP far 250 DEPART 2027-05-16T06:30 WINDOWS 2027-05-16T05:00/2027-05-16T12:00 OUT tunnel:60-80 bridge:5-8 STAY 30-40 BACK bridge:5-8 tunnel:60-80
    OK
    > COMMIT
    OK 5

Now `near` is delayed by half an hour. That could put it on the bridge, on its way back, just as
`far` gets there. So the commit is refused, and cursors show why.

    > BEGIN
    OK
    > SHIFT near +30
    OK
    > COMMIT
    ERR crowded bridge 2027-05-16T07:30/2027-05-16T07:41 PEAK 550 CAPACITY 500
    > DECLARE why BOTTLENECKS
    OK
    > FETCH why 10
    BOTTLENECK bridge 2027-05-16T07:30/2027-05-16T07:41 PEAK 550 CAPACITY 500
    CONTRIBUTOR far 250
    CONTRIBUTOR near 300
    OK 3
    > DECLARE load OCCUPANCY bridge 2027-05-16T07:29/2027-05-16T08:00
    OK
    > FETCH load 2
    MINUTE 2027-05-16T07:29 OUT 0 BACK 300 TOTAL 300 CAPACITY 500
    MINUTE 2027-05-16T07:30 OUT 250 BACK 300 TOTAL 550 CAPACITY 500
    OK 2

The transaction is still open. You could `MOVE` the group to one of its alternatives, but here it
has to keep its new time. So a replan moves the other group, and `CHANGES` lists both moves before
they're committed.

    > DECLARE times ALTERNATIVES near
    OK
    > FETCH times 10
    ALTERNATIVE 2027-05-16T06:19 SHIFT -11 EARLIEST 2027-05-16T05:00 LATEST 2027-05-16T06:19
    ALTERNATIVE 2027-05-16T08:36 SHIFT +126 EARLIEST 2027-05-16T08:36 LATEST 2027-05-16T10:34
    OK 2
    > REPLAN FROM 2027-05-16T06:00 KEEP near
    OK 1 WORST 11
    > DECLARE moves CHANGES
    OK
    > FETCH moves 10
    MOVED far FROM 2027-05-16T06:30 TO 2027-05-16T06:41 SHIFT +11
    MOVED near FROM 2027-05-16T06:00 TO 2027-05-16T06:30 SHIFT +30
    OK 2
    > COMMIT
    OK 2

## What a steward should know
**A path has one capacity for all time.** So narrowing it in mid-day can be refused over a crowd
that has already passed. The way round is a dummy group that takes the lost room, and that you name
after `KEEP`. These requests leave a path `q` of 1,000 with room for only 100 from 06:30 to 08:31.

    GROUP works 900 DEPART 2027-05-16T06:30 WINDOWS 2027-05-16T05:00/2027-05-16T12:00 OUT q:120-120 STAY 0-0 BACK q:1-1
    REPLAN FROM 2027-05-16T06:20 SPREAD KEEP works

**`stuck` doesn't mean that no plan exists.** A replan places each group once, and never goes back.
If you used `SPREAD`, send `RESUME` and try without it.

**A `SLOW` whose commit was never confirmed may have been saved.** Sending it again would then add
its minutes twice, so look at one of its groups first.

## The protocol
A request is one line, and the first has to be `AUTH token`. A reply ends with a line that begins
with `OK` or `ERR`. You may send several requests without waiting for the replies. But the server
stops reading while its replies are backed up, and after a minute of that it closes the connection.

A *name* is 1 to 32 characters from `a-z`, `0-9` and `-`. A *time* is local, as in
`2027-05-16T06:30`. A *period* is `time/time`, and leaves out its end. A *range* is the fewest and
the most minutes, as in `5-8`, and a *leg* is `path:range`.

| Request | What it does |
|-|-|
| `BEGIN` | Starts a transaction, which every change needs. |
| `PATH name capacity` | Adds a path, or changes how many people it holds at once. |
| `GROUP name size DEPART time WINDOWS period… OUT leg… STAY range BACK leg…` | Adds or replaces a group. Its whole journey has to fit in one window. |
| `DROP PATH name`, `DROP GROUP name` | Removes one. |
| `MOVE group time`, `SHIFT group minutes` | Changes a departure. The minutes may be negative. |
| `REPLAN FROM time [SPREAD] [KEEP group…]` | Moves departures until no bottleneck is left, as described below. |
| `SLOW path minutes FROM time` | Allows 1 to 600 more minutes on a path, as described below. |
| `COMMIT` | Saves all of the changes or none, and says how many paths and groups that was. If it's refused, the transaction stays open. |
| `ROLLBACK` | Discards the changes, as closing the connection does. |
| `RESUME` | After a change or a malformed line was refused, allows the rest to be committed. |
| `SHOW PATH name`, `SHOW GROUP name` | Shows one. |
| `DECLARE cursor subject` | Opens a cursor on the plan as it is now, with your own changes. |
| `FETCH cursor count` | Gives up to 1,000 rows, and then `OK` and their number. Fewer than `count` is the end. |
| `CLOSE cursor` | Closes it. |

| Subject | Its rows |
|-|-|
| `PATHS`, `GROUPS` | The requests that would make each one. |
| `OCCUPANCY path period` | For each minute, the people who may be on the path. A group that may be going either way is in both `OUT` and `BACK`, but once in `TOTAL`. |
| `BOTTLENECKS` | Each period in which a path may be over its capacity, and then each group that may be there. |
| `ALTERNATIVES group` | Each run of departures that would put the group in no bottleneck, if the others stay as they are. Each row begins with the run's nearest time, and the nearest run is first. |
| `CHANGES` | How your plan differs from the committed one: paths and then groups, each in the order of their listing. A group that differs only in its departure is `MOVED name FROM time TO time SHIFT +40`. Any other difference is the `PATH`, `GROUP` or `DROP` request that would make it. |

The word after `ERR` says what went wrong.

| Word | Meaning |
|-|-|
| `syntax`, `missing`, `full` | The line is malformed, names something that doesn't exist, or passes a limit. |
| `window` | The journey may not fit in any of the group's windows. A `SLOW` names the groups. |
| `crowded` | The commit would overfill a path, or a replan's held groups do. This gives one bottleneck. |
| `unslowed` | The commit would have groups, which it names, that one of its `SLOW`s missed. |
| `stuck` | A replan found no departure for the groups that it names. |
| `conflict` | You aren't up to date on the paths and groups that it names. Roll back, look at them, and start over. |
| `no-transaction`, `in-transaction`, `incomplete` | The request needs `BEGIN`, the end of the transaction, or `RESUME` first. |
| `denied`, `busy`, `too-long`, `canceled` | The connection is closed, because of a wrong token, a full server, a line that's too long or a shutdown. |
| `unsaved`, `unsure` | The commit wasn't saved, or may not have been, as when the disk fails. The connection is closed. |

### Replanning
`REPLAN` is a change within a transaction, and works on the latest committed plan with your own
changes. A group is *held* if it departs before the `FROM` time, or is named after `KEEP`. Held
groups are placed first, where they are. The others are taken in order of departure, and then of
name. A departure *fits* if the group's windows permit it, it isn't before the `FROM` time, and
every path has room for the group beside those placed so far.

1. Each in turn is placed at its own departure, if that fits.
2. Each of the rest in turn is placed at the fitting departure nearest its own, the earlier on a tie.

`SPREAD` skips step 1, so that many groups move a little rather than a few by hours. A reply such as
`OK 3 WORST 40` says how many groups moved, and the longest move in minutes. Each move counts as a
`SHIFT` of yours, and `CHANGES` lists them. A replan isn't a look.

A refused replan changes nothing, and gets the first of these that applies:
- `missing`, if a kept group doesn't exist.
- `crowded`, with the first bottleneck that a plan of just the held groups would list.
- `stuck`, naming each group that has no departure that fits, as a conflict names its rows.
- `full`, if the moves would pass the transaction's limit.

### Slow walking
`SLOW` is a change within a transaction, and works on the latest committed plan with your own
changes. In each group that departs at or after the `FROM` time, it adds the minutes to the slowest
time of every leg on the path, out or back. So 5 makes `p:8-10` into `p:8-15`, and sending it again
adds again.

A reply such as `OK 3` says how many groups it slowed. Each counts as a `SHIFT` of yours for looks
and conflicts, and `CHANGES` lists its `GROUP` line. Clear any bottlenecks before you commit, by
hand or by `REPLAN`.

A refused `SLOW` changes nothing, and gets the first of these that applies:
- `missing`, if the path doesn't exist, or you've dropped it.
- `full`, if a leg could then take over a week, or the groups would pass the transaction's limit.
- `window`, naming each group whose journey would no longer fit in any of its windows, as a conflict
  names its rows. Move those groups or widen their windows first.

A `SLOW` has *missed* a group if the plan that your `COMMIT` would make has it on that path,
departing at or after that time, and that `SLOW` didn't slow a group of its name. It doesn't matter
who added or moved it, or how. Each `SLOW` is judged alone, even one that slowed none, so a second
doesn't make up for the first. The commit is then refused, as in `ERR unslowed group x group y`,
naming each group once, as a conflict does. That comes after `conflict`, and before `full` and
`crowded`. The transaction stays open, and needs no look or `RESUME`. Move those groups to before
the time, or roll back and use the order that works:

1. Make your other changes, and `REPLAN`.
2. `SLOW`.
3. `REPLAN` from the `SLOW`'s time, which holds the groups that leave before it.

A `SLOW` is forgotten when its transaction ends. A group that a later commit adds, or moves into
those hours, keeps its own pace, and nobody is told. And a `GROUP` line for a slowed group replaces
its slowed legs, even in the same transaction.

### Looks and conflicts
You *look* at a path or group by `SHOW`, by fetching its row of `PATHS` or `GROUPS`, or by
committing a `PATH` or `GROUP` line for it. A fetched row is as old as its cursor. The other cursors
aren't looks, and nor is committing a `MOVE`, `SHIFT` or `DROP`. Inside a transaction, your own
change of any kind hides the committed row, so roll back before you look again.

A session remembers each row as you last saw it, with your own commits since, even before `BEGIN`.
Changing one that's no longer so is a `conflict` at the commit. If you haven't looked at it, it's
compared with the plan at `BEGIN`, except that a `SHIFT` simply adds to the latest departure.

A `PATH` or `GROUP` line for a committed row needs a look before it, even after your own `DROP` of
it. Without one, the commit is a `conflict` unless it leaves the row exactly as it is. So a file can
be reloaded, and only the lines that differ need a look. A new row needs none, so an old line can
still bring back a path or group that was dropped.

A conflict names every such row, paths and then groups, each in the order of their listing, as in
`ERR conflict path p group a group b`. After 100, it ends with `MORE` and the number of the others.
Named or not, any change to one of them is then a conflict again, until you've looked at it afresh.
Being shown that it's `missing` counts.

### Limits
A plan may have 10,000 paths and 50,000 groups. A group may have 32 windows and 40 legs, and a leg
or a stay may take a week. A line may be 512 bytes before you've signed in, and then 2 MB (2,097,152
bytes), so `KEEP` can name every group. A session may have 16 cursors.

With 50,000 groups that walk 8 legs each, the server needs about 200 MB, and moving one takes under
0.1 s. With every limit reached, that's about 1.3 GB and 1.5 s. A session that has listed 50,000
groups with a window each holds about 12 MB more until it closes, and it remembers the lines that it
commits too. A cursor or an open transaction keeps the rows that have since been replaced. Stewards
are trusted, and have no shares of the memory. So one of them can use it all, and it may be
another's connection that's then reset.

Bulk work is slower. Committing 50,000 new groups, each with 40 legs scattered over 10,000 paths,
takes about 20 s, and replacing them all about 50 s. Other commits wait meanwhile, but reads don't.
Each cursor in such a transaction takes at least 14 s and 350 MB. Each bottleneck that's listed costs
a pass over its path's groups, so 100,000 of them among 50,000 groups take 10 s.

Replanning one day of 50,000 groups takes about 1 s if they walk 8 legs each, and 5 s with 40. Other
stewards are served meanwhile. A month of them, on 20 routes and with a quarter of the groups stuck,
takes 2 to 20 s. If no two groups have the same route and windows, that's about 20 to 75 s, and up
to about 2 minutes if every leg also takes just a minute.

A plan that spans years may be slow. 10,000 moves take about 40 s if those groups are spread over
twelve years on the same 40 paths. 50,000 groups that all want the same minute, and have to queue
for seven years, take about 2 minutes. A replan runs on, and keeps a core busy, after you hang up.

A `SLOW` among 50,000 groups with 40 legs each takes from 0.1 s, if it slows none, to under 1 s and
about 200 MB if it slows them all. Other stewards are served meanwhile. Each one also holds up to
4 MB until its transaction ends, and adds up to 0.05 s to the commit.

## What's proved
The proofs begin once a line has been parsed, and end before a reply is put into words. They take
the store and the library's token check on trust, and say nothing of a request that panics. They
mostly say what an accepted request does. `stet prove` checks them, and `stet test --scripts` runs
the tests.

### The three promises
1. **No committed plan exceeds a path's capacity,** at any minute. The count misses no real walk.
   However many seconds a group takes over each leg and its stay, within their ranges, it's counted
   on the path that it's really on.
2. **A group stays together and within its permitted window.** It has one departure, and is counted
   once and in full wherever it may be. Every such walk is within one of its windows. That rests on
   a check that runs whenever a group is made, that its slowest journey fits in one.
3. **A failed rescheduling leaves every group with exactly its previous departure.** Only `COMMIT`
   saves anything, and it makes exactly your changes or else leaves the plan as it was. `OK` means
   that the store has accepted it. After a refusal, the transaction is still open, with the same
   changes. That leaves out `unsaved`, `unsure` and a lost connection.

Also, a connection can't read or change the plan until its token has been accepted.

### Changes
From here on, *your plan* is the one that was committed when the request began, with your own
changes.
- `BEGIN` starts with no changes, and `ROLLBACK` discards them.
- A change that's refused alters nothing, and that includes `REPLAN` and `SLOW`. After one, or a
  refused `BEGIN` or a malformed line, the transaction can't be saved until you send `RESUME`.
- `PATH`, `GROUP` and `DROP` change just what they name. `MOVE` sets one departure to the time
  given, `SHIFT` adds the minutes given, and neither changes anything else.
- A replan leaves your plan with no bottleneck, and changes only departures. It never moves a held
  group, and moves none to before the `FROM` time. No group that it moved had a fitting departure
  nearer its old one, or as near and earlier, with the others where they end up.
- A `SLOW` adds exactly its minutes to the slowest time of every leg on its path, in every group of
  your plan that departs at or after its time. It changes nothing else.

### Commits
- The planner refuses to save a transaction just when it has a conflict, has a `SLOW` that missed a
  group, or would make the plan too large or overfill a path.
- So each `SLOW` in a committed transaction has slowed every group that then uses its path and
  departs at or after its time, whoever has added or moved groups since. That goes by name, so it
  says nothing of the legs in a `GROUP` line that you sent after the `SLOW`.
- A refusal is over exactly the rows in conflict, exactly the groups that were missed, or a real
  bottleneck.

### Looks and conflicts
Here "you" are one connection, since a new one knows nothing of your earlier looks or conflicts.
- A row is in conflict if it differs from when you first changed it, or from how you remembered it
  at any of your changes, or if the change needed a look first. Each group that a `REPLAN` or a
  `SLOW` changes counts as a `SHIFT` of yours, and no other row counts.
- Only a `SHOW`, a `FETCH` or committing a row's line is a look, and being shown your own change
  isn't one. A `DECLARE` doesn't excuse a change that you haven't seen, and a `COMMIT` only brings
  you up to date on your own changes.
- Once `SHOW` has given you a row, your next `COMMIT` only changes it if it's still as you last saw
  it. If you were shown your own change, the row has to be as that change found it.
- Your `PATH` or `GROUP` line only changes a committed row if that's still as it was at your last
  look before the line, with your own commits since.
- After a conflict, you can't commit a change to one of its rows until you've looked again,
  whatever others commit.
- A connection never forgets the name of a row that it has seen, and remembers at most 371,000.

### Cursors
These rules are about your plan at the `DECLARE`, and a cursor that's fetched to its end, however
many rows are asked for at a time.
- `OCCUPANCY` gives each minute of the period in order, with the path's capacity and the sums of
  the groups that may be there.
- `BOTTLENECKS` covers every minute at which any path is over its capacity. Each row is a longest
  such period, with its true peak and capacity, and is followed by just the groups that may be in
  it, with their sizes.
- `ALTERNATIVES` offers a departure exactly when it's permitted and has room beside the other
  groups. If nothing has changed since, and the transaction isn't full, the group can be moved to
  it, and is then in no bottleneck of your plan.

## What's only tested
Two stewards' random requests are compared with a model that tries every walk. That and the other
tests cover the rest.
- Requests are parsed, and replies are written, as described here, and the example runs as shown. A
  valid request is accepted, and a line's length is limited.
- No group is counted where it can't be.
- A replan places groups in the order described, with or without `SPREAD`. A replan or a `SLOW` has
  the right numbers in its reply, and is only refused when it should be, with the right reason.
- `unslowed` comes before `full` and `crowded`. A refusal's names are in order, with the right
  `MORE`.
- `SHOW`, `PATHS`, `GROUPS` and `CHANGES` give the right rows, and just the right fetched rows count
  as looks. **The proofs on looks and conflicts rely on this.**
- A row that you haven't seen is compared with the plan at `BEGIN`. One fresh look ends a conflict,
  and a `SHOW` of your own change doesn't. Stewards' random reads and edits of one row lose no
  confirmed change.
- A name leads to the cursor that was last declared under it. Bottlenecks, contributors and
  alternatives come in order and only once, and an alternative begins with its run's nearest time.
- No reply depends on another steward's open transaction, and stewards who commit at once take
  turns.
- A confirmed commit survives a crash or a power failure, and neither those nor a full disk leave
  half of one. `unsaved` is true, and no reply waits for a later request.
- Only a steward's token is accepted, and one that can't sign in stops the server from starting.
- A large replan finishes in time, and other stewards are served meanwhile.
