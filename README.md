# Pilgrim Group Departure Planner

A TCP server on which stewards plan when walking groups leave their camps. It projects each group
out along its paths and back, at every pace within its walking time ranges. Departures are moved in
a transaction, which is committed only if no path can go over its capacity at any minute.

    stet build
    STEWARDS=amina:a-long-random-token tmp/main --listen 127.0.0.1:7000 --data data

`STEWARDS` is a list of `name:token` pairs, separated by commas. The plan is saved in the `--data`
folder. There's no TLS, so use a trusted network or a tunnel.

## An example
Connect with any client that sends lines, such as `nc 127.0.0.1 7000`. Here `>` marks what you
send. Delaying one group by half an hour could put it on the bridge, on its way back, just as
another gets there.

    > AUTH a-long-random-token
    OK amina
    > BEGIN
    OK
    > PATH road 1000
    OK
    > PATH tunnel 1000
    OK
    > PATH bridge 500
    OK
    > GROUP near 300 DEPART 2027-05-16T06:00 WINDOWS 2027-05-16T05:00/2027-05-16T12:00 OUT road:10-15 bridge:5-8 STAY 30-40 BACK bridge:5-8 road:10-15
    OK
    > GROUP far 250 DEPART 2027-05-16T06:30 WINDOWS 2027-05-16T05:00/2027-05-16T12:00 OUT tunnel:60-80 bridge:5-8 STAY 30-40 BACK bridge:5-8 tunnel:60-80
    OK
    > COMMIT
    OK 5
    > BEGIN
    OK
    > SHIFT near +30
    OK
    > DECLARE why BOTTLENECKS
    OK
    > FETCH why 10
    BOTTLENECK bridge 2027-05-16T07:30/2027-05-16T07:41 PEAK 550 CAPACITY 500
    CONTRIBUTOR far 250
    CONTRIBUTOR near 300
    OK 3
    > DECLARE load OCCUPANCY bridge 2027-05-16T07:29/2027-05-16T08:00
    OK
    > FETCH load 2
    MINUTE 2027-05-16T07:29 OUT 0 BACK 300 TOTAL 300 CAPACITY 500
    MINUTE 2027-05-16T07:30 OUT 250 BACK 300 TOTAL 550 CAPACITY 500
    OK 2
    > COMMIT
    ERR crowded bridge 2027-05-16T07:30/2027-05-16T07:41 PEAK 550 CAPACITY 500
    > DECLARE times ALTERNATIVES near
    OK
    > FETCH times 10
    ALTERNATIVE 2027-05-16T06:19 SHIFT -11 EARLIEST 2027-05-16T05:00 LATEST 2027-05-16T06:19
    ALTERNATIVE 2027-05-16T08:36 SHIFT +126 EARLIEST 2027-05-16T08:36 LATEST 2027-05-16T10:34
    OK 2
    > MOVE near 2027-05-16T06:19
    OK
    > COMMIT
    OK 1

## The protocol
A request is one line, and the first has to be `AUTH token`. A reply ends with a line that begins
with `OK` or `ERR`. You may send several requests without waiting for the replies.

A *name* is 1 to 32 characters from `a-z`, `0-9` and `-`. A *time* is local, as in
`2027-05-16T06:30`. A *period* is `time/time`, and leaves out its end. A *range* is the fewest and
the most minutes, as in `5-8`, and a *leg* is `path:range`.

| Request | What it does |
|-|-|
| `BEGIN` | Starts a transaction, which every change needs. |
| `PATH name capacity` | Adds a path, or changes how many people it holds at once. |
| `GROUP name size DEPART time WINDOWS period… OUT leg… STAY range BACK leg…` | Adds or replaces a group. Its whole journey has to fit in one window. |
| `DROP PATH name`, `DROP GROUP name` | Removes one. |
| `MOVE group time`, `SHIFT group minutes` | Changes a departure. The minutes may be negative. |
| `COMMIT` | Saves all of the changes or none, and says how many paths and groups that was. If it's refused, the transaction stays open. |
| `ROLLBACK` | Discards the changes, as closing the connection does. |
| `RESUME` | After a change or a malformed line was refused, allows the rest to be committed. |
| `SHOW PATH name`, `SHOW GROUP name` | Shows one. |
| `DECLARE cursor subject` | Opens a cursor on the plan as it is now, with your own changes. |
| `FETCH cursor count` | Gives up to 1,000 rows, and then `OK` and their number. Fewer than `count` is the end. |
| `CLOSE cursor` | Closes it. |

| Subject | Its rows |
|-|-|
| `PATHS`, `GROUPS` | The requests that would make each one. |
| `OCCUPANCY path period` | For each minute, the people who may be on the path. A group that may be going either way is in both `OUT` and `BACK`, but once in `TOTAL`. |
| `BOTTLENECKS` | Each period in which a path may be over its capacity, and then each group that may be there. |
| `ALTERNATIVES group` | Each run of departures that would put the group in no bottleneck, if the others stay as they are. Each row begins with the run's nearest time, and the nearest run is first. |

The word after `ERR` says what went wrong.

| Word | Meaning |
|-|-|
| `syntax`, `missing`, `full` | The line is malformed, names something that doesn't exist, or passes a limit. |
| `window` | The journey may not fit in any of the group's windows. |
| `crowded` | The commit would overfill a path. This gives one bottleneck. |
| `conflict` | Since you changed that path or group, someone else has committed a change to it. Roll back, and start again. |
| `no-transaction`, `in-transaction`, `incomplete` | The request needs `BEGIN`, the end of the transaction, or `RESUME` first. |
| `denied`, `busy`, `too-long`, `canceled` | The connection is closed, because of a wrong token, a full server, a line over 8 KB or a shutdown. |
| `unsaved`, `unsure` | The commit wasn't saved, or may not have been, as when the disk fails. The connection is closed. |

A plan may have 10,000 paths and 50,000 groups. A group may have 32 windows and 40 legs, and a leg
or a stay may take a week. A session may have 16 cursors. With 50,000 groups that walk 8 legs each,
the server needs about 200 MB, and moving one takes under 0.1 s. With every limit reached, that's
about 1.3 GB and 1.5 s.

## What's proved
These take the store's tables on trust.
- No committed plan has more people on a path than its capacity, at any minute. That counts each
  group once and in full, wherever it may be.
- The count misses no real walk. However many seconds a group takes over each leg and its stay,
  within their ranges, it's counted on the path that it's really on.
- Such a walk is always within one of the group's windows.
- A commit makes exactly the transaction's changes, or else leaves the plan as it was. It fails if
  a path or group that it changes is no longer as the transaction found it. Apart from that and
  the plan's size, its checks only refuse a plan that would overfill a path.
- `MOVE` changes one group's departure to the time given, and nothing else.
- The occupancy of each minute is the sum of the groups that may be there. A path's bottlenecks
  cover just the minutes when that's over its capacity, and each names just the groups that may be
  in it.
- A departure is among a group's alternatives exactly when it's permitted and has room beside the
  other groups.

## What's only tested
- Reading requests, recording them in a transaction, and writing replies. For cursors, that covers
  which plan and paths they look at, the order of their rows, and a bottleneck's peak. Two stewards'
  random requests are compared with a model that tries every walk, which also shows that no group
  is counted where it can't be.
- That uncommitted changes are private, and that stewards who commit at once take turns.
- That a confirmed commit survives a crash or a power failure, and that neither those nor a full
  disk leave half of one.
- That only a steward's token gets in.
