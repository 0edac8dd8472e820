import ./minute
import ./office {
  Office, at, far_route, group_line, near_route, one_path_office, queue_line, queue_office,
  sample_office, short_trip,
}

fn Office.delay_far(edit self) { @run(["BEGIN", "SHIFT far +60", "COMMIT"], "bilal") }

// The line that far was made with.
fn far_line() -> Text { group_line("far", 250, "06:30", far_route) }

fn resized_far() -> Text { group_line("far", 240, "06:30", far_route) }

// Either would undo a delay. The MOVE needs no look, so it's only refused for being out of date.
fn overwrite_far() -> Text { each(resized_far(), "MOVE far {at("06:35")}") }

test "a line that was shown before another steward's move can't undo that move" {
  var office = sample_office()
  office.run(each("BEGIN;SHOW GROUP far", "SHOW GROUP far;BEGIN").split(';').list())
  office.delay_far()
  office.run([each(resized_far(), "MOVE far {at("06:35")}", "SHIFT far 5", "DROP GROUP far")])
  expect office.send("COMMIT") == "ERR conflict group far"
  expect office.send("COMMIT") == "ERR conflict group far"
  expect office.departure("far", "bilal") == "07:30"
}

test "what a steward was shown is remembered from one transaction to the next" {
  var office = sample_office()
  earlier = each(
    "SHOW GROUP far",
    "BEGIN;SHOW GROUP far;PATH lane 1;COMMIT",
    "BEGIN;SHIFT far 5;SHOW GROUP far;ROLLBACK",
    "BEGIN;SHOW GROUP far;SHIFT far 5;COMMIT",
  )
  office.run(earlier.split(';').list())
  office.delay_far()
  office.run(["BEGIN", overwrite_far()])
  expect office.send("COMMIT") == "ERR conflict group far"
}

test "a capacity that was shown before it changed can't be overwritten" {
  var office = sample_office()
  office.run(["SHOW PATH road"])
  office.run(["SHOW PATH road", "BEGIN", "PATH road 600", "COMMIT"], "bilal")
  office.run(["BEGIN", each("PATH road 1100", "DROP PATH road")])
  expect office.send("COMMIT") == "ERR conflict path road"
  office.run(["ROLLBACK", "SHOW PATH road", "BEGIN", "PATH road 700", "COMMIT"])
}

test "a name that was shown to be free can't be taken from a steward who has used it since" {
  var office = sample_office()
  (kind, line) = each(("path", "PATH new 1"), ("group", group_line("new", 1, "06:00", near_route)))
  expect office.send("SHOW {kind.upper_ascii()} new") == "ERR missing {kind} new"
  office.run(["BEGIN", line, "COMMIT"], "bilal")
  office.run(["BEGIN", line.replace("new 1", "new 2")])
  expect office.send("COMMIT") == "ERR conflict {kind} new"
}

test "without a look, a move made since BEGIN can be added to, but not overwritten" {
  var office = sample_office()
  office.run(["BEGIN"])
  office.delay_far()
  (line, reply, departure) = each(
    (resized_far(), "ERR conflict group far", "07:30"),
    ("MOVE far {at("06:35")}", "ERR conflict group far", "07:30"),
    ("SHIFT far 5", "OK 1", "07:35"),
  )
  if each(false, true) { office.run(["SHIFT far 0"]) }
  office.run([line])
  expect office.send("COMMIT") == reply
  expect office.departure("far", "bilal") == departure
}

test "a steward who has been shown the move, before a conflict or after it, may overwrite it" {
  var office = sample_office()
  office.run(["BEGIN", "SHOW GROUP far"])
  office.delay_far()
  if each(true, false) {
    expect office.departure("far") == "07:30"
  } else {
    office.run([resized_far()])
    expect office.send("COMMIT") == "ERR conflict group far"
    office.run(["ROLLBACK", "SHOW GROUP far", "BEGIN"])
  }

  office.run([resized_far(), "COMMIT"])
  expect office.departure("far", "bilal") == "06:30"
}

test "being told of one change doesn't let an old line undo the next" {
  var office = sample_office()
  (row, line, first, next) = each(
    ("GROUP far", resized_far(), "SHIFT far 1", "SHIFT far 60"),
    ("PATH road", "PATH road 1100", "PATH road 999", "PATH road 600"),
  )
  office.run(["SHOW {row}"])
  for change in [first, next] {
    office.run(["SHOW {row}", "BEGIN", change, "COMMIT"], "bilal")
    office.run(["BEGIN", line])
    expect office.send("COMMIT") == "ERR conflict {row.lower_ascii()}"
    office.run(["ROLLBACK"])
  }
}

test "being shown one's own change isn't being shown the move that it hides" {
  var office = sample_office()
  (line, departure) = each((resized_far(), "06:30"), ("MOVE far {at("06:35")}", "06:35"))
  office.run(["BEGIN", line])
  office.delay_far()
  expect office.departure("far") == departure
  office.run(["ROLLBACK", "BEGIN", overwrite_far()])
  expect office.send("COMMIT") == "ERR conflict group far"
}

fn show_far() -> Text { each("SHOW GROUP far", "DECLARE c GROUPS;FETCH c 9") }

test "being shown one's own MOVE or SHIFT doesn't let a line undo the move that it hid" {
  var office = sample_office()
  office.delay_far()
  office.run(["BEGIN", each("MOVE far {at("08:00")}", "SHIFT far 5", "SHIFT far 0")])
  office.run(show_far().split(';').list())
  office.run(["ROLLBACK"])
  expect office.attempt([far_line()]) == "ERR conflict group far"
}

test "after being shown one's own SHIFT, a move made since BEGIN can still only be added to" {
  var office = sample_office()
  office.run(["BEGIN"])
  office.delay_far()
  (next, reply) = each(
    ("MOVE far {at("06:35")}", "ERR conflict group far"),
    ("DROP GROUP far", "ERR conflict group far"),
    ("SHIFT far 5", "OK 1"),
    ("ROLLBACK;BEGIN;MOVE far {at("06:35")}", "OK 1"),
  )
  office.run("SHIFT far 5;{show_far()};{next}".split(';').list())
  expect office.send("COMMIT") == reply
}

test "looking at a change that was stale from the start doesn't let it undo a move" {
  var office = sample_office()
  office.run(each("SHOW GROUP far;BEGIN", "BEGIN").split(';').list())
  office.delay_far()
  office.run([overwrite_far()])
  office.run(each("SHOW GROUP far", "DECLARE c GROUPS;FETCH c 9").split(';').list())
  office.run(["ROLLBACK", "BEGIN", overwrite_far()])
  expect office.send("COMMIT") == "ERR conflict group far"
  expect office.departure("far", "bilal") == "07:30"
}

test "looking at a capacity that was stale from the start doesn't let it widen a narrowed path" {
  var office = sample_office()
  office.run(["SHOW PATH road"])
  office.run(["SHOW PATH road", "BEGIN", "PATH road 600", "COMMIT"], "bilal")
  office.run(["BEGIN", "PATH road 1100"])
  office.run(each("SHOW PATH road", "DECLARE c PATHS;FETCH c 9").split(';').list())
  office.run(["ROLLBACK", "BEGIN", "PATH road 1050"])
  expect office.send("COMMIT") == "ERR conflict path road"
}

test "neither one's own commits nor a change to what was only read is a conflict" {
  var office = sample_office()
  office.run(["SHOW GROUP far", "SHOW GROUP near", "SHOW PATH road"])
  for i in 0..2 {
    office.run(["BEGIN", "SHIFT near -5", "PATH road {900 + i}"])
    if i == 0 { office.delay_far() }
    expect office.send("COMMIT") == "OK 2"
  }
}

test "a path and a group of one name are separate rows" {
  var office = queue_office()
  expect office.attempt(["PATH a 50"], "third") == "OK 1"
  lines: List<Text> = ["PATH a 60", queue_line("a", "06:00").replace(" 100 ", " 90 ")]
  office.run(["SHOW PATH a"])
  expect office.attempt(lines) == "ERR conflict group a"
  office.run(["SHOW GROUP a"], "bilal")
  expect office.attempt(lines, "bilal") == "ERR conflict path a"
  office.run(["SHOW GROUP a"])
  expect office.attempt(lines) == "OK 2"
}

test "a session that has seen too many names can read no more, but can still commit" {
  set_time_limit(120s)
  var office = sample_office()
  office.run(["BEGIN", "SHIFT far 5", "DECLARE c GROUPS"])
  for i in 0..250_000 {
    expect office.send("SHOW GROUP g{i}") == "ERR missing group g{i}"
  }

  for line in ["SHOW GROUP far", "SHOW PATH road", "FETCH c 9", "DECLARE d ALTERNATIVES far"] {
    expect office.send(line) == "ERR full the limit is 250000 names seen by a session"
  }

  office.run(["CLOSE c", "SHIFT far 5", "COMMIT"])
  expect office.departure("far", "bilal") == "06:40"
  expect office.send("BEGIN") == "ERR full the limit is 250000 names seen by a session"
}

test "the names in a commit's lines or in a conflict count toward a session's limit" {
  set_time_limit(120s)
  var office = sample_office()
  for i in 0..249_999 { _ = office.send("SHOW GROUP g{i}") }
  expect office.attempt(["SHIFT near -5"]) == "OK 1"
  office.run(["BEGIN", "PATH lane 1", "SHIFT far 5"])
  has_conflict = each(false, true)
  if has_conflict { office.delay_far() }
  expect office.send("COMMIT") == if has_conflict { "ERR conflict group far" } else { "OK 2" }
  expect office.send("BEGIN") == "ERR full the limit is 250000 names seen by a session"
  expect office.send("COMMIT")
    .starts_with(if has_conflict { "ERR incomplete" } else { "ERR no-transaction" })
}

// ## Replacing a path or group

test "a new group can't replace one of the same name that was added after the listing" {
  var office = one_path_office()
  expect office.rows("GROUPS") == []
  expect office.attempt([short_trip("b", 300)], "bilal") == "OK 1"
  expect office.attempt([short_trip("b", 20)]) == "ERR conflict group b"
  expect office.rows("GROUPS") == [short_trip("b", 300)]
}

test "committing a line is a look, so a later change by another steward is a conflict" {
  var office = sample_office()
  expect office.attempt([far_line(), "PATH road 1000"]) == "OK 2"
  expect office.attempt(["PATH road 900"]) == "OK 1"
  expect office.attempt(["SHOW PATH road", "PATH road 600", "SHIFT far 60"], "bilal") == "OK 2"
  expect office.attempt(["PATH road 1100", each(resized_far(), "SHIFT far 5")])
    == "ERR conflict path road group far"
}

test "committing a MOVE or a SHIFT isn't a look, and doesn't spoil one" {
  var office = sample_office()
  expect office.attempt([far_line()]) == "OK 1"
  (steward, reply) = each(("amina", "OK 1"), ("bilal", "ERR conflict group far"))
  expect office.attempt([each("SHIFT far 5", "MOVE far {at("06:35")}")], steward) == "OK 1"
  expect office.attempt([resized_far()], steward) == reply
}

test "a file can be reloaded, and only the lines that differ need a look" {
  var office = sample_office()
  file = [
    "PATH road 900",
    "DROP PATH bridge",
    "PATH bridge 500",
    "DROP GROUP near",
    group_line("near", 300, "06:00", near_route),
    resized_far(),
  ]
  expect office.attempt(file) == "ERR conflict path road group far"
  office.run(["SHOW PATH road", "SHOW GROUP far"])
  expect office.attempt(file) == "OK 4"
}

test "a PATH line with no look before it has to leave the path exactly as it is" {
  var office = sample_office()
  expect office.attempt(["PATH lane 5"], "bilal") == "OK 1"
  (lines, is_accepted) = each(
    ("PATH lane 4", false),
    ("PATH lane 5;DROP PATH lane", false),
    ("DECLARE c PATHS;PATH lane 5;FETCH c 9;PATH lane 6", false),
    ("DECLARE c OCCUPANCY lane {at("06:00")}/{at("06:01")};FETCH c 9;PATH lane 6", false),
    ("SLOW lane 5 FROM {at("06:00")};PATH lane 6", false),
    ("PATH lane 6;PATH lane 5", true),
    ("DROP PATH lane", true),
    ("DECLARE c PATHS;FETCH c 9;PATH lane 6", true),
  )
  expect office.attempt(lines.split(';').map(line => copy line))
    == if is_accepted { "OK 1" } else { "ERR conflict path lane" }
}

test "an old line needs no look to bring back a row that was dropped" {
  var office = sample_office()
  expect office.attempt(["DROP GROUP far", "DROP PATH tunnel"], "bilal") == "OK 2"
  expect office.attempt(["PATH tunnel 1000", far_line()]) == "OK 2"
}

test "a GROUP line with no look before it has to leave the group exactly as it is" {
  var office = sample_office()
  same = far_line()
  (lines, is_accepted) = each(
    ("{same};SHIFT far 5", false),
    ("{same};DROP GROUP far", false),
    ("{same};SHOW GROUP far;{resized_far()}", false),
    ("{same};DECLARE c GROUPS;ROLLBACK;BEGIN;FETCH c 9;{resized_far()}", false),
    ("DROP GROUP far;SHOW GROUP far;ROLLBACK;BEGIN;{resized_far()}", false),
    ("DECLARE c GROUPS;{same};FETCH c 9;{resized_far()}", false),
    ("DECLARE c ALTERNATIVES far;SHIFT far 5;COMMIT;BEGIN;{resized_far()}", false),
    ("SHIFT far 5;SHOW GROUP far;{resized_far()}", false),
    ("{resized_far()};{same};SHIFT far 5;SHIFT far -5", true),
    ("{same};COMMIT;BEGIN;{resized_far()}", true),
    ("SHOW GROUP far;{same};SHOW GROUP far;{resized_far()}", true),
  )
  expect office.attempt(lines.split(';').map(line => copy line))
    == if is_accepted { "OK 1" } else { "ERR conflict group far" }
}

test "one's own shift doesn't bring an old cursor's row up to date" {
  var office = sample_office()
  office.run(["DECLARE c GROUPS"])
  office.delay_far()
  expect office.attempt(["SHIFT far 5", "FETCH c 9"]) == "OK 1"
  expect office.attempt([resized_far()]) == "ERR conflict group far"
}

test "a row that one has committed but never been shown still has to be as it was at BEGIN" {
  var office = sample_office()
  expect office.attempt([far_line()]) == "OK 1"
  office.delay_far()
  office.run(["BEGIN"])
  expect office.attempt(["SHIFT far -60"], "bilal") == "OK 1"
  office.run([resized_far()])
  expect office.send("COMMIT") == "ERR conflict group far"
}

// ## After a conflict

test "sending a refused transaction again doesn't undo the move that it was refused for" {
  var office = sample_office()
  office.run([each("SHOW GROUP far", "SHOW GROUP near"), "BEGIN", resized_far()])
  office.delay_far()
  expect office.send("COMMIT") == "ERR conflict group far"
  office.run(["ROLLBACK"])
  line = each(
    resized_far(),
    group_line("far", 250, "07:30", far_route),
    "MOVE far {at("06:35")}",
    "SHIFT far 5",
    "DROP GROUP far",
  )
  for _ in 0..2 { expect office.attempt([line]) == "ERR conflict group far" }

  expect office.departure("far") == "07:30"
  expect office.attempt([line]) == "OK 1"
}

test "a refused COMMIT stays refused, though the move has been taken back" {
  var office = sample_office()
  office.run(["BEGIN", "SHIFT far 5"])
  for minutes in [60, -60] {
    office.run(["BEGIN", "SHIFT far {minutes}", "COMMIT"], "bilal")
    expect office.send("COMMIT") == "ERR conflict group far"
  }
}

test "after a conflict, only a new look at the committed row will do" {
  var office = sample_office()
  office.run(["SHOW GROUP far"])
  office.delay_far()
  office.run(["DECLARE old GROUPS", "BEGIN", "SHIFT far 5"])
  expect office.send("COMMIT") == "ERR conflict group far"
  (between, is_look) = each(
    ("SHOW GROUP far;ROLLBACK", false),
    ("DECLARE c GROUPS;ROLLBACK;FETCH c 9", false),
    ("ROLLBACK;FETCH old 9", false),
    ("ROLLBACK;DECLARE c ALTERNATIVES far;FETCH c 9", false),
    ("ROLLBACK;BEGIN;{resized_far()};SHOW GROUP far;ROLLBACK", false),
    ("ROLLBACK;DECLARE old GROUPS;FETCH old 9", true),
    ("ROLLBACK;SHOW GROUP far;FETCH old 9", true),
  )
  office.run(between.split(';').list())
  expect office.attempt(["SHIFT far 5"]) == if is_look { "OK 1" } else { "ERR conflict group far" }
}

test "being shown that a group is missing is a look, and a listing without it isn't" {
  var office = sample_office()
  office.run(["SHOW GROUP far"])
  office.run(["BEGIN", "DROP GROUP far", "COMMIT"], "bilal")
  for _ in 0..2 {
    expect office.attempt([resized_far()]) == "ERR conflict group far"
    _ = office.rows("GROUPS")
  }

  expect office.send("SHOW GROUP far") == "ERR missing group far"
  expect office.attempt([resized_far()]) == "OK 1"
}

test "a row that a conflict only counted needs a look too" {
  var office = Office()
  lines = List.filled_by(101, i => "PATH p{100 + i} 1")
  office.run(["BEGIN"])
  for line in lines { office.run([line]) }
  expect office.attempt(lines, "bilal") == "OK 101"
  expect office.send("COMMIT").ends_with("path p199 MORE 1")
  office.run(["ROLLBACK"])
  expect office.attempt([each("PATH p200 2", "PATH p200 1")]) == "ERR conflict path p200"
}

// ## Cursors

test "a cursor's row is as old as the cursor, whenever it's fetched" {
  var office = sample_office()
  (before, after) = each(
    ("DECLARE c GROUPS;FETCH c 9", "BEGIN"),
    ("DECLARE c GROUPS", "BEGIN;FETCH c 9"),
    ("DECLARE c GROUPS", "BEGIN;SHIFT far 5;FETCH c 9"),
    ("BEGIN;SHIFT far 5", "DECLARE c GROUPS;ROLLBACK;BEGIN;FETCH c 9"),
    ("SHOW GROUP far", "BEGIN;DECLARE unfetched GROUPS"),
  )
  office.run(before.split(';').list())
  office.delay_far()
  office.run(after.split(';').list())
  office.run([overwrite_far()])
  expect office.send("COMMIT") == "ERR conflict group far"
}

test "a listed capacity can't be overwritten once it has changed, until it's listed again" {
  var office = sample_office()
  _ = office.rows("PATHS")
  office.run(["SHOW PATH road", "BEGIN", "PATH road 600", "COMMIT"], "bilal")
  lists_again = each(false, true)
  if lists_again { _ = office.rows("PATHS") }
  office.run(["BEGIN", "PATH road 1100"])
  expect office.send("COMMIT") == if lists_again { "OK 1" } else { "ERR conflict path road" }
}

test "listing one's own capacity isn't being shown the change that it hides" {
  var office = sample_office()
  office.run(["SHOW PATH road", "BEGIN", "PATH road 1100"])
  office.run(["SHOW PATH road", "BEGIN", "PATH road 600", "COMMIT"], "bilal")
  expect office.rows("PATHS").has("PATH road 1100")
  office.run(["ROLLBACK", "BEGIN", "PATH road 1100"])
  expect office.send("COMMIT") == "ERR conflict path road"
}

test "a row of CHANGES isn't a look, so it neither allows a line nor hinders a later shift" {
  var office = sample_office()
  office.run(["BEGIN", each("SHIFT far 5", resized_far())])
  expect office.rows("CHANGES").size == 1
  office.run(["ROLLBACK"])
  if each(true, false) {
    expect office.attempt([resized_far()]) == "ERR conflict group far"
  } else {
    office.delay_far()
    expect office.attempt(["SHIFT far 5"]) == "OK 1"
  }
}

test "an alternative that was offered before another steward's move can't undo that move" {
  var office = sample_office()
  _ = office.rows("ALTERNATIVES far")
  office.delay_far()
  for reply in ["ERR conflict group far", "OK 1"] {
    _ = office.rows("ALTERNATIVES far")
    office.run(["BEGIN", "MOVE far {at("06:35")}"])
    expect office.send("COMMIT") == reply
    _ = office.send("ROLLBACK")
    office.run(["SHOW GROUP far"])
  }
}

test "asking for alternatives doesn't let an old line undo a new size, which they don't show" {
  var office = sample_office()
  office.run(["BEGIN"])
  office.run(
    ["SHOW GROUP far", "BEGIN", group_line("far", 400, "06:30", far_route), "COMMIT"],
    "bilal",
  )
  _ = office.rows("ALTERNATIVES far")
  office.run([each(group_line("far", 250, "06:35", far_route), "MOVE far {at("06:35")}")])
  expect office.send("COMMIT") == "ERR conflict group far"
}

// ## No lost updates

type Steward = Int where 0 <= it < 3
type Step = show | declare | fetch | begin | grow | delay | commit | rollback

// Each steward sends back the line that they last read, with one more person or a minute later.
test "however stewards read and write one group, every confirmed change is in it" (
  turns: List<(Steward, List<Step>)>,
) {
  var office = sample_office(), grown = 0, delayed = 0
  var lines = List<Text?>.filled(3, none), sent = List<Step?>.filled(3, none)
  for (who, steps) in turns {
    for step in steps {
      // A steward who has sent a change reads nothing more until it's settled.
      if sent[who] is not none and step is not :commit | :rollback { continue }
      steward = "{who}"
      match step {
        :show => lines[who] = office.send("SHOW GROUP far", steward).trim_prefix("OK ")
        :declare => office.run(["DECLARE c GROUPS"], steward)
        :fetch => {
          row = office.send("FETCH c 1", steward)
          if row.starts_with("GROUP far") { lines[who] = row }
        }
        :begin => _ = office.send("BEGIN", steward)
        :grow | :delay => {
          words = (lines[who] else continue).words().list()
          size = words[2].to_int() else panic("a size")
          departure = minute.parse(words[4]) else panic("a time")
          (more, later) = if step is :grow { (1, 0) } else { (0, 1) }
          clock = minute.text(departure + later).trim_prefix(at(""))
          _ = office.send("BEGIN", steward)
          office.run(["RESUME"], steward)
          reply = office.send(group_line("far", size + more, clock, far_route), steward)
          fits = departure + later <= (minute.parse(at("08:24")) else panic("a time"))
          expect reply
            == if fits { "OK" } else { "ERR window the journey may not fit in any window" }
          (lines[who], sent[who]) = (none, step)
        }
        :commit | :rollback => {
          if step is :commit and office.send("COMMIT", steward) == "OK 1" {
            if sent[who] == :grow { grown += 1 } else { delayed += 1 }
          }

          _ = office.send("ROLLBACK", steward)
          sent[who] = none
        }
      }
    }
  }

  far = office.state.plan.groups.get("far") else panic("far is never dropped")
  expect far.size == 250 + grown
  expect minute.text(far.departure - delayed) == at("06:30")
}

type Act = rival | show | declare | fetch | browse | write | commit | restart | reconnect

// Every version of the row has a number of its own, as its capacity or its size.
test "a commit only replaces a version of a row that its steward knew of" (
  is_path: Bool,
  rounds: List<[Act; 32]>,
) {
  var office = sample_office(), version = 1, latest = 1, known = Set<Int>()
  kind = if is_path { "PATH" } else { "GROUP" }
  office.run(["BEGIN", "PATH wide 10000000", version_line(is_path, 1), "COMMIT"], "rival")
  office.run(["BEGIN"])
  for act in rounds.flat_map(round => copy round[..]) {
    version += 1
    match act {
      :rival => {
        office.run(["SHOW {kind} a", "BEGIN", version_line(is_path, version), "COMMIT"], "rival")
        latest = version
      }
      :show | :fetch => {
        reply = office.send(if act is :show { "SHOW {kind} a" } else { "FETCH c 1" })
        [_, "a", number, ..] = reply.trim_prefix("OK ").words().list() else continue
        known.add(number.to_int() else panic("a version"))
      }
      :declare => office.run(["DECLARE c {kind}S"])
      :browse => {
        subject = if is_path { "OCCUPANCY a {at("06:00")}/{at("06:01")}" } else { "ALTERNATIVES a" }
        office.run(["DECLARE d {subject}", "DECLARE e BOTTLENECKS", "FETCH d 9", "FETCH e 9"])
      }
      :write => {
        office.run([version_line(is_path, version)])
        known.add(version)
      }
      :commit | :restart | :reconnect => {
        reply = if act is :commit { office.send("COMMIT") } else { "" }
        if reply == "OK 1" {
          expect known.has(latest)
          plan = office.state.plan
          latest = plan.paths.get("a") else plan.groups.get("a")?.size else panic("a version")
        }

        if act is :reconnect {
          office.disconnect()
          known = Set()
        }

        _ = office.send("ROLLBACK")
        office.run(["BEGIN"])
      }
    }
  }
}

fn version_line(is_path: Bool, version: Int) -> Text {
  if is_path { return "PATH a {version}" }
  group_line("a", version, "06:00", "OUT wide:1-1 STAY 0-0 BACK wide:1-1")
}
