// A commit never overwrites a change that its steward couldn't have seen.
import tasks
import server/scenarios { set_disk_fault }
import ../minute
import ../office {
  Office, at, far_route, group_line, near_route, queue_line, queue_office, sample_office,
}
import ../scene { commit_sample, departures, send, sign_in, with_server }
import ./rivalry { RowKind, delay_far, far_line, overwrite_far, resized_far, row_line }

test "of two transactions that change one path, the second to commit is refused whole" {
  var office = Office()
  office.run(["BEGIN", "PATH road 5", "PATH bridge 500"])
  office.run(["BEGIN", "PATH bridge 300", "COMMIT"], "bilal")
  office.run(["PATH bridge 400"])
  expect office.send("COMMIT") == "ERR conflict path bridge"
  expect office.send("SHOW PATH bridge", "bilal") == "OK PATH bridge 300"
  expect office.send("SHOW PATH road", "bilal") == "ERR missing path road"
}

test "of two stewards who shift one group, the second is told, and neither shift is lost unseen" {
  var office = sample_office()
  office.run(["BEGIN", "SHIFT far 10"])
  office.run(["BEGIN", "SHIFT far 20", "COMMIT"], "bilal")
  expect office.send("COMMIT") == "ERR conflict group far"
  office.run(["SHIFT far 1"])
  expect office.send("COMMIT") == "ERR conflict group far"
  office.run(["ROLLBACK", "SHOW GROUP far", "BEGIN", "SHIFT far 10", "COMMIT"])
  expect office.departure("far") == "07:00"
}

test "a line that was shown before another steward's move can't undo that move" {
  var office = sample_office()
  office.run(each(["BEGIN", "SHOW GROUP far"], ["SHOW GROUP far", "BEGIN"]))
  delay_far(edit office)
  office.run([each(resized_far(), "MOVE far {at("06:35")}", "SHIFT far 5", "DROP GROUP far")])
  expect office.send("COMMIT") == "ERR conflict group far"
  expect office.send("COMMIT") == "ERR conflict group far"
  expect office.departure("far", "bilal") == "07:30"
}

test "what a steward was shown is remembered from one transaction to the next" {
  var office = sample_office()
  earlier: List<Text> = each(
    ["SHOW GROUP far"],
    ["BEGIN", "SHOW GROUP far", "PATH lane 1", "COMMIT"],
    ["BEGIN", "SHIFT far 5", "SHOW GROUP far", "ROLLBACK"],
    ["BEGIN", "SHOW GROUP far", "SHIFT far 5", "COMMIT"],
  )
  office.run(earlier)
  delay_far(edit office)
  office.run(["BEGIN", overwrite_far()])
  expect office.send("COMMIT") == "ERR conflict group far"
}

test "a capacity that was shown before it changed can't be overwritten" {
  var office = sample_office()
  office.run(["SHOW PATH road"])
  office.run(["SHOW PATH road", "BEGIN", "PATH road 600", "COMMIT"], "bilal")
  office.run(["BEGIN", each("PATH road 1100", "DROP PATH road")])
  expect office.send("COMMIT") == "ERR conflict path road"
  office.run(["ROLLBACK", "SHOW PATH road", "BEGIN", "PATH road 700", "COMMIT"])
}

test "a name that was shown to be free can't be taken from a steward who has used it since" {
  var office = sample_office()
  (kind, line) = each(("path", "PATH new 1"), ("group", group_line("new", 1, "06:00", near_route)))
  expect office.send("SHOW {kind.upper_ascii()} new") == "ERR missing {kind} new"
  office.run(["BEGIN", line, "COMMIT"], "bilal")
  office.run(["BEGIN", line.replace("new 1", "new 2")])
  expect office.send("COMMIT") == "ERR conflict {kind} new"
}

test "without a look, a move made since BEGIN can be added to, but not overwritten" {
  var office = sample_office()
  office.run(["BEGIN"])
  delay_far(edit office)
  (line, reply, departure) = each(
    (resized_far(), "ERR conflict group far", "07:30"),
    ("MOVE far {at("06:35")}", "ERR conflict group far", "07:30"),
    ("SHIFT far 5", "OK 1", "07:35"),
  )
  if each(false, true) { office.run(["SHIFT far 0"]) }
  office.run([line])
  expect office.send("COMMIT") == reply
  expect office.departure("far", "bilal") == departure
}

test "a steward who has been shown the move, before a conflict or after it, may overwrite it" {
  var office = sample_office()
  office.run(["BEGIN", "SHOW GROUP far"])
  delay_far(edit office)
  if each(true, false) {
    expect office.departure("far") == "07:30"
  } else {
    office.run([resized_far()])
    expect office.send("COMMIT") == "ERR conflict group far"
    office.run(["ROLLBACK", "SHOW GROUP far", "BEGIN"])
  }

  office.run([resized_far(), "COMMIT"])
  expect office.departure("far", "bilal") == "06:30"
}

test "being told of one change doesn't let an old line undo the next" {
  var office = sample_office()
  (row, line, first, next) = each(
    ("GROUP far", resized_far(), "SHIFT far 1", "SHIFT far 60"),
    ("PATH road", "PATH road 1100", "PATH road 999", "PATH road 600"),
  )
  office.run(["SHOW {row}"])
  for change in [first, next] {
    office.run(["SHOW {row}", "BEGIN", change, "COMMIT"], "bilal")
    office.run(["BEGIN", line])
    expect office.send("COMMIT") == "ERR conflict {row.lower_ascii()}"
    office.run(["ROLLBACK"])
  }
}

test "being shown one's own change isn't being shown the move that it hides" {
  var office = sample_office()
  (line, departure) = each((resized_far(), "06:30"), ("MOVE far {at("06:35")}", "06:35"))
  office.run(["BEGIN", line])
  delay_far(edit office)
  expect office.departure("far") == departure
  office.run(["ROLLBACK", "BEGIN", overwrite_far()])
  expect office.send("COMMIT") == "ERR conflict group far"
}

// Tries both ways to be shown a row.
fn show(kind: RowKind, name: Str) -> List<Text> {
  each(["SHOW {kind.word} {name}"], ["DECLARE c {kind.word}S", "FETCH c 9"])
}

test "being shown one's own MOVE or SHIFT doesn't let a line undo the move that it hid" {
  var office = sample_office()
  delay_far(edit office)
  office.run(["BEGIN", each("MOVE far {at("08:00")}", "SHIFT far 5", "SHIFT far 0")])
  office.run(show(:group, "far"))
  office.run(["ROLLBACK"])
  expect office.attempt([far_line()]) == "ERR conflict group far"
}

test "after being shown one's own SHIFT, a move made since BEGIN can still only be added to" {
  var office = sample_office()
  office.run(["BEGIN"])
  delay_far(edit office)
  (next, reply): (List<Text>, Text) = each(
    (["MOVE far {at("06:35")}"], "ERR conflict group far"),
    (["DROP GROUP far"], "ERR conflict group far"),
    (["SHIFT far 5"], "OK 1"),
    (["ROLLBACK", "BEGIN", "MOVE far {at("06:35")}"], "OK 1"),
  )
  office.run(["SHIFT far 5"] + show(:group, "far") + next)
  expect office.send("COMMIT") == reply
}

test "looking at a change that was stale from the start doesn't let it undo a move" {
  var office = sample_office()
  if each(true, false) { office.run(["SHOW GROUP far"]) }
  office.run(["BEGIN"])
  delay_far(edit office)
  office.run([overwrite_far()])
  office.run(show(:group, "far"))
  office.run(["ROLLBACK", "BEGIN", overwrite_far()])
  expect office.send("COMMIT") == "ERR conflict group far"
  expect office.departure("far", "bilal") == "07:30"
}

test "looking at a capacity that was stale from the start doesn't let it widen a narrowed path" {
  var office = sample_office()
  office.run(["SHOW PATH road"])
  office.run(["SHOW PATH road", "BEGIN", "PATH road 600", "COMMIT"], "bilal")
  office.run(["BEGIN", "PATH road 1100"])
  office.run(show(:path, "road"))
  office.run(["ROLLBACK", "BEGIN", "PATH road 1050"])
  expect office.send("COMMIT") == "ERR conflict path road"
}

test "neither one's own commits nor a change to what was only read is a conflict" {
  var office = sample_office()
  office.run(["SHOW GROUP far", "SHOW GROUP near", "SHOW PATH road"])
  for i in 0..2 {
    office.run(["BEGIN", "SHIFT near -5", "PATH road {900 + i}"])
    if i == 0 { delay_far(edit office) }
    expect office.send("COMMIT") == "OK 2"
  }
}

test "a path and a group of one name are separate rows" {
  var office = queue_office()
  expect office.attempt(["PATH a 50"], "third") == "OK 1"
  lines: List<Text> = ["PATH a 60", queue_line("a", "06:00").replace(" 100 ", " 90 ")]
  office.run(["SHOW PATH a"])
  expect office.attempt(lines) == "ERR conflict group a"
  office.run(["SHOW GROUP a"], "bilal")
  expect office.attempt(lines, "bilal") == "ERR conflict path a"
  office.run(["SHOW GROUP a"])
  expect office.attempt(lines) == "OK 2"
}

// ## Drawn requests

type Steward = Int where 0 <= it < 3
type Step = show | declare | fetch | begin | grow | delay | commit | rollback

// Each steward sends back the line that they last read, with one more person or a minute later.
test "however stewards read and write one group, every confirmed change is in it" (
  turns: List<(Steward, List<Step>)>,
) {
  var office = sample_office(), grown = 0, delayed = 0
  var lines = List<Text?>.filled(3, none), sent = List<Step?>.filled(3, none)
  for (who, steps) in turns {
    for step in steps {
      // A steward who has sent a change reads nothing more until it's settled.
      if sent[who] is not none and step is not :commit | :rollback { continue }
      steward = "{who}"
      match step {
        :show => lines[who] = office.send("SHOW GROUP far", steward).trim_prefix("OK ")
        :declare => office.run(["DECLARE c GROUPS"], steward)
        :fetch => {
          row = office.send("FETCH c 1", steward)
          if row.starts_with("GROUP far") { lines[who] = row }
        }
        :begin => _ = office.send("BEGIN", steward)
        :grow | :delay => {
          words = (lines[who] else continue).words().list()
          size = words[2].to_int() else panic("a size")
          departure = minute.parse(words[4]) else panic("a time")
          (more, later) = if step is :grow { (1, 0) } else { (0, 1) }
          clock = minute.text(departure + later).trim_prefix(at(""))
          _ = office.send("BEGIN", steward)
          office.run(["RESUME"], steward)
          reply = office.send(group_line("far", size + more, clock, far_route), steward)
          fits = departure + later <= (minute.parse(at("08:24")) else panic("a time"))
          expect reply
            == if fits { "OK" } else { "ERR window the journey may not fit in any window" }
          (lines[who], sent[who]) = (none, step)
        }
        :commit | :rollback => {
          if step is :commit and office.send("COMMIT", steward) == "OK 1" {
            if sent[who] == :grow { grown += 1 } else { delayed += 1 }
          }

          _ = office.send("ROLLBACK", steward)
          sent[who] = none
        }
      }
    }
  }

  far = office.state.plan.groups.get("far") else panic("far is never dropped")
  expect far.size == 250 + grown
  expect minute.text(far.departure - delayed) == at("06:30")
}

type Act = rival | show | declare | fetch | browse | write | commit | restart | reconnect

// Every version of the row has a number of its own, as its capacity or its size.
test "a commit only replaces a version of a row that its steward knew of" (
  kind: RowKind,
  rounds: List<[Act; 32]>,
) {
  var office = sample_office(), version = 1, latest = 1, known = Set<Int>()
  office.run(["BEGIN", "PATH p 10000000", row_line(kind, "a", 1), "COMMIT"], "rival")
  office.run(["BEGIN"])
  for act in rounds.flat_map(round => copy round[..]) {
    version += 1
    match act {
      :rival => {
        office.run(["SHOW {kind.word} a", "BEGIN", row_line(kind, "a", version), "COMMIT"], "rival")
        latest = version
      }
      :show | :fetch => {
        reply = office.send(if act is :show { "SHOW {kind.word} a" } else { "FETCH c 1" })
        [_, "a", number, ..] = reply.trim_prefix("OK ").words().list() else continue
        known.add(number.to_int() else panic("a version"))
      }
      :declare => office.run(["DECLARE c {kind.word}S"])
      :browse => {
        subject = if kind is :path {
          "OCCUPANCY a {at("06:00")}/{at("06:01")}"
        } else {
          "ALTERNATIVES a"
        }

        office.run(["DECLARE d {subject}", "DECLARE e BOTTLENECKS", "FETCH d 9", "FETCH e 9"])
      }
      :write => {
        office.run([row_line(kind, "a", version)])
        known.add(version)
      }
      :commit | :restart | :reconnect => {
        reply = if act is :commit { office.send("COMMIT") } else { "" }
        if reply == "OK 1" {
          expect known.has(latest)
          plan = office.state.plan
          latest = plan.paths.get("a") else plan.groups.get("a")?.size else panic("a version")
        }

        if act is :reconnect {
          office.disconnect()
          known = Set()
        }

        _ = office.send("ROLLBACK")
        office.run(["BEGIN"])
      }
    }
  }
}

// ## On the server

test "when many stewards shift one group at once, it moves by just the shifts that were confirmed"
    with scenarios {
  with_server(() => {
    commit_sample("a")
    for i in 0..5 { sign_in("{i}") }
    var replies = List<Text>()
    simulate(only: [], () => {
      replies = tasks.map_index(5, i => send("{i}", "BEGIN\nSHIFT far 1\nCOMMIT"))
    })

    confirmed = replies.count(reply => reply == "OK\nOK\nOK 1")
    expect confirmed >= 1
    expect replies.count(reply => reply == "OK\nOK\nERR conflict group far") == 5 - confirmed
    expect departures() == ["06:00", "06:3{confirmed}"]
  })
}

test "a group that's resized while a move of it is being saved keeps every confirmed change"
    with scenarios {
  with_server(() => {
    commit_sample("0")
    sign_in("1", "bilal")
    set_disk_fault(:slow(1s))  // So the group can be shown between a commit and its confirmation.
    head_start = each(0s, 500ms, 5s)
    var moved = "", resized = ""
    simulate(only: [], () => {
      (moved, resized) = tasks.all(
        () => send("0", "BEGIN\nSHIFT far +60\nCOMMIT"),
        () => {
          _ = tasks.sleep(head_start)
          shown = send("1", "BEGIN\nSHOW GROUP far")
          send("1", "{shown.trim_prefix("OK\nOK ").replace("far 250", "far 240")}\nCOMMIT")
        },
      )
    })

    (size, departure) = match (moved[..], resized[..]) {
      ("OK\nOK\nOK 1", "OK\nOK 1") => (240, "07:30")
      ("OK\nOK\nOK 1", "OK\nERR conflict group far") => (250, "07:30")
      ("OK\nOK\nERR conflict group far", "OK\nOK 1") => (240, "06:30")
      else => panic("the replies were {moved} and {resized}")
    }

    expect send("0", "SHOW GROUP far") == "OK {group_line("far", size, departure, far_route)}"
  })
}
