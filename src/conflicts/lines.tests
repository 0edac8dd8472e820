// A PATH or GROUP line only changes a committed row that its steward has looked at.
import tasks
import server/scenarios { set_disk_fault }
import ../group { Group }
import ../office {
  Office, at, group_line, near_route, one_path_office, queue_line, sample_office, short_trip,
}
import ../scene {
  attempt, attempt_on_new_connection, expect_shown, send, sign_in, with_one_path, with_queue,
  with_server,
}
import ./rivalry { Act, RowKind, delay_far, far_line, play, resized_far }

test "a new group can't replace one of the same name that was added after the listing" {
  var office = one_path_office()
  expect office.rows("GROUPS") == []
  expect office.attempt([short_trip("b", 300)], "bilal") == "OK 1"
  expect office.attempt([short_trip("b", 20)]) == "ERR conflict group b"
  expect office.rows("GROUPS") == [short_trip("b", 300)]
}

test "committing a line is a look, so a later change by another steward is a conflict" {
  var office = sample_office()
  expect office.attempt([far_line(), "PATH road 1000"]) == "OK 2"
  expect office.attempt(["PATH road 900"]) == "OK 1"
  expect office.attempt(["SHOW PATH road", "PATH road 600", "SHIFT far 60"], "bilal") == "OK 2"
  expect office.attempt(["PATH road 1100", each(resized_far(), "SHIFT far 5")])
    == "ERR conflict path road group far"
}

test "committing a MOVE or a SHIFT isn't a look, and doesn't spoil one" {
  var office = sample_office()
  expect office.attempt([far_line()]) == "OK 1"
  (steward, reply) = each(("amina", "OK 1"), ("bilal", "ERR conflict group far"))
  expect office.attempt([each("SHIFT far 5", "MOVE far {at("06:35")}")], steward) == "OK 1"
  expect office.attempt([resized_far()], steward) == reply
}

test "a file can be reloaded, and only the lines that differ need a look" {
  var office = sample_office()
  file = [
    "PATH road 900",
    "DROP PATH bridge",
    "PATH bridge 500",
    "DROP GROUP near",
    group_line("near", 300, "06:00", near_route),
    resized_far(),
  ]
  expect office.attempt(file) == "ERR conflict path road group far"
  office.run(["SHOW PATH road", "SHOW GROUP far"])
  expect office.attempt(file) == "OK 4"
}

test "a PATH line with no look before it has to leave the path exactly as it is" {
  var office = sample_office()
  expect office.attempt(["PATH lane 5"], "bilal") == "OK 1"
  (lines, is_accepted): (List<Text>, Bool) = each(
    (["PATH lane 4"], false),
    (["PATH lane 5", "DROP PATH lane"], false),
    (["DECLARE c PATHS", "PATH lane 5", "FETCH c 9", "PATH lane 6"], false),
    (["DECLARE c OCCUPANCY lane {at("06:00")}/{at("06:01")}", "FETCH c 9", "PATH lane 6"], false),
    (["SLOW lane 5 FROM {at("06:00")}", "PATH lane 6"], false),
    (["PATH lane 6", "PATH lane 5"], true),
    (["DROP PATH lane"], true),
    (["DECLARE c PATHS", "FETCH c 9", "PATH lane 6"], true),
  )
  expect office.attempt(lines) == if is_accepted { "OK 1" } else { "ERR conflict path lane" }
}

test "an old line needs no look to bring back a row that was dropped" {
  var office = sample_office()
  expect office.attempt(["DROP GROUP far", "DROP PATH tunnel"], "bilal") == "OK 2"
  expect office.attempt(["PATH tunnel 1000", far_line()]) == "OK 2"
}

test "a GROUP line with no look before it has to leave the group exactly as it is" {
  var office = sample_office()
  same = far_line()
  (lines, is_accepted): (List<Text>, Bool) = each(
    ([same, "SHIFT far 5"], false),
    ([same, "DROP GROUP far"], false),
    ([same, "SHOW GROUP far", resized_far()], false),
    ([same, "DECLARE c GROUPS", "ROLLBACK", "BEGIN", "FETCH c 9", resized_far()], false),
    (["DROP GROUP far", "SHOW GROUP far", "ROLLBACK", "BEGIN", resized_far()], false),
    (["DECLARE c GROUPS", same, "FETCH c 9", resized_far()], false),
    (["DECLARE c ALTERNATIVES far", "SHIFT far 5", "COMMIT", "BEGIN", resized_far()], false),
    (["SHIFT far 5", "SHOW GROUP far", resized_far()], false),
    ([resized_far(), same, "SHIFT far 5", "SHIFT far -5"], true),
    ([same, "COMMIT", "BEGIN", resized_far()], true),
    (["SHOW GROUP far", same, "SHOW GROUP far", resized_far()], true),
  )
  expect office.attempt(lines) == if is_accepted { "OK 1" } else { "ERR conflict group far" }
}

test "one's own shift doesn't bring an old cursor's row up to date" {
  var office = sample_office()
  office.run(["DECLARE c GROUPS"])
  delay_far(edit office)
  expect office.attempt(["SHIFT far 5", "FETCH c 9"]) == "OK 1"
  expect office.attempt([resized_far()]) == "ERR conflict group far"
}

test "a row that one has committed but never been shown still has to be as it was at BEGIN" {
  var office = sample_office()
  expect office.attempt([far_line()]) == "OK 1"
  delay_far(edit office)
  office.run(["BEGIN"])
  expect office.attempt(["SHIFT far -60"], "bilal") == "OK 1"
  office.run([resized_far()])
  expect office.send("COMMIT") == "ERR conflict group far"
}

type Version = path(Int) | group(Group)

// Returns the committed row, of whichever kind it is.
fn Office.version(self) -> Version? {
  if @state.plan.paths.get("a") is some(capacity) { return :path(capacity) }
  :group(try @state.plan.groups.get("a"))
}

test "a line only changes a path or group that its steward has seen as it is" (
  kind: RowKind,
  rounds: List<[Act; 32]>,
) {
  var office = one_path_office(), is_hidden = false
  var known: Version? = none, in_cursor: Version? = none, known_at_lines = List<Version?>()
  office.run(["BEGIN"])
  for act in rounds.flat_map(round => copy round[..]) {
    before = office.version()
    reply = play(edit office, kind, act)
    after = office.version()
    match act {
      :show if not is_hidden => known = before
      :declare => in_cursor = if is_hidden { none } else { before }
      :fetch if reply.starts_with("{kind.word} a") => known = in_cursor else known
      :small | :large | :move | :shift | :drop if reply == "OK" => {
        is_hidden = true
        if act is :small | :large { known_at_lines.push(known) }
      }
      :commit | :rollback | :reconnect if not reply.starts_with("ERR conflict") => {
        if before is not none and after != before {
          expect known_at_lines.all(row => row == before)
        }

        if act is :commit and (known == before or not known_at_lines.is_empty()) { known = after }
        if act is :reconnect { known = none }
        (is_hidden, known_at_lines) = (false, [])
      }
      :commit => expect after == before
      else => {}
    }
  }
}

// ## On the server

test "a line can't replace a group that's missing from a listing, or that a file hasn't seen"
    with scenarios {
  with_one_path(() => {
    expect attempt("amina", short_trip("a", 10)) == "OK 1"
    expect send("amina", "DECLARE c GROUPS\nFETCH c 1000").ends_with("OK 1")
    expect attempt("bilal", short_trip("b", 300)) == "OK 1"
    small = short_trip("b", 20)
    expect attempt("amina", small) == "ERR conflict group b"
    expect_shown("reader", [short_trip("b", 300, "06:00")])

    // Lines come from a file.
    expect attempt_on_new_connection(short_trip("b", 300)) == "OK 1"
    for lines in [
      "{small}\nSHOW GROUP b",
      "DROP GROUP b\n{small}",
      "DECLARE c ALTERNATIVES b\n{small}",
    ] {
      expect attempt_on_new_connection(lines) == "ERR conflict group b"
    }

    expect attempt_on_new_connection("SHOW PATH p\nPATH p 900\nMOVE b {at("06:30")}") == "OK 2"
  })
}

test "an old file's PATH line can't undo a narrowed path" with scenarios {
  with_queue(() => {
    expect send("bilal", "SHOW PATH q") == "OK PATH q 1000"
    expect attempt("bilal", "PATH q 200") == "OK 1"
    for (lines, reply) in [
      ("PATH q 1000", "ERR conflict path q"),
      ("DROP PATH q\nPATH q 1000", "ERR conflict path q"),
      ("PATH q 1000\nSHOW PATH q", "ERR conflict path q"),
      ("PATH q 200\nPATH r 50", "OK 2"),
      ("PATH r 40", "ERR conflict path r"),
      ("SHOW PATH q\nPATH q 1000", "OK 1"),
    ] {
      expect attempt_on_new_connection(lines) == reply
    }
  })
}

test "on a new connection, being shown one's own change isn't the look that a line needs"
    with scenarios {
  with_queue(() => {
    for change in ["MOVE d {at("09:00")}", "SHIFT d +5"] {
      lines = "{change}\nSHOW GROUP d\nROLLBACK\nBEGIN\n{queue_line("d", "10:00")}"
      expect attempt_on_new_connection(lines) == "ERR conflict group d"
    }
  })
}

test "when many stewards add a group of one name at once, and try again, just one is confirmed"
    with scenarios {
  with_server(() => {
    expect attempt_on_new_connection("PATH p 1000") == "OK 1"
    for i in 0..4 { sign_in("{i}") }
    set_disk_fault(:slow(1s))  // So a conflict can be with a commit that no session can read yet.
    var replies = List<Text>()
    simulate(only: [], () => {
      replies = tasks.map_index(4, i => {
        _ = tasks.sleep(700ms * i)
        line = short_trip("a", 10 + i)
        first = attempt("{i}", line)
        if first == "OK 1" { first } else { attempt("{i}", line) }
      })
    })

    expect replies.count(reply => reply == "ERR conflict group a") == 3
    winner = replies.find("OK 1") else panic("no group was confirmed")
    sign_in("reader")
    expect_shown("reader", [short_trip("a", 10 + winner, "06:00")])
  })
}
