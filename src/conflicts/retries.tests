// After a conflict, trying again never gets past it until the steward has looked afresh.
import server/scenarios
import ../office { Office, at, far_route, group_line, one_path_office, sample_office, short_trip }
import ../scene { attempt, attempt_on_new_connection, expect_shown, send, sign_in, with_one_path }
import ./rivalry { Act, RowKind, delay_far, play, resized_far }

test "sending a refused transaction again doesn't undo the move that it was refused for" {
  var office = sample_office()
  office.run([each("SHOW GROUP far", "SHOW GROUP near"), "BEGIN", resized_far()])
  delay_far(edit office)
  expect office.send("COMMIT") == "ERR conflict group far"
  office.run(["ROLLBACK"])
  line = each(
    resized_far(),
    group_line("far", 250, "07:30", far_route),
    "MOVE far {at("06:35")}",
    "SHIFT far 5",
    "DROP GROUP far",
  )
  for _ in 0..2 { expect office.attempt([line]) == "ERR conflict group far" }

  expect office.departure("far") == "07:30"
  expect office.attempt([line]) == "OK 1"
}

test "a refused COMMIT stays refused, though the move has been taken back" {
  var office = sample_office()
  office.run(["BEGIN", "SHIFT far 5"])
  for minutes in [60, -60] {
    office.run(["BEGIN", "SHIFT far {minutes}", "COMMIT"], "bilal")
    expect office.send("COMMIT") == "ERR conflict group far"
  }
}

test "after a conflict, only a new look at the committed row will do" {
  var office = sample_office()
  office.run(["SHOW GROUP far"])
  delay_far(edit office)
  office.run(["DECLARE old GROUPS", "BEGIN", "SHIFT far 5"])
  expect office.send("COMMIT") == "ERR conflict group far"
  (between, is_look): (List<Text>, Bool) = each(
    (["SHOW GROUP far", "ROLLBACK"], false),
    (["DECLARE c GROUPS", "ROLLBACK", "FETCH c 9"], false),
    (["ROLLBACK", "FETCH old 9"], false),
    (["ROLLBACK", "DECLARE c ALTERNATIVES far", "FETCH c 9"], false),
    (["ROLLBACK", "BEGIN", resized_far(), "SHOW GROUP far", "ROLLBACK"], false),
    (["ROLLBACK", "DECLARE old GROUPS", "FETCH old 9"], true),
    (["ROLLBACK", "SHOW GROUP far", "FETCH old 9"], true),
  )
  office.run(between)
  expect office.attempt(["SHIFT far 5"]) == if is_look { "OK 1" } else { "ERR conflict group far" }
}

test "being shown that a group is missing is a look, and a listing without it isn't" {
  var office = sample_office()
  office.run(["SHOW GROUP far"])
  office.run(["BEGIN", "DROP GROUP far", "COMMIT"], "bilal")
  for _ in 0..2 {
    expect office.attempt([resized_far()]) == "ERR conflict group far"
    _ = office.rows("GROUPS")
  }

  expect office.send("SHOW GROUP far") == "ERR missing group far"
  expect office.attempt([resized_far()]) == "OK 1"
}

test "a row that a conflict only counted needs a look too" {
  var office = Office()
  lines = List.filled_by(101, i => "PATH p{100 + i} 1")
  office.run(["BEGIN"])
  for line in lines { office.run([line]) }
  expect office.attempt(lines, "bilal") == "OK 101"
  expect office.send("COMMIT").ends_with("path p199 MORE 1")
  office.run(["ROLLBACK"])
  expect office.attempt([each("PATH p200 2", "PATH p200 1")]) == "ERR conflict path p200"
}

test "after a conflict, every change is one until the steward has looked afresh" (
  kind: RowKind,
  rounds: List<[Act; 32]>,
) {
  var office = one_path_office()
  var needs_look = false, must_conflict = false, is_hidden = false, is_cursor_fresh = false
  office.run(["BEGIN"])
  for act in rounds.flat_map(round => copy round[..]) {
    reply = play(edit office, kind, act)
    match act {
      :show if not is_hidden => needs_look = false
      :declare => is_cursor_fresh = not is_hidden
      :fetch if is_cursor_fresh and reply.starts_with("{kind.word} a") => needs_look = false
      :small | :large | :move | :shift | :drop if reply == "OK" => {
        if needs_look { must_conflict = true }
        is_hidden = true
      }
      :commit if reply == "ERR conflict {kind.name} a" =>
        (needs_look, must_conflict, is_hidden, is_cursor_fresh) = (true, true, true, false)
      :commit | :rollback | :reconnect => {
        if act is :commit { expect reply.starts_with("OK") and not must_conflict }
        if act is :reconnect { needs_look = false }
        (must_conflict, is_hidden) = (false, false)
      }
      else => {}
    }
  }

  // Whatever has happened, one look is enough.
  for act in [Act.rollback, :show, :small] { _ = play(edit office, kind, act) }
  expect office.send("COMMIT") == "OK 1"
}

// ## On the server

test "once a shift has put a committed line out of date, trying again needs a look" with scenarios {
  with_one_path(() => {
    for size in [10, 11] { expect attempt("amina", short_trip("a", size)) == "OK 1" }
    expect attempt("bilal", "SHIFT a +60") == "OK 1"
    expect attempt("amina", short_trip("a", 12)) == "ERR conflict group a"
    expect_shown("reader", [short_trip("a", 11, "07:00")])

    expect attempt("amina", short_trip("a", 12)) == "ERR conflict group a"
    expect send("amina", "DECLARE c ALTERNATIVES a") == "OK"
    expect attempt("amina", "SHIFT a +5") == "ERR conflict group a"
    _ = send("amina", "SHOW GROUP a")
    for steward in ["amina", "bilal"] { expect attempt(steward, "SHIFT a +5") == "OK 1" }
    expect_shown("reader", [short_trip("a", 11, "07:10")])
  })
}

test "each row in a conflict needs its own look" with scenarios {
  with_one_path(() => {
    expect attempt("amina", "{short_trip("a", 10)}\n{short_trip("b", 300)}") == "OK 2"
    sign_in("mover")
    moves = "PATH p 800\nMOVE b {at("08:00")}\nMOVE a {at("08:00")}"
    _ = send("mover", "SHOW PATH p\nBEGIN\n{moves}")
    expect attempt_on_new_connection("SHOW PATH p\nPATH p 950\nSHIFT a +1\nSHIFT b +1") == "OK 3"
    expect send("mover", "COMMIT") == "ERR conflict path p group a group b"
    _ = send("mover", "ROLLBACK\nSHOW GROUP a")
    expect attempt("mover", moves) == "ERR conflict path p group b"
    _ = send("mover", "SHOW PATH p\nSHOW GROUP b")
    expect attempt("mover", moves) == "OK 3"
  })
}
