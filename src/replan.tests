import tasks
import server/scenarios { power_loss, set_disk_fault, start }
import ./office { Office, at, group_line, moved_a, queue_line, queue_office }
import ./scene { attempt, expect_rows, replan, send, sign_in, start_over, with_queue }

fn Office.replan(edit self, terms: Str) -> Text { @send("REPLAN FROM {at(terms)}") }

test "one group moves far, or with SPREAD many move a little" {
  var office = queue_office()
  office.run(["BEGIN", queue_line("x", "06:00")])
  (terms, reply, departures) = each(
    ("06:00", "OK 1 WORST 40", "06:00 06:10 06:20 06:30 06:40"),
    ("06:00 KEEP x x", "OK 1 WORST 40", "06:40 06:10 06:20 06:30 06:00"),
    ("05:51 KEEP x", "OK 1 WORST 40", "06:40 06:10 06:20 06:30 06:00"),
    ("05:50 KEEP x", "OK 1 WORST 10", "05:50 06:10 06:20 06:30 06:00"),
    ("06:00 SPREAD", "OK 4 WORST 10", "06:00 06:20 06:30 06:40 06:10"),
    ("06:00 SPREAD KEEP x c", "OK 3 WORST 20", "06:10 06:30 06:20 06:40 06:00"),
  )
  expect office.replan(terms) == reply
  expect ["a", "b", "c", "d", "x"].map(name => office.departure(name)).join(" ") == departures
  expect office.replan(terms) == "OK 0 WORST 0"
  office.run(["COMMIT"])
}

test "a replan gets the first refusal that applies, changes no group, and then needs RESUME" {
  var office = queue_office()
  office.run([
    "BEGIN",
    queue_line("x", "06:00").replace("12:00", "06:20"),
    queue_line("y", "06:00"),
  ])
  office.run(["DROP GROUP d"])
  before = office.rows("CHANGES")
  (terms, reply) = each(
    ("06:01 KEEP x nobody d", "ERR missing group nobody"),
    ("06:01 KEEP d", "ERR missing group d"),
    ("06:01", "ERR crowded p {at("06:00")}/{at("06:10")} PEAK 300 CAPACITY 100"),
    ("06:00 KEEP y a", "ERR crowded p {at("06:00")}/{at("06:10")} PEAK 200 CAPACITY 100"),
    ("06:00", "ERR stuck group x"),
  )
  expect office.replan(terms) == reply
  expect office.rows("CHANGES") == before
  expect office.send("COMMIT").starts_with("ERR incomplete")
}

test "SPREAD may leave a group stuck where a plain replan succeeds" {
  var office = queue_office()
  hurried = queue_line("d", "06:30").replace("05:00", "06:30").replace("12:00", "06:50")
  office.run(["BEGIN", hurried, queue_line("x", "06:00")])
  expect office.replan("06:00 SPREAD") == "ERR stuck group d"
  office.run(["RESUME"])
  expect office.replan("06:00") == "OK 1 WORST 40"
}

test "a path can't be narrowed over a crowd that has passed, but a kept group can take its room" {
  var office = queue_office()
  office.run(["SHOW PATH q", "BEGIN", "PATH q 100"])
  expect office.replan("06:20") == "ERR crowded q {at("06:18")}/{at("06:20")} PEAK 200 CAPACITY 100"

  works = group_line("works", 900, "06:30", "OUT q:120-120 STAY 0-0 BACK q:1-1")
  office.run(["ROLLBACK", "BEGIN", works])
  expect office.replan("06:20 SPREAD KEEP works") == "OK 1 WORST 2"
  expect office.rows("CHANGES") == ["MOVED d FROM {at("06:30")} TO {at("06:32")} SHIFT +2", works]
  expect office.send("COMMIT") == "OK 2"
}

test "a dropped path has no room, for a held group or any other" {
  var office = queue_office()
  office.run(["BEGIN", "DROP PATH q"])
  expect office.replan("06:00") == "ERR stuck group a group b group c group d"
  expect office.replan("06:01") == "ERR crowded q {at("06:08")}/{at("06:20")} PEAK 100 CAPACITY 0"
}

test "the stuck groups are named in the order of their listing, up to 100" {
  var office = queue_office()
  (count, ending) = each((100, ""), (101, " MORE 1"))
  names = List.filled_by(count, i => "g{100 + i}")
  office.run(["BEGIN"])
  for i, name in names {
    office.run([queue_line(name, "09:00").replace(" 100 ", " 101 "), "SHIFT {name} -{i}"])
  }

  expect office.replan("06:00") == "ERR stuck group {names[..100].join(" group ")}{ending}"
}

test "a malformed replan is refused" {
  var office = queue_office()
  office.run(["BEGIN"])
  terms = each("6:00", "06:00 a", "06:00 SPREAD KEEP", "06:00 KEEP a SPREAD", "06:00 SPREAD SPREAD")
  expect office.replan(terms).starts_with("ERR syntax")
}

test "a replan works on an empty plan, and at either end of the calendar" {
  var office = Office()
  first = "0000-01-01T00:00"
  office.run(["BEGIN"])
  expect office.send("REPLAN FROM {first}") == "OK 0 WORST 0"

  (departure, moved) = each((first, "0000-01-15T00:00"), ("9999-12-17T23:59", "9999-12-03T23:59"))
  rest = "WINDOWS {first}/9999-12-31T23:59 OUT p:1-10080 STAY 0-0 BACK p:1-10080"
  office.run(["PATH p 10000000"])
  for name in ["a", "b"] {
    office.run(["GROUP {name} 10000000 DEPART {departure} {rest}"])
  }

  expect office.send("REPLAN FROM {first}") == "OK 1 WORST 20160"
  expect office.send("SHOW GROUP b") == "OK GROUP b 10000000 DEPART {moved} {rest}"
}

// ## On the server

test "a replan moves the groups that don't fit, and only its steward sees that" with scenarios {
  with_queue(() => {
    start_over([])
    expect replan("05:00 SPREAD") == "OK 0 WORST 0"
    expect_rows("CHANGES", [])

    x = queue_line("x", "06:00")
    start_over([x])
    expect replan("06:00") == "OK 1 WORST 40"
    expect_rows("CHANGES", [queue_line("x", "06:40")])
    expect_rows("BOTTLENECKS", [])
    expect replan("06:00") == "OK 0 WORST 0"

    start_over([x])
    expect replan("06:00 KEEP x") == "OK 1 WORST 40"
    expect_rows("CHANGES", [moved_a("06:40", "+40"), x])
    expect send("bilal", "SHOW GROUP a") == "OK {queue_line("a", "06:00")}"

    start_over([x])
    expect replan("05:00 KEEP x") == "OK 1 WORST 10"
    expect_rows("CHANGES", [moved_a("05:50", "-10"), x])

    start_over([queue_line("y", "08:00"), queue_line("x", "08:00")])
    expect replan("05:00") == "OK 1 WORST 10"
    expect_rows("CHANGES", [queue_line("x", "08:00"), queue_line("y", "07:50")])
  })
}

test "a refused replan says why, and can be mended" with scenarios {
  with_queue(() => {
    expect replan("06:00") == "ERR no-transaction send BEGIN first"
    start_over([queue_line("x", "06:00")])
    expect replan("06:01") == "ERR crowded p {at("06:00")}/{at("06:10")} PEAK 200 CAPACITY 100"
    expect send("amina", "COMMIT").starts_with("ERR incomplete")
    expect replan("06:01 KEEP nobody") == "ERR missing group nobody"
    expect send("amina", "REPLAN").starts_with("ERR syntax")
    expect replan("06:00 KEEP").starts_with("ERR syntax")

    x = queue_line("x", "06:00").replace("05:00", "06:00").replace("12:00", "06:20")
    start_over([x, queue_line("y", "06:00")])
    expect replan("06:00") == "ERR stuck group x"
    expect send("amina", "SHOW GROUP y\nRESUME") == "OK {queue_line("y", "06:00")}\nOK"
    expect replan("06:00 KEEP x") == "OK 2 WORST 50"
    expect_rows("CHANGES", [moved_a("06:40", "+40"), x, queue_line("y", "06:50")])

    start_over(["PATH p 99"])
    expect replan("06:00") == "ERR stuck group a group b group c group d"
  })
}

test "a replan's moves are in conflict just as shifts would be, and survive a restart"
    with scenarios {
  with_queue(() => {
    expect attempt("bilal", "SHIFT d +5") == "OK 1"
    sign_in("fresh")
    for (connection, reply) in [("amina", "ERR conflict group d"), ("fresh", "OK 5")] {
      start_over([queue_line("x", "06:00")], connection)
      expect replan("06:00 SPREAD KEEP x", connection) == "OK 4 WORST 10"
      expect send(connection, "DECLARE c CHANGES\nFETCH c 9").ends_with("OK 5")
      expect send(connection, "COMMIT") == reply
    }

    power_loss()
    start([])
    sign_in("reader")
    for i, name in ["x", "a", "b", "c", "d"] {
      expect send("reader", "SHOW GROUP {name}") == "OK {queue_line(name, "06:{i}0")}"
    }
  })
}

test "of two replans at once that take the same room, one is committed and the other replans again"
    with scenarios {
  with_queue(() => {
    stewards = ["amina", "bilal"]
    for steward in stewards { start_over([queue_line(steward, "06:00")], steward) }
    set_disk_fault(:slow(1s))
    var replies = List<Text>()
    simulate(only: [], () => {
      expect tasks.map(stewards, who => replan("06:00", who)) == ["OK 1 WORST 40", "OK 1 WORST 40"]
      replies = tasks.map(stewards, who => send(who, "COMMIT"))
    })

    crowded = "ERR crowded p {at("06:40")}/{at("06:50")} PEAK 200 CAPACITY 100"
    expect replies.sorted() == [crowded, "OK 1"]
    (loser, winner) = if replies[0] == crowded { ("amina", "bilal") } else { ("bilal", "amina") }
    expect replan("06:00 KEEP {winner}", loser) == "OK 1 WORST 10"
    expect send(loser, "COMMIT") == "OK 1"
  })
}
