import tasks
import server/scenarios { power_loss, start }
import ./office { at, group_line, queue_line, queue_office, slow_line, slowed_line }
import ./scene {
  attempt, expect_rows, expect_shown, replan, send, sign_in, slow, start_over, with_queue,
}

test "a SLOW adds to each leg on its path, in my plan's groups from its time on" {
  var office = queue_office()
  e = group_line("e", 100, "09:00", "OUT p:8-10 q:3-4 p:2-2 STAY 5-9 BACK p:8-10")
  office.run(["BEGIN", "MOVE a {at("08:00")}", "MOVE d {at("05:00")}", "DROP GROUP c", e])
  expect office.send(slow_line("p 3", "06:20")) == "OK 2"

  office.run([queue_line("later", "10:00")])
  expect office.rows("GROUPS") == [
    queue_line("a", "08:00").replace("p:8-10", "p:8-13"),
    queue_line("b", "06:10"),
    queue_line("d", "05:00"),
    group_line("e", 100, "09:00", "OUT p:8-13 q:3-4 p:2-5 STAY 5-9 BACK p:8-13"),
    queue_line("later", "10:00"),
  ]
}

test "a SLOW that finds no group changes nothing" {
  var office = queue_office()
  office.run(["BEGIN", "PATH r 1000", "COMMIT", "BEGIN"])
  expect office.send(slow_line("r 600", "05:00")) == "OK 0"
  expect office.send(slow_line("p 5", "06:31")) == "OK 0"
  expect office.send("SLOW p 1 FROM 9999-12-31T23:59") == "OK 0"
  expect office.rows("CHANGES") == []
  expect office.send("COMMIT") == "OK 0"
}

test "a SLOW needs a transaction, and a path that's in my plan" {
  var office = queue_office()
  expect office.send(slow_line("p 5", "05:00")) == "ERR no-transaction send BEGIN first"
  office.run(["BEGIN", "PATH r 1000", "DROP PATH q"])
  expect office.send(slow_line("r 5", "05:00")) == "OK 0"
  path = each("nowhere", "q")
  expect office.send(slow_line("{path} 5", "05:00")) == "ERR missing path {path}"
  expect office.send("COMMIT").starts_with("ERR incomplete")
}

test "a malformed SLOW is refused" {
  var office = queue_office()
  office.run(["BEGIN"])
  for minutes in ["0", "601", "+5", "-5", "1.5", "1_0", "99999999999999999999", "", "5 5"] {
    expect office.send(slow_line("p {minutes}", "05:00")).starts_with("ERR syntax")
  }

  for line in ["SLOW p 5", "SLOW p 5 FROM", "SLOW p 5 FROM 05:00"] {
    expect office.send(line).starts_with("ERR syntax")
  }

  expect office.send("COMMIT").starts_with("ERR incomplete")
}

test "a SLOW that would keep a group out past its window is refused whole, and names it" {
  var office = queue_office()
  office.run(["BEGIN"])
  for name in ["y", "x"] {
    office.run([queue_line(name, "11:35").replace(" 100 ", " 50 ")])
  }

  before = office.rows("CHANGES")
  expect office.send(slow_line("q 6", "05:00")) == "ERR window group x group y"
  expect office.rows("CHANGES") == before
  expect office.send("COMMIT").starts_with("ERR incomplete")

  // With a minute less, they're back just as it closes.
  expect office.send(slow_line("q 5", "06:30")) == "OK 3"
  expect office.send("COMMIT").starts_with("ERR incomplete")
  office.run(["RESUME"])
  expect office.send("COMMIT") == "OK 3"
}

test "a slowed journey may fit in another window, but can't run from one into the next" {
  var office = queue_office()
  (opens, reply) = each(("11:40", "OK 1"), ("11:41", "ERR window group x"))
  office.run(["BEGIN", queue_line("x", "11:40").replace("OUT", "{at(opens)}/{at("13:00")} OUT")])
  expect office.send(slow_line("p 1", "11:40")) == reply
}

test "a SLOW that would make a leg take over a week is full, even if groups would also be late" {
  var office = queue_office()
  line = group_line("x", 1, "09:00", "OUT p:1-1 STAY 0-0 BACK q:1-9481")
  office.run(["BEGIN", line.replace(at("12:00"), "2027-05-23T09:01")])
  before = office.rows("CHANGES")
  expect office.send(slow_line("q 600", "05:00")) == "ERR full the limit is 10080 minutes in a leg"
  expect office.rows("CHANGES") == before
  expect office.send("COMMIT").starts_with("ERR incomplete")
  expect office.send(slow_line("q 599", "09:00")) == "OK 1"
}

// ## Looks and conflicts

type Step = change | rival | show | changes | move | line | commit | rollback | reconnect

// Returns the replies to COMMIT. No step brings d back to what it once was, which would hide a
// conflict.
fn commit_replies(steps: [Step], change: Str) -> List<Text> {
  var office = queue_office(), replies = List<Text>()
  for i, step in steps {
    _ = office.send("BEGIN")
    office.run(["RESUME"])
    departure = "{(7 + i / 6).zero_pad(2)}:{i % 6}0"
    line = queue_line("d", departure)
    match step {
      :change => office.run([change])
      :rival => office.run(["SHOW GROUP d", "BEGIN", line, "COMMIT"], "bilal")
      :show => office.run(["SHOW GROUP d"])
      :changes => _ = office.rows("CHANGES")
      :move => office.run(["MOVE d {at(departure)}"])
      :line => office.run([line])
      :commit => replies.push(office.send("COMMIT"))
      :rollback => office.run(["ROLLBACK"])
      :reconnect => office.disconnect()
    }
  }

  replies
}

test "a slowed group is in conflict just when a shifted one would be" (steps: [Step; 20]) {
  expect commit_replies(steps, slow_line("q 1", "06:30")) == commit_replies(steps, "SHIFT d +1")
}

// ## On the server

test "each SLOW adds again, and only its steward sees that" with scenarios {
  with_queue(() => {
    start_over([])
    expect slow("q 5", "06:10") == "OK 3"
    b = slowed_line("b", "06:10", q: 15)
    expect_rows("CHANGES", [b, slowed_line("c", "06:20", q: 15), slowed_line("d", "06:30", q: 15)])
    sign_in("reader")
    expect_shown("reader", [queue_line("b", "06:10")])

    expect slow("q 5", "06:11") == "OK 2"
    expect_shown("amina", [queue_line("a", "06:00"), b])
    expect_shown("amina", [slowed_line("c", "06:20", q: 20), slowed_line("d", "06:30", q: 20)])
  })
}

test "a replan clears a SLOW's bottlenecks, and slowed groups are in conflict as shifts would be"
    with scenarios {
  with_queue(() => {
    start_over([])
    expect slow("p 5", "06:10") == "OK 3"
    jam = "p {at("06:20")}/{at("06:25")} PEAK 200 CAPACITY 100"
    expect_rows("BOTTLENECKS", [
      "BOTTLENECK {jam}",
      "CONTRIBUTOR b 100",
      "CONTRIBUTOR c 100",
      "BOTTLENECK p {at("06:30")}/{at("06:35")} PEAK 200 CAPACITY 100",
      "CONTRIBUTOR c 100",
      "CONTRIBUTOR d 100",
    ])
    expect send("amina", "COMMIT") == "ERR crowded {jam}"
    expect replan("06:10 SPREAD") == "OK 2 WORST 10"
    expect send("amina", "COMMIT") == "OK 3"

    power_loss()
    start([])
    sign_in("rival", "bilal")
    b = slowed_line("b", "06:10", p: 15)
    expect_shown("rival", [queue_line("a", "06:00"), b])
    expect_shown("rival", [slowed_line("c", "06:25", p: 15), slowed_line("d", "06:40", p: 15)])

    // It builds on a move that was made since BEGIN, and committing it isn't a look.
    sign_in("first")
    start_over([], "first")
    expect attempt("rival", "SHIFT d +20") == "OK 1"
    expect slow("q 5", "06:50", "first") == "OK 1"
    expect send("first", "COMMIT") == "OK 1"
    expect_shown("rival", [slowed_line("d", "07:00", p: 15, q: 15)])
    expect attempt("first", queue_line("d", "09:00")) == "ERR conflict group d"

    // It doesn't undo a move that's made after it.
    sign_in("second")
    start_over([], "second")
    expect slow("q 1", "05:00", "second") == "OK 4"
    expect attempt("rival", "SHIFT a -5") == "OK 1"
    expect send("second", "COMMIT") == "ERR conflict group a"
    expect_shown("rival", [queue_line("a", "05:55"), b])
  })
}

test "when many stewards slow one path at once, each group gains just the confirmed minutes"
    with scenarios {
  with_queue(() => {
    for i in 0..4 { sign_in("{i}") }
    var replies = List<Text>()
    simulate(only: [], () => {
      replies = tasks.map_index(4, i => attempt("{i}", slow_line("q 1", "06:20")))
    })

    confirmed = replies.count(reply => reply == "OK 2")
    expect confirmed >= 1
    expect replies.count(reply => reply == "ERR conflict group c group d") == 4 - confirmed
    q = 10 + confirmed
    expect_shown("amina", [slowed_line("c", "06:20", q: q), slowed_line("d", "06:30", q: q)])
  })
}
