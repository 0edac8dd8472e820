// These tests run the real main on a simulated network, disk and clock.
import json
import tasks
import server/scenarios {
  close, kill, power_loss, send_sigterm, set_disk_fault, start, wait, write_bytes,
  write_bytes_until,
}
import ./office {
  at, far_route, group_line, moved_a, near_route, queue_line, short_trip, slow_line, slowed_line,
}
import ./plan { max_groups }
import ./scene {
  attempt, commit_sample, departures, expect_rows, expect_shown, replan, send, sign_in, slow,
  start_over, with_queue, with_server,
}

with scenarios

test "a commit survives a power failure, and an open transaction doesn't" {
  with_server(() => {
    sign_in("before")
    expect send("before", "BEGIN\nPATH bridge 500\nCOMMIT") == "OK\nOK\nOK 1"
    expect send("before", "BEGIN\nPATH tunnel 500") == "OK\nOK"

    power_loss()
    start([])
    sign_in("after", "bilal")
    expect send("after", "SHOW PATH bridge") == "OK PATH bridge 500"
    expect send("after", "SHOW PATH tunnel") == "ERR missing path tunnel"
  })
}

test "without a steward's token, the connection is closed and nothing is run" {
  with_server(() => {
    first_line = each(
      "AUTH token-of-nobody-012",
      "AUTH token-of-amina-012",
      "AUTH token-of-amina-01234",
      "AUTH amina",
      "AUTH amina:token-of-amina-0123",
      "AUTH",
      "",
      "SHOW PATH bridge",
    )
    reply = write_bytes("stranger", "{first_line}\nBEGIN\nPATH bridge 500\nCOMMIT\n", 1s)
    expect reply.bytes() == "ERR denied\n"
    expect reply.is_closed()

    sign_in("a")
    expect send("a", "SHOW PATH bridge") == "ERR missing path bridge"
  })
}

test "a stranger can't keep a connection open, but a steward has time to think" {
  with_server(() => {
    sign_in("a")
    expect not write_bytes("stranger", "", 1s).is_closed()
    wait(1m)
    expect write_bytes("stranger", "", 1s).is_closed()
    expect send("a", "BEGIN") == "OK"
  })
}

// A new request that lists things belongs here too.
test "the longest request of each kind that the plan's limits allow is answered" {
  name = "n".repeat(32)
  windows = " {at("05:00")}/9999-12-31T23:59".repeat(32)
  legs = " {name}:10080-10080".repeat(20)
  with_server(() => {
    sign_in("a")
    for line in [
      "BEGIN",
      "PATH {name} 10000000",
      "GROUP {name} 10000000 DEPART {at("06:00")} WINDOWS{windows} OUT{legs} STAY 10080-10080 BACK{legs}",
      "SLOW {name} 600 FROM {at("07:00")}",
      "REPLAN FROM {at("05:00")} SPREAD KEEP{" {name}".repeat(max_groups)}",
      "DECLARE {name} OCCUPANCY {name} {at("05:00")}/{at("06:00")}",
      "COMMIT",
    ] {
      expect send("a", line).starts_with("OK")
    }
  })
}

test "a line that's too long closes the connection" {
  with_server(() => {
    sign_in("a")
    ending = each("\n", "\r\n")
    expect write_bytes("a", "{"BEGIN".pad_end(2_097_152)}{ending}", 1s).bytes() == "OK\n"
    reply = write_bytes("a", "{"x".repeat(2_097_153)}{ending}", 1s)
    expect reply.bytes() == "ERR too-long\n"
    expect reply.is_closed()
  })
}

test "the limits on signing in and on a group's windows and legs are still the tighter ones" {
  with_server(() => {
    stranger = write_bytes("stranger", "{"AUTH token-of-amina-0123".pad_end(513)}\n", 1s)
    expect stranger.bytes() == "ERR too-long\n" and stranger.is_closed()

    sign_in("a")
    line = short_trip("a", 1)
    windows = "{at("05:00")}/{at("12:00")} ".repeat(1_000)
    expect send("a", line.replace("OUT", "{windows}OUT")) == "ERR full the limit is 32 windows"
    expect send("a", line + " p:1-1".repeat(5_000)) == "ERR full the limit is 40 legs"
  })
}

test "a line may have extra spaces and tabs, but can't be empty or in small letters" {
  with_queue(() => {
    expect send("amina", "BEGIN\n  SHIFT\td +5  ") == "OK\nOK"
    expect write_bytes("amina", "\n", 1s).bytes() == "ERR syntax expected a command\n"
    expect send("amina", "COMMIT").starts_with("ERR incomplete")
    expect send("amina", "resume") == "ERR syntax expected a command"
    expect send("amina", "RESUME\nCOMMIT") == "OK\nOK 1"
  })
}

// ## Tokens

// Runs the scenario once the server is either listening or has exited.
fn with_stewards(stewards: Str, scenario: fn(scenarios.HostProcess)) {
  scenarios.run(main, autostart: false, settings: ["STEWARDS={stewards}"], () => {
    server = scenarios.start_command("--listen 127.0.0.1:8090")
    _ = server.wait_for_exit(5s)
    scenario(server)
  })
}

fn expect_token_refused(server: scenarios.HostProcess) {
  expect server.exit_code() == 2
  expect server.stdout() == ""
  expect server.stderr()
    == "error: STEWARDS: the token of amina has to be 1 to 507 bytes of UTF-8, "
      + "with no spaces, tabs or line breaks\n"
}

test "the server doesn't start with a token that could never sign in" {
  token = each("a long random token", "a".repeat(508), "é".repeat(254), "a".repeat(20_000))
  with_stewards("amina:{token}", expect_token_refused)
}

test "the message about a malformed list of stewards doesn't give a token away" {
  stewards =
    each(`'{"secret": "amina"}'`, `{secret: amina}`, `{"secret": "amina",}`, "amina secret")
  with_stewards(stewards, server => {
    expect server.exit_code() == 2
    expect not server.stderr().contains("secret")
  })
}

test "a token with a quote stops the server, unless the stewards are given as JSON" {
  if each(true, false) {
    with_stewards(`amina:long"random-token-1`, server => { expect server.exit_code() == 2 })
  } else {
    with_stewards(`{"long\"random-token-1":"amina"}`, _ => {
      expect send("a", `AUTH long"random-token-1`) == "OK amina"
    })
  }
}

test "the longest token can sign in" {
  token = "a".repeat(507)
  ending = each("", "\r")
  with_stewards("amina:{token}", _ => { expect send("a", "AUTH {token}{ending}") == "OK amina" })
}

table Piece      | text: Str {
  letter         | "a"
  accented       | "é"
  colon          | ":"
  no_break_space | "\u{a0}"
  space          | " "
  tab            | "\t"
  line_end       | "\r"
}

test "whatever the token, its steward can sign in, or else the server says why it won't start" (
  pieces: [Piece?; 4],
  is_long: Bool,
  is_json: Bool,
) {
  var token = if is_long { "a".repeat(505) } else { "" }
  for piece in pieces { token.add(piece?.text else "") }
  stewards = if is_json {
    "\{\"token-of-bilal-0123\": \"bilal\", {json.encode(token)}: \"amina\"}"
  } else {
    "bilal:token-of-bilal-0123,amina:{token}"
  }

  with_stewards(stewards, server => {
    if 1 <= token.size <= 507
        and not pieces.any(piece => piece is some(:space | :tab | :line_end)) {
      expect send("a", "AUTH {token}") == "OK amina"
    } else {
      expect_token_refused(server)
    }
  })
}

// ## Rescheduling, with races and failures

test "whatever fails, a rescheduling is whole or absent, and whole if it was confirmed" {
  with_server(() => {
    commit_sample("a")
    var reply = ""
    simulate(() => {
      reply = send("a", "BEGIN\nSHIFT near 60\nSHIFT far 60\nCOMMIT")
    })

    found = departures()
    if reply.ends_with("OK 2") {
      expect found == ["07:00", "07:30"]
    } else if reply.ends_with("ERR unsaved") {
      expect found == ["06:00", "06:30"]
    } else {
      expect found == ["06:00", "06:30"] or found == ["07:00", "07:30"]
    }
  })
}

test "a commit is confirmed once it's saved, though more requests are waiting" {
  with_server(() => {
    commit_sample("a")
    set_disk_fault(:slow(1s))
    lines = "BEGIN\nSHIFT far 1\nCOMMIT\n".repeat(9)
    replies = write_bytes_until("a", lines, 3_500ms, _ => false).bytes().utf8_lossy()
    expect departures() == ["06:00", "06:33"]
    expect replies == "OK\nOK\nOK 1\n".repeat(3) + "OK\nOK\n"
  })
}

test "of two moves at once that fit alone but not together, just one is committed" {
  with_server(() => {
    commit_sample("0")
    sign_in("1", "bilal")
    expect send("0", "BEGIN\nSHIFT near 15") == "OK\nOK"
    expect send("1", "BEGIN\nSHIFT far -15") == "OK\nOK"
    set_disk_fault(:slow(1s))  // So one commit is checked while the other is being saved.
    var replies = List<Text>()
    simulate(only: [], () => { replies = tasks.map_index(2, i => send("{i}", "COMMIT")) })

    crowded = "ERR crowded bridge {at("07:15")}/{at("07:26")} PEAK 550 CAPACITY 500"
    if replies[0] == "OK 1" {
      expect replies[1] == crowded and departures() == ["06:15", "06:30"]
    } else {
      expect replies == [crowded, "OK 1"] and departures() == ["06:00", "06:15"]
    }
  })
}

test "no reply to a steward depends on another's open transaction" {
  with_server(() => {
    commit_sample("a")
    subjects = [
      "PATHS",
      "GROUPS",
      "BOTTLENECKS",
      "CHANGES",
      "ALTERNATIVES near",
      "OCCUPANCY bridge {at("05:00")}/{at("12:00")}",
    ]
    probe = ["BEGIN", "SHOW PATH lane", "SHOW GROUP far", "SHIFT near 30", "SHIFT far 1"]
      + subjects.map(subject => "DECLARE c {subject}\nFETCH c 1000")
      + ["FETCH hers 1", "COMMIT", "DROP PATH lane"]
    for connection in ["before", "during"] { sign_in(connection, "bilal") }
    replies = send("before", probe.join("\n"))
    expect replies.ends_with("PEAK 550 CAPACITY 500\nERR missing path lane")

    expect send("a", "BEGIN\nPATH lane 5\nPATH bridge 9\nSHIFT far 60\nDECLARE hers GROUPS\nCOMMIT")
      .starts_with("OK\nOK\nOK\nOK\nOK\nERR crowded")
    expect send("during", probe.join("\n")) == replies
  })
}

test "a full disk leaves every departure as it was" {
  with_server(() => {
    commit_sample("a")
    set_disk_fault(:full)
    expect send("a", "BEGIN\nSHIFT near 60\nSHIFT far 60\nCOMMIT") == "OK\nOK\nOK\nERR unsaved"
    expect departures() == ["06:00", "06:30"]

    // Nor is any of it saved with the next commit, once there's room.
    set_disk_fault(:ok)
    wait(10s)
    sign_in("b")
    expect send("b", "BEGIN\nSHIFT far 1\nCOMMIT") == "OK\nOK\nOK 1"
    power_loss()
    start([])
    expect departures() == ["06:00", "06:31"]
  })
}

test "a commit whose sync fails isn't called unsaved, and is whole or absent after a restart" {
  with_server(() => {
    commit_sample("a")
    set_disk_fault(:error)
    expect send("a", "BEGIN\nSHIFT near 60\nSHIFT far 60\nCOMMIT") == "OK\nOK\nOK\nERR unsure"
    kill()
    set_disk_fault(:ok)
    start([])
    found = departures()
    expect found == ["06:00", "06:30"] or found == ["07:00", "07:30"]
  })
}

test "a shutdown waits for a commit that's being saved, and confirms it" {
  with_server(() => {
    commit_sample("a")
    expect send("a", "BEGIN\nSHIFT far 60") == "OK\nOK"
    set_disk_fault(:slow(3s))
    expect write_bytes("a", "COMMIT\n", 1s).bytes() == ""
    send_sigterm()
    expect write_bytes("a", "", 1s).bytes() == "OK 1\n"
    set_disk_fault(:ok)
    start([])
    expect departures() == ["06:00", "07:30"]
  })
}

test "a dropped connection or a shutdown discards an open transaction" {
  with_server(() => {
    commit_sample("a")
    expect send("a", "BEGIN\nSHIFT far 60") == "OK\nOK"
    if each(true, false) {
      // A COMMIT whose line never ends isn't a request.
      _ = write_bytes("a", "COMMIT", 1s)
      close("a")
    } else {
      send_sigterm()
      start([])
    }

    expect departures() == ["06:00", "06:30"]
  })
}

test "after a restart, the saved groups still take up their room" {
  with_server(() => {
    commit_sample("before")
    power_loss()
    start([])
    sign_in("after")
    expect send("after", "BEGIN\nSHIFT near 30\nCOMMIT").contains("ERR crowded bridge")
  })
}

test "a cursor's view of the plan is neither changed by a later commit nor saved with it" {
  with_server(() => {
    commit_sample("a")
    expect send("a", "BEGIN\nSHIFT near -30\nDECLARE all GROUPS\nDECLARE times ALTERNATIVES near")
      == "OK\nOK\nOK\nOK"
    sign_in("b", "bilal")
    expect send("b", "BEGIN\nSHIFT far 60\nCOMMIT") == "OK\nOK\nOK 1"
    expect send("a", "FETCH all 9").lines() == [
      group_line("far", 250, "06:30", far_route),
      group_line("near", 300, "05:30", near_route),
      "OK 2",
    ]

    power_loss()
    start([])
    expect departures() == ["06:00", "07:30"]
  })
}

// ## Replanning

test "a replan moves the groups that don't fit, and only its steward sees that" {
  with_queue(() => {
    start_over([])
    expect replan("05:00 SPREAD") == "OK 0 WORST 0"
    expect_rows("CHANGES", [])

    x = queue_line("x", "06:00")
    start_over([x])
    expect replan("06:00") == "OK 1 WORST 40"
    expect_rows("CHANGES", [queue_line("x", "06:40")])
    expect_rows("BOTTLENECKS", [])
    expect replan("06:00") == "OK 0 WORST 0"

    start_over([x])
    expect replan("06:00 KEEP x") == "OK 1 WORST 40"
    expect_rows("CHANGES", [moved_a("06:40", "+40"), x])
    expect send("bilal", "SHOW GROUP a") == "OK {queue_line("a", "06:00")}"

    start_over([x])
    expect replan("05:00 KEEP x") == "OK 1 WORST 10"
    expect_rows("CHANGES", [moved_a("05:50", "-10"), x])

    start_over([queue_line("y", "08:00"), queue_line("x", "08:00")])
    expect replan("05:00") == "OK 1 WORST 10"
    expect_rows("CHANGES", [queue_line("x", "08:00"), queue_line("y", "07:50")])
  })
}

test "a refused replan says why, and can be mended" {
  with_queue(() => {
    expect replan("06:00") == "ERR no-transaction send BEGIN first"
    start_over([queue_line("x", "06:00")])
    expect replan("06:01") == "ERR crowded p {at("06:00")}/{at("06:10")} PEAK 200 CAPACITY 100"
    expect send("amina", "COMMIT").starts_with("ERR incomplete")
    expect replan("06:01 KEEP nobody") == "ERR missing group nobody"
    expect send("amina", "REPLAN").starts_with("ERR syntax")
    expect replan("06:00 KEEP").starts_with("ERR syntax")

    x = queue_line("x", "06:00").replace("05:00", "06:00").replace("12:00", "06:20")
    start_over([x, queue_line("y", "06:00")])
    expect replan("06:00") == "ERR stuck group x"
    expect send("amina", "SHOW GROUP y\nRESUME") == "OK {queue_line("y", "06:00")}\nOK"
    expect replan("06:00 KEEP x") == "OK 2 WORST 50"
    expect_rows("CHANGES", [moved_a("06:40", "+40"), x, queue_line("y", "06:50")])

    start_over(["PATH p 99"])
    expect replan("06:00") == "ERR stuck group a group b group c group d"
  })
}

test "CHANGES lists just what differs from the committed plan" {
  with_queue(() => {
    a = queue_line("a", "05:30")
    start_over(["PATH q 900", "PATH p 100", "DROP GROUP c", "SHIFT b +5", "SHIFT b -5", a])
    expect_rows("CHANGES", ["PATH q 900", moved_a("05:30", "-30"), "DROP GROUP c"])
  })
}

test "a replan's moves are in conflict just as shifts would be, and survive a restart" {
  with_queue(() => {
    expect attempt("bilal", "SHIFT d +5") == "OK 1"
    sign_in("fresh")
    for (connection, reply) in [("amina", "ERR conflict group d"), ("fresh", "OK 5")] {
      start_over([queue_line("x", "06:00")], connection)
      expect replan("06:00 SPREAD KEEP x", connection) == "OK 4 WORST 10"
      expect send(connection, "DECLARE c CHANGES\nFETCH c 9").ends_with("OK 5")
      expect send(connection, "COMMIT") == reply
    }

    power_loss()
    start([])
    sign_in("reader")
    for i, name in ["x", "a", "b", "c", "d"] {
      expect send("reader", "SHOW GROUP {name}") == "OK {queue_line(name, "06:{i}0")}"
    }
  })
}

test "of two replans at once that take the same room, one is committed and the other replans again" {
  with_queue(() => {
    stewards = ["amina", "bilal"]
    for steward in stewards { start_over([queue_line(steward, "06:00")], steward) }
    set_disk_fault(:slow(1s))
    var replies = List<Text>()
    simulate(only: [], () => {
      expect tasks.map(stewards, who => replan("06:00", who)) == ["OK 1 WORST 40", "OK 1 WORST 40"]
      replies = tasks.map(stewards, who => send(who, "COMMIT"))
    })

    crowded = "ERR crowded p {at("06:40")}/{at("06:50")} PEAK 200 CAPACITY 100"
    expect replies.sorted() == [crowded, "OK 1"]
    (loser, winner) = if replies[0] == crowded { ("amina", "bilal") } else { ("bilal", "amina") }
    expect replan("06:00 KEEP {winner}", loser) == "OK 1 WORST 10"
    expect send(loser, "COMMIT") == "OK 1"
  })
}

// ## Slow walking

test "each SLOW adds again, and only its steward sees that" {
  with_queue(() => {
    start_over([])
    expect slow("q 5", "06:10") == "OK 3"
    b = slowed_line("b", "06:10", q: 15)
    expect_rows("CHANGES", [b, slowed_line("c", "06:20", q: 15), slowed_line("d", "06:30", q: 15)])
    sign_in("reader")
    expect_shown("reader", [queue_line("b", "06:10")])

    expect slow("q 5", "06:11") == "OK 2"
    expect_shown("amina", [queue_line("a", "06:00"), b])
    expect_shown("amina", [slowed_line("c", "06:20", q: 20), slowed_line("d", "06:30", q: 20)])
  })
}

test "a replan clears a SLOW's bottlenecks, and slowed groups are in conflict as shifts would be" {
  with_queue(() => {
    start_over([])
    expect slow("p 5", "06:10") == "OK 3"
    jam = "p {at("06:20")}/{at("06:25")} PEAK 200 CAPACITY 100"
    expect_rows("BOTTLENECKS", [
      "BOTTLENECK {jam}",
      "CONTRIBUTOR b 100",
      "CONTRIBUTOR c 100",
      "BOTTLENECK p {at("06:30")}/{at("06:35")} PEAK 200 CAPACITY 100",
      "CONTRIBUTOR c 100",
      "CONTRIBUTOR d 100",
    ])
    expect send("amina", "COMMIT") == "ERR crowded {jam}"
    expect replan("06:10 SPREAD") == "OK 2 WORST 10"
    expect send("amina", "COMMIT") == "OK 3"

    power_loss()
    start([])
    sign_in("rival", "bilal")
    b = slowed_line("b", "06:10", p: 15)
    expect_shown("rival", [queue_line("a", "06:00"), b])
    expect_shown("rival", [slowed_line("c", "06:25", p: 15), slowed_line("d", "06:40", p: 15)])

    // It builds on a move that was made since BEGIN, and committing it isn't a look.
    sign_in("first")
    start_over([], "first")
    expect attempt("rival", "SHIFT d +20") == "OK 1"
    expect slow("q 5", "06:50", "first") == "OK 1"
    expect send("first", "COMMIT") == "OK 1"
    expect_shown("rival", [slowed_line("d", "07:00", p: 15, q: 15)])
    expect attempt("first", queue_line("d", "09:00")) == "ERR conflict group d"

    // It doesn't undo a move that's made after it.
    sign_in("second")
    start_over([], "second")
    expect slow("q 1", "05:00", "second") == "OK 4"
    expect attempt("rival", "SHIFT a -5") == "OK 1"
    expect send("second", "COMMIT") == "ERR conflict group a"
    expect_shown("rival", [queue_line("a", "05:55"), b])
  })
}

test "when many stewards slow one path at once, each group gains just the confirmed minutes" {
  with_queue(() => {
    for i in 0..4 { sign_in("{i}") }
    var replies = List<Text>()
    simulate(only: [], () => {
      replies = tasks.map_index(4, i => attempt("{i}", slow_line("q 1", "06:20")))
    })

    confirmed = replies.count(reply => reply == "OK 2")
    expect confirmed >= 1
    expect replies.count(reply => reply == "ERR conflict group c group d") == 4 - confirmed
    q = 10 + confirmed
    expect_shown("amina", [slowed_line("c", "06:20", q: q), slowed_line("d", "06:30", q: q)])
  })
}

test "a SLOW is only confirmed if it's committed before a move into its hours" {
  with_queue(() => {
    start_over([])
    expect slow("q 5", "06:30") == "OK 1"
    start_over(["MOVE a {at("08:00")}"], "bilal")
    set_disk_fault(:slow(1s))  // So one commit is checked while the other is being saved.
    (first, second, reply) =
      each(("amina", "bilal", "OK 1"), ("bilal", "amina", "ERR unslowed group a"))
    simulate(only: [], () => {
      replies = tasks.all(
        () => send(first, "COMMIT"),
        () => {
          _ = tasks.sleep(500ms)
          send(second, "COMMIT")
        },
      )
      expect replies == ("OK 1", reply)
    })
  })
}

test "a replan that moves groups into the slow hours can't be committed until they're slowed" {
  with_queue(() => {
    additions = [queue_line("x", "06:00"), queue_line("y", "06:00")]
    start_over([])
    expect slow("p 5", "06:30") == "OK 1"
    for line in additions { expect send("amina", line) == "OK" }
    expect replan("06:00") == "OK 2 WORST 55"
    expect send("amina", "COMMIT") == "ERR unslowed group x group y"
    sign_in("reader")
    expect_shown("reader", [queue_line("d", "06:30")])
    expect send("amina", "MOVE x {at("05:00")}\nCOMMIT") == "OK\nERR unslowed group y"

    start_over(additions)
    expect replan("06:00") == "OK 2 WORST 50"
    expect slow("p 5", "06:30") == "OK 3"
    expect replan("06:30 SPREAD") == "OK 2 WORST 10"
    expect send("amina", "COMMIT") == "OK 3"
    for (name, departure) in [("d", "06:30"), ("x", "06:45"), ("y", "07:00")] {
      expect_shown("reader", [slowed_line(name, departure, p: 15)])
    }
  })
}

test "another steward's move into the slow hours counts, until the SLOW's transaction ends" {
  with_queue(() => {
    sign_in("mine")
    start_over([], "mine")
    expect slow("q 5", "08:00", "mine") == "OK 0"
    expect attempt("bilal", "MOVE a {at("08:00")}") == "OK 1"
    expect send("mine", "COMMIT") == "ERR unslowed group a"
    start_over([], "mine")
    expect slow("q 5", "08:00", "mine") == "OK 1"
    expect send("mine", "COMMIT") == "OK 1"
    expect attempt("bilal", "MOVE b {at("09:00")}") == "OK 1"
    sign_in("reader")
    expect_shown("reader", [slowed_line("a", "08:00", q: 15), queue_line("b", "09:00")])
  })
}

test "unslowed comes before crowded, and after conflict" {
  with_queue(() => {
    expect attempt("bilal", "MOVE b {at("09:00")}") == "OK 1"
    sign_in("mine")
    start_over([], "mine")
    expect slow("q 1", "09:00", "mine") == "OK 1"
    expect send("mine", "MOVE c {at("09:00")}\nCOMMIT") == "OK\nERR unslowed group c"
    expect attempt("bilal", "SHIFT b +5") == "OK 1"
    expect send("mine", "COMMIT") == "ERR conflict group b"
  })
}

test "a KEEP of a million names is read, and one that's too long loses the transaction" {
  with_queue(() => {
    shift = "SHIFT a -5"
    sign_in("keeper")
    start_over([shift], "keeper")
    expect replan("05:00 KEEP{" a".repeat(1_000_000)}", "keeper") == "OK 0 WORST 0"
    expect send("keeper", "COMMIT") == "OK 1"

    sign_in("hoarder")
    start_over([shift], "hoarder")
    reply = write_bytes("hoarder", "REPLAN FROM {at("05:00")} KEEP{" a".repeat(1_100_000)}\n", 1s)
    expect reply.bytes() == "ERR too-long\n" and reply.is_closed()
    expect_shown("bilal", [queue_line("a", "05:55")])
  })
}
