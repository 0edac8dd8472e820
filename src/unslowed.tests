// A commit is refused if it has a group that one of its SLOWs missed.
import tasks
import server/scenarios { set_disk_fault }
import ./office { Office, at, group_line, queue_line, queue_office, slow_line, slowed_line }
import ./scene { attempt, expect_shown, replan, send, sign_in, slow, start_over, with_queue }

test "each SLOW is judged alone, and a group that several missed is named once" {
  var office = queue_office()
  office.run(["BEGIN", slow_line("p 1", "09:00"), slow_line("q 1", "08:00")])
  office.run(["MOVE b {at("09:00")}", "MOVE a {at("08:00")}", "MOVE c {at("07:45")}"])
  expect office.send(slow_line("q 1", "08:00")) == "OK 2"
  expect office.send("COMMIT") == "ERR unslowed group a group b"

  // It needs no look and no RESUME.
  office.run(["DROP GROUP b", "SHIFT a -1"])
  expect office.send("COMMIT") == "OK 3"
}

test "a SLOW goes by names, so a group that it slowed may be given another line" {
  var office = queue_office()
  office.run(["SHOW GROUP d", "BEGIN", slow_line("p 5", "06:30"), queue_line("d", "07:00")])
  expect office.send("COMMIT") == "OK 1"
}

test "a SLOW that was refused or rolled back misses no group" {
  var office = queue_office()
  office.run(["BEGIN"])
  if each(true, false) {
    expect office.send(slow_line("p 600", "06:30")) == "ERR window group d"
    office.run(["RESUME"])
  } else {
    office.run([slow_line("p 5", "06:30"), "ROLLBACK", "BEGIN"])
  }

  office.run(["MOVE a {at("08:00")}"])
  expect office.send("COMMIT") == "OK 1"
}

test "a refused replan doesn't make a transaction forget its SLOW" {
  var office = queue_office()
  office.run(["BEGIN"])
  expect office.send(slow_line("q 5", "06:30")) == "OK 1"
  expect office.send("REPLAN FROM {at("06:00")} KEEP nobody") == "ERR missing group nobody"
  expect office.attempt([queue_line("x", "09:00")], "bilal") == "OK 1"
  expect office.send("COMMIT").starts_with("ERR incomplete")
  office.run(["RESUME"])
  expect office.send("COMMIT") == "ERR unslowed group x"
  expect office.attempt(["DROP GROUP x"], "bilal") == "OK 1"
  expect office.send("COMMIT") == "OK 1"
}

test "missed groups come before a plan that's too large, and up to 100 are named" {
  var office = queue_office()
  names = List.filled_by(101, i => "g{100 + i}")
  office.run(["BEGIN", slow_line("q 1", "09:00")])
  for name in names.reversed() { office.run([queue_line(name, "09:00")]) }
  for i in 0..9_999 { office.run(["PATH p{i} 1"]) }
  expect office.send("COMMIT") == "ERR unslowed group {names[..100].join(" group ")} MORE 1"
  for name in names { office.run(["SHIFT {name} -1"]) }
  expect office.send("COMMIT") == "ERR full the limit is 10000 paths"
}

type Slot = Int where 0 <= it < 6
type Way = p | q

type Deed =
  | slow(Way, Slot)
  | add(is_mine: Bool, Way, Slot)
  | move(is_mine: Bool, group: Slot, Slot)
  | drop(is_mine: Bool, group: Slot)
  | replan(Slot)
  | commit

fn clock(slot: Slot) -> Text { "06:{slot}0" }

// The nth SLOW adds 2^n minutes, so a leg's slack shows which of them have slowed it.
data Allowance { way: Way, slot: Slot, minutes: Int }

fn Allowance.is_forgotten_in(self, line: Str) -> Bool {
  words = line.words().list()
  leg = words.first_where(word => word.starts_with("{@way.name}:")) else return false
  slowest = leg.cut('-').1?.to_int() else panic("a range")
  words[4] >= at(clock(@slot)) and (slowest - 10) / @minutes % 2 == 0
}

test "a commit is refused just for the groups that would walk a slowed path at their old pace" (
  deeds: [Deed; 24],
) {
  var office = Office(), allowances = List<Allowance>(), minutes = 1, added = 0
  expect office.attempt(["PATH p 1", "PATH q 99", "PATH home 99"]) == "OK 3"
  office.run(["BEGIN"])
  for deed in deeds {
    (is_mine, line) = match deed {
      :slow(way, slot) => (true, slow_line("{way.name} {minutes}", clock(slot)))
      :add(mine, way, slot) => {
        added += 1
        route = "OUT {way.name}:10-10 STAY 0-0 BACK home:1-1"
        (mine, group_line("g{added - 1}", 1, clock(slot), route))
      }
      :move(mine, group, slot) => (mine, "MOVE g{group} {at(clock(slot))}")
      :drop(mine, group) => (mine, "DROP GROUP g{group}")
      :replan(slot) => (true, "REPLAN FROM {at(clock(slot))}")
      :commit => (true, "COMMIT")
    }

    if not is_mine {
      _ = office.attempt([line], "bilal")
      office.disconnect("bilal")
      continue
    }

    forgotten = office.rows("GROUPS")
      .filter(row => allowances.any(allowance => allowance.is_forgotten_in(row)))
      .map(row => "group {row.words().list()[1]}")
    reply = office.send(line)
    if deed is :slow(way, slot) and reply.starts_with("OK") {
      allowances.push(Allowance { way, slot, minutes })
      minutes *= 2
    }

    if deed is :commit {
      if reply.starts_with("ERR conflict") {
        office.run(["ROLLBACK"])
      } else if forgotten.is_empty() {
        expect reply.starts_with("OK") or reply.starts_with("ERR crowded")
      } else {
        expect reply == "ERR unslowed {forgotten.join(" ")}"
      }
    }

    if office.send("BEGIN") == "OK" { allowances.clear() }
    office.run(["RESUME"])
  }
}

// ## On the server

test "a replan that moves groups into the slow hours can't be committed until they're slowed"
    with scenarios {
  with_queue(() => {
    additions = [queue_line("x", "06:00"), queue_line("y", "06:00")]
    start_over([])
    expect slow("p 5", "06:30") == "OK 1"
    for line in additions { expect send("amina", line) == "OK" }
    expect replan("06:00") == "OK 2 WORST 55"
    expect send("amina", "COMMIT") == "ERR unslowed group x group y"
    sign_in("reader")
    expect_shown("reader", [queue_line("d", "06:30")])
    expect send("amina", "MOVE x {at("05:00")}\nCOMMIT") == "OK\nERR unslowed group y"

    start_over(additions)
    expect replan("06:00") == "OK 2 WORST 50"
    expect slow("p 5", "06:30") == "OK 3"
    expect replan("06:30 SPREAD") == "OK 2 WORST 10"
    expect send("amina", "COMMIT") == "OK 3"
    for (name, departure) in [("d", "06:30"), ("x", "06:45"), ("y", "07:00")] {
      expect_shown("reader", [slowed_line(name, departure, p: 15)])
    }
  })
}

test "another steward's move into the slow hours counts, until the SLOW's transaction ends"
    with scenarios {
  with_queue(() => {
    sign_in("mine")
    start_over([], "mine")
    expect slow("q 5", "08:00", "mine") == "OK 0"
    expect attempt("bilal", "MOVE a {at("08:00")}") == "OK 1"
    expect send("mine", "COMMIT") == "ERR unslowed group a"
    start_over([], "mine")
    expect slow("q 5", "08:00", "mine") == "OK 1"
    expect send("mine", "COMMIT") == "OK 1"
    expect attempt("bilal", "MOVE b {at("09:00")}") == "OK 1"
    sign_in("reader")
    expect_shown("reader", [slowed_line("a", "08:00", q: 15), queue_line("b", "09:00")])
  })
}

test "unslowed comes before crowded, and after conflict" with scenarios {
  with_queue(() => {
    expect attempt("bilal", "MOVE b {at("09:00")}") == "OK 1"
    sign_in("mine")
    start_over([], "mine")
    expect slow("q 1", "09:00", "mine") == "OK 1"
    expect send("mine", "MOVE c {at("09:00")}\nCOMMIT") == "OK\nERR unslowed group c"
    expect attempt("bilal", "SHIFT b +5") == "OK 1"
    expect send("mine", "COMMIT") == "ERR conflict group b"
  })
}

test "a SLOW is only confirmed if it's committed before a move into its hours" with scenarios {
  with_queue(() => {
    start_over([])
    expect slow("q 5", "06:30") == "OK 1"
    start_over(["MOVE a {at("08:00")}"], "bilal")
    set_disk_fault(:slow(1s))  // So one commit is checked while the other is being saved.
    (first, second, reply) =
      each(("amina", "bilal", "OK 1"), ("bilal", "amina", "ERR unslowed group a"))
    simulate(only: [], () => {
      replies = tasks.all(
        () => send(first, "COMMIT"),
        () => {
          _ = tasks.sleep(500ms)
          send(second, "COMMIT")
        },
      )
      expect replies == ("OK 1", reply)
    })
  })
}
