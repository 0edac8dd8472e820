import ./office { Office, at, group_line, queue_line, queue_office, slow_line }

test "a SLOW adds to each leg on its path, in my plan's groups from its time on" {
  var office = queue_office()
  e = group_line("e", 100, "09:00", "OUT p:8-10 q:3-4 p:2-2 STAY 5-9 BACK p:8-10")
  office.run(["BEGIN", "MOVE a {at("08:00")}", "MOVE d {at("05:00")}", "DROP GROUP c", e])
  expect office.send(slow_line("p 3", "06:20")) == "OK 2"

  office.run([queue_line("later", "10:00")])
  expect office.rows("GROUPS") == [
    queue_line("a", "08:00").replace("p:8-10", "p:8-13"),
    queue_line("b", "06:10"),
    queue_line("d", "05:00"),
    group_line("e", 100, "09:00", "OUT p:8-13 q:3-4 p:2-5 STAY 5-9 BACK p:8-13"),
    queue_line("later", "10:00"),
  ]
}

test "a SLOW that finds no group changes nothing" {
  var office = queue_office()
  office.run(["BEGIN", "PATH r 1000", "COMMIT", "BEGIN"])
  expect office.send(slow_line("r 600", "05:00")) == "OK 0"
  expect office.send(slow_line("p 5", "06:31")) == "OK 0"
  expect office.send("SLOW p 1 FROM 9999-12-31T23:59") == "OK 0"
  expect office.rows("CHANGES") == []
  expect office.send("COMMIT") == "OK 0"
}

test "a SLOW needs a transaction, and a path that's in my plan" {
  var office = queue_office()
  expect office.send(slow_line("p 5", "05:00")) == "ERR no-transaction send BEGIN first"
  office.run(["BEGIN", "PATH r 1000", "DROP PATH q"])
  expect office.send(slow_line("r 5", "05:00")) == "OK 0"
  path = each("nowhere", "q")
  expect office.send(slow_line("{path} 5", "05:00")) == "ERR missing path {path}"
  expect office.send("COMMIT").starts_with("ERR incomplete")
}

test "a malformed SLOW is refused" {
  var office = queue_office()
  office.run(["BEGIN"])
  for minutes in ["0", "601", "+5", "-5", "1.5", "1_0", "99999999999999999999", "", "5 5"] {
    expect office.send(slow_line("p {minutes}", "05:00")).starts_with("ERR syntax")
  }

  for line in ["SLOW p 5", "SLOW p 5 FROM", "SLOW p 5 FROM 05:00"] {
    expect office.send(line).starts_with("ERR syntax")
  }

  expect office.send("COMMIT").starts_with("ERR incomplete")
}

test "a SLOW that would keep a group out past its window is refused whole, and names it" {
  var office = queue_office()
  office.run(["BEGIN"])
  for name in ["y", "x"] {
    office.run([queue_line(name, "11:35").replace(" 100 ", " 50 ")])
  }

  before = office.rows("CHANGES")
  expect office.send(slow_line("q 6", "05:00")) == "ERR window group x group y"
  expect office.rows("CHANGES") == before
  expect office.send("COMMIT").starts_with("ERR incomplete")

  // With a minute less, they're back just as it closes.
  expect office.send(slow_line("q 5", "06:30")) == "OK 3"
  expect office.send("COMMIT").starts_with("ERR incomplete")
  office.run(["RESUME"])
  expect office.send("COMMIT") == "OK 3"
}

test "a slowed journey may fit in another window, but can't run from one into the next" {
  var office = queue_office()
  (opens, reply) = each(("11:40", "OK 1"), ("11:41", "ERR window group x"))
  office.run(["BEGIN", queue_line("x", "11:40").replace("OUT", "{at(opens)}/{at("13:00")} OUT")])
  expect office.send(slow_line("p 1", "11:40")) == reply
}

test "a SLOW that would make a leg take over a week is full, even if groups would also be late" {
  var office = queue_office()
  line = group_line("x", 1, "09:00", "OUT p:1-1 STAY 0-0 BACK q:1-9481")
  office.run(["BEGIN", line.replace(at("12:00"), "2027-05-23T09:01")])
  before = office.rows("CHANGES")
  expect office.send(slow_line("q 600", "05:00")) == "ERR full the limit is 10080 minutes in a leg"
  expect office.rows("CHANGES") == before
  expect office.send("COMMIT").starts_with("ERR incomplete")
  expect office.send(slow_line("q 599", "09:00")) == "OK 1"
}

// ## Looks and conflicts

type Step = change | rival | show | changes | move | line | commit | rollback | reconnect

// Returns the replies to COMMIT. No step brings d back to what it once was, which would hide a
// conflict.
fn commit_replies(steps: [Step], change: Str) -> List<Text> {
  var office = queue_office(), replies = List<Text>()
  for i, step in steps {
    _ = office.send("BEGIN")
    office.run(["RESUME"])
    departure = "{(7 + i / 6).zero_pad(2)}:{i % 6}0"
    line = queue_line("d", departure)
    match step {
      :change => office.run([change])
      :rival => office.run(["SHOW GROUP d", "BEGIN", line, "COMMIT"], "bilal")
      :show => office.run(["SHOW GROUP d"])
      :changes => _ = office.rows("CHANGES")
      :move => office.run(["MOVE d {at(departure)}"])
      :line => office.run([line])
      :commit => replies.push(office.send("COMMIT"))
      :rollback => office.run(["ROLLBACK"])
      :reconnect => office.disconnect()
    }
  }

  replies
}

test "a slowed group is in conflict just when a shifted one would be" (steps: [Step; 20]) {
  expect commit_replies(steps, slow_line("q 1", "06:30")) == commit_replies(steps, "SHIFT d +1")
}

// ## Groups that a SLOW missed

test "each SLOW is judged alone, and a group that several missed is named once" {
  var office = queue_office()
  office.run(["BEGIN", slow_line("p 1", "09:00"), slow_line("q 1", "08:00")])
  office.run(["MOVE b {at("09:00")}", "MOVE a {at("08:00")}", "MOVE c {at("07:45")}"])
  expect office.send(slow_line("q 1", "08:00")) == "OK 2"
  expect office.send("COMMIT") == "ERR unslowed group a group b"

  // It needs no look and no RESUME.
  office.run(["DROP GROUP b", "SHIFT a -1"])
  expect office.send("COMMIT") == "OK 3"
}

test "a SLOW goes by names, so a group that it slowed may be given another line" {
  var office = queue_office()
  office.run(["SHOW GROUP d", "BEGIN", slow_line("p 5", "06:30"), queue_line("d", "07:00")])
  expect office.send("COMMIT") == "OK 1"
}

test "a SLOW that was refused or rolled back misses no group" {
  var office = queue_office()
  office.run(["BEGIN"])
  if each(true, false) {
    expect office.send(slow_line("p 600", "06:30")) == "ERR window group d"
    office.run(["RESUME"])
  } else {
    office.run([slow_line("p 5", "06:30"), "ROLLBACK", "BEGIN"])
  }

  office.run(["MOVE a {at("08:00")}"])
  expect office.send("COMMIT") == "OK 1"
}

test "a refused replan doesn't make a transaction forget its SLOW" {
  var office = queue_office()
  office.run(["BEGIN"])
  expect office.send(slow_line("q 5", "06:30")) == "OK 1"
  expect office.send("REPLAN FROM {at("06:00")} KEEP nobody") == "ERR missing group nobody"
  expect office.attempt([queue_line("x", "09:00")], "bilal") == "OK 1"
  expect office.send("COMMIT").starts_with("ERR incomplete")
  office.run(["RESUME"])
  expect office.send("COMMIT") == "ERR unslowed group x"
  expect office.attempt(["DROP GROUP x"], "bilal") == "OK 1"
  expect office.send("COMMIT") == "OK 1"
}

test "missed groups come before a plan that's too large, and up to 100 are named" {
  var office = queue_office()
  names = List.filled_by(101, i => "g{100 + i}")
  office.run(["BEGIN", slow_line("q 1", "09:00")])
  for name in names.reversed() { office.run([queue_line(name, "09:00")]) }
  for i in 0..9_999 { office.run(["PATH p{i} 1"]) }
  expect office.send("COMMIT") == "ERR unslowed group {names[..100].join(" group ")} MORE 1"
  for name in names { office.run(["SHIFT {name} -1"]) }
  expect office.send("COMMIT") == "ERR full the limit is 10000 paths"
}

type Slot = Int where 0 <= it < 6
type Way = p | q

type Deed =
  | slow(Way, Slot)
  | add(is_mine: Bool, Way, Slot)
  | move(is_mine: Bool, group: Slot, Slot)
  | drop(is_mine: Bool, group: Slot)
  | replan(Slot)
  | commit

fn clock(slot: Slot) -> Text { "06:{slot}0" }

// The nth SLOW adds 2^n minutes, so a leg's slack shows which of them have slowed it.
data Allowance { way: Way, slot: Slot, minutes: Int }

fn Allowance.is_forgotten_in(self, line: Str) -> Bool {
  words = line.words().list()
  leg = words.first_where(word => word.starts_with("{@way.name}:")) else return false
  slowest = leg.cut('-').1?.to_int() else panic("a range")
  words[4] >= at(clock(@slot)) and (slowest - 10) / @minutes % 2 == 0
}

test "a commit is refused just for the groups that would walk a slowed path at their old pace" (
  deeds: [Deed; 24],
) {
  var office = Office(), allowances = List<Allowance>(), minutes = 1, added = 0
  expect office.attempt(["PATH p 1", "PATH q 99", "PATH home 99"]) == "OK 3"
  office.run(["BEGIN"])
  for deed in deeds {
    (is_mine, line) = match deed {
      :slow(way, slot) => (true, slow_line("{way.name} {minutes}", clock(slot)))
      :add(mine, way, slot) => {
        added += 1
        route = "OUT {way.name}:10-10 STAY 0-0 BACK home:1-1"
        (mine, group_line("g{added - 1}", 1, clock(slot), route))
      }
      :move(mine, group, slot) => (mine, "MOVE g{group} {at(clock(slot))}")
      :drop(mine, group) => (mine, "DROP GROUP g{group}")
      :replan(slot) => (true, "REPLAN FROM {at(clock(slot))}")
      :commit => (true, "COMMIT")
    }

    if not is_mine {
      _ = office.attempt([line], "bilal")
      office.disconnect("bilal")
      continue
    }

    forgotten = office.rows("GROUPS")
      .filter(row => allowances.any(allowance => allowance.is_forgotten_in(row)))
      .map(row => "group {row.words().list()[1]}")
    reply = office.send(line)
    if deed is :slow(way, slot) and reply.starts_with("OK") {
      allowances.push(Allowance { way, slot, minutes })
      minutes *= 2
    }

    if deed is :commit {
      if reply.starts_with("ERR conflict") {
        office.run(["ROLLBACK"])
      } else if forgotten.is_empty() {
        expect reply.starts_with("OK") or reply.starts_with("ERR crowded")
      } else {
        expect reply == "ERR unslowed {forgotten.join(" ")}"
      }
    }

    if office.send("BEGIN") == "OK" { allowances.clear() }
    office.run(["RESUME"])
  }
}
