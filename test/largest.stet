// Runs each command on the largest plan: 10,000 paths, and 50,000 groups that each have 32 windows
// and walk the same 40 paths. A group leaves every 130 minutes, so none meets another.
import exec
import ./helpers/driver { Client, expect_equal, start_server }
import ./helpers/lines { at, group_line, period }

const group_count = 50_000

fn name(letter: Str, i: Int) -> Text { "{letter}{i.zero_pad(31)}" }

fn legs(from: Int) -> Text {
  List.filled_by(20, i => "{name("p", from + i)}:2-3").join(" ")
}

fn windows() -> Text { List.filled(32, period(0, 9_000_000)).join(" ") }

fn route() -> Text { "OUT {legs(0)} STAY 2-2 BACK {legs(20)}" }

fn group_lines(letter: Str, delay: Int) -> List<Text> {
  (all_windows, whole_route) = (windows(), route())
  List.filled_by(
    group_count,
    i => group_line(name(letter, i), 250, 130 * i + delay, all_windows, whole_route),
  )
}

// Returns the first of a cursor's first thousand rows.
fn first_row(edit client: Client, subject: Str) -> Text {
  client.run(["DECLARE c {subject}"])
  rows = client.ask("FETCH c 1000").lines()
  expect_equal(rows[rows.size - 1], "OK 1000")
  rows[0]
}

fn fill(edit client: Client) {
  client.run(["BEGIN"] + List.filled_by(10_000, i => "PATH {name("p", i)} 250"))
  client.run(group_lines("f", delay: 0))
  expect_equal(client.ask("COMMIT"), "OK 60000")

  client.run(["BEGIN", group_line("one-more", 1, 8_000_000, windows(), route())])
  expect_equal(client.ask("COMMIT"), "ERR full the limit is 50000 groups")
  client.run(["ROLLBACK"])
}

fn replace_every_group(edit client: Client) {
  client.run(["BEGIN"] + List.filled_by(group_count, i => "DROP GROUP {name("f", i)}"))
  client.run(group_lines("g", delay: 0))
  expect_equal(
    client.ask(group_line("one-more", 1, 0, windows(), route())),
    "ERR full the limit is 100000 groups in a transaction",
  )
  client.run(["RESUME"])
  expect_equal(client.ask("COMMIT"), "OK 100000")
}

fn shift_every_group(edit client: Client) {
  client.run(["BEGIN"] + List.filled_by(group_count, i => "SHIFT {name("g", i)} 1"))
  expect_equal(
    first_row(edit client, "CHANGES"),
    "MOVED {name("g", 0)} FROM {at(0)} TO {at(1)} SHIFT +1",
  )
  expect_equal(client.ask("COMMIT"), "OK 50000")
}

// The first group is delayed until it's a minute too close to the second.
fn replan(edit client: Client) {
  client.run(["BEGIN", "SHIFT {name("g", 0)} 89"])
  expect_equal(client.ask("REPLAN FROM {at(0)}"), "OK 1 WORST 1")
  everyone = List.filled_by(group_count, i => name("g", i)).join(" ")
  expect_equal(client.ask("REPLAN FROM {at(0)} KEEP {everyone}"), "OK 0 WORST 0")
  client.run(["PATH {name("p", 39)} 249"])
  named = List.filled_by(100, i => "group {name("g", i)}").join(" ")
  expect_equal(client.ask("REPLAN FROM {at(0)}"), "ERR stuck {named} MORE {group_count - 100}")
  client.run(["ROLLBACK"])
}

fn slow_every_group(edit client: Client) {
  client.run(["BEGIN"])
  path = name("p", 39)
  for _ in 0..2 {
    expect_equal(client.ask("SLOW {path} 600 FROM {at(0)}"), "OK 50000")
  }

  slowed = route().replace("{path}:2-3", "{path}:2-1203")
  expect_equal(
    first_row(edit client, "CHANGES"),
    group_line(name("g", 0), 250, 1, windows(), slowed),
  )

  // A SLOW that slows none misses every group that's then moved past its time.
  client.run(["ROLLBACK", "BEGIN"])
  expect_equal(client.ask("SLOW {path} 1 FROM {at(8_000_000)}"), "OK 0")
  client.run(List.filled_by(group_count, i => "MOVE {name("g", i)} {at(8_000_000)}"))
  named = List.filled_by(100, i => "group {name("g", i)}").join(" ")
  expect_equal(client.ask("COMMIT"), "ERR unslowed {named} MORE {group_count - 100}")
  client.run(["ROLLBACK"])
}

fn look_around(edit client: Client) {
  path = name("p", 0)
  expect_equal(first_row(edit client, "PATHS"), "PATH {path} 250")
  expect_equal(
    first_row(edit client, "OCCUPANCY {path} {period(1, 9_000_000)}"),
    "MINUTE {at(1)} OUT 250 BACK 0 TOTAL 250 CAPACITY 250",
  )

  // A group may be on its last path for 42 minutes, so it has to leave that long from any other.
  expect_equal(
    first_row(edit client, "ALTERNATIVES {name("g", 1)}"),
    "ALTERNATIVE {at(131)} SHIFT 0 EARLIEST {at(43)} LATEST {at(219)}",
  )

  client.run(["BEGIN", "PATH {path} 249"])
  jam = "{path} {period(1, 4)} PEAK 250 CAPACITY 249"
  expect_equal(first_row(edit client, "BOTTLENECKS"), "BOTTLENECK {jam}")
  expect_equal(client.ask("COMMIT"), "ERR crowded {jam}")
}

// The reader has listed every group, and sends the last back after it has been dropped.
fn send_back_stale_row(edit reader: Client) {
  last = name("g", group_count - 1)
  var mover = Client()
  mover.run(["BEGIN", "DROP GROUP {last}"])
  expect_equal(mover.ask("COMMIT"), "OK 1")
  reader.run(["BEGIN", group_line(last, 250, 130 * (group_count - 1) + 1, windows(), route())])
  expect_equal(reader.ask("COMMIT"), "ERR conflict group {last}")
}

// A new connection sends every group as it was before the shift. The last has been dropped.
fn reload_old_file() {
  var loader = Client()
  named = List.filled_by(100, i => "group {name("g", i)}").join(" ")
  loader.run(["BEGIN"] + group_lines("g", delay: 0))
  for _ in 0..2 {
    expect_equal(loader.ask("COMMIT"), "ERR conflict {named} MORE {group_count - 101}")
  }
}

fn main() {
  first_server = start_server()
  var client = Client()
  fill(edit client)
  replace_every_group(edit client)
  shift_every_group(edit client)
  replan(edit client)
  slow_every_group(edit client)
  look_around(edit client)

  _ = exec.stop(first_server, :kill, 10s)
  second_server = start_server()
  var reader = Client()
  reader.run(["DECLARE all GROUPS"])
  for lines in group_lines("g", delay: 1).chunks(1_000) {
    expect_equal(reader.ask("FETCH all 1000"), "{lines.join("\n")}\nOK 1000")
  }

  send_back_stale_row(edit reader)
  reload_old_file()
  _ = exec.stop(second_server, :term, 15s)
}
