// Helpers for scenes, which run the real main on a simulated network, disk and clock.
import server/scenarios { close, write_bytes_until }
import ./main
import ./office { at, far_route, group_line, near_route, queue_plan, slow_line }

pub fn with_server(scenario: fn()) {
  scenarios.run(
    main.main,
    settings: [
      "--listen",
      "127.0.0.1:8090",
      "STEWARDS=amina:token-of-amina-0123,bilal:token-of-bilal-0123",
    ],
    scenario,
  )
}

// Sends lines on the named connection, which stays open. Returns the replies, if there were any.
pub fn send(connection: Str, lines: Str) -> Text {
  count = lines.lines().size
  replies = write_bytes_until(
    connection,
    "{lines}\n",
    10s,
    so_far => count_replies(so_far.bytes()) == count,
  )
  replies.bytes().utf8_lossy().trim_end()
}

fn count_replies(received: [u8]) -> Int {
  (whole_lines, some(_)) = received.cut_last('\n') else return 0
  whole_lines.split('\n').list().count(line => line.starts_with("OK") or line.starts_with("ERR"))
}

pub fn sign_in(connection: Str, steward: Str = "amina") {
  expect send(connection, "AUTH token-of-{steward}-0123") == "OK {steward}"
}

// Sends the lines as a transaction, which is rolled back if it's refused. Returns COMMIT's reply.
pub fn attempt(connection: Str, lines: Str) -> Text {
  replies = send(connection, "BEGIN\n{lines}\nCOMMIT").lines()
  reply = replies[replies.size - 1]
  if reply.starts_with("ERR") { expect send(connection, "ROLLBACK") == "OK" }
  reply
}

pub fn attempt_on_new_connection(lines: Str) -> Text {
  sign_in("new")
  reply = attempt("new", lines)
  close("new")
  reply
}

// Each line has to be what SHOW gives for its group.
pub fn expect_shown(connection: Str, lines: [Text]) {
  for line in lines {
    expect send(connection, "SHOW GROUP {line.words().list()[1]}") == "OK {line}"
  }
}

// ## The sample plan

// Commits the plan of `sample_office`, and leaves the connection open.
pub fn commit_sample(connection: Str) {
  sign_in(connection)
  lines = [
    "BEGIN\nPATH road 1000\nPATH tunnel 1000\nPATH bridge 500",
    group_line("near", 300, "06:00", near_route),
    group_line("far", 250, "06:30", far_route),
    "COMMIT",
  ]
  expect send(connection, lines.join("\n")).ends_with("OK 5")
}

// Returns the committed departures of near and far. They come from one cursor, since a commit could
// be saved between two SHOWs.
pub fn departures() -> List<Text> {
  sign_in("reader")
  lines = send("reader", "DECLARE all GROUPS\nFETCH all 2").lines()
  close("reader")
  ["OK", far, near, "OK 2"] = lines else panic("there aren't two groups")
  [near, far].map(line => copy line.words().list()[4].trim_prefix(at("")))
}

// ## The queue

// Commits the plan of `queue_office` as Amina, with Bilal signed in too.
pub fn with_queue(scenario: fn()) {
  with_server(() => {
    for steward in ["amina", "bilal"] { sign_in(steward, steward) }
    expect attempt("amina", queue_plan().join("\n")) == "OK 6"
    scenario()
  })
}

// Rolls back any open transaction, and begins another with these lines.
pub fn start_over(lines: [Text], connection: Str = "amina") {
  _ = send(connection, "ROLLBACK")
  expect send(connection, "BEGIN") == "OK"
  for line in lines { expect send(connection, line) == "OK" }
}

pub fn expect_rows(subject: Str, rows: [Text]) {
  expect send("amina", "DECLARE c {subject}") == "OK"
  expect send("amina", "FETCH c 9") == (rows + ["OK {rows.size}"]).join("\n")
}

pub fn replan(terms: Str, connection: Str = "amina") -> Text {
  send(connection, "REPLAN FROM {at(terms)}")
}

pub fn slow(path_and_minutes: Str, earliest: Str, connection: Str = "amina") -> Text {
  send(connection, slow_line(path_and_minutes, earliest))
}

// ## A plan with one path

// Commits the plan of `one_path_office` as Amina, with Bilal and a reader signed in too.
pub fn with_one_path(scenario: fn()) {
  with_server(() => {
    for steward in ["amina", "bilal"] { sign_in(steward, steward) }
    sign_in("reader")
    expect attempt("amina", "PATH p 1000") == "OK 1"
    scenario()
  })
}
