// Runs stewards' sessions against one State, with no server and no disk.
import ./session { Session }
import ./state { State }

pub type Office { pub state: State = State(), sessions: Map<Text, Session> = Map() }

pub fn Office.new() -> Office { Office {} }

pub fn Office.send(edit self, line: [u8], steward: Str = "amina") -> Text {
  committed = copy @state.plan
  edit session = @sessions.get_or_insert(steward, Session())
  session.respond(line, committed, draft => @state.commit(draft))
}

pub fn Office.disconnect(edit self, steward: Str = "amina") { _ = @sessions.swap_remove(steward) }

// Sends lines that all have to be accepted.
pub fn Office.run(edit self, lines: [Str], steward: Str = "amina") {
  for line in lines {
    expect @send(line, steward).lines().last() is some(status) and status.cut(' ').0 == "OK"
  }
}

// Sends the lines as a transaction, which is rolled back if it's refused. Returns COMMIT's reply.
pub fn Office.attempt(edit self, lines: [Text], steward: Str = "amina") -> Text {
  @run(["BEGIN"], steward)
  for line in lines { _ = @send(line, steward) }
  reply = @send("COMMIT", steward)
  if reply.starts_with("ERR") { @run(["ROLLBACK"], steward) }
  reply
}

// Returns all the rows of a new cursor.
pub fn Office.rows(edit self, subject: Str, steward: Str = "amina") -> List<Text> {
  @run(["DECLARE rows {subject}"], steward)
  var rows = List<Text>()
  loop {
    for line in @send("FETCH rows 7", steward).lines() {
      if line == "OK 0" { return rows }
      if not line.starts_with("OK") { rows.push(line) }
    }
  }
}

// Returns the group's departure as the steward sees it, without the date.
pub fn Office.departure(edit self, group: Str, steward: Str = "amina") -> Text {
  @send("SHOW GROUP {group}", steward).words().list()[5].trim_prefix(at(""))
}

// ## A sample plan

pub fn at(clock: Str) -> Text { "2027-05-16T{clock}" }

// Returns the line for a group that may be away from 05:00 to 12:00.
pub fn group_line(name: Str, size: Int, departure: Str, route: Str) -> Text {
  "GROUP {name} {size} DEPART {at(departure)} WINDOWS {at("05:00")}/{at("12:00")} {route}"
}

pub fn slow_line(path_and_minutes: Str, earliest: Str) -> Text {
  "SLOW {path_and_minutes} FROM {at(earliest)}"
}

// Counting from its departure, a group may be on the bridge in minutes 10..23 and 45..71.
pub const near_route = "OUT road:10-15 bridge:5-8 STAY 30-40 BACK bridge:5-8 road:10-15"

// Here it's minutes 60..88 and 95..136.
pub const far_route = "OUT tunnel:60-80 bridge:5-8 STAY 30-40 BACK bridge:5-8 tunnel:60-80"

// The bridge has room for either group, but not for both. Near is off it by 07:11, and far can't
// reach it before 07:30.
pub fn sample_office() -> Office {
  var office = Office()
  office.run(["BEGIN", "PATH road 1000", "PATH tunnel 1000", "PATH bridge 500"])
  office.run([
    group_line("near", 300, "06:00", near_route),
    group_line("far", 250, "06:30", far_route),
  ])
  office.run(["COMMIT"])
  office.disconnect()  // So nobody has looked at anything.
  office
}

// ## A plan with one path

pub fn short_trip(name: Str, size: Int, departure: Str = "06:00") -> Text {
  group_line(name, size, departure, "OUT p:5-8 STAY 10-20 BACK p:5-8")
}

pub fn one_path_office() -> Office {
  var office = Office()
  office.run(["BEGIN", "PATH p 1000", "COMMIT"])
  office
}

// ## A plan whose groups follow one another along a narrow path

// The group fills p for ten minutes.
pub fn queue_line(name: Str, departure: Str) -> Text {
  group_line(name, 100, departure, "OUT p:8-10 STAY 0-0 BACK q:10-10")
}

// Returns a group of the queue, with these slowest times on its two paths.
pub fn slowed_line(name: Str, departure: Str, p: Int = 10, q: Int = 10) -> Text {
  group_line(name, 100, departure, "OUT p:8-{p} STAY 0-0 BACK q:10-{q}")
}

// Returns the row of CHANGES for a move of group a.
pub fn moved_a(departure: Str, shift: Str) -> Text {
  "MOVED a FROM {at("06:00")} TO {at(departure)} SHIFT {shift}"
}

pub fn queue_plan() -> List<Text> {
  groups = [("a", "06:00"), ("b", "06:10"), ("c", "06:20"), ("d", "06:30")]
  ["PATH p 100", "PATH q 1000"] + groups.map(((name, departure)) => queue_line(name, departure))
}

pub fn queue_office() -> Office {
  var office = Office()
  expect office.attempt(queue_plan(), "loader") == "OK 6"
  office
}
