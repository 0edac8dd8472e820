// Helpers for the tests in this folder, in which a rival changes the row that a steward is editing.
import ../office { Office, at, far_route, group_line, short_trip }

// ## The sample plan

pub fn delay_far(edit office: Office) { office.run(["BEGIN", "SHIFT far +60", "COMMIT"], "bilal") }

// The line that far was made with.
pub fn far_line() -> Text { group_line("far", 250, "06:30", far_route) }

pub fn resized_far() -> Text { group_line("far", 240, "06:30", far_route) }

// Either would undo a delay. The MOVE needs no look, so it's only refused for being out of date.
pub fn overwrite_far() -> Text { each(resized_far(), "MOVE far {at("06:35")}") }

// ## Rows of either kind

pub table RowKind | word: Str {
  path            | "PATH"
  group           | "GROUP"
}

// The number is the path's capacity or the group's size. A group walks the path p.
pub fn row_line(kind: RowKind, name: Str, number: Int) -> Text {
  if kind is :path { "PATH {name} {number}" } else { short_trip(name, number) }
}

// ## Drawn requests
// A steward sends any requests about one path or group, which a rival changes meanwhile. It has few
// values, so it's often changed back, or sent again as it is.

pub type Act =
  | rival_small
  | rival_large
  | rival_drop
  | show
  | declare
  | fetch
  | alternatives
  | small
  | large
  | move
  | shift
  | drop
  | commit
  | rollback
  | reconnect

// Returns the reply. The steward always has a transaction open.
pub fn play(edit office: Office, kind: RowKind, act: Act) -> Text {
  number = if act is :small | :rival_small { 1 } else { 2 }
  line = row_line(kind, "a", number)
  if act is :reconnect { office.disconnect() }
  reply = match act {
    :rival_small | :rival_large | :rival_drop => {
      _ = office.send("SHOW {kind.word} a", "rival")
      office.attempt([if act is :rival_drop { "DROP {kind.word} a" } else { line }], "rival")
    }
    :show => office.send("SHOW {kind.word} a")
    :declare => office.send("DECLARE c {kind.word}S")
    :fetch => office.send("FETCH c 1")
    :alternatives => office.send("DECLARE d ALTERNATIVES a")
    :small | :large => office.send(line)
    :move => office.send("MOVE a {at("06:00")}")
    :shift => office.send("SHIFT a 1")
    :drop => office.send("DROP {kind.word} a")
    :commit => office.send("COMMIT")
    :rollback | :reconnect => office.send("ROLLBACK")
  }

  _ = office.send("BEGIN")
  office.run(["RESUME"])
  reply
}
