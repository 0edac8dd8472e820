// Helpers for the tests in this folder, in which a rival changes the row that a steward is editing.
import ../office { Office, at, far_route, group_line, short_trip }

// ## The sample plan

pub fn delay_far(edit office: Office) { office.run(["BEGIN", "SHIFT far +60", "COMMIT"], "bilal") }

// The line that far was made with.
pub fn far_line() -> Text { group_line("far", 250, "06:30", far_route) }

pub fn resized_far() -> Text { group_line("far", 240, "06:30", far_route) }

// Either would undo a delay. The MOVE needs no look, so it's only refused for being out of date.
pub fn overwrite_far() -> Text { each(resized_far(), "MOVE far {at("06:35")}") }

// ## Drawn requests
// A steward sends any requests about one path or group, which a rival changes meanwhile. It has few
// values, so it's often changed back, or sent again as it is.

pub type Act =
  | rival_small
  | rival_large
  | rival_drop
  | show
  | declare
  | fetch
  | alternatives
  | small
  | large
  | move
  | shift
  | drop
  | commit
  | rollback
  | reconnect

// Returns the reply. `kind` is PATH or GROUP. The steward always has a transaction open.
pub fn play(edit office: Office, kind: Str, act: Act) -> Text {
  number = if act is :small | :rival_small { 1 } else { 2 }
  line = if kind == "PATH" { "PATH a {number}" } else { short_trip("a", number) }
  if act is :reconnect { office.disconnect() }
  reply = match act {
    :rival_small | :rival_large | :rival_drop => {
      _ = office.send("SHOW {kind} a", "rival")
      office.attempt([if act is :rival_drop { "DROP {kind} a" } else { line }], "rival")
    }
    :show => office.send("SHOW {kind} a")
    :declare => office.send("DECLARE c {kind}S")
    :fetch => office.send("FETCH c 1")
    :alternatives => office.send("DECLARE d ALTERNATIVES a")
    :small | :large => office.send(line)
    :move => office.send("MOVE a {at("06:00")}")
    :shift => office.send("SHIFT a 1")
    :drop => office.send("DROP {kind} a")
    :commit => office.send("COMMIT")
    :rollback | :reconnect => office.send("ROLLBACK")
  }

  _ = office.send("BEGIN")
  office.run(["RESUME"])
  reply
}
