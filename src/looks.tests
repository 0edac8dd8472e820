// A steward sends any requests about one path or group, which a rival changes meanwhile. It has few
// values, so it's often changed back, or sent again as it is.
import ./group { Group }
import ./office { Office, at, one_path_office, short_trip }

type Act =
  | rival_small
  | rival_large
  | rival_drop
  | show
  | declare
  | fetch
  | alternatives
  | small
  | large
  | move
  | shift
  | drop
  | commit
  | rollback
  | reconnect

// Returns the reply. `kind` is PATH or GROUP. The steward always has a transaction open.
fn Office.play(edit self, kind: Str, act: Act) -> Text {
  number = if act is :small | :rival_small { 1 } else { 2 }
  line = if kind == "PATH" { "PATH a {number}" } else { short_trip("a", number) }
  if act is :reconnect { @disconnect() }
  reply = match act {
    :rival_small | :rival_large | :rival_drop => {
      _ = @send("SHOW {kind} a", "rival")
      @attempt([if act is :rival_drop { "DROP {kind} a" } else { line }], "rival")
    }
    :show => @send("SHOW {kind} a")
    :declare => @send("DECLARE c {kind}S")
    :fetch => @send("FETCH c 1")
    :alternatives => @send("DECLARE d ALTERNATIVES a")
    :small | :large => @send(line)
    :move => @send("MOVE a {at("06:00")}")
    :shift => @send("SHIFT a 1")
    :drop => @send("DROP {kind} a")
    :commit => @send("COMMIT")
    :rollback | :reconnect => @send("ROLLBACK")
  }

  _ = @send("BEGIN")
  @run(["RESUME"])
  reply
}

test "after a conflict, every change is one until the steward has looked afresh" (
  is_path: Bool,
  rounds: List<[Act; 32]>,
) {
  kind = if is_path { "PATH" } else { "GROUP" }
  var office = one_path_office()
  var needs_look = false, must_conflict = false, is_hidden = false, is_cursor_fresh = false
  office.run(["BEGIN"])
  for act in rounds.flat_map(round => copy round[..]) {
    reply = office.play(kind, act)
    match act {
      :show if not is_hidden => needs_look = false
      :declare => is_cursor_fresh = not is_hidden
      :fetch if is_cursor_fresh and reply.starts_with("{kind} a") => needs_look = false
      :small | :large | :move | :shift | :drop if reply == "OK" => {
        if needs_look { must_conflict = true }
        is_hidden = true
      }
      :commit if reply == "ERR conflict {kind.lower_ascii()} a" =>
        (needs_look, must_conflict, is_hidden, is_cursor_fresh) = (true, true, true, false)
      :commit | :rollback | :reconnect => {
        if act is :commit { expect reply.starts_with("OK") and not must_conflict }
        if act is :reconnect { needs_look = false }
        (must_conflict, is_hidden) = (false, false)
      }
      else => {}
    }
  }

  // Whatever has happened, one look is enough.
  for act in [Act.rollback, :show, :small] { _ = office.play(kind, act) }
  expect office.send("COMMIT") == "OK 1"
}

type Version = path(Int) | group(Group)

// Returns the committed row, of whichever kind it is.
fn Office.version(self) -> Version? {
  if @state.plan.paths.get("a") is some(capacity) { return :path(capacity) }
  :group(try @state.plan.groups.get("a"))
}

test "a line only changes a path or group that its steward has seen as it is" (
  is_path: Bool,
  rounds: List<[Act; 32]>,
) {
  kind = if is_path { "PATH" } else { "GROUP" }
  var office = one_path_office(), is_hidden = false
  var known: Version? = none, in_cursor: Version? = none, known_at_lines = List<Version?>()
  office.run(["BEGIN"])
  for act in rounds.flat_map(round => copy round[..]) {
    before = office.version()
    reply = office.play(kind, act)
    after = office.version()
    match act {
      :show if not is_hidden => known = before
      :declare => in_cursor = if is_hidden { none } else { before }
      :fetch if reply.starts_with("{kind} a") => known = in_cursor else known
      :small | :large | :move | :shift | :drop if reply == "OK" => {
        is_hidden = true
        if act is :small | :large { known_at_lines.push(known) }
      }
      :commit | :rollback | :reconnect if not reply.starts_with("ERR conflict") => {
        if before is not none and after != before {
          expect known_at_lines.all(row => row == before)
        }

        if act is :commit and (known == before or not known_at_lines.is_empty()) { known = after }
        if act is :reconnect { known = none }
        (is_hidden, known_at_lines) = (false, [])
      }
      :commit => expect after == before
      else => {}
    }
  }
}
