// Why a request was refused.
import ./crowding { Jam }
import ./syntax
import ./units { Name }

const max_named_rows = 100

// All the rows that are in conflict, in the order of their listings.
pub data Conflicts { paths: List<Name>, groups: List<Name> }

pub type Refusal =
  | syntax(expected: Text)
  | missing(kind: Text, name: Text)
  | full(limit: Int, things: Text)
  | canceled
  | window
  | window_for(groups: List<Name>)  // the same, for the groups that a SLOW would keep out too late
  | no_transaction
  | in_transaction
  | incomplete
  | conflict(Conflicts)
  | unslowed(groups: List<Name>)
  | crowded(path: Name, jam: Jam, capacity: Int)
  | stuck(groups: List<Name>)

// Returns the reply: ERR, a word for programs, and then the details.
pub fn Refusal.reply(self) -> Text {
  claim result.starts_with("ERR ")

  match self {
    :syntax(expected) => "ERR syntax expected {expected}"
    :missing(kind, name) => "ERR missing {kind} {name}"
    :full(limit, things) => "ERR full the limit is {limit} {things}"
    :canceled => "ERR canceled the connection is being closed"
    :window => "ERR window the journey may not fit in any window"
    :window_for(groups) => "ERR window {row_names([], groups)}"
    :no_transaction => "ERR no-transaction send BEGIN first"
    :in_transaction => "ERR in-transaction send COMMIT or ROLLBACK first"
    :incomplete => "ERR incomplete a line was refused, so send RESUME or ROLLBACK"
    :conflict(conflicts) => "ERR conflict {row_names(conflicts.paths, conflicts.groups)}"
    :unslowed(groups) => "ERR unslowed {row_names([], groups)}"
    :crowded(path, jam, capacity) => "ERR crowded {syntax.jam_text(path, jam, capacity)}"
    :stuck(groups) => "ERR stuck {row_names([], groups)}"
  }
}

fn row_names(paths: [Name], groups: [Name]) -> Text {
  rows = paths.map(name => "path {name}") + groups.map(name => "group {name}")
  named = rows.first_items(max_named_rows).join(" ")
  if rows.size > max_named_rows { "{named} MORE {rows.size - max_named_rows}" } else { named }
}
