// The committed paths and groups, as one steward last saw them. A change that's made from an older
// row than the committed one could undo someone else's, so it mustn't be committed.
import ./draft { Basis, Draft }
import ./group { Group }
import ./plan { Plan }
import ./refusal { Refusal }
import ./row { Row }
import ./units { Capacity, Name }

pub data Seen { paths: Map<Name, Basis<Capacity>> = Map(), groups: Map<Name, Basis<Group>> = Map() }

pub fn Seen.size(self) -> Int { @paths.size + @groups.size }

// A steward who hasn't seen the path is taken to know it as it is in `otherwise`.
pub fn Seen.path(self, name: Name, otherwise: Plan) -> Basis<Capacity> {
  @paths.get(name) else :row(otherwise.paths.get(name))
}

pub fn Seen.group(self, name: Name, otherwise: Plan) -> Basis<Group> {
  @groups.get(name) else :row(otherwise.groups.get(name))
}

// A row that's forgotten could be overwritten, however it has changed.
pub spec fn Seen.has_forgotten_nothing(self, earlier: Seen) -> Bool {
  every name: Name {
    (@paths.has(name) or not earlier.paths.has(name))
      and (@groups.has(name) or not earlier.groups.has(name))
  }
}

pub fn Seen.note_row(edit self, row: Row) {
  if row is :path(name, _, basis) { @paths[name] = basis }
  if row is :group(name, _, basis) { @groups[name] = basis }
}

// Alternatives are worked out from the group, so any later change to it is a conflict. But they
// don't show it, so they excuse no earlier one.
pub fn Seen.note_alternatives(edit self, name: Name, otherwise: Plan) {
  @groups[name] = @group(name, otherwise)
}

// A steward's own commit doesn't put them out of date.
pub fn Seen.note_commit(edit self, draft: Draft) {
  for name, change in draft.paths {
    if @paths.has(name) { @paths[name] = :row(change.now) }
  }

  for name, change in draft.groups {
    if @groups.has(name) { @groups[name] = :row(change.now) }
  }
}

// A steward who has been told of a conflict can start again, without meeting the same one. A later
// change is another conflict.
pub fn Seen.note_refusal(edit self, refusal: Refusal, committed: Plan) {
  :conflict(conflicts) = refusal else return
  for name in conflicts.paths {
    if @paths.has(name) { @paths[name] = :row(committed.paths.get(name)) }
  }

  for name in conflicts.groups {
    if @groups.has(name) { @groups[name] = :row(committed.groups.get(name)) }
  }
}
