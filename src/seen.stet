// The committed paths and groups, as one steward last saw them.
import ./changes { Changes }
import ./draft { Draft }
import ./group { Group }
import ./kind { Kind }
import ./memories { Memories }
import ./refusal { Conflicts, Refusal }
import ./row { Row }
import ./units { Capacity, Name }

part proofs/seen

const max_seen = 250_000  // enough for four of the largest plans, with no name in common
pub const too_many_names = Refusal.full(max_seen, "names seen by a session")

pub data Seen {
  paths: Memories<Capacity> = Memories {},
  groups: Memories<Group> = Memories {},
  conflict_count: Int = 0,  // This tells whether a cursor is older than a conflict.
}

pub fn Seen.size(self) -> Int { @paths.by_name.size + @groups.by_name.size }

pub fn Seen.is_full(self) -> Bool { @size() >= max_seen }

pub spec fn Seen.has_forgotten_nothing(self, earlier: Seen) -> Bool {
  @paths.has_forgotten_nothing(earlier.paths) and @groups.has_forgotten_nothing(earlier.groups)
}

pub fn Seen.note_row(edit self, row: Row, conflict_count: Int) {
  if row is :path(name, _, sight) { @paths.note_sight(name, sight, conflict_count) }
  if row is :group(name, _, sight) { @groups.note_sight(name, sight, conflict_count) }
}

pub spec fn Seen.follows_commit(self, earlier: Seen, draft: Draft) -> Bool {
  @paths.follows_commit(earlier.paths, draft.paths)
    and @groups.follows_commit(earlier.groups, draft.groups)
}

pub fn Seen.note_commit(edit self, draft: Draft) {
  @paths.note_commit(draft.paths)
  @groups.note_commit(draft.groups)
}

pub spec fn Seen.follows_conflict(self, earlier: Seen, conflicts: Conflicts) -> Bool {
  @paths.follows_conflict(earlier.paths, conflicts.paths, @conflict_count)
    and @groups.follows_conflict(earlier.groups, conflicts.groups, @conflict_count)
}

pub fn Seen.note_conflicts(edit self, conflicts: Conflicts) {
  @conflict_count += 1
  @paths.note_conflict(conflicts.paths, @conflict_count)
  @groups.note_conflict(conflicts.groups, @conflict_count)
}
