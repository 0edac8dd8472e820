// The committed paths and groups, as one steward last saw them. A change that's made from an older
// row than the committed one could undo someone else's, so it mustn't be committed.
import ./draft { Draft }
import ./group { Group }
import ./knowledge { Basis, Change, Memory, Sight, after_commit }
import ./plan { Plan }
import ./refusal { Conflicts }
import ./row { Row }
import ./units { Capacity, Name }

part proofs/seen

pub data Seen {
  paths: Map<Name, Memory<Capacity>> = Map(),
  groups: Map<Name, Memory<Group>> = Map(),
  conflict_count: Int = 0,  // This tells whether a cursor is older than a conflict.
}

pub fn Seen.size(self) -> Int { @paths.size + @groups.size }

pub fn Seen.of_path(self, name: Name) -> Memory<Capacity> { @paths.get(name) else Memory {} }

pub fn Seen.of_group(self, name: Name) -> Memory<Group> { @groups.get(name) else Memory {} }

// A steward who hasn't seen the path is taken to know it as it is in `otherwise`.
pub fn Seen.path(self, name: Name, otherwise: Plan) -> Basis<Capacity> {
  @of_path(name).basis(otherwise.paths.get(name))
}

pub fn Seen.group(self, name: Name, otherwise: Plan) -> Basis<Group> {
  @of_group(name).basis(otherwise.groups.get(name))
}

pub fn Seen.path_line(self, name: Name, capacity: Capacity, otherwise: Plan) -> Change<Capacity> {
  @of_path(name).change_by_line(capacity, otherwise.paths.get(name))
}

pub fn Seen.group_line(self, name: Name, group: Group, otherwise: Plan) -> Change<Group> {
  @of_group(name).change_by_line(group, otherwise.groups.get(name))
}

// A row that's forgotten could be overwritten, however it has changed.
pub spec fn Seen.has_forgotten_nothing(self, earlier: Seen) -> Bool {
  every name: Name {
    (@paths.has(name) or not earlier.paths.has(name))
      and (@groups.has(name) or not earlier.groups.has(name))
  }
}

pub fn Seen.note_path(edit self, name: Name, sight: Sight<Capacity>, conflict_count: Int) {
  @paths[name] = @of_path(name).after_sight(sight, conflict_count)
}

pub fn Seen.note_group(edit self, name: Name, sight: Sight<Group>, conflict_count: Int) {
  @groups[name] = @of_group(name).after_sight(sight, conflict_count)
}

pub fn Seen.note_row(edit self, row: Row, conflict_count: Int) {
  if row is :path(name, _, sight) { @note_path(name, sight, conflict_count) }
  if row is :group(name, _, sight) { @note_group(name, sight, conflict_count) }
}

// Alternatives are worked out from the group, so any later change to it is a conflict. But they
// don't show it, so they excuse no earlier one.
pub fn Seen.note_alternatives(edit self, name: Name, otherwise: Plan) {
  edit noted = @groups.get_or_insert(name, Memory {})
  if noted.sight is none { noted.sight = :clear(otherwise.groups.get(name)) }
}

pub fn Seen.note_commit(edit self, draft: Draft) {
  note_changes(edit @paths, draft.paths.by_name)
  note_changes(edit @groups, draft.groups.by_name)
}

fn note_changes<T: Equal + Copy + Owned>(
  edit memories: Map<Name, Memory<T>>,
  changes: Map<Name, Change<T>>,
) {
  claim every name: Name {
    memories.get(name) == after_commit((old memories).get(name), changes.get(name))
  }

  for name, change in changes {
    invariant every other: Name {
      before = (old memories).get(other)
      memories.get(other)
        == if _rest.has(other) { before } else { after_commit(before, changes.get(other)) }
    }

    if after_commit(memories.get(name), change) is some(noted) { memories[name] = noted }
  }
}

pub fn Seen.note_conflicts(edit self, conflicts: Conflicts) {
  @conflict_count += 1
  demand_looks(edit @paths, conflicts.paths, @conflict_count)
  demand_looks(edit @groups, conflicts.groups, @conflict_count)
}

fn demand_looks<T: Equal + Copy>(
  edit memories: Map<Name, Memory<T>>,
  names: [Name],
  conflict_number: Int,
) {
  claim every name: Name {
    if names.has(name) {
      memories.get(name)?.look == :due(conflict_number)
    } else {
      memories.get(name) == (old memories).get(name)
    }
  }

  for name in names { memories[name] = Memory { look: :due(conflict_number) } }
}
