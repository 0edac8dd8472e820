// What a session remembers of one kind of row. knowledge.stet has the rules for each row.
import ./changes { Changes }
import ./kind { Kind }
import ./knowledge { Basis, Change, Memory, Sight, after_commit }
import ./plan { Plan }
import ./units { Name }

pub data Memories<T: Kind> { by_name: Map<Name, Memory<T>> = Map() }

pub fn Memories.of<T: Kind>(self, name: Name) -> Memory<T> { @by_name.get(name) else Memory {} }

// A row that's forgotten could be overwritten, however it has changed.
pub spec fn Memories.has_forgotten_nothing<T: Kind>(self, earlier: Memories<T>) -> Bool {
  every name: Name { @by_name.has(name) or not earlier.by_name.has(name) }
}

// ## Making changes
// A steward who has had no sight of the row is taken to know it as it is in `otherwise`.

pub fn Memories.basis<T: Kind>(self, name: Name, otherwise: Plan) -> Basis<T> {
  @of(name).basis(T.in_plan(otherwise, name))
}

pub fn Memories.change_by_line<T: Kind>(
  self,
  name: Name,
  take now: T,
  otherwise: Plan,
) -> Change<T> {
  claim result.now == old now and result.basis == @basis(name, otherwise)
  claim result.via == if @of(name).look is :saw(_) { :line } else { :blind_line }

  @of(name).change_by_line(now, T.in_plan(otherwise, name))
}

pub fn Memories.change_by_drop<T: Kind>(self, name: Name, otherwise: Plan) -> Change<T> {
  Change { basis: @basis(name, otherwise), now: none }
}

// ## Replies

pub fn Memories.note_sight<T: Kind>(edit self, name: Name, sight: Sight<T>, conflict_count: Int) {
  @by_name[name] = @of(name).after_sight(sight, conflict_count)
}

// Alternatives are worked out from the row, so any later change to it is a conflict. But they don't
// show it, so they excuse no earlier one.
pub fn Memories.note_alternatives<T: Kind>(edit self, name: Name, otherwise: Plan) {
  edit noted = @by_name.get_or_insert(name, Memory {})
  if noted.sight is none { noted.sight = :clear(T.in_plan(otherwise, name)) }
}

// Whether the row that was `shown` is remembered, if there was one, and the steward is taken to
// know the others just as before.
pub spec fn Memories.follows_query<T: Kind>(
  self,
  earlier: Memories<T>,
  shown: fn(Name) -> Sight<T>?,
  conflict_count: Int,
  otherwise: Plan,
) -> Bool {
  every name: Name {
    if shown(name) is some(sight) {
      @by_name.get(name) == earlier.of(name).after_sight(sight, conflict_count)
    } else {
      @of(name).knows_same_as(earlier.of(name), T.row_in(otherwise, name))
    }
  }
}

// ## Commits and conflicts

// Whether the steward has been brought up to date on their own changes, and on nothing else.
pub spec fn Memories.follows_commit<T: Kind>(self, earlier: Memories<T>, own: Changes<T>) -> Bool {
  every name: Name {
    @by_name.get(name) == after_commit(earlier.by_name.get(name), own.by_name.get(name))
  }
}

pub fn Memories.note_commit<T: Kind>(edit self, own: Changes<T>) {
  claim @follows_commit(old self, own)

  for name, change in own.by_name {
    invariant every other: Name {
      before = (old @by_name).get(other)
      @by_name.get(other)
        == if _rest.has(other) { before } else { after_commit(before, own.by_name.get(other)) }
    }

    if after_commit(@by_name.get(name), change) is some(noted) { @by_name[name] = noted }
  }
}

// Whether each row in the conflict now needs a look, and the others are remembered as before.
pub spec fn Memories.follows_conflict<T: Kind>(
  self,
  earlier: Memories<T>,
  names: [Name],
  conflict_number: Int,
) -> Bool {
  every name: Name {
    if names.has(name) {
      @by_name.get(name)?.look == :due(conflict_number)
    } else {
      @by_name.get(name) == earlier.by_name.get(name)
    }
  }
}

pub fn Memories.note_conflict<T: Kind>(edit self, names: [Name], conflict_number: Int) {
  claim @follows_conflict(old self, names, conflict_number)

  for name in names { @by_name[name] = Memory { look: :due(conflict_number) } }
}
