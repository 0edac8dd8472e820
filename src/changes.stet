// A transaction's changes to one kind of row, which lie over the committed ones.
import ./kind { Kind }
import ./knowledge { Change, Sight, sight_through }
import ./plan { Plan }
import ./refusal { Refusal }
import ./units { Name }

pub type Changes<T: Kind> { pub readonly by_name: Map<Name, Change<T>> = Map() }
  claim @by_name.size <= T.stated_max_changes()

pub fn Changes.new<T: Kind>() -> Changes<T> { Changes {} }

// ## Reading through the changes

pub fn Changes.find<T: Kind>(self, committed: Plan, name: Name) -> T? {
  claim result
    == if @by_name.get(name) is some(change) { change.now } else { T.row_in(committed, name) }

  if @by_name.get(name) is some(change) { change.now } else { T.in_plan(committed, name) }
}

pub fn Changes.existing<T: Kind>(self, committed: Plan, name: Name) -> T {
  @find(committed, name) else fail Refusal.missing(T.noun, name)
}

pub fn Changes.sight<T: Kind>(self, committed: Plan, name: Name) -> Sight<T> {
  sight_through(@by_name.get(name), T.in_plan(committed, name))
}

pub fn Changes.laid_over<T: Kind>(self, take rows: Map<Name, T>) -> Map<Name, T> {
  claim every name: Name {
    result.get(name)
      == if @by_name.get(name) is some(change) { change.now } else { (old rows).get(name) }
  }

  for name, change in @by_name {
    if change.now is some(row) { rows[name] = row } else { _ = rows.swap_remove(name) }
  }

  rows
}

// Whether the rows of this kind in `after` are those in `before` with all of these changes, and no
// others.
pub spec fn Changes.leads_to<T: Kind>(self, before: Plan, after: Plan) -> Bool {
  every name: Name {
    T.row_in(after, name)
      == if @by_name.get(name) is some(change) { change.now } else { T.row_in(before, name) }
  }
}

// ## Making a change

// Whether these are the changes in `before`, with one more to one row.
pub spec fn Changes.adds<T: Kind>(
  self,
  before: Changes<T>,
  committed: Plan,
  name: Name,
  next: Change<T>,
) -> Bool {
  @by_name.get(name) is some(change)
    and change.combines(before.by_name.get(name), next, T.row_in(committed, name))
    and every other: Name {
      other == name or @by_name.get(other) == before.by_name.get(other)
    }
}

pub spec fn Changes.has_room_for<T: Kind>(self, name: Name) -> Bool {
  @by_name.has(name) or @by_name.size < T.stated_max_changes()
}

pub fn Changes.add<T: Kind>(edit self, committed: Plan, name: Name, take next: Change<T>) {
  claim succeeds == (old self).has_room_for(name)
  claim if succeeds { @adds(old self, committed, name, old next) }
  claim if fails { identical(self, old self) }

  // There's room to drop every row and add as many new ones.
  limit = 2 * T.max_rows
  if not @by_name.has(name) and @by_name.size >= limit {
    fail Refusal.full(limit, "{T.noun}s in a transaction")
  }

  edit change =
    @by_name.get_or_insert(name, Change { basis: :row(T.in_plan(committed, name)), now: none })
  change.add(next)
}

// ## Conflicts

pub spec fn Changes.is_up_to_date<T: Kind>(self, committed: Plan) -> Bool {
  every name, change in @by_name { change.is_up_to_date(T.row_in(committed, name)) }
}

// Whether these are all the rows that aren't up to date, and no others.
pub spec fn Changes.has_conflicts<T: Kind>(self, committed: Plan, names: [Name]) -> Bool {
  every name: Name {
    names.has(name)
      == (@by_name.get(name) is some(change)
        and not change.is_up_to_date(T.row_in(committed, name)))
  }
}

// Returns them in the order of their names.
pub fn Changes.conflicts<T: Kind>(self, committed: Plan) -> List<Name> {
  claim @has_conflicts(committed, result)

  var names = List<Name>()
  for name, change in @by_name {
    row = T.in_plan(committed, name)
    replaces_unseen = change.via is :blind_line and row is not none and change.now != row
    if change.basis != :row(row) or replaces_unseen { names.push(name) }
  }

  names.sorted()
}

// Whether these are the changes in `before`, except that some may have become stale.
pub spec fn Changes.are_those_of<T: Kind>(self, before: Changes<T>) -> Bool {
  every name: Name {
    was = before.by_name.get(name)
    @by_name.get(name) == was or @by_name.get(name) == was?.as_stale()
  }
}

// A change that was in conflict stays so, even if the other steward takes theirs back.
pub spec fn Changes.follows_conflict<T: Kind>(self, before: Changes<T>, names: [Name]) -> Bool {
  every name: Name {
    was = before.by_name.get(name)
    @by_name.get(name) == if names.has(name) { was?.as_stale() } else { was }
  }
}

pub fn Changes.note_conflict<T: Kind>(edit self, names: [Name]) {
  claim every name in names { @by_name.has(name) }
  claim @by_name.size == (old @by_name).size
  claim @follows_conflict(old self, names)

  for name in names { @by_name[name].basis = :stale }
}
