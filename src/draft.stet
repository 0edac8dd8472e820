// The changes that a transaction has made, which no other session sees until they're committed.
import ./group { Group }
import ./knowledge { Basis, Change, Sight, sight_through }
import ./minute { Minute }
import ./plan { Plan, max_groups, max_paths }
import ./refusal { Conflicts, Refusal }
import ./slowdown { Slowdown, missed_in }
import ./units { Capacity, Name }

pub type Draft {
  pub readonly paths: Map<Name, Change<Capacity>> = Map(),
  pub readonly groups: Map<Name, Change<Group>> = Map(),
  pub readonly slowdowns: List<Slowdown> = [],  // one for each SLOW that was accepted
}
  claim @paths.size <= 20_000 and @groups.size <= 100_000

pub fn Draft.new() -> Draft { Draft {} }

pub fn Draft.size(self) -> Int { @paths.size + @groups.size }

// ## Reading through the draft

pub fn Draft.path(self, committed: Plan, name: Name) -> Capacity {
  found = if @paths.get(name) is some(change) { change.now } else { committed.paths.get(name) }
  found else fail Refusal.missing("path", name)
}

pub fn Draft.group(self, committed: Plan, name: Name) -> Group {
  @find_group(committed, name) else fail Refusal.missing("group", name)
}

pub fn Draft.find_group(self, committed: Plan, name: Name) -> Group? {
  if @groups.get(name) is some(change) { change.now } else { committed.groups.get(name) }
}

// These two are much quicker than `applied_to` for a large draft, since they build no index.
pub fn Draft.all_paths(self, committed: Plan) -> Map<Name, Capacity> {
  claim every name: Name {
    result.get(name)
      == if @paths.get(name) is some(change) { change.now } else { committed.paths.row(name) }
  }

  overlaid(Map.of_pairs(committed.paths.all().to_list()), @paths)
}

pub fn Draft.all_groups(self, committed: Plan) -> Map<Name, Group> {
  claim every name: Name { result.get(name) == @find_group(committed, name) }

  overlaid(Map.of_pairs(committed.groups.all().to_list()), @groups)
}

fn overlaid<T: Equal + Copy>(
  take rows: Map<Name, T>,
  changes: Map<Name, Change<T>>,
) -> Map<Name, T> {
  claim every name: Name {
    result.get(name)
      == if changes.get(name) is some(change) { change.now } else { (old rows).get(name) }
  }

  for name, change in changes {
    if change.now is some(row) { rows[name] = row } else { _ = rows.swap_remove(name) }
  }

  rows
}

pub fn Draft.path_sight(self, committed: Plan, name: Name) -> Sight<Capacity> {
  sight_through(@paths.get(name), committed.paths.get(name))
}

pub fn Draft.group_sight(self, committed: Plan, name: Name) -> Sight<Group> {
  sight_through(@groups.get(name), committed.groups.get(name))
}

// Whether `after` is `before` with all of these changes, and no others.
pub spec fn Draft.leads_to(self, before: Plan, after: Plan) -> Bool {
  every name: Name {
    after.paths.row(name)
        == (if @paths.get(name) is some(change) { change.now } else { before.paths.row(name) })
      and after.groups.row(name)
        == (if @groups.get(name) is some(change) { change.now } else { before.groups.row(name) })
  }
}

pub fn Draft.applied_to(self, committed: Plan) -> Plan {
  claim @leads_to(committed, result)

  var next = copy committed
  for name, change in @paths { next.set_path(name, change.now) }
  for name, change in @groups { next.set_group(name, change.now) }
  next
}

// Returns the paths that the changes could overcrowd. Any other path can only lose people.
pub fn Draft.paths_at_risk(self) -> Set<Name> {
  claim every name, _ in @paths { result.has(name) }
  claim every _, change in @groups {
    every path: Name {
      if change.now is some(group) and group.route.uses(path) { result.has(path) }
    }
  }

  var paths = Set.of(@paths.keys())
  for _, change in @groups {
    if change.now is some(group) { paths.add_all(group.route.paths()) }
  }

  paths
}

pub spec fn Draft.is_up_to_date(self, committed: Plan) -> Bool {
  (every name, change in @paths { change.is_up_to_date(committed.paths.row(name)) })
    and (every name, change in @groups { change.is_up_to_date(committed.groups.row(name)) })
}

// Whether these are all the rows that aren't up to date, and no others.
pub spec fn Draft.has_conflicts(self, committed: Plan, conflicts: Conflicts) -> Bool {
  every name: Name {
    conflicts.paths.has(name)
        == (@paths.get(name) is some(change)
          and not change.is_up_to_date(committed.paths.row(name)))
      and conflicts.groups.has(name)
        == (@groups.get(name) is some(change)
          and not change.is_up_to_date(committed.groups.row(name)))
  }
}

// Fails if the steward isn't up to date on something that this changes.
pub fn Draft.check_no_conflict(self, committed: Plan) {
  claim succeeds == @is_up_to_date(committed)
  claim if fails {
    fails :conflict(conflicts) and @has_conflicts(committed, conflicts)
  }

  paths = out_of_date(@paths, name => committed.paths.get(name))
  groups = out_of_date(@groups, name => committed.groups.get(name))
  if paths.size + groups.size > 0 { fail Refusal.conflict(Conflicts { paths, groups }) }
}

fn out_of_date<T: Equal + Copy>(
  changes: Map<Name, Change<T>>,
  committed: fn(Name) -> T?,
) -> List<Name> {
  claim every name: Name {
    result.has(name)
      == (changes.get(name) is some(change) and not change.is_up_to_date(committed(name)))
  }

  var names = List<Name>()
  for name, change in changes {
    row = committed(name)
    replaces_unseen = change.via is :blind_line and row is not none and change.now != row
    if change.basis != :row(row) or replaces_unseen { names.push(name) }
  }

  names.sorted()
}

// Whether the group is one that a SLOW should have slowed, in the plan that's to be committed.
pub spec fn Draft.misses(self, plan: Plan, name: Name) -> Bool {
  any slowdown in @slowdowns { slowdown.misses(plan, name) }
}

pub fn Draft.check_none_missed(self, plan: Plan) {
  claim succeeds == every name: Name { not @misses(plan, name) }
  claim if fails {
    fails :unslowed(names) and every name: Name { names.has(name) == @misses(plan, name) }
  }

  missed = missed_in(plan, @slowdowns)
  if not missed.is_empty() { fail Refusal.unslowed(missed) }
}

// Whether this is `before`, except that some changes may have become stale.
pub spec fn Draft.has_changes_of(self, before: Draft) -> Bool {
  identical(@slowdowns, before.slowdowns) and every name: Name {
    (@paths.get(name) == before.paths.get(name)
        or @paths.get(name) == before.paths.get(name)?.as_stale())
      and (@groups.get(name) == before.groups.get(name)
        or @groups.get(name) == before.groups.get(name)?.as_stale())
  }
}

// A change that was in conflict stays so, even if the other steward takes theirs back.
pub fn Draft.note_conflicts(edit self, conflicts: Conflicts) {
  make_stale(edit @paths, conflicts.paths)
  make_stale(edit @groups, conflicts.groups)
}

fn make_stale<T: Equal + Copy>(edit changes: Map<Name, Change<T>>, names: [Name]) {
  claim every name in names { changes.has(name) }
  claim changes.size == (old changes).size
  claim every name: Name {
    before = (old changes).get(name)
    changes.get(name) == if names.has(name) { before?.as_stale() } else { before }
  }

  for name in names { changes[name].basis = :stale }
}

// ## Making changes

// Whether this is `before` with one more change to a path.
pub spec fn Draft.sets_path(
  self,
  before: Draft,
  committed: Plan,
  name: Name,
  next: Change<Capacity>,
) -> Bool {
  @paths.get(name) is some(change)
    and change.combines(before.paths.get(name), next, committed.paths.row(name))
    and (every other: Name {
      other == name or @paths.get(other) == before.paths.get(other)
    })
    and identical(@groups, before.groups)
    and identical(@slowdowns, before.slowdowns)
}

pub spec fn Draft.sets_group(
  self,
  before: Draft,
  committed: Plan,
  name: Name,
  next: Change<Group>,
) -> Bool {
  @groups.get(name) is some(change)
    and change.combines(before.groups.get(name), next, committed.groups.row(name))
    and (every other: Name {
      other == name or @groups.get(other) == before.groups.get(other)
    })
    and identical(@paths, before.paths)
    and identical(@slowdowns, before.slowdowns)
}

// Whether this is `before` with one group's departure changed, and nothing else.
pub spec fn Draft.moves(
  self,
  before: Draft,
  committed: Plan,
  name: Name,
  departure: Int,
  seen: Basis<Group>,
) -> Bool {
  before.find_group(committed, name) is some(group)
    and @groups.get(name)?.now is some(moved)
    and moved.departure == departure
    and moved.size == group.size
    and moved.windows == group.windows
    and moved.route == group.route
    and @sets_group(before, committed, name, Change { basis: seen, now: moved })
}

pub spec fn Draft.shifts(
  self,
  before: Draft,
  committed: Plan,
  name: Name,
  minutes: Int,
  seen: Basis<Group>,
) -> Bool {
  before.find_group(committed, name) is some(group)
    and @moves(before, committed, name, group.departure + minutes, seen)
}

pub spec fn Draft.has_room_for_group(self, name: Name) -> Bool {
  @groups.has(name) or @groups.size < 100_000
}

// Whether the group exists, its journey would fit in a window, and the transaction isn't full.
pub spec fn Draft.may_move(self, committed: Plan, name: Name, departure: Int) -> Bool {
  @has_room_for_group(name)
    and @find_group(committed, name) is some(group)
    and any window in group.windows {
      window.opens <= departure and departure + group.route.longest() <= window.closes
    }
}

pub fn Draft.set_path(edit self, committed: Plan, name: Name, take next: Change<Capacity>) {
  claim succeeds == ((old @paths).has(name) or (old @paths).size < 20_000)
  claim if succeeds { @sets_path(old self, committed, name, old next) }
  claim if fails { identical(self, old self) }

  // There's room to drop every path and add as many new ones.
  if not @paths.has(name) and @paths.size >= 2 * max_paths {
    fail Refusal.full(2 * max_paths, "paths in a transaction")
  }

  edit change =
    @paths.get_or_insert(name, Change { basis: :row(committed.paths.get(name)), now: none })
  change.add(next)
}

pub fn Draft.set_group(edit self, committed: Plan, name: Name, take next: Change<Group>) {
  claim succeeds == (old self).has_room_for_group(name)
  claim if succeeds { @sets_group(old self, committed, name, old next) }
  claim if fails { identical(self, old self) }

  if not @groups.has(name) and @groups.size >= 2 * max_groups {
    fail Refusal.full(2 * max_groups, "groups in a transaction")
  }

  edit change =
    @groups.get_or_insert(name, Change { basis: :row(committed.groups.get(name)), now: none })
  change.add(next)
}

pub fn Draft.note_slowdown(edit self, take slowdown: Slowdown) { @slowdowns.push(slowdown) }

pub fn Draft.move(edit self, committed: Plan, name: Name, departure: Minute, seen: Basis<Group>) {
  claim succeeds == (old self).may_move(committed, name, departure)
  claim if succeeds { @moves(old self, committed, name, departure, seen) }
  claim if fails { identical(self, old self) }

  moved = @group(committed, name).departing_at(departure) else fail Refusal.window
  @set_group(committed, name, Change { basis: seen, now: moved })
}

pub fn Draft.shift(edit self, committed: Plan, name: Name, minutes: Int, seen: Basis<Group>) {
  claim succeeds
    == ((old self).find_group(committed, name) is some(group)
      and (old self).may_move(committed, name, group.departure + minutes))
  claim if succeeds { @shifts(old self, committed, name, minutes, seen) }
  claim if fails { identical(self, old self) }

  // A time beyond the calendar is outside every window.
  shifted = @group(committed, name).departure.checked_add(minutes) else fail Refusal.window
  @move(committed, name, Minute.of(shifted) else fail Refusal.window, seen)
}
