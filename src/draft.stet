// The changes that a transaction has made, which no other session sees until they're committed.
import ./changes { Changes }
import ./group { Group }
import ./knowledge { Basis, Change }
import ./minute { Minute }
import ./plan { Plan }
import ./refusal { Conflicts, Refusal }
import ./slow_record { SlowRecord, missed_by_any }
import ./units { Capacity, Name }

pub type Draft {
  pub paths: Changes<Capacity> = Changes(),
  pub groups: Changes<Group> = Changes(),
  pub readonly slow_records: List<SlowRecord> = [],  // one for each SLOW that was accepted
}

pub fn Draft.new() -> Draft { Draft {} }

pub fn Draft.size(self) -> Int { @paths.by_name.size + @groups.by_name.size }

// ## Reading through the draft

// These two are much quicker than `applied_to` for a large draft, since they build no index.
pub fn Draft.all_paths(self, committed: Plan) -> Map<Name, Capacity> {
  claim every name: Name { result.get(name) == @paths.find(committed, name) }

  @paths.laid_over(Map.of_pairs(committed.paths.all().to_list()))
}

pub fn Draft.all_groups(self, committed: Plan) -> Map<Name, Group> {
  claim every name: Name { result.get(name) == @groups.find(committed, name) }

  @groups.laid_over(Map.of_pairs(committed.groups.all().to_list()))
}

pub spec fn Draft.leads_to(self, before: Plan, after: Plan) -> Bool {
  @paths.leads_to(before, after) and @groups.leads_to(before, after)
}

pub fn Draft.applied_to(self, committed: Plan) -> Plan {
  claim @leads_to(committed, result)

  var next = copy committed
  for name, change in @paths.by_name {
    invariant identical(next.groups, committed.groups) and every each: Name {
      next.paths.row(each)
        == if _rest.has(each) { committed.paths.row(each) } else { @paths.find(committed, each) }
    }

    next.set_path(name, change.now)
  }

  for name, change in @groups.by_name {
    invariant @paths.leads_to(committed, next) and every each: Name {
      next.groups.row(each)
        == if _rest.has(each) { committed.groups.row(each) } else { @groups.find(committed, each) }
    }

    next.set_group(name, change.now)
  }

  next
}

// Returns the paths that the changes could overcrowd. Any other path can only lose people.
pub fn Draft.paths_at_risk(self) -> Set<Name> {
  claim every name, _ in @paths.by_name { result.has(name) }
  claim every _, change in @groups.by_name {
    every path: Name {
      if change.now is some(group) and group.route.uses(path) { result.has(path) }
    }
  }

  var paths = Set.of(@paths.by_name.keys())
  for _, change in @groups.by_name {
    if change.now is some(group) { paths.add_all(group.route.paths()) }
  }

  paths
}

// ## Checking a commit

pub spec fn Draft.is_up_to_date(self, committed: Plan) -> Bool {
  @paths.is_up_to_date(committed) and @groups.is_up_to_date(committed)
}

pub spec fn Draft.has_conflicts(self, committed: Plan, conflicts: Conflicts) -> Bool {
  @paths.has_conflicts(committed, conflicts.paths)
    and @groups.has_conflicts(committed, conflicts.groups)
}

// Fails if the steward isn't up to date on something that this changes.
pub fn Draft.check_no_conflict(self, committed: Plan) {
  claim succeeds == @is_up_to_date(committed)
  claim if fails {
    fails :conflict(conflicts) and @has_conflicts(committed, conflicts)
  }

  paths = @paths.conflicts(committed)
  groups = @groups.conflicts(committed)
  if paths.size + groups.size > 0 { fail Refusal.conflict(Conflicts { paths, groups }) }
}

// Whether the group is one that a SLOW should have slowed, in the plan that's to be committed.
pub spec fn Draft.misses(self, plan: Plan, name: Name) -> Bool {
  any record in @slow_records { record.misses(plan, name) }
}

pub fn Draft.check_none_missed(self, plan: Plan) {
  claim succeeds == every name: Name { not @misses(plan, name) }
  claim if fails {
    fails :unslowed(names) and every name: Name { names.has(name) == @misses(plan, name) }
  }

  missed = missed_by_any(plan, @slow_records)
  if not missed.is_empty() { fail Refusal.unslowed(missed) }
}

// Whether this is `before`, except that some changes may have become stale.
pub spec fn Draft.has_changes_of(self, before: Draft) -> Bool {
  @paths.are_those_of(before.paths)
    and @groups.are_those_of(before.groups)
    and identical(@slow_records, before.slow_records)
}

pub spec fn Draft.follows_conflict(self, before: Draft, conflicts: Conflicts) -> Bool {
  @paths.follows_conflict(before.paths, conflicts.paths)
    and @groups.follows_conflict(before.groups, conflicts.groups)
}

pub fn Draft.note_conflicts(edit self, conflicts: Conflicts) {
  @paths.note_conflict(conflicts.paths)
  @groups.note_conflict(conflicts.groups)
}

// ## Making changes

// Whether this is `before` with one more change to a path, and nothing else.
pub spec fn Draft.changes_path(
  self,
  before: Draft,
  committed: Plan,
  name: Name,
  next: Change<Capacity>,
) -> Bool {
  @paths.adds(before.paths, committed, name, next)
    and identical(self, Draft { ..before, paths: @paths })
}

pub spec fn Draft.changes_group(
  self,
  before: Draft,
  committed: Plan,
  name: Name,
  next: Change<Group>,
) -> Bool {
  @groups.adds(before.groups, committed, name, next)
    and identical(self, Draft { ..before, groups: @groups })
}

pub fn Draft.record_slow(edit self, take record: SlowRecord) { @slow_records.push(record) }

// ## Moving a group
// In each of these, `seen` is the committed group as the steward knows it.

// Whether this is `before` with one group's departure changed, and nothing else.
pub spec fn Draft.moves(
  self,
  before: Draft,
  committed: Plan,
  name: Name,
  departure: Int,
  seen: Basis<Group>,
) -> Bool {
  before.groups.find(committed, name) is some(group)
    and @groups.by_name.get(name)?.now is some(moved)
    and moved.departure == departure
    and moved.size == group.size
    and moved.windows == group.windows
    and moved.route == group.route
    and @changes_group(before, committed, name, Change { basis: seen, now: moved })
}

pub spec fn Draft.shifts(
  self,
  before: Draft,
  committed: Plan,
  name: Name,
  minutes: Int,
  seen: Basis<Group>,
) -> Bool {
  before.groups.find(committed, name) is some(group)
    and @moves(before, committed, name, group.departure + minutes, seen)
}

// Whether the group exists, its journey would fit in a window, and the transaction isn't full.
pub spec fn Draft.may_move(self, committed: Plan, name: Name, departure: Int) -> Bool {
  @groups.has_room_for(name)
    and @groups.find(committed, name) is some(group)
    and any window in group.windows {
      window.opens <= departure and departure + group.route.longest() <= window.closes
    }
}

pub fn Draft.move(
  edit self,
  committed: Plan,
  name: Name,
  departure: Minute,
  take seen: Basis<Group>,
) {
  claim succeeds == (old self).may_move(committed, name, departure)
  claim if succeeds { @moves(old self, committed, name, departure, old seen) }
  claim if fails { identical(self, old self) }

  moved = @groups.existing(committed, name).departing_at(departure) else fail Refusal.window
  @groups.add(committed, name, Change { basis: seen, now: moved })
}

pub fn Draft.shift(edit self, committed: Plan, name: Name, minutes: Int, take seen: Basis<Group>) {
  claim succeeds
    == ((old self).groups.find(committed, name) is some(group)
      and (old self).may_move(committed, name, group.departure + minutes))
  claim if succeeds { @shifts(old self, committed, name, minutes, old seen) }
  claim if fails { identical(self, old self) }

  // A time beyond the calendar is outside every window.
  shifted =
    @groups.existing(committed, name).departure.checked_add(minutes) else fail Refusal.window
  @move(committed, name, Minute.of(shifted) else fail Refusal.window, seen)
}
