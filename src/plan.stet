// The paths with their capacities, and the groups that walk them.
import server/store
import ./crowding { Crowd, Jam, is_jammed, people_at }
import ./group { Group }
import ./route { Heading }
import ./units { Capacity, Name }

part proofs/plan

pub const max_paths = 10_000
pub const max_groups = 50_000

pub data Plan {
  paths: store.Table<Name, Capacity> = store.Table(),
  groups: store.Table<Name, Group, store.InMemory, GroupIndexes> = store.Table(),
}

pub Plan is store.Tables

pub data GroupIndexes { path: store.Index<Name> }

pub GroupIndexes is store.Indexes<Name, Group> {
  fn add_keys(edit self, _name: Name, group: Group) {
    claim every path: Name {
      @path.has(path) == ((old @path).has(path) or group.route.uses(path))
    }

    for path in group.route.paths() { @path.add(path) }
  }
}

pub fn Plan.set_path(edit self, name: Name, row: Capacity?) {
  if row is some(capacity) { @paths.put(name, capacity) } else { @paths.remove(name) }
}

pub fn Plan.set_group(edit self, name: Name, row: Group?) {
  if row is some(group) { @groups.put(name, group) } else { @groups.remove(name) }
}

// A path that doesn't exist has no room, so one can't be dropped from under a group.
pub fn Plan.capacity(self, path: Name) -> Capacity { @paths.get(path) else 0 }

// **The rule.** No path may have more people on it than its capacity, at any minute.
pub spec fn Plan.is_safe(self) -> Bool {
  every path: Name { @is_safe_on(path) }
}

pub spec fn Plan.is_safe_on(self, path: Name) -> Bool {
  every minute: Int {
    @people_on(path, :either, minute) <= (@paths.row(path) else 0)
  }
}

pub spec fn Plan.is_overfull(self, path: Name, minute: Int) -> Bool {
  @people_on(path, :either, minute) > (@paths.row(path) else 0)
}

pub spec fn Plan.people_on(self, path: Name, heading: Heading, minute: Int) -> Int {
  people_in(@groups.entries(), path, heading, minute)
}

// The people who may be on the path, apart from those in one group.
pub spec fn Plan.others_on(self, name: Name, path: Name, minute: Int) -> Int {
  own = if @groups.row(name) is some(group) { group.people_on(path, :either, minute) } else { 0 }
  @people_on(path, :either, minute) - own
}

pub spec fn people_in(rows: [(Name, Group)], path: Name, heading: Heading, minute: Int) -> Int {
  rows.sum(row => row.1.people_on(path, heading, minute))
}

// Returns the people who may be on the path, with a crowd for each time that a group may be there.
pub fn Plan.crowds_on(self, path: Name, heading: Heading) -> List<Crowd> {
  claim every minute: Int {
    people_at(result, minute) == @people_on(path, heading, minute)
  }

  rows = @groups_on(path)
  var crowds = List<Crowd>()
  for i, (_, group) in rows {
    invariant every minute: Int {
      people_at(crowds, minute) == people_in(rows[..i], path, heading, minute)
    }

    crowds.append(group.crowds_on(path, heading))
  }

  prove every minute: Int {
    people_in(rows, path, heading, minute) == @people_on(path, heading, minute)
  } by {
    fewer_rows_have_fewer_people(rows, @groups.entries(), path, heading, minute)
    fewer_rows_have_fewer_people(@groups.entries(), rows, path, heading, minute)
  }

  crowds
}

// Returns the groups whose routes use the path.
pub fn Plan.groups_on(self, path: Name) -> List<(Name, Group)> {
  claim every j in 0..result.size {
    every i in 0..j { result[i].0 != result[j].0 }
  }

  claim every row in result { @groups.entries().has(row) and row.1.route.uses(path) }
  claim every row in @groups.entries() {
    if row.1.route.uses(path) { result.has(row) }
  }

  @groups.all_with_key(it => it.path, path).to_list()
}

// Whether the jam is a longest period in which the path is over its capacity, and its peak is the
// most people that may be there at one time.
pub spec fn Plan.is_bottleneck(self, path: Name, jam: Jam) -> Bool {
  (every minute: Int {
    people = @people_on(path, :either, minute)
    if jam.span.has(minute) {
      @capacity(path) < people <= jam.peak
    } else if minute == jam.span.from - 1 or minute == jam.span.until {
      people <= @capacity(path)
    }
  })
    and any minute: Int {
      jam.span.has(minute) and @people_on(path, :either, minute) == jam.peak
    }
}

// Returns when the path may be over its capacity.
pub fn Plan.jams_on(self, path: Name) -> List<Jam> {
  claim every minute: Int {
    is_jammed(result, minute) == (@people_on(path, :either, minute) > @capacity(path))
  }

  claim result.is_empty() == @is_safe_on(path)
  claim crowding.are_apart(result)
  claim every jam in result { @is_bottleneck(path, jam) }

  crowding.jams(@crowds_on(path, :either), @capacity(path))
}
