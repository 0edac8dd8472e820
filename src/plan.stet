// The paths with their capacities, and the groups that walk them.
import server/store
import ./crowding { Crowd, Jam }
import ./group { Group }
import ./route { Heading }
import ./units { Capacity, Name }

pub const max_paths = 10_000
pub const max_groups = 50_000

pub data Plan {
  paths: store.Table<Name, Capacity> = store.Table(),
  groups: store.Table<Name, Group, store.InMemory, GroupIndexes> = store.Table(),
}

pub Plan is store.Tables

pub data GroupIndexes { path: store.Index<Name> }

pub GroupIndexes is store.Indexes<Name, Group> {
  fn add_keys(edit self, _name: Name, group: Group) {
    for path in group.route.paths() { @path.add(path) }
  }
}

// A path that doesn't exist has no room, so one can't be dropped from under a group.
pub fn Plan.capacity(self, path: Name) -> Capacity { @paths.get(path) else 0 }

// Returns the people who may be on the path, with a crowd for each time that a group may be there.
pub fn Plan.crowds_on(self, path: Name, heading: Heading) -> List<Crowd> {
  var crowds = List<Crowd>()
  for group in @groups.all_with_key(it => it.path, path).values() {
    crowds.append(group.crowds_on(path, heading))
  }

  crowds
}

// Returns when the path may be over its capacity.
pub fn Plan.jams_on(self, path: Name) -> List<Jam> {
  crowding.jams(@crowds_on(path, :either), @capacity(path))
}
