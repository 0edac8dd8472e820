// The groups that a replan has placed so far, and the room that they leave.
import ./alternatives { fits_in, permitted_departures }
import ./group { Group, is_permitted }
import ./load { Load }
import ./minute { Minute }
import ./plan { Plan, fewer_rows_have_fewer_people }
import ./refusal { Refusal }
import ./search { Need, Search, are_met, is_better }
import ./units { Capacity, Name }

part proofs/placement

pub type Placement {
  pub readonly capacities: Map<Name, Capacity>,
  pub readonly groups: Map<Name, Group> = Map(),
  loads: Map<Name, Load> = Map(),
}
  claim every path: Name {
    every minute: Int {
      load_on(@loads, path, minute) == people_of(@groups, path, minute)
    }
  }

spec fn load_on(loads: Map<Name, Load>, path: Name, minute: Int) -> Int {
  if loads.get(path) is some(load) { load.at(minute) } else { 0 }
}

pub spec fn people_of(groups: Map<Name, Group>, path: Name, minute: Int) -> Int {
  groups.values().sum(group => group.people_on(path, :either, minute))
}

pub spec fn Placement.is_safe(self) -> Bool {
  every path: Name {
    every minute: Int { people_of(@groups, path, minute) <= @capacity(path) }
  }
}

// Whether a group that hasn't been placed could leave then.
pub spec fn Placement.fits(self, group: Group, departure: Minute) -> Bool {
  is_permitted(departure, group.windows, group.route)
    and every path: Name { @has_room_on(path, group, departure) }
}

pub spec fn Placement.has_room_on(self, path: Name, group: Group, departure: Minute) -> Bool {
  every minute: Int {
    if group.route.may_be_on(path, :either, minute - departure) {
      people_of(@groups, path, minute) + group.size <= @capacity(path)
    }
  }
}

// Whether a group that has been placed could leave then instead.
pub spec fn Placement.could_move(self, name: Name, departure: Minute) -> Bool {
  @groups.get(name) is some(group)
    and is_permitted(departure, group.windows, group.route)
    and every path: Name {
      every minute: Int {
        if group.route.may_be_on(path, :either, minute - departure) {
          others = people_of(@groups, path, minute) - group.people_on(path, :either, minute)
          others + group.size <= @capacity(path)
        }
      }
    }
}

pub fn Placement.new(take capacities: Map<Name, Capacity>) -> Placement { Placement { capacities } }

pub fn Placement.capacity(self, path: Name) -> Capacity { @capacities.get(path) else 0 }

// Places the group where it is, whether or not there's room.
pub fn Placement.add(edit self, name: Name, group: Group) {
  require not @groups.has(name)
  claim identical(@capacities, old @capacities)
  claim @groups.get(name) == group
  claim every other: Name {
    other == name or @groups.get(other) == (old @groups).get(other)
  }

  claim if (old self).is_safe() and (old self).fits(group, group.departure) { @is_safe() }

  // It makes no room, so a departure that has been ruled out stays so.
  claim every placed: Name {
    every departure: Minute {
      if @could_move(placed, departure) {
        if placed == name {
          (old self).fits(group, departure)
        } else {
          (old self).could_move(placed, departure)
        }
      }
    }
  }

  add_loads(edit @loads, group)
  @groups[name] = group
  prove every path: Name {
    every minute: Int {
      people_of(@groups, path, minute)
        == people_of(old @groups, path, minute) + group.people_on(path, :either, minute)
    }
  }
}

fn add_loads(edit loads: Map<Name, Load>, group: Group) {
  claim every path: Name {
    every minute: Int {
      load_on(loads, path, minute)
        == load_on(old loads, path, minute) + group.people_on(path, :either, minute)
    }
  }

  paths = group.route.paths()
  for path in paths {
    invariant every each: Name {
      every minute: Int {
        added = if _rest.has(each) { 0 } else { group.people_on(each, :either, minute) }
        load_on(loads, each, minute) == load_on(old loads, each, minute) + added
      }
    }

    loads.get_or_insert_by(path, () => Load()).add_all(group.crowds_on(path, :either))
  }
}

// Fails with the first bottleneck that a plan of just these groups would list.
pub fn Placement.check_not_crowded(self) {
  claim succeeds == @is_safe()

  for path in @loads.keys().sorted() {
    capacity = @capacity(path)
    if @loads[path].jams(capacity).first() is some(jam) {
      fail Refusal.crowded(path, jam, capacity)
    }
  }
}

pub fn Placement.has_room_for(self, group: Group) -> Bool {
  claim result == @fits(group, group.departure)

  var search = @search(group) else return false
  search.accepts(group.departure)
}

// Returns the group at the departure that fits and is nearest to its own, or the earlier of two.
pub fn Placement.nearest_fit(self, group: Group, earliest: Minute) -> Group? {
  claim if result is some(found) {
    found.is_like(group) and found.departure >= earliest and @fits(found, found.departure)
  }

  claim every other: Minute {
    if other >= earliest and @fits(result else group, other) {
      result is some(found) and not is_better(other, found.departure, group.departure)
    }
  }

  departure = try (try @search(group)).nearest(group.departure, earliest)
  Group { ..group, departure }
}

// Returns none if the group is too large for one of its paths.
fn Placement.search(self, group: Group) -> Search? {
  claim every departure: Minute {
    @fits(group, departure) == (result is some(search) and search.fits(departure))
  }

  paths = group.route.paths().keys()
  var needs = List<Need>()
  for i, path in paths {
    invariant every departure: Minute {
      are_met(needs, departure) == every j in 0..i { @has_room_on(paths[j], group, departure) }
    }

    needs.append(try @needs_on(path, group))
  }

  // A long visit is slow to test. In this order, that isn't repeated for each small skip.
  needs.sort_by(need => need.visit.until - need.visit.from)
  Search { permitted: permitted_departures(group), needs }
}

fn Placement.needs_on(self, path: Name, group: Group) -> List<Need>? {
  from self
  proved require group.route.uses(path)
  claim every departure: Minute {
    @has_room_on(path, group, departure) == (result is some(needs) and are_met(needs, departure))
  }

  limit = @capacity(path) - group.size
  if limit < 0 {
    prove every departure: Minute { not @has_room_on(path, group, departure) } by {
      never_has_room(self, group, path, departure)
    }

    return none
  }

  load = @loads.get(path) else return List<Need>()
  group.route.spans_on(path, :either, departure: 0).map(visit => Need { load, visit, limit })
}
