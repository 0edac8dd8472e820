// The groups that a replan has placed so far, and the room that they leave.
import ./alternatives { permitted_departures }
import ./group { Group }
import ./load { Load }
import ./minute { Minute }
import ./refusal { Refusal }
import ./search { Need, Search }
import ./units { Capacity, Name }

pub type Placement {
  pub readonly capacities: Map<Name, Capacity>,
  pub readonly groups: Map<Name, Group> = Map(),
  loads: Map<Name, Load> = Map(),
}

pub fn Placement.new(take capacities: Map<Name, Capacity>) -> Placement { Placement { capacities } }

fn Placement.capacity(self, path: Name) -> Capacity { @capacities.get(path) else 0 }

// Places the group where it is, whether or not there's room.
pub fn Placement.add(edit self, name: Name, group: Group) {
  require not @groups.has(name)

  for path in group.route.paths() {
    edit load = @loads.get_or_insert_by(path, () => Load())
    for crowd in group.crowds_on(path, :either) { load.add(crowd) }
  }

  @groups[name] = group
}

// Fails with the first bottleneck that a plan of just these groups would list.
pub fn Placement.check_not_crowded(self) {
  for path in @loads.keys().sorted() {
    capacity = @capacity(path)
    if @loads[path].jams(capacity).first() is some(jam) {
      fail Refusal.crowded(path, jam, capacity)
    }
  }
}

pub fn Placement.has_room_for(self, group: Group) -> Bool {
  @search(group) is some(search) and search.accepts(group.departure)
}

// Returns the group at the departure that fits and is nearest to its own, or the earlier of two.
pub fn Placement.nearest_fit(self, group: Group, earliest: Minute) -> Group? {
  departure = try (try @search(group)).nearest(group.departure, earliest)
  Group { ..group, departure }
}

// Returns none if the group is too large for one of its paths.
fn Placement.search(self, group: Group) -> Search? {
  var needs = List<Need>()
  for path in group.route.paths() {
    limit = @capacity(path) - group.size
    if limit < 0 { return none }
    load = @loads.get(path) else continue
    for visit in group.route.spans_on(path, :either, departure: 0) {
      needs.push(Need { load, visit, limit })
    }
  }

  // A long visit is slow to test. In this order, that isn't repeated for each small skip.
  needs.sort_by(need => need.visit.until - need.visit.from)
  Search { permitted: permitted_departures(group), needs }
}
