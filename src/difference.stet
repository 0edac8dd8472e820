// How a steward's plan differs from the committed one.
import ./draft { Draft }
import ./group { Group }
import ./minute { Minute }
import ./plan { Plan }
import ./units { Capacity, Name }

pub type Difference =
  | set_path(Name, Capacity)
  | drop_path(Name)
  | set_group(Name, Group)
  | drop_group(Name)
  | moved(Name, was: Minute, now: Minute)

// Returns those of the paths and then the groups, each in the order of their names.
pub fn differences(draft: Draft, committed: Plan) -> List<Difference> {
  paths = draft.paths.by_name.keys().sorted()
  groups = draft.groups.by_name.keys().sorted()
  paths.filter_map(name => of_path(name, committed.paths.get(name), draft.paths.by_name[name].now))
    + groups.filter_map(
      name => of_group(name, committed.groups.get(name), draft.groups.by_name[name].now)
    )
}

fn of_path(name: Name, committed: Capacity?, own: Capacity?) -> Difference? {
  if own == committed { return none }
  if own is some(capacity) { :set_path(name, capacity) } else { :drop_path(name) }
}

fn of_group(name: Name, committed: Group?, own: Group?) -> Difference? {
  if own == committed { return none }
  group = own else return :drop_group(name)
  if committed is some(was) and was.departing_at(group.departure) == group {
    :moved(name, was.departure, group.departure)
  } else {
    :set_group(name, group)
  }
}
