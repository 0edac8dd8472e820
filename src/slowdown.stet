// What a transaction remembers of each SLOW, so that its commit can find the groups that it missed.
import ./minute { Minute }
import ./plan { Plan }
import ./units { Name }

// `earliest` is what followed FROM. A draft is often copied, so the names are shared.
pub data Slowdown { path: Name, earliest: Minute, slowed: Frozen<Set<Name>> }

pub spec fn Slowdown.misses(self, plan: Plan, name: Name) -> Bool {
  plan.groups.row(name) is some(group)
    and group.route.uses(@path)
    and group.departure >= @earliest
    and not @slowed.has(name)
}

// Returns each group that any of them missed, in the order of their names.
pub fn missed_in(plan: Plan, slowdowns: [Slowdown]) -> List<Name> {
  var missed = Set<Name>()
  for slowdown in slowdowns {
    for (name, group) in plan.groups_on(slowdown.path) {
      if group.departure >= slowdown.earliest and not slowdown.slowed.has(name) { missed.add(name) }
    }
  }

  missed.keys().sorted()
}
