// What a transaction remembers of each SLOW, so that its commit can find the groups that it missed.
import ./minute { Minute }
import ./plan { Plan }
import ./units { Name }

// `earliest` is what followed FROM. A draft is often copied, so the names are shared.
pub data Slowdown { path: Name, earliest: Minute, slowed: Frozen<Set<Name>> }

pub spec fn Slowdown.misses(self, plan: Plan, name: Name) -> Bool {
  plan.groups.row(name) is some(group)
    and group.route.uses(@path)
    and group.departure >= @earliest
    and not @slowed.has(name)
}

// Returns each group that any of them missed, in the order of their names.
pub fn missed_in(plan: Plan, slowdowns: [Slowdown]) -> List<Name> {
  claim every name: Name {
    result.has(name) == any slowdown in slowdowns { slowdown.misses(plan, name) }
  }

  var missed = Set<Name>()
  for i, slowdown in slowdowns {
    invariant every name: Name {
      missed.has(name) == any earlier in slowdowns[..i] { earlier.misses(plan, name) }
    }

    missed.add_all(slowdown.missed_in(plan))
  }

  missed.keys().sorted()
}

fn Slowdown.missed_in(self, plan: Plan) -> Set<Name> {
  claim every name: Name { result.has(name) == @misses(plan, name) }

  rows = plan.groups_on(@path)
  var missed = Set<Name>()
  for (name, group) in rows {
    invariant every each: Name {
      if missed.has(each) { @misses(plan, each) }
    }

    prove plan.groups.row(name) == group
    if group.departure >= @earliest and not @slowed.has(name) { missed.add(name) }
  }

  missed
}
