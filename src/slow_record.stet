// What a transaction remembers of each SLOW, so that its commit can find the groups that it missed.
import ./minute { Minute }
import ./plan { Plan }
import ./units { Name }

// `earliest` is what followed FROM. A draft is often copied, so the names are shared.
pub data SlowRecord { path: Name, earliest: Minute, slowed: Frozen<Set<Name>> }

pub spec fn SlowRecord.misses(self, plan: Plan, name: Name) -> Bool {
  plan.groups.row(name) is some(group)
    and group.route.uses(@path)
    and group.departure >= @earliest
    and not @slowed.has(name)
}

// Returns each group that any of them missed, in the order of their names.
pub fn missed_by_any(plan: Plan, records: [SlowRecord]) -> List<Name> {
  claim every name: Name {
    result.has(name) == any record in records { record.misses(plan, name) }
  }

  var missed = Set<Name>()
  for i, record in records {
    invariant every name: Name {
      missed.has(name) == any earlier in records[..i] { earlier.misses(plan, name) }
    }

    missed.add_all(record.missed_groups(plan))
  }

  missed.keys().sorted()
}

fn SlowRecord.missed_groups(self, plan: Plan) -> Set<Name> {
  claim every name: Name { result.has(name) == @misses(plan, name) }

  rows = plan.groups_on(@path)
  var missed = Set<Name>()
  for (name, group) in rows {
    invariant every each: Name {
      if missed.has(each) { @misses(plan, each) }
    }

    prove plan.groups.row(name) == group
    if group.departure >= @earliest and not @slowed.has(name) { missed.add(name) }
  }

  missed
}
