// Finds the groups that may be in a bottleneck.
import ./group { Group }
import ./plan { Plan }
import ./span { Span }
import ./units { GroupSize, Name }

// A group, and when it may be on one path.
pub data Visitor { name: Name, size: GroupSize, spans: List<Span> }

// Returns the groups that use the path, in the order of their names.
pub fn visitors(plan: Plan, path: Name) -> List<Visitor> {
  plan.groups_on(path).map(((name, group)) => Visitor {
    name,
    size: group.size,
    spans: group.route.spans_on(path, :either, group.departure),
  })
}

pub fn contributors(candidates: [Visitor], bottleneck: Span) -> List<Visitor> {
  candidates.filter(visitor => bottleneck.meets(visitor.spans))
}

pub spec fn may_be_in(group: Group, path: Name, bottleneck: Span) -> Bool {
  any minute: Int {
    bottleneck.has(minute) and group.people_on(path, :either, minute) > 0
  }
}

// **A bottleneck names exactly the groups that may be in it.**
pub proof fn are_exact(plan: Plan, path: Name, bottleneck: Span, name: Name) {
  claim contributors(visitors(plan, path), bottleneck).any(visitor => visitor.name == name)
    == (plan.groups.row(name) is some(group) and may_be_in(group, path, bottleneck))

  if plan.groups.row(name) is some(group) { meets_if_it_may_be_in(group, path, bottleneck) }
}

proof fn meets_if_it_may_be_in(group: Group, path: Name, bottleneck: Span) {
  claim bottleneck.meets(group.route.spans_on(path, :either, group.departure))
    == may_be_in(group, path, bottleneck)
  claim if may_be_in(group, path, bottleneck) { group.route.uses(path) }
}
