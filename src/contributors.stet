// Finds the groups that may be in a bottleneck.
import ./group { Group }
import ./plan { Plan }
import ./span { Span }
import ./units { GroupSize, Name }

// A group, and when it may be on one path.
pub data Visitor { name: Name, size: GroupSize, spans: List<Span> }

spec fn Visitor.stands_for(self, group: Group, path: Name) -> Bool {
  @size == group.size and every minute: Int {
    (@spans.count(span => span.has(minute)) > 0) == (group.people_on(path, :either, minute) > 0)
  }
}

pub spec fn are_visitors(found: [Visitor], plan: Plan, path: Name) -> Bool {
  (every visitor in found {
    plan.groups.row(visitor.name) is some(group) and visitor.stands_for(group, path)
  })
    and every name: Name {
      if plan.groups.row(name) is some(group) and group.route.uses(path) {
        any visitor in found { visitor.name == name }
      }
    }
}

// Returns the groups that use the path, in the order of their names.
pub fn visitors(plan: Plan, path: Name) -> List<Visitor> {
  claim are_visitors(result, plan, path)

  plan.groups_on(path).map(((name, group)) => Visitor {
    name,
    size: group.size,
    spans: group.route.spans_on(path, :either, group.departure),
  })
}

pub fn contributors(candidates: [Visitor], bottleneck: Span) -> List<Visitor> {
  candidates.filter(visitor => bottleneck.meets(visitor.spans))
}

pub spec fn may_be_in(group: Group, path: Name, bottleneck: Span) -> Bool {
  any minute: Int {
    bottleneck.has(minute) and group.people_on(path, :either, minute) > 0
  }
}

// Whether these are just the groups that may be in the bottleneck, each with its size.
pub spec fn are_contributors(found: [Visitor], plan: Plan, path: Name, bottleneck: Span) -> Bool {
  (every visitor in found { plan.groups.row(visitor.name)?.size == visitor.size })
    and every name: Name {
      (any visitor in found { visitor.name == name })
        == (plan.groups.row(name) is some(group) and may_be_in(group, path, bottleneck))
    }
}

// **A bottleneck names exactly the groups that may be in it.**
pub proof fn are_exact(candidates: [Visitor], plan: Plan, path: Name, bottleneck: Span) {
  require are_visitors(candidates, plan, path)
  claim are_contributors(contributors(candidates, bottleneck), plan, path, bottleneck)
}
