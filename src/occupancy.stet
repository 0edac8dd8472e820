// How many people may be on a path, minute by minute.
import ./crowding { Crowd, totals }
import ./plan { Plan }
import ./units { Name }

pub type Occupancy { out: List<Crowd>, back: List<Crowd>, either: List<Crowd> }

// A group that may be going either way counts in both `out` and `back`, but only once in `total`.
pub data Count { out: Int, back: Int, total: Int }

pub fn Occupancy.new(plan: Plan, path: Name) -> Occupancy {
  Occupancy {
    out: totals(plan.crowds_on(path, :out)),
    back: totals(plan.crowds_on(path, :back)),
    either: totals(plan.crowds_on(path, :either)),
  }
}

pub fn Occupancy.at(self, minute: Int) -> Count {
  Count {
    out: look_up(@out, minute),
    back: look_up(@back, minute),
    total: look_up(@either, minute),
  }
}

// The totals are in order, and nobody is on the path outside them.
fn look_up(in_order: [Crowd], minute: Int) -> Int {
  next = in_order.get(in_order.partition_point(total => total.span.until <= minute)) else return 0
  if next.span.from <= minute { next.people } else { 0 }
}

// **The occupancy is exact.** Each number is the sum of the groups that may be there.
pub proof fn is_exact(plan: Plan, path: Name, minute: Int) {
  claim Occupancy(plan, path).at(minute).out == plan.people_on(path, :out, minute)
  claim Occupancy(plan, path).at(minute).back == plan.people_on(path, :back, minute)
  claim Occupancy(plan, path).at(minute).total == plan.people_on(path, :either, minute)
}
