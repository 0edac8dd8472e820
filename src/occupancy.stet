// How many people may be on a path, minute by minute.
import ./crowding { Crowd, is_covered, totals }
import ./plan { Plan }
import ./route { Heading }
import ./units { Name }

pub type Occupancy { out: List<Crowd>, back: List<Crowd>, either: List<Crowd> }

// A group that may be going either way counts in both `out` and `back`, but only once in `total`.
pub data Count { out: Int, back: Int, total: Int }

pub spec fn Count.is_exact(self, plan: Plan, path: Name, minute: Int) -> Bool {
  @out == plan.people_on(path, :out, minute)
    and @back == plan.people_on(path, :back, minute)
    and @total == plan.people_on(path, :either, minute)
}

pub spec fn Occupancy.is_of(self, plan: Plan, path: Name) -> Bool {
  are_totals(@out, plan, path, :out)
    and are_totals(@back, plan, path, :back)
    and are_totals(@either, plan, path, :either)
}

spec fn are_totals(found: [Crowd], plan: Plan, path: Name, heading: Heading) -> Bool {
  (every j in 0..found.size {
    every i in 0..j { found[i].span.until <= found[j].span.from }
  })
    and every minute: Int {
      people = plan.people_on(path, heading, minute)
      (people == 0 or is_covered(found, minute)) and every total in found {
        if total.span.has(minute) { total.people == people }
      }
    }
}

pub fn Occupancy.new(plan: Plan, path: Name) -> Occupancy {
  claim result.is_of(plan, path)

  Occupancy {
    out: totals(plan.crowds_on(path, :out)),
    back: totals(plan.crowds_on(path, :back)),
    either: totals(plan.crowds_on(path, :either)),
  }
}

pub fn Occupancy.at(self, minute: Int) -> Count {
  Count {
    out: look_up(@out, minute),
    back: look_up(@back, minute),
    total: look_up(@either, minute),
  }
}

// The totals are in order, and nobody is on the path outside them.
fn look_up(in_order: [Crowd], minute: Int) -> Int {
  next = in_order.get(in_order.partition_point(total => total.span.until <= minute)) else return 0
  if next.span.from <= minute { next.people } else { 0 }
}

// **The occupancy is exact.** Each number is the sum of the groups that may be there.
pub proof fn is_exact(occupancy: Occupancy, plan: Plan, path: Name, minute: Int) {
  require occupancy.is_of(plan, path)
  claim occupancy.at(minute).is_exact(plan, path, minute)
}
