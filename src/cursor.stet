// A cursor lists rows about the plan as the session saw it when the cursor was declared. It works
// them out as they're fetched, since there may be very many.
import ./alternatives { Alternative, alternatives }
import ./contributors { Visitor }
import ./draft { Draft }
import ./minute { Minute }
import ./occupancy { Occupancy }
import ./plan { Plan }
import ./protocol { FetchCount, Subject }
import ./refusal { Refusal }
import ./row { Row }
import ./survey { Survey }
import ./units { Capacity, Name }

pub type Cursor =
  | paths(Listing)
  | groups(Listing)
  | occupancy(Timeline)
  | bottlenecks(Survey, contributors_left: List<Visitor>)
  | alternatives(left: List<Alternative>)

// The place in a table, which is listed in the order of its names.
pub type Listing { plan: Plan, underlying: Plan, last: Name? = none }

pub type Timeline { occupancy: Occupancy, capacity: Capacity, next: Minute, until: Minute }

pub fn Cursor.new(subject: Subject, draft: Draft, committed: Plan) -> Cursor {
  var plan = draft.applied_to(committed)
  match subject {
    :paths => :paths(Listing { plan, underlying: draft.underlying(committed) })
    :groups => :groups(Listing { plan, underlying: draft.underlying(committed) })
    :occupancy(path, period) => :occupancy(Timeline {
      capacity: draft.path(committed, path),
      occupancy: Occupancy(plan, path),
      next: period.opens,
      until: period.closes,
    })
    // The committed plan is safe, so only the paths that the draft puts at risk can have any.
    :bottlenecks => :bottlenecks(Survey(plan, draft.paths_at_risk()), [])
    :alternatives(name) => {
      group = draft.group(committed, name)
      plan.groups.remove(name)
      :alternatives(alternatives(plan, group).reversed())
    }
  }
}

// Returns the next rows. There are fewer than `count` only at the end.
pub fn Cursor.fetch(edit self, count: FetchCount) -> List<Row> {
  var rows = List<Row>()
  while rows.size < count { rows.push(@next_row() else break) }
  rows
}

fn Cursor.next_row(edit self) -> Row? {
  match edit self {
    :paths(listing) => {
      [(name, capacity)] =
        listing.plan.paths.all().after(listing.last).limit(1).to_list() else return none
      listing.last = name
      :path(name, capacity, listing.underlying.paths.get(name))
    }
    :groups(listing) => {
      [(name, group)] =
        listing.plan.groups.all().after(listing.last).limit(1).to_list() else return none
      listing.last = name
      :group(name, group, listing.underlying.groups.get(name))
    }
    :occupancy(timeline) => timeline.next_row()
    // Each bottleneck has a row, which is followed by one for each group that may be in it.
    :bottlenecks(survey, contributors_left) => {
      if contributors_left.pop() is some(group) { return :contributor(group.name, group.size) }
      next = try survey.next()
      contributors_left = next.contributors.reversed()
      :bottleneck(next.path, next.jam, next.capacity)
    }
    :alternatives(left) => :alternative(try left.pop())
  }
}

fn Timeline.next_row(edit self) -> Row? {
  now = @next
  if now >= @until { return none }
  @next += 1
  :minute(now, @occupancy.at(now), @capacity)
}
