// A cursor lists rows about the plan as the session saw it when the cursor was declared. It works
// them out as they're fetched, since there may be very many.
import ./draft { Draft }
import ./minute { Minute }
import ./occupancy { Count, Occupancy }
import ./plan { Plan }
import ./protocol { FetchCount, Subject }
import ./syntax
import ./units { Capacity, Name }

pub type Cursor = paths(Listing) | groups(Listing) | occupancy(Timeline)

// The place in a table, which is listed in the order of its names.
pub type Listing { plan: Plan, last: Name? = none }

pub type Timeline { occupancy: Occupancy, capacity: Capacity, next: Minute, until: Minute }

pub fn Cursor.new(subject: Subject, draft: Draft, committed: Plan) -> Cursor {
  plan = draft.applied_to(committed)
  match subject {
    :paths => :paths(Listing { plan })
    :groups => :groups(Listing { plan })
    :occupancy(path, period) => :occupancy(Timeline {
      capacity: draft.path(committed, path),
      occupancy: Occupancy(plan, path),
      next: period.opens,
      until: period.closes,
    })
  }
}

// Returns the next rows. There are fewer than `count` only at the end.
pub fn Cursor.fetch(edit self, count: FetchCount) -> List<Text> {
  var rows = List<Text>()
  while rows.size < count { rows.push(@next_row() else break) }
  rows
}

fn Cursor.next_row(edit self) -> Text? {
  match edit self {
    :paths(listing) => {
      [(name, capacity)] =
        listing.plan.paths.all().after(listing.last).limit(1).to_list() else return none
      listing.last = name
      "PATH {name} {capacity}"
    }
    :groups(listing) => {
      [(name, group)] =
        listing.plan.groups.all().after(listing.last).limit(1).to_list() else return none
      listing.last = name
      "GROUP {name} {syntax.group_text(group)}"
    }
    :occupancy(timeline) => timeline.next_row()
  }
}

fn Timeline.next_row(edit self) -> Text? {
  now = @next
  if now >= @until { return none }
  @next += 1
  Count { out, back, total } = @occupancy.at(now)
  "MINUTE {minute.text(now)} OUT {out} BACK {back} TOTAL {total} CAPACITY {@capacity}"
}
