part of cursor

// **A time that's offered really fits.** If nothing has changed since the cursor was declared, the
// move is accepted, and then the group is in no bottleneck of the session's plan.
pub fn move_to_offer(
  edit draft: Draft,
  committed: Plan,
  cursor: Cursor,
  name: Name,
  departure: Minute,
  seen: Basis<Group>,
) -> Plan {
  proved require cursor.question.subject == :alternatives(name)
  proved require draft.leads_to(committed, cursor.question.plan)
  proved require is_offered(cursor.given, departure)
  claim succeeds == (old draft).groups.has_room_for(name)
  claim if succeeds {
    result.groups.row(name) is some(moved) and moved.departure == departure and every path: Name {
      every jam: Jam {
        if result.is_bottleneck(path, jam) { not may_be_in(moved, path, jam.span) }
      }
    }
  }

  prove fits_in(cursor.question.plan, name, departure)
  draft.move(committed, name, departure, seen)
  plan = draft.applied_to(committed)

  // The other groups are where they were when the time was offered.
  prove every path: Name {
    every minute: Int {
      plan.others_on(name, path, minute) == cursor.question.plan.others_on(name, path, minute)
    }
  } by {
    others_are_alike(plan, cursor.question.plan, name, path, minute)
  }

  plan
}
