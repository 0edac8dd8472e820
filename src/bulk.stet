// What REPLAN and SLOW have in common. Each changes many groups at once, and for looks and
// conflicts each of those counts as a SHIFT.
import ./draft { Draft }
import ./knowledge { Change }
import ./plan { Plan }
import ./seen { Seen }
import ./units { Name }

// Whether each change that's new in `next` is recorded as a SHIFT's would be.
pub spec fn only_shifts(next: Draft, draft: Draft, committed: Plan, seen: Seen) -> Bool {
  identical(next.paths, draft.paths) and every name: Name {
    before = draft.groups.by_name.get(name)
    next.groups.by_name.get(name) == before
      or (next.groups.by_name.get(name) is some(change)
        and change.now != draft.groups.find(committed, name)
        and change.combines(
          before,
          Change { basis: seen.groups.basis(name, committed), now: change.now },
          committed.groups.row(name),
        ))
  }
}
