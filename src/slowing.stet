// Allows more time on one path, for the groups that depart from some time on.
import tasks
import ./draft { Draft }
import ./group { Group }
import ./minute { Minute }
import ./plan { Plan }
import ./refusal { Refusal }
import ./route { ExtraMinutes, max_stage_minutes }
import ./seen { Seen }
import ./units { Name }

// `earliest` is what follows FROM.
pub data Slowing { path: Name, minutes: ExtraMinutes, earliest: Minute }

fn Slowing.affects(self, group: Group) -> Bool {
  group.departure >= @earliest and group.route.stages.any(stage => stage.is_on(@path, :either))
}

// Returns the draft with the slowed groups, and how many there were.
pub fn slowed(draft: Draft, committed: Plan, seen: Seen, slowing: Slowing) -> (Draft, Int) {
  _ = draft.path(committed, slowing.path)
  var next = copy draft, count = 0, late = List<Name>()
  for name, was in draft.all_groups(committed) {
    // A large plan takes a while, so other stewards go in between its groups.
    if not tasks.yield_now() { fail Refusal.canceled }
    if not slowing.affects(was) { continue }
    route = was.route.slowed(slowing.path, slowing.minutes)
      else fail Refusal.full(max_stage_minutes, "minutes in a leg")
    now = was.walking(route)

    // A late group still takes room in the transaction, since `full` comes before `window`.
    if now is none { late.push(name) }
    next.set_group(committed, name, now else was, seen.group(name, committed), :other)
    count += 1
  }

  if not late.is_empty() { fail Refusal.late(late.sorted()) }
  (next, count)
}
