// Allows more time on one path, for the groups that depart from some time on.
import tasks
import ./draft { Draft }
import ./group { Group }
import ./knowledge { Change }
import ./minute { Minute }
import ./plan { Plan }
import ./refusal { Refusal }
import ./replan { only_shifts }
import ./route { ExtraMinutes, max_stage_minutes }
import ./seen { Seen }
import ./slowdown { Slowdown }
import ./units { Name }

// `earliest` is what follows FROM.
pub data Slowing { path: Name, minutes: ExtraMinutes, earliest: Minute }

fn Slowing.affects(self, group: Group) -> Bool {
  group.departure >= @earliest and group.route.stages.any(stage => stage.is_on(@path, :either))
}

// **What a SLOW does.** `next` is the draft that it leaves.
pub spec fn slows(next: Draft, draft: Draft, committed: Plan, slowing: Slowing) -> Bool {
  opaque
  identical(next.paths, draft.paths) and every name: Name {
    slowing.turns(draft.groups.find(committed, name), next.groups.find(committed, name))
  }
}

spec fn Slowing.turns(self, before: Group?, after: Group?) -> Bool {
  match (before, after) {
    (some(was), some(now)) if was.departure >= @earliest => now.size == was.size
      and now.departure == was.departure
      and now.windows == was.windows
      and now.route.is_slowed(was.route, @path, @minutes)
    else => after == before
  }
}

// Whether `next` remembers the earlier SLOWs, and then this one with just the groups that it
// slowed.
pub spec fn notes(next: Draft, draft: Draft, committed: Plan, slowing: Slowing) -> Bool {
  next.slowdowns.last() is some(noted)
    and identical(next.slowdowns, draft.slowdowns + [noted])
    and noted.path == slowing.path
    and noted.earliest == slowing.earliest
    and every name: Name {
      noted.slowed.has(name) == slowing.applies_to(draft.groups.find(committed, name))
    }
}

pub spec fn Slowing.applies_to(self, row: Group?) -> Bool {
  row is some(group) and group.route.uses(@path) and group.departure >= @earliest
}

// Returns the draft with the slowed groups, and how many there were.
pub fn slowed(draft: Draft, committed: Plan, seen: Seen, slowing: Slowing) -> (Draft, Int) {
  claim if succeeds { slows(result.0, draft, committed, slowing) }
  claim if succeeds { only_shifts(result.0, draft, committed, seen) }
  claim if succeeds { notes(result.0, draft, committed, slowing) }

  _ = draft.paths.existing(committed, slowing.path)
  var next = copy draft, names = Set<Name>(), late = List<Name>()
  groups = draft.all_groups(committed)
  for name, was in groups {
    invariant if late.is_empty() { only_shifts(next, draft, committed, seen) }
    invariant every each: Name {
      if groups.has(each) and not _rest.has(each) {
        not late.is_empty() or slowing.turns(groups.get(each), next.groups.find(committed, each))
      } else {
        next.groups.by_name.get(each) == draft.groups.by_name.get(each)
      }
    }

    invariant every each: Name {
      names.has(each) == (not _rest.has(each) and slowing.applies_to(groups.get(each)))
    }

    // A large plan takes a while, so other stewards go in between its groups.
    if not tasks.yield_now() { fail Refusal.canceled }
    if not slowing.affects(was) { continue }
    route = was.route.slowed(slowing.path, slowing.minutes)
      else fail Refusal.full(max_stage_minutes, "minutes in a leg")
    now = was.walking(route)

    // A late group still takes room in the transaction, since `full` comes before `window`.
    if now is none { late.push(name) }
    next.groups.add(committed, name, Change {
      basis: seen.groups.basis(name, committed),
      now: now else was,
    })

    names.add(name)
  }

  if not late.is_empty() { fail Refusal.late(late.sorted()) }
  count = names.size
  next.note_slowdown(Slowdown {
    path: slowing.path,
    earliest: slowing.earliest,
    slowed: Frozen.of(names),
  })

  (next, count)
}
