// Allows more time on one path, for the groups that depart from some time on.
import ./bulk { only_shifts }
import ./draft { Draft }
import ./fairness { serve_others }
import ./group { Group }
import ./knowledge { Change }
import ./minute { Minute }
import ./plan { Plan }
import ./refusal { Refusal }
import ./route { ExtraMinutes, max_stage_minutes }
import ./seen { Seen }
import ./slow_record { SlowRecord }
import ./units { Name }

// What a SLOW asks for. `earliest` is what follows FROM.
pub data SlowTerms { path: Name, minutes: ExtraMinutes, earliest: Minute }

fn SlowTerms.affects(self, group: Group) -> Bool {
  group.departure >= @earliest and group.route.stages.any(stage => stage.is_on(@path, :either))
}

// **What a SLOW does.** `next` is the draft that it leaves.
pub spec fn has_slowed_groups(
  next: Draft,
  draft: Draft,
  committed: Plan,
  terms: SlowTerms,
) -> Bool {
  opaque
  identical(next.paths, draft.paths) and every name: Name {
    terms.changes_group_into(draft.groups.find(committed, name), next.groups.find(committed, name))
  }
}

// Whether `after` is what the SLOW makes of one group.
spec fn SlowTerms.changes_group_into(self, before: Group?, after: Group?) -> Bool {
  match (before, after) {
    (some(was), some(now)) if was.departure >= @earliest => now.size == was.size
      and now.departure == was.departure
      and now.windows == was.windows
      and now.route.is_slowed(was.route, @path, @minutes)
    else => after == before
  }
}

// Whether `next` remembers the earlier SLOWs, and then this one with just the groups that it
// slowed.
pub spec fn has_recorded_slow(
  next: Draft,
  draft: Draft,
  committed: Plan,
  terms: SlowTerms,
) -> Bool {
  next.slow_records.last() is some(record)
    and identical(next.slow_records, draft.slow_records + [record])
    and record.path == terms.path
    and record.earliest == terms.earliest
    and every name: Name {
      record.slowed.has(name) == terms.applies_to(draft.groups.find(committed, name))
    }
}

pub spec fn SlowTerms.applies_to(self, row: Group?) -> Bool {
  row is some(group) and group.route.uses(@path) and group.departure >= @earliest
}

// Returns the draft with the slowed groups, and how many there were.
pub fn slowed(draft: Draft, committed: Plan, seen: Seen, terms: SlowTerms) -> (Draft, Int) {
  claim if succeeds { has_slowed_groups(result.0, draft, committed, terms) }
  claim if succeeds { only_shifts(result.0, draft, committed, seen) }
  claim if succeeds { has_recorded_slow(result.0, draft, committed, terms) }

  _ = draft.paths.existing(committed, terms.path)
  var next = copy draft, names = Set<Name>(), late = List<Name>()
  groups = draft.all_groups(committed)
  for name, was in groups {
    invariant if late.is_empty() { only_shifts(next, draft, committed, seen) }
    invariant every each: Name {
      if groups.has(each) and not _rest.has(each) {
        not late.is_empty()
          or terms.changes_group_into(groups.get(each), next.groups.find(committed, each))
      } else {
        next.groups.by_name.get(each) == draft.groups.by_name.get(each)
      }
    }

    invariant every each: Name {
      names.has(each) == (not _rest.has(each) and terms.applies_to(groups.get(each)))
    }

    serve_others()
    if not terms.affects(was) { continue }
    route = was.route.slowed(terms.path, terms.minutes)
      else fail Refusal.full(max_stage_minutes, "minutes in a leg")
    now = was.walking(route)

    // A late group still takes room in the transaction, since `full` comes before `window`.
    if now is none { late.push(name) }
    next.groups.add(committed, name, Change {
      basis: seen.groups.basis(name, committed),
      now: now else was,
    })

    names.add(name)
  }

  if not late.is_empty() { fail Refusal.window_for(late.sorted()) }
  count = names.size
  next.record_slow(SlowRecord {
    path: terms.path,
    earliest: terms.earliest,
    slowed: Frozen.of(names),
  })

  (next, count)
}
