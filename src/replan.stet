// Moves departures until no bottleneck is left.
import ./alternatives { fits_in }
import ./bulk { only_shifts }
import ./draft { Draft }
import ./fairness { serve_others }
import ./group { Group, Window }
import ./minute { Minute }
import ./placement { Placement, plan_is_alike }
import ./plan { Plan }
import ./refusal { Refusal }
import ./route { Route }
import ./search { is_better }
import ./seen { Seen }
import ./units { Capacity, GroupSize, Name }

// What follows FROM, whether there's a SPREAD, and what follows KEEP.
pub data ReplanTerms { earliest: Minute, spreads: Bool, kept: List<Name> }

// The draft with the moves, how many there were, and the longest in minutes.
pub data Outcome { draft: Draft, moved: Int = 0, worst: Int = 0 }

spec fn ReplanTerms.holds(self, name: Name, group: Group) -> Bool {
  group.departure < @earliest or @kept.has(name)
}

// **What a replan does.** `after` is the plan that it makes of the one with the draft's changes.
spec fn is_replanned(after: Plan, draft: Draft, committed: Plan, terms: ReplanTerms) -> Bool {
  after.is_safe() and every name: Name {
    match (draft.groups.find(committed, name), after.groups.row(name)) {
      (some(was), some(now)) => now == was
        or (may_become(was, now, name, terms) and every other: Minute {
          if other >= terms.earliest and is_better(other, now.departure, was.departure) {
            not fits_in(after, name, other)
          }
        })
      (was, now) => was is none and now is none
    }
  }
}

spec fn may_become(was: Group, now: Group, name: Name, terms: ReplanTerms) -> Bool {
  now.is_like(was) and not terms.holds(name, was) and now.departure >= terms.earliest
}

// The same, for the draft that it leaves.
pub spec fn has_replanned_groups(
  next: Draft,
  draft: Draft,
  committed: Plan,
  terms: ReplanTerms,
) -> Bool {
  opaque
  every after: Plan {
    if next.leads_to(committed, after) { is_replanned(after, draft, committed, terms) }
  }
}

pub fn replanned(draft: Draft, committed: Plan, seen: Seen, terms: ReplanTerms) -> Outcome {
  claim if succeeds { has_replanned_groups(result.draft, draft, committed, terms) }
  claim if succeeds { only_shifts(result.draft, draft, committed, seen) }
  claim if succeeds { identical(result.draft.slow_records, draft.slow_records) }

  for name in terms.kept { _ = draft.groups.existing(committed, name) }
  groups = draft.all_groups(committed)
  placement = place_all(groups, draft.all_paths(committed), terms)
  outcome = shifted_to(placement.groups, draft, committed, seen)
  prove every after: Plan {
    if outcome.draft.leads_to(committed, after) { is_replanned(after, draft, committed, terms) }
  } by {
    plan_is_alike(placement, after)
  }

  outcome
}

// Shifts each group to where it has been placed.
fn shifted_to(placed: Map<Name, Group>, draft: Draft, committed: Plan, seen: Seen) -> Outcome {
  proved require every name, now in placed {
    draft.groups.find(committed, name) is some(was) and now.is_like(was)
  }

  claim if succeeds { only_shifts(result.draft, draft, committed, seen) }
  claim if succeeds { identical(result.draft.slow_records, draft.slow_records) }
  claim if succeeds {
    every name: Name {
      result.draft.groups.find(committed, name)
        == (placed.get(name) else draft.groups.find(committed, name))
    }
  }

  var outcome = Outcome { draft }
  for name, now in placed {
    invariant only_shifts(outcome.draft, draft, committed, seen)
    invariant every each: Name {
      if placed.has(each) and not _rest.has(each) {
        outcome.draft.groups.find(committed, each) == placed.get(each)
      } else {
        outcome.draft.groups.by_name.get(each) == draft.groups.by_name.get(each)
      }
    }

    serve_others()
    minutes = now.departure - draft.groups.existing(committed, name).departure
    if minutes == 0 { continue }
    outcome.draft.shift(committed, name, minutes, seen.groups.basis(name, committed))
    outcome.moved += 1
    outcome.worst = max(outcome.worst, minutes.abs())
  }

  outcome
}

// ## Placing the groups

// Whether the groups that have been placed so far keep the rules of `is_replanned`.
spec fn keeps_terms(placement: Placement, groups: Map<Name, Group>, terms: ReplanTerms) -> Bool {
  placement.is_safe() and every name: Name {
    if placement.groups.get(name) is some(now) {
      groups.get(name) is some(was)
        and (now == was
          or (may_become(was, now, name, terms) and every other: Minute {
            if other >= terms.earliest and is_better(other, now.departure, was.departure) {
              not placement.could_move(name, other)
            }
          }))
    }
  }
}

// Whether each group has been placed, or else is one of `rest`.
spec fn accounts_for(placement: Placement, rest: [Name], groups: Map<Name, Group>) -> Bool {
  every name: Name {
    not groups.has(name) or placement.groups.has(name) or rest.has(name)
  }
}

fn place_all(
  groups: Map<Name, Group>,
  capacities: Map<Name, Capacity>,
  terms: ReplanTerms,
) -> Placement {
  claim if succeeds {
    keeps_terms(result, groups, terms) and accounts_for(result, [], groups)
  }

  claim if succeeds { identical(result.capacities, capacities) }

  var placement = Placement(capacities)
  var waiting = place_held(edit placement, groups, terms)
  placement.check_not_crowded()
  if not terms.spreads { waiting = place_unmoved(edit placement, groups, waiting) }
  stuck = place_nearest(edit placement, groups, waiting, terms)
  if not stuck.is_empty() { fail Refusal.stuck(stuck.sorted()) }
  placement
}

spec fn has_moved_none(placement: Placement, groups: Map<Name, Group>) -> Bool {
  every name: Name {
    not placement.groups.has(name) or placement.groups.get(name) == groups.get(name)
  }
}

// Places the held groups. Returns the others in order of departure, and then of name.
fn place_held(
  edit placement: Placement,
  groups: Map<Name, Group>,
  terms: ReplanTerms,
) -> List<Name> {
  proved require has_moved_none(placement, groups)
  claim identical(placement.capacities, (old placement).capacities)
  claim if succeeds {
    has_moved_none(placement, groups) and accounts_for(placement, result, groups)
  }

  claim if succeeds {
    every name in result {
      groups.get(name) is some(group) and not terms.holds(name, group)
    }
  }

  kept = Set.of(terms.kept)
  names = groups.keys().sorted().sorted_by(name => groups[name].departure)
  var rest = List<Name>()
  for i, name in names {
    invariant has_moved_none(placement, groups)
      and accounts_for(placement, rest + names[i..], groups)

    serve_others()
    group = groups[name]
    is_held = group.departure < terms.earliest or kept.has(name)
    if is_held { placement.add(name, group) } else { rest.push(name) }
  }

  rest
}

// Places each in turn at its own departure, if that fits. Returns the rest.
fn place_unmoved(edit placement: Placement, groups: Map<Name, Group>, names: [Name]) -> List<Name> {
  proved require placement.is_safe() and has_moved_none(placement, groups)
  proved require accounts_for(placement, names, groups)
  claim identical(placement.capacities, (old placement).capacities)
  claim placement.is_safe() and has_moved_none(placement, groups)
  claim if succeeds {
    accounts_for(placement, result, groups) and every name in result { names.has(name) }
  }

  var rest = List<Name>()
  for i, name in names {
    invariant placement.is_safe() and has_moved_none(placement, groups)
    invariant accounts_for(placement, rest + names[i..], groups)

    serve_others()
    group = groups[name]
    if placement.has_room_for(group) { placement.add(name, group) } else { rest.push(name) }
  }

  rest
}

// Apart from a group's size, this is all that decides which departures fit it.
data Journey { route: Frozen<Route>, windows: List<Window> }

// Places each in turn at the nearest departure that fits. Returns those that have none.
fn place_nearest(
  edit placement: Placement,
  groups: Map<Name, Group>,
  names: [Name],
  terms: ReplanTerms,
) -> List<Name> {
  proved require keeps_terms(placement, groups, terms) and accounts_for(placement, names, groups)
  proved require every name in names {
    groups.get(name) is some(group) and not terms.holds(name, group)
  }

  claim identical(placement.capacities, (old placement).capacities)
  claim if succeeds {
    keeps_terms(placement, groups, terms) and accounts_for(placement, result, groups)
  }

  // Ruling out every departure is slow. But room is only ever taken, so once a group is stuck, so
  // is any later one with its journey that's no smaller.
  var stuck = List<Name>(), least_stuck = Map<Journey, GroupSize>()
  for i, name in names {
    // Later groups only take room, so none of them can open a nearer departure for an earlier one.
    invariant keeps_terms(placement, groups, terms)
    invariant accounts_for(placement, stuck + names[i..], groups)

    serve_others()
    group = groups[name]
    journey = Journey { route: group.route, windows: group.windows }
    if least_stuck.get(journey) is some(size) and size <= group.size {
      stuck.push(name)
    } else if placement.nearest_fit(group, terms.earliest) is some(placed) {
      placement.add(name, placed)
    } else {
      least_stuck[journey] = group.size
      stuck.push(name)
    }
  }

  stuck
}
