// Moves departures until no bottleneck is left.
import tasks
import ./draft { Draft }
import ./group { Group }
import ./minute { Minute }
import ./placement { Placement }
import ./plan { Plan }
import ./refusal { Refusal }
import ./seen { Seen }
import ./units { Capacity, Name }

// What follows FROM, whether there's a SPREAD, and what follows KEEP.
pub data Terms { earliest: Minute, spreads: Bool, kept: List<Name> }

// The draft with the moves, how many there were, and the longest in minutes.
pub data Outcome { draft: Draft, moved: Int = 0, worst: Int = 0 }

pub fn replanned(draft: Draft, committed: Plan, seen: Seen, terms: Terms) -> Outcome {
  for name in terms.kept { _ = draft.group(committed, name) }
  groups = draft.all_groups(committed)
  placement = place_all(groups, draft.all_paths(committed), terms)

  var outcome = Outcome { draft }
  for name, placed in placement.groups {
    minutes = placed.departure - groups[name].departure
    if minutes == 0 { continue }
    serve_others()
    outcome.draft.shift(committed, name, minutes, seen.group(name, committed))
    outcome.moved += 1
    outcome.worst = max(outcome.worst, minutes.abs())
  }

  outcome
}

fn place_all(groups: Map<Name, Group>, capacities: Map<Name, Capacity>, terms: Terms) -> Placement {
  kept = Set.of(terms.kept)
  var placement = Placement(capacities), waiting = List<Name>()
  for name in by_departure(groups) {
    serve_others()
    group = groups[name]
    is_held = group.departure < terms.earliest or kept.has(name)
    if is_held { placement.add(name, group) } else { waiting.push(name) }
  }

  placement.check_not_crowded()
  if not terms.spreads { waiting = place_unmoved(edit placement, groups, waiting) }
  stuck = place_nearest(edit placement, groups, waiting, terms.earliest)
  if not stuck.is_empty() { fail Refusal.stuck(stuck.sorted()) }
  placement
}

fn by_departure(groups: Map<Name, Group>) -> List<Name> {
  groups.keys().sorted().sorted_by(name => groups[name].departure)
}

// Places each in turn at its own departure, if that fits. Returns the rest.
fn place_unmoved(edit placement: Placement, groups: Map<Name, Group>, names: [Name]) -> List<Name> {
  var rest = List<Name>()
  for name in names {
    serve_others()
    group = groups[name]
    if placement.has_room_for(group) { placement.add(name, group) } else { rest.push(name) }
  }

  rest
}

// Places each in turn at the nearest departure that fits. Returns those that have none.
fn place_nearest(
  edit placement: Placement,
  groups: Map<Name, Group>,
  names: [Name],
  earliest: Minute,
) -> List<Name> {
  var stuck = List<Name>()
  for name in names {
    serve_others()
    if placement.nearest_fit(groups[name], earliest) is some(group) {
      placement.add(name, group)
    } else {
      stuck.push(name)
    }
  }

  stuck
}

// A large plan takes a while, so other stewards go in between its groups.
fn serve_others() {
  if not tasks.yield_now() { fail Refusal.canceled }
}
