// Finds the departures that would put a group in no bottleneck.
import ./crowding { Crowd, Jam, is_jammed, jams, people_at }
import ./group { Group, is_permitted }
import ./minute { Minute }
import ./plan { Plan, others_are_alike }
import ./span { Span }
import ./units { Name }

// A run of departures that all fit, and the one of them that's nearest to the group's own.
pub data Alternative { departures: Span, nearest: Int, shift: Int }

pub spec fn Alternative.is_counted_from(self, departure: Int) -> Bool {
  @departures.has(@nearest) and @nearest == departure + @shift
}

// Whether the group could leave then, and be in no bottleneck with the others.
pub spec fn fits(others: Plan, group: Group, departure: Minute) -> Bool {
  is_permitted(departure, group.windows, group.route)
    and every path: Name { has_room(others, group, path, departure) }
}

pub spec fn has_room(others: Plan, group: Group, path: Name, departure: Minute) -> Bool {
  every minute: Int {
    if group.route.may_be_on(path, :either, minute - departure) {
      others.people_on(path, :either, minute) + group.size <= others.capacity(path)
    }
  }
}

// The same, for a group that's in the plan.
pub spec fn fits_in(plan: Plan, name: Name, departure: Minute) -> Bool {
  plan.groups.row(name) is some(group)
    and is_permitted(departure, group.windows, group.route)
    and every path: Name {
      every minute: Int {
        if group.route.may_be_on(path, :either, minute - departure) {
          plan.others_on(name, path, minute) + group.size <= (plan.paths.row(path) else 0)
        }
      }
    }
}

// Returns the alternatives of a group that's in the plan, and isn't in its own way.
pub fn alternatives_in(plan: Plan, name: Name, group: Group) -> List<Alternative> {
  proved require plan.groups.row(name) == group
  claim every departure: Minute {
    (any each in result { each.departures.has(departure) }) == fits_in(plan, name, departure)
  }

  claim every each in result { each.is_counted_from(group.departure) }

  var others = copy plan

  // allow(lost-edit): the copy is only for looking at.
  others.groups.remove(name)
  prove every path: Name {
    every minute: Int {
      others.people_on(path, :either, minute) == plan.others_on(name, path, minute)
    }
  } by {
    others_are_alike(others, plan, name, path, minute)
  }

  // So what fits beside the others is just what fits in the plan.
  prove every departure: Minute {
    fits(others, group, departure) == fits_in(plan, name, departure)
  }

  alternatives(others, group)
}

// Returns the alternatives, nearest first. `others` is the plan without the group.
fn alternatives(others: Plan, group: Group) -> List<Alternative> {
  // **A time is offered if it fits, and only then.**
  claim every departure: Minute {
    (any each in result { each.departures.has(departure) }) == fits(others, group, departure)
  }

  claim every each in result { each.is_counted_from(group.departure) }

  free_departures(others, group)
    .map(departures => {
      nearest = group.departure.clamp(departures.from, departures.until - 1)
      Alternative { departures, nearest, shift: nearest - group.departure }
    })
    .sorted_by(each => (each.shift.abs(), each.shift))
}

pub spec fn covers(spans: [Span], minute: Int) -> Bool {
  any span in spans { span.has(minute) }
}

fn free_departures(others: Plan, group: Group) -> List<Span> {
  claim every departure: Minute { covers(result, departure) == fits(others, group, departure) }

  paths = group.route.paths().keys()
  var free = permitted_departures(group)
  for i, path in paths {
    invariant every departure: Minute {
      covers(free, departure)
        == (is_permitted(departure, group.windows, group.route)
          and every j in 0..i { has_room(others, group, paths[j], departure) })
    }

    free = with_room_on(path, free, others, group)
  }

  free
}

pub fn permitted_departures(group: Group) -> List<Span> {
  claim every departure: Minute {
    covers(result, departure) == is_permitted(departure, group.windows, group.route)
  }

  longest = group.route.longest()
  wide_enough = group.windows.filter(window => longest <= window.closes - window.opens)
  wide_enough.map(window => Span { from: window.opens, until: window.closes - longest + 1 })
}

// Returns those of the departures at which the path has room for the group.
fn with_room_on(path: Name, departures: [Span], others: Plan, group: Group) -> List<Span> {
  proved require group.route.uses(path)
  claim every departure: Minute {
    covers(result, departure)
      == (covers(departures, departure) and has_room(others, group, path, departure))
  }

  visits = group.route.spans_on(path, :either, departure: 0)
  room = others.capacity(path) - group.size
  if room < 0 {
    prove every departure: Minute { not has_room(others, group, path, departure) } by {
      never_has_room(others, group, path, departure)
    }

    return []
  }

  too_full = jams(others.crowds_on(path, :either), room)
  var free = copy departures
  for i, visit in visits {
    invariant every departure: Minute {
      covers(free, departure)
        == (covers(departures, departure)
          and every j in 0..i { is_clear(too_full, visits[j], departure) })
    }

    free = without(free, departures_into(too_full, visit))
  }

  free
}

proof fn never_has_room(others: Plan, group: Group, path: Name, departure: Minute) {
  require group.route.uses(path), group.size > others.capacity(path)
  claim not has_room(others, group, path, departure)

  if group.route.stages.find_where(stage => stage.is_on(path, :either)) is some(i) {
    arrival = group.route.stages[..i].sum(stage => stage.fastest)
    prove group.route.may_be_at(i, arrival)
    prove others.people_on(path, :either, departure + arrival) >= 0
  }
}

// A visit is counted from the departure.
spec fn is_clear(too_full: [Jam], visit: Span, departure: Minute) -> Bool {
  every minute: Int {
    if visit.has(minute - departure) { not is_jammed(too_full, minute) }
  }
}

// Returns the departures at which the visit meets a jam.
fn departures_into(too_full: [Jam], visit: Span) -> List<Span> {
  claim every departure: Minute {
    covers(result, departure) == not is_clear(too_full, visit, departure)
  }

  prove every departure: Minute {
    every jam in too_full {
      if departures_meeting(jam, visit).has(departure) { not is_clear(too_full, visit, departure) }
    }
  } by {
    first = max(jam.span.from, departure + visit.from)
    prove if departures_meeting(jam, visit).has(departure) {
      jam.span.has(first) and is_jammed(too_full, first)
    }
  }

  too_full.map(jam => departures_meeting(jam, visit))
}

fn departures_meeting(jam: Jam, visit: Span) -> Span {
  Span { from: jam.span.from - (visit.until - 1), until: jam.span.until - visit.from }
}

// Returns the longest spans that are in one of `kept` and none of `removed`. It adds them up as
// crowds, in which one removed span outweighs all of the kept ones.
fn without(kept: [Span], removed: [Span]) -> List<Span> {
  claim every minute: Int {
    covers(result, minute) == (covers(kept, minute) and not covers(removed, minute))
  }

  crowds = kept.map(span => Crowd { span, people: 1 })
    + removed.map(span => Crowd { span, people: -kept.size })
  jams(crowds, limit: 0).map(jam => jam.span)
}
