// Finds the departures that would put a group in no bottleneck.
import ./crowding { Crowd, Jam, jams }
import ./group { Group }
import ./plan { Plan }
import ./span { Span }

// A run of departures that all fit, and the one of them that's nearest to the group's own.
pub data Alternative { departures: Span, nearest: Int, shift: Int }

// Returns the alternatives, nearest first. `others` is the plan without the group.
pub fn alternatives(others: Plan, group: Group) -> List<Alternative> {
  free_departures(others, group)
    .map(departures => {
      nearest = group.departure.clamp(departures.from, departures.until - 1)
      Alternative { departures, nearest, shift: nearest - group.departure }
    })
    .sorted_by(each => (each.shift.abs(), each.shift))
}

fn free_departures(others: Plan, group: Group) -> List<Span> {
  var free = permitted_departures(group)
  for path in group.route.paths() {
    room = others.capacity(path) - group.size
    if room < 0 { return [] }
    too_full = jams(others.crowds_on(path, :either), room)
    for visit in group.route.spans_on(path, :either, departure: 0) {
      free = without(free, too_full.map(jam => departures_into(jam, visit)))
    }
  }

  free
}

fn permitted_departures(group: Group) -> List<Span> {
  longest = group.route.longest()
  wide_enough = group.windows.filter(window => longest <= window.closes - window.opens)
  wide_enough.map(window => Span { from: window.opens, until: window.closes - longest + 1 })
}

// Returns the departures at which a visit, which is counted from the departure, meets the jam.
fn departures_into(jam: Jam, visit: Span) -> Span {
  Span { from: jam.span.from - (visit.until - 1), until: jam.span.until - visit.from }
}

// Returns the longest spans that are in one of `kept` and none of `removed`. It adds them up as
// crowds, in which one removed span outweighs all of the kept ones.
fn without(kept: [Span], removed: [Span]) -> List<Span> {
  crowds = kept.map(span => Crowd { span, people: 1 })
    + removed.map(span => Crowd { span, people: -kept.size })
  jams(crowds, limit: 0).map(jam => jam.span)
}
