// A walking group and its one journey.
import ./crowding { Crowd, people_at }
import ./minute { Minute }
import ./route { Heading, Route, real_walk_is_in_range }
import ./units { GroupSize }

pub const max_windows = 32

pub data Window { opens: Minute, closes: Minute } where opens < closes

// **A group stays together and within a window.** It has one departure for all of its people, and
// there's no way to make a Group whose journey may run outside its windows.
pub data Group { size: GroupSize, departure: Minute, windows: List<Window>, route: Frozen<Route> }
  where is_permitted(departure, windows, route)

pub fn is_permitted(departure: Minute, windows: [Window], route: Route) -> Bool {
  longest = route.longest()
  windows.any(window => window.opens <= departure and longest <= window.closes - departure)
}

// Returns the same group with another departure, if that's permitted.
pub fn Group.departing_at(self, departure: Minute) -> Group? {
  if not is_permitted(departure, @windows, @route) { return none }
  Group { ..self, departure }
}

// Returns the same group with another route, if that's permitted.
pub fn Group.walking(self, take route: Route) -> Group? {
  if not is_permitted(@departure, @windows, route) { return none }
  Group { ..self, route: Frozen.of(route) }
}

// Whether the two differ in nothing but their departures.
pub spec fn Group.is_like(self, other: Group) -> Bool {
  @size == other.size and @windows == other.windows and @route == other.route
}

pub spec fn Group.people_on(self, path: Str, heading: Heading, minute: Int) -> Int {
  if @route.may_be_on(path, heading, minute - @departure) { @size } else { 0 }
}

pub fn Group.crowds_on(self, path: Str, heading: Heading) -> List<Crowd> {
  claim every minute: Int {
    people_at(result, minute) == @people_on(path, heading, minute)
  }

  @route.spans_on(path, heading, @departure).map(span => Crowd { span, people: @size })
}

// However many seconds each stage really takes within its range, the group leaves after one of its
// windows has opened, and is back by the time that window closes.
pub proof fn real_walk_is_in_a_window(group: Group, seconds: [Int]) {
  require group.route.allows(seconds)
  claim any window in group.windows {
    window.opens <= group.departure and 60 * group.departure + seconds.sum() <= 60 * window.closes
  }

  // The whole walk takes no longer than the route's longest.
  real_walk_is_in_range(group.route, seconds, seconds.size)
}
