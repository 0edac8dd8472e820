// The way that a group goes, and how long it may take.
import ./span { Span }
import ./units { Name }

pub const max_stages = 41
pub const max_stage_minutes = 7 * 24 * 60
pub const max_extra_minutes = 600

pub type Minutes = Int where 0 <= it <= max_stage_minutes
pub type ExtraMinutes = Int where 1 <= it <= max_extra_minutes

pub type Place = out(path: Name) | stay | back(path: Name)
pub type Heading = out | back | either

// Walking a path takes at least a minute, so no group crosses one without being counted.
pub data Stage { place: Place, fastest: Minutes, slowest: Minutes }
  where fastest <= slowest and (place is :stay or fastest >= 1)

pub data Route { stages: List<Stage> } where stages.size <= max_stages

pub fn Stage.is_on(self, path: Str, heading: Heading) -> Bool {
  match @place {
    :out(name) => name == path and heading is not :back
    :stay => false
    :back(name) => name == path and heading is not :out
  }
}

// The longest that the whole journey may take.
pub fn Route.longest(self) -> Int { @stages.sum(stage => stage.slowest) }

// Whether this is `before`, with the minutes added to the slowest time of each leg on the path.
pub spec fn Route.is_slowed(self, before: Route, path: Name, minutes: Int) -> Bool {
  @stages.size == before.stages.size and every i, was in before.stages {
    added = if was.place == :out(path) or was.place == :back(path) { minutes } else { 0 }
    now = @stages[i]
    now.place == was.place and now.fastest == was.fastest and now.slowest == was.slowest + added
  }
}

// Returns none if a leg would pass its limit.
pub fn Route.slowed(self, path: Name, minutes: ExtraMinutes) -> Route? {
  claim if result is some(route) { route.is_slowed(self, path, minutes) }

  var stages = copy @stages
  for edit stage in stages {
    if stage.is_on(path, :either) { stage.slowest = try Minutes.of(stage.slowest + minutes) }
  }

  Route { stages }
}

// A group may be at a stage from when it gets there at its fastest, until it leaves at its slowest.
// `elapsed` is the minutes since its departure.
pub spec fn Route.may_be_on(self, path: Str, heading: Heading, elapsed: Int) -> Bool {
  any i in 0..@stages.size { @stages[i].is_on(path, heading) and @may_be_at(i, elapsed) }
}

pub spec fn Route.may_be_at(self, i: Int, elapsed: Int) -> Bool {
  0 <= i < @stages.size
    and @stages[..i].sum(stage => stage.fastest) <= elapsed
    and elapsed < @stages[..i + 1].sum(stage => stage.slowest)
}

// Returns when a group may be on the path. It can't be there twice at once, so the spans don't
// overlap, even if it may be either still going out or already coming back.
pub fn Route.spans_on(self, path: Str, heading: Heading, departure: Int) -> List<Span> {
  claim every minute: Int {
    result.count(span => span.has(minute))
      == if @may_be_on(path, heading, minute - departure) { 1 } else { 0 }
  }

  var spans = List<Span>(), earliest = departure, latest = departure, counted_until = departure
  for i, stage in @stages {
    invariant earliest == departure + @stages[..i].sum(each => each.fastest)
    invariant latest == departure + @stages[..i].sum(each => each.slowest)

    // From `earliest` on, the spans so far have no gap, so the next can start where they end.
    invariant every minute: Int {
      if minute >= earliest {
        spans.count(span => span.has(minute)) == if minute < counted_until { 1 } else { 0 }
      }
    }

    latest += stage.slowest
    if stage.is_on(path, heading) {
      spans.push(Span { from: max(earliest, counted_until), until: latest })
      counted_until = latest
    }

    earliest += stage.fastest
  }

  spans
}

// Returns each path of the route once.
pub fn Route.paths(self) -> Set<Name> {
  claim every path: Name { result.has(path) == @uses(path) }

  var paths = Set<Name>()
  for stage in @stages {
    if stage.place is :out(path) | :back(path) { paths.add(path) }
  }

  paths
}

pub spec fn Route.uses(self, path: Str) -> Bool {
  any stage in @stages { stage.is_on(path, :either) }
}

// **The projection misses no real walk.** Suppose that a group really takes `seconds[i]` over each
// stage, anywhere in its range. Then whenever it's on a path, it's counted there for that minute.
pub proof fn real_walk_is_counted(route: Route, seconds: [Int], i: Int, now: Int) {
  require route.allows(seconds), 0 <= i < seconds.size
  require seconds[..i].sum() <= now < seconds[..i + 1].sum()

  spec minute = now.floor_div(60)
  claim match route.stages[i].place {
    :out(path) => route.may_be_on(path, :out, minute) and route.may_be_on(path, :either, minute)
    :stay => true
    :back(path) => route.may_be_on(path, :back, minute) and route.may_be_on(path, :either, minute)
  }

  // It enters the stage no sooner than at its fastest, and leaves no later than at its slowest.
  proof {
    real_walk_is_in_range(route, seconds, i)
    real_walk_is_in_range(route, seconds, i + 1)
  }
}

pub spec fn Route.allows(self, seconds: [Int]) -> Bool {
  seconds.size == @stages.size
    and every i, stage in @stages { 60 * stage.fastest <= seconds[i] <= 60 * stage.slowest }
}

pub proof fn real_walk_is_in_range(route: Route, seconds: [Int], done: Int) {
  require route.allows(seconds), 0 <= done <= seconds.size
  claim 60 * route.stages[..done].sum(stage => stage.fastest) <= seconds[..done].sum()
  claim seconds[..done].sum() <= 60 * route.stages[..done].sum(stage => stage.slowest)

  if done > 0 { real_walk_is_in_range(route, seconds, done - 1) }
}
