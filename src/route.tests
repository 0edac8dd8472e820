fn there_and_back(stay: Minutes) -> Route {
  Route {
    stages: [
      Stage { place: :out("tunnel"), fastest: 10, slowest: 15 },
      Stage { place: :out("bridge"), fastest: 5, slowest: 8 },
      Stage { place: :stay, fastest: stay, slowest: stay },
      Stage { place: :back("bridge"), fastest: 5, slowest: 8 },
    ],
  }
}

fn spans(route: Route, path: Str, heading: Heading) -> List<(Int, Int)> {
  route.spans_on(path, heading, departure: 0).map(span => (span.from, span.until))
}

test "the further down the route, the less sure the time" {
  route = there_and_back(stay: 30)
  expect spans(route, "tunnel", :either) == [(0, 15)]
  expect spans(route, "bridge", :either) == [(10, 23), (45, 61)]
  expect spans(route, "road", :either) == []
  expect route.longest() == 61
  expect route.paths().keys() == ["tunnel", "bridge"]
}

test "a group that may be going either way counts once" {
  route = there_and_back(stay: 0)
  expect spans(route, "bridge", :out) == [(10, 23)]
  expect spans(route, "bridge", :back) == [(15, 31)]
  expect spans(route, "bridge", :either) == [(10, 23), (23, 31)]
}

test "on a slowed route, a group may arrive as early as before, and leave later" {
  route = there_and_back(stay: 30).slowed("bridge", 5) else panic("no leg is near its limit")
  expect spans(route, "tunnel", :either) == [(0, 15)]
  expect spans(route, "bridge", :either) == [(10, 28), (45, 71)]
}

test "a leg can be slowed until it takes a week" {
  route = Route { stages: [Stage { place: :back("road"), fastest: 1, slowest: 10_075 }] }
  expect route.slowed("road", 5)?.longest() == 10_080
  expect route.slowed("road", 6) is none
  expect route.slowed("bridge", 6) == route
}
