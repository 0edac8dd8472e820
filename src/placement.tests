import ./alternatives { alternatives_in }
import ./group { Window }
import ./plan { Plan }
import ./route { Place, Route, Stage }

type Time = Int where 0 <= it < 40
type Few = Int where 0 <= it <= 2

data Trip { size: Few, departure: Time, other_window: (Time, Time), legs: [(Few, Few, Few); 3] }

fn Trip.group(self) -> Group {
  route = Route {
    stages: @legs.map(((path, longer, slack)) => Stage {
      place: Place.out("p{path}"),
      fastest: 1 + longer,
      slowest: 1 + longer + slack,
    }),
  }

  (opens, length) = @other_window
  windows: List<Window> = [
    Window { opens, closes: opens + length + 1 },
    Window { opens: @departure - 6, closes: @departure + route.longest() + 6 },
  ]
  Group { size: 1 + @size, departure: @departure, windows, route: Frozen.of(route) }
}

test "a group's nearest fit is the first of its alternatives" (trips: List<Trip>) {
  capacities = Map<Name, Capacity>.of_pairs([("p0", 3), ("p1", 4), ("p2", 2)])
  var placement = Placement(capacities), plan = Plan {}
  for path, capacity in capacities { plan.set_path(path, capacity) }
  for i, trip in trips {
    name: Name = "g{i}"
    group = trip.group()
    plan.set_group(name, group)
    offered = alternatives_in(plan, name, group).first()?.nearest
    found = placement.nearest_fit(group, earliest: -99)
    expect found?.departure == offered
    expect placement.has_room_for(group) == (offered == group.departure)

    plan.set_group(name, found)
    if found is some(placed) { placement.add(name, placed) }
  }

  placement.check_not_crowded()
}
