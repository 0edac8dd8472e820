part of placement

proof fn never_has_room(placement: Placement, group: Group, path: Name, departure: Minute) {
  require group.route.uses(path), group.size > placement.capacity(path)
  claim not placement.has_room_on(path, group, departure)

  if group.route.stages.find_where(stage => stage.is_on(path, :either)) is some(i) {
    arrival = group.route.stages[..i].sum(stage => stage.fastest)
    prove group.route.may_be_at(i, arrival)
    prove people_of(placement.groups, path, departure + arrival) >= 0
  }
}

// What's true of a placement is true of a plan that has the same rows.
pub proof fn plan_is_alike(placement: Placement, plan: Plan) {
  require every name: Name { plan.paths.row(name) == placement.capacities.get(name) }
  require every name: Name { plan.groups.row(name) == placement.groups.get(name) }
  claim if placement.is_safe() { plan.is_safe() }
  claim every name: Name {
    every departure: Minute {
      if fits_in(plan, name, departure) { placement.could_move(name, departure) }
    }
  }

  prove every path: Name {
    every minute: Int {
      plan.people_on(path, :either, minute) == people_of(placement.groups, path, minute)
    }
  } by {
    has_same_people(placement.groups, plan, path, minute)
  }
}

proof fn has_same_people(groups: Map<Name, Group>, plan: Plan, path: Name, minute: Int) {
  require every name: Name { plan.groups.row(name) == groups.get(name) }
  claim plan.people_on(path, :either, minute) == people_of(groups, path, minute)

  rows = groups.entry_list().map(entry => (entry.key, entry.value))
  fewer_rows_have_fewer_people(rows, plan.groups.entries(), path, :either, minute)
  fewer_rows_have_fewer_people(plan.groups.entries(), rows, path, :either, minute)
}
