part of plan

// Rows that each come once, and are among `all` if they have anyone on the path, have no more
// people on it than `all` has.
pub proof fn fewer_rows_have_fewer_people(
  rows: [(Name, Group)],
  all: [(Name, Group)],
  path: Name,
  heading: Heading,
  minute: Int,
) {
  require every j in 0..rows.size {
    every i in 0..j { rows[i].0 != rows[j].0 }
  }

  require every row in rows { row.1.people_on(path, heading, minute) == 0 or all.has(row) }
  claim people_in(rows, path, heading, minute) <= people_in(all, path, heading, minute)

  if rows.last() is some(last) {
    rest = rows[..rows.size - 1]
    if all.find(last) is some(at) {
      fewer_rows_have_fewer_people(rest, all.without(at), path, heading, minute)
    } else {
      fewer_rows_have_fewer_people(rest, all, path, heading, minute)
    }
  }
}

// A path stays safe if its capacity is the same, and no group on it is new or changed.
pub proof fn stays_safe(before: Plan, after: Plan, path: Name) {
  require before.is_safe_on(path), after.paths.row(path) == before.paths.row(path)
  require every name: Name {
    if after.groups.row(name) is some(group) and group.route.uses(path) {
      before.groups.row(name) == group
    }
  }

  claim after.is_safe_on(path)

  prove every minute: Int {
    after.people_on(path, :either, minute) <= before.people_on(path, :either, minute)
  } by {
    fewer_rows_have_fewer_people(
      after.groups.entries(),
      before.groups.entries(),
      path,
      :either,
      minute,
    )
  }
}

// If two plans differ only in one group, the others put as many people on the path in each.
pub proof fn others_are_alike(a: Plan, b: Plan, name: Name, path: Name, minute: Int) {
  require every other: Name { other == name or a.groups.row(other) == b.groups.row(other) }
  claim a.others_on(name, path, minute) == b.others_on(name, path, minute)

  has_no_more_others(a, b, name, path, minute)
  has_no_more_others(b, a, name, path, minute)
}

proof fn has_no_more_others(a: Plan, b: Plan, name: Name, path: Name, minute: Int) {
  require every other: Name { other == name or a.groups.row(other) == b.groups.row(other) }
  claim a.others_on(name, path, minute) <= b.others_on(name, path, minute)

  fewer_rows_have_fewer_people(a.rows_except(name), b.rows_except(name), path, :either, minute)
}

spec fn Plan.rows_except(self, name: Name) -> [(Name, Group)] {
  claim every j in 0..result.size {
    every i in 0..j { result[i].0 != result[j].0 }
  }

  claim every row in result { row.0 != name and @groups.entries().has(row) }
  claim every row in @groups.entries() { row.0 == name or result.has(row) }

  rows = @groups.entries()
  if rows.find_where(row => row.0 == name) is some(at) { rows.without(at) } else { rows }
}
