part of plan

// Rows that each come once, and are among `all` if they have anyone on the path, have no more
// people on it than `all` has.
proof fn fewer_rows_have_fewer_people(
  rows: [(Name, Group)],
  all: [(Name, Group)],
  path: Name,
  heading: Heading,
  minute: Int,
) {
  require every j in 0..rows.size {
    every i in 0..j { rows[i].0 != rows[j].0 }
  }

  require every row in rows { row.1.people_on(path, heading, minute) == 0 or all.has(row) }
  claim people_in(rows, path, heading, minute) <= people_in(all, path, heading, minute)

  if rows.last() is some(last) {
    rest = rows[..rows.size - 1]
    if all.find(last) is some(at) {
      fewer_rows_have_fewer_people(rest, all.without(at), path, heading, minute)
    } else {
      fewer_rows_have_fewer_people(rest, all, path, heading, minute)
    }
  }
}

// A path stays safe if its capacity is the same, and no group on it is new or changed.
pub proof fn stays_safe(before: Plan, after: Plan, path: Name) {
  require before.is_safe_on(path), after.paths.row(path) == before.paths.row(path)
  require every name: Name {
    if after.groups.row(name) is some(group) and group.route.uses(path) {
      before.groups.row(name) == group
    }
  }

  claim after.is_safe_on(path)

  prove every minute: Int {
    after.people_on(path, :either, minute) <= before.people_on(path, :either, minute)
  } by {
    fewer_rows_have_fewer_people(
      after.groups.entries(),
      before.groups.entries(),
      path,
      :either,
      minute,
    )
  }
}
