import ./office { Office, one_path_office, short_trip }

test "one conflict names every group that has moved since the listing, up to 100" {
  var office = one_path_office()
  (count, ending) = each((1, ""), (50, ""), (100, ""), (101, " MORE 1"), (150, " MORE 50"))
  names = List.filled_by(count, i => "g{100 + i}")
  shifts = names.reversed().map(name => "SHIFT {name} 1")
  expect office.attempt(names.map(name => short_trip(name, 1))) == "OK {count}"
  _ = office.rows("GROUPS")
  expect office.attempt(shifts, "bilal") == "OK {count}"
  expect office.attempt(shifts)
    == "ERR conflict group {names.first_items(100).join(" group ")}{ending}"
}
