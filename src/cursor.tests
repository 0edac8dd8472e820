import server/scenarios
import ./office {
  Office, at, far_route, group_line, moved_a, near_route, queue_line, sample_office,
}
import ./scene { expect_rows, start_over, with_queue }

test "a cursor gives its rows a few at a time, in the order of their names" {
  var office = sample_office()
  office.run(["DECLARE all PATHS"])
  expect office.send("FETCH all 2") == "PATH bridge 500\nPATH road 1000\nOK 2"
  expect office.send("FETCH all 2") == "PATH tunnel 1000\nOK 1"
  expect office.send("FETCH all 2") == "OK 0"
  office.run(["CLOSE all"])
  expect office.send(each("FETCH all 2", "CLOSE all")) == "ERR missing cursor all"
}

test "a cursor shows the session's own changes, and nothing that happens later" {
  var office = sample_office()
  office.run(["BEGIN", "SHIFT far 5", "DECLARE all GROUPS"])
  office.run(["BEGIN", "DROP GROUP near", "COMMIT"], "bilal")
  office.run(["SHIFT far 5", "ROLLBACK"])
  expect office.send("FETCH all 9").lines() == [
    group_line("far", 250, "06:35", far_route),
    group_line("near", 300, "06:00", near_route),
    "OK 2",
  ]
  expect office.send("FETCH all 9", "bilal") == "ERR missing cursor all"
}

test "the rows of PATHS and GROUPS are the lines that make the same plan" {
  var office = sample_office(), other = Office()
  other.run(["BEGIN"])
  for line in office.rows("PATHS") + office.rows("GROUPS") { other.run([line]) }
  expect other.send("COMMIT") == "OK 5"
  expect other.rows("GROUPS") == office.rows("GROUPS")
}

test "a session's cursors are limited, but one can be declared again" {
  var office = sample_office()
  for i in 0..16 { office.run(["DECLARE c{i} PATHS"]) }
  expect office.send("DECLARE another PATHS") == "ERR full the limit is 16 cursors"
  office.run(["DECLARE c0 GROUPS"])
  expect office.send("FETCH c0 1").starts_with("GROUP far")
  expect office.send("FETCH c0 {each(0, 1001)}") == "ERR syntax expected a count from 1 to 1000"
}

// ## Occupancy

test "occupancy shows who may be going out and coming back at each minute" {
  var office = sample_office()
  office.run(["BEGIN", "SHIFT near 20"])
  expect office.rows("OCCUPANCY bridge {at("07:29")}/{at("07:32")}") == [
    "MINUTE {at("07:29")} OUT 0 BACK 300 TOTAL 300 CAPACITY 500",
    "MINUTE {at("07:30")} OUT 250 BACK 300 TOTAL 550 CAPACITY 500",
    "MINUTE {at("07:31")} OUT 250 BACK 0 TOTAL 250 CAPACITY 500",
  ]
  expect office.send("DECLARE c OCCUPANCY lane {at("07:29")}/{at("07:32")}")
    == "ERR missing path lane"
}

test "a group that may be going either way counts once in the total" {
  var office = sample_office()
  office.run(["BEGIN", group_line("quick", 9, "05:00", "OUT road:1-5 STAY 0-0 BACK road:1-5")])
  expect office.rows("OCCUPANCY road {at("05:01")}/{at("05:02")}")
    == ["MINUTE {at("05:01")} OUT 9 BACK 9 TOTAL 9 CAPACITY 1000"]
}

test "the period may be as long as the calendar" {
  var office = sample_office()
  office.run(["DECLARE all OCCUPANCY road 0000-01-01T00:00/9999-12-31T23:59"])
  expect office.send("FETCH all 1")
    == "MINUTE 0000-01-01T00:00 OUT 0 BACK 0 TOTAL 0 CAPACITY 1000\nOK 1"
}

// ## Bottlenecks

test "each bottleneck is listed with the groups that may be in it, before anything is committed" {
  var office = sample_office()
  expect office.rows("BOTTLENECKS") == []

  office.run(["BEGIN", "SHIFT near 25", "PATH tunnel 249"])
  office.run([
    group_line("small", 20, "07:24", near_route),
    group_line("early", 20, "05:00", near_route),
  ])
  expect office.rows("BOTTLENECKS") == [
    "BOTTLENECK bridge {at("07:30")}/{at("07:36")} PEAK 570 CAPACITY 500",
    "CONTRIBUTOR far 250",
    "CONTRIBUTOR near 300",
    "CONTRIBUTOR small 20",
    "BOTTLENECK tunnel {at("06:30")}/{at("07:50")} PEAK 250 CAPACITY 249",
    "CONTRIBUTOR far 250",
    "BOTTLENECK tunnel {at("08:10")}/{at("10:06")} PEAK 250 CAPACITY 249",
    "CONTRIBUTOR far 250",
  ]
  expect office.rows("BOTTLENECKS", "bilal") == []
}

test "a bottleneck includes what another steward has committed since the transaction began" {
  var office = sample_office()
  office.run(["BEGIN", "SHIFT near 15"])
  expect office.rows("BOTTLENECKS") == []
  office.run(["BEGIN", "SHIFT far -15", "COMMIT"], "bilal")
  expect office.rows("BOTTLENECKS") == [
    "BOTTLENECK bridge {at("07:15")}/{at("07:26")} PEAK 550 CAPACITY 500",
    "CONTRIBUTOR far 250",
    "CONTRIBUTOR near 300",
  ]
}

// ## Alternatives

fn alternative(nearest: Str, shift: Str, earliest: Str, latest: Str) -> Text {
  "ALTERNATIVE {at(nearest)} SHIFT {shift} EARLIEST {at(earliest)} LATEST {at(latest)}"
}

test "the times that fit are offered nearest first, and each end of each run can be committed" {
  var office = sample_office()
  office.run(["BEGIN", "SHIFT near 30"])
  expect office.rows("ALTERNATIVES near") == [
    alternative("06:19", "-11", "05:00", "06:19"),
    alternative("08:36", "+126", "08:36", "10:34"),
  ]

  (departure, fits) =
    each(("06:19", true), ("06:20", false), ("08:35", false), ("08:36", true), ("10:34", true))
  office.run(["MOVE near {at(departure)}"])
  expect (office.send("COMMIT") == "OK 1") == fits
}

test "of two times that are equally near, the earlier is offered first" {
  var office = sample_office()
  office.run(["BEGIN", "PATH lane 1"])
  for name in ["a", "b"] {
    office.run([group_line(name, 1, "06:00", "OUT lane:1-1 STAY 0-0 BACK lane:1-1")])
  }

  expect office.rows("ALTERNATIVES a")
    == [alternative("05:58", "-2", "05:00", "05:58"), alternative("06:02", "+2", "06:02", "11:58")]
}

test "a group isn't in its own way, and windows that overlap give one run" {
  var office = sample_office()
  windows = "{at("05:00")}/{at("07:00")} {at("05:30")}/{at("07:30")} {at("09:00")}/{at("09:30")}"
  office.run(["BEGIN", "GROUP near 300 DEPART {at("05:10")} WINDOWS {windows} {near_route}"])
  expect office.rows("ALTERNATIVES near") == [alternative("05:10", "0", "05:00", "06:04")]
}

test "a group that's too large for a path has no alternatives" {
  var office = sample_office()
  office.run(["BEGIN", each("PATH road 299", "DROP PATH road")])
  expect office.rows("ALTERNATIVES near") == []
  expect office.send("DECLARE c ALTERNATIVES nobody") == "ERR missing group nobody"
}

// ## Changes

test "the changes are the requests that would make them, but a new departure is a move" {
  var office = sample_office()
  expect office.rows("CHANGES") == []

  added = group_line("added", 5, "08:00", near_route)
  resized = group_line("near", 299, "06:05", near_route)
  office.run(["BEGIN", resized, group_line("far", 250, "06:00", far_route), added])
  office.run(["DROP PATH tunnel", "PATH lane 5", "PATH bridge 400"])
  expect office.rows("CHANGES") == [
    "PATH bridge 400",
    "PATH lane 5",
    "DROP PATH tunnel",
    added,
    "MOVED far FROM {at("06:30")} TO {at("06:00")} SHIFT -30",
    resized,
  ]
  expect office.rows("CHANGES", "bilal") == []
}

test "a row that's as committed isn't a change, however it came to be so" {
  var office = sample_office()
  office.run(["BEGIN", "SHIFT far 5", "SHIFT far -5", "PATH lane 5", "DROP PATH lane"])
  office.run([group_line("added", 5, "08:00", near_route), "DROP GROUP added"])
  office.run(["PATH road 900", "DROP GROUP near"])
  expect office.attempt(["SHOW PATH road", "PATH road 900", "DROP GROUP near"], "bilal") == "OK 2"
  expect office.rows("CHANGES") == []
}

test "the changes are counted from the plan that was committed at the DECLARE" {
  var office = sample_office()
  office.run(["BEGIN", "SHIFT far 30"])
  expect office.attempt(["SHIFT far 10"], "bilal") == "OK 1"
  office.run(["DECLARE c CHANGES", "ROLLBACK"])
  expect office.attempt(["SHIFT far 10"], "bilal") == "OK 1"
  expect office.send("FETCH c 9") == "MOVED far FROM {at("06:40")} TO {at("07:00")} SHIFT +20\nOK 1"
}

test "CHANGES lists just what differs from the committed plan" with scenarios {
  with_queue(() => {
    a = queue_line("a", "05:30")
    start_over(["PATH q 900", "PATH p 100", "DROP GROUP c", "SHIFT b +5", "SHIFT b -5", a])
    expect_rows("CHANGES", ["PATH q 900", moved_a("05:30", "-30"), "DROP GROUP c"])
  })
}
