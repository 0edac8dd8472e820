import ./office { Office, at, far_route, group_line, near_route, sample_office }

// ## Transactions

test "a rollback discards the changes" {
  var office = Office()
  office.run(["BEGIN", "PATH bridge 500", "COMMIT", "BEGIN", "DROP PATH bridge"])
  expect office.send("SHOW PATH bridge") == "ERR missing path bridge"
  expect office.send("DROP PATH bridge") == "ERR missing path bridge"
  expect office.send("ROLLBACK") == "OK"
  expect office.send("SHOW PATH bridge") == "OK PATH bridge 500"
}

test "a change needs a transaction" {
  var office = Office()
  line = each("PATH bridge 500", "DROP PATH bridge", "COMMIT", "ROLLBACK", "RESUME")
  expect office.send(line) == "ERR no-transaction send BEGIN first"
}

test "after a refused line, the rest is only committed if the steward resumes" {
  var office = Office()
  office.run(["BEGIN", "PATH bridge 500"])
  expect office.send(each("PATH tunnel many", "DROP PATH tunnel", "PAHT a 5", "BEGIN"))
    .starts_with("ERR")
  office.run(["PATH road 5"])
  expect office.send("COMMIT") == "ERR incomplete a line was refused, so send RESUME or ROLLBACK"
  expect office.state.plan.paths.size() == 0

  office.run(["RESUME"])
  expect office.send("COMMIT") == "OK 2"
}

test "the number of paths is limited, in the plan and in a transaction" {
  set_time_limit(120s)
  var office = Office()
  office.run(["BEGIN"])
  for i in 0..10_000 { office.run(["PATH p{i} 1"]) }
  office.run(["COMMIT", "BEGIN", "PATH q0 1"])
  expect office.send("COMMIT") == "ERR full the limit is 10000 paths"

  for i in 1..20_000 { office.run(["PATH q{i} 1"]) }
  expect office.send("PATH r 1") == "ERR full the limit is 20000 paths in a transaction"
  expect office.send("PATH q0 2") == "OK"
}

// ## Groups

test "a group can be shown, replaced and dropped" {
  var office = sample_office()
  expect office.send("SHOW GROUP far") == "OK {group_line("far", 250, "06:30", far_route)}"
  replacement = group_line("far", 200, "06:00", near_route)
  office.run(["BEGIN", replacement, "DROP GROUP near"])
  expect office.send("COMMIT") == "OK 2"
  expect office.send("SHOW GROUP far") == "OK {replacement}"
  expect office.send("SHOW GROUP near") == "ERR missing group near"
}

test "a group's paths have to exist" {
  var office = Office()
  office.run(["BEGIN", "PATH road 1000"])
  expect office.send(group_line("near", 300, "06:00", near_route)) == "ERR missing path bridge"
}

// ## Moving departures

test "shifts add up, and a move sets the time" {
  var office = sample_office()
  office.run(["BEGIN", "SHIFT far +15", "SHIFT far -5", "MOVE near {at("05:45")}"])
  expect office.departure("far") == "06:40"
  expect office.departure("far", "bilal") == "06:30"
  expect office.send("COMMIT") == "OK 2"
  expect office.departure("far", "bilal") == "06:40"
  expect office.departure("near", "bilal") == "05:45"
}

test "a move outside the windows is refused at once, and so is the rest of the rescheduling" {
  var office = sample_office()
  office.run(["BEGIN", "SHIFT far 10"])
  line = each(
    "MOVE near {at("04:59")}",
    "MOVE near {at("10:35")}",
    "SHIFT near -61",
    "SHIFT near 9223372036854775807",
    "SHIFT near -9223372036854775808",
  )
  expect office.send(line) == "ERR window the journey may not fit in any window"
  expect office.departure("near") == "06:00"
  expect office.send("COMMIT").starts_with("ERR incomplete")
  expect office.departure("far", "bilal") == "06:30"
}

// ## Odd input

test "a group can be planned at either end of the calendar" {
  var office = Office()
  (day, outwards) = each(("0000-01-01", -1), ("9999-12-31", 1_440))
  group = "2 DEPART {day}T00:00 WINDOWS {day}T00:00/{day}T23:59 OUT p:1-1 STAY 0-0 BACK p:1-1438"
  office.run(["BEGIN", "PATH p 2", "GROUP a {group}", "COMMIT", "BEGIN"])
  expect office.rows("ALTERNATIVES a")
    == ["ALTERNATIVE {day}T00:00 SHIFT 0 EARLIEST {day}T00:00 LATEST {day}T00:00"]
  office.run(["GROUP b {group}"])
  expect office.rows("ALTERNATIVES a") == []
  expect office.send("COMMIT") == "ERR crowded p {day}T00:00/{day}T23:59 PEAK 4 CAPACITY 2"
  expect office.send("SHIFT a {outwards}") == "ERR window the journey may not fit in any window"
}

test "a change with one byte damaged is accepted, or else holds back the whole transaction" {
  var office = sample_office()
  line = each(
    "PATH road 900",
    "SHIFT far +10",
    "MOVE far {at("06:40")}",
    "DROP GROUP far",
    group_line("far", 240, "06:30", far_route),
  )
  for i in 0..line.size {
    for byte in [u8(0), ' ', '+', '-', '9', '/', ':', 'T', 255] {
      var damaged = copy line.bytes
      damaged[i] = byte
      office.run(["BEGIN", "SHIFT near -5"])
      if office.send(damaged) != "OK" {
        expect office.send("COMMIT").starts_with("ERR incomplete")
        expect office.send("SHOW GROUP far") == "OK {group_line("far", 250, "06:30", far_route)}"
      }

      office.run(["ROLLBACK"])
    }
  }

  expect office.departure("near", "bilal") == "06:00"
}
