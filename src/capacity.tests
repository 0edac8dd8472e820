// No committed plan has more people on a path than its capacity.
import tasks
import server/scenarios { power_loss, set_disk_fault, start }
import ./office { Office, at, group_line, near_route, sample_office }
import ./scene { commit_sample, departures, send, sign_in, with_server }

test "a path may be exactly full, and no more" {
  var office = sample_office()
  office.run(["BEGIN", group_line("third", 201, "06:00", near_route)])
  expect office.send("COMMIT")
    == "ERR crowded bridge {at("06:10")}/{at("06:23")} PEAK 501 CAPACITY 500"
  office.run([group_line("third", 200, "06:00", near_route), "COMMIT"])
}

test "a path can't be narrowed or dropped from under a group" {
  var office = sample_office()
  (line, capacity) = each(("PATH bridge 299", 299), ("DROP PATH bridge", 0))
  office.run(["SHOW PATH bridge", "BEGIN", line])
  expect office.send("COMMIT")
    == "ERR crowded bridge {at("06:10")}/{at("06:23")} PEAK 300 CAPACITY {capacity}"
  expect office.send("SHOW PATH bridge", "bilal") == "OK PATH bridge 500"
}

test "two stewards can't both take the last of the room" {
  var office = sample_office()
  office.run(["BEGIN", group_line("a", 200, "06:00", near_route)])
  office.run(["BEGIN", group_line("b", 200, "06:00", near_route), "COMMIT"], "bilal")
  expect office.send("COMMIT")
    == "ERR crowded bridge {at("06:10")}/{at("06:23")} PEAK 700 CAPACITY 500"
}

test "a group can't be committed on a path that has been dropped meanwhile" {
  var office = Office()
  office.run(["BEGIN", "PATH lane 9", "COMMIT", "BEGIN"])
  office.run([group_line("a", 5, "06:00", "OUT lane:1-1 STAY 0-0 BACK lane:1-1")])
  office.run(["BEGIN", "DROP PATH lane", "COMMIT"], "bilal")
  expect office.send("COMMIT") == "ERR crowded lane {at("06:00")}/{at("06:02")} PEAK 5 CAPACITY 0"
}

test "a late departure that may meet another group on its way back is refused, with the rest" {
  var office = sample_office()
  office.run(["BEGIN", "SHIFT far 10", "SHIFT near 30"])
  expect office.send("COMMIT")
    == "ERR crowded bridge {at("07:40")}/{at("07:41")} PEAK 550 CAPACITY 500"
  expect office.departure("near", "bilal") == "06:00"
  expect office.departure("far", "bilal") == "06:30"

  // The transaction is still open, so it can be mended.
  office.run(["SHIFT near -1", "COMMIT"])
  expect office.departure("near", "bilal") == "06:29"
}

test "two groups can swap their times, though neither move would fit alone" {
  var office = sample_office()
  office.run(["SHOW GROUP far", "BEGIN", group_line("far", 250, "08:00", near_route), "COMMIT"])
  office.run(["BEGIN", "MOVE near {at("08:00")}"])
  expect office.send("COMMIT").starts_with("ERR crowded bridge")
  office.run(["MOVE far {at("06:00")}", "COMMIT"])
}

// ## On the server

test "of two moves at once that fit alone but not together, just one is committed" with scenarios {
  with_server(() => {
    commit_sample("0")
    sign_in("1", "bilal")
    expect send("0", "BEGIN\nSHIFT near 15") == "OK\nOK"
    expect send("1", "BEGIN\nSHIFT far -15") == "OK\nOK"
    set_disk_fault(:slow(1s))  // So one commit is checked while the other is being saved.
    var replies = List<Text>()
    simulate(only: [], () => { replies = tasks.map_index(2, i => send("{i}", "COMMIT")) })

    crowded = "ERR crowded bridge {at("07:15")}/{at("07:26")} PEAK 550 CAPACITY 500"
    if replies[0] == "OK 1" {
      expect replies[1] == crowded and departures() == ["06:15", "06:30"]
    } else {
      expect replies == [crowded, "OK 1"] and departures() == ["06:00", "06:15"]
    }
  })
}

test "after a restart, the saved groups still take up their room" with scenarios {
  with_server(() => {
    commit_sample("before")
    power_loss()
    start([])
    sign_in("after")
    expect send("after", "BEGIN\nSHIFT near 30\nCOMMIT").contains("ERR crowded bridge")
  })
}
