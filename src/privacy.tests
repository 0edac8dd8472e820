// Nobody sees a steward's changes before they're committed.
import server/scenarios { power_loss, start }
import ./office { Office, at, far_route, group_line, near_route }
import ./scene { commit_sample, departures, send, sign_in, with_server }

test "changes are private until they're committed" {
  var office = Office()
  office.run(["BEGIN", "PATH bridge 500"])
  expect office.send("SHOW PATH bridge") == "OK PATH bridge 500"
  expect office.send("SHOW PATH bridge", "bilal") == "ERR missing path bridge"
  expect office.send("COMMIT") == "OK 1"
  expect office.send("SHOW PATH bridge", "bilal") == "OK PATH bridge 500"
}

test "no reply to a steward depends on another's open transaction" with scenarios {
  with_server(() => {
    commit_sample("a")
    subjects = [
      "PATHS",
      "GROUPS",
      "BOTTLENECKS",
      "CHANGES",
      "ALTERNATIVES near",
      "OCCUPANCY bridge {at("05:00")}/{at("12:00")}",
    ]
    probe = ["BEGIN", "SHOW PATH lane", "SHOW GROUP far", "SHIFT near 30", "SHIFT far 1"]
      + subjects.map(subject => "DECLARE c {subject}\nFETCH c 1000")
      + ["FETCH hers 1", "COMMIT", "DROP PATH lane"]
    for connection in ["before", "during"] { sign_in(connection, "bilal") }
    replies = send("before", probe.join("\n"))
    expect replies.ends_with("PEAK 550 CAPACITY 500\nERR missing path lane")

    expect send("a", "BEGIN\nPATH lane 5\nPATH bridge 9\nSHIFT far 60\nDECLARE hers GROUPS\nCOMMIT")
      .starts_with("OK\nOK\nOK\nOK\nOK\nERR crowded")
    expect send("during", probe.join("\n")) == replies
  })
}

test "a cursor's view of the plan is neither changed by a later commit nor saved with it"
    with scenarios {
  with_server(() => {
    commit_sample("a")
    expect send("a", "BEGIN\nSHIFT near -30\nDECLARE all GROUPS\nDECLARE times ALTERNATIVES near")
      == "OK\nOK\nOK\nOK"
    sign_in("b", "bilal")
    expect send("b", "BEGIN\nSHIFT far 60\nCOMMIT") == "OK\nOK\nOK 1"
    expect send("a", "FETCH all 9").lines() == [
      group_line("far", 250, "06:30", far_route),
      group_line("near", 300, "05:30", near_route),
      "OK 2",
    ]

    power_loss()
    start([])
    expect departures() == ["06:00", "07:30"]
  })
}
