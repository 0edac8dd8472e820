import ./office { Office, far_route, group_line, near_route, sample_office }

test "a cursor gives its rows a few at a time, in the order of their names" {
  var office = sample_office()
  office.run(["DECLARE all PATHS"])
  expect office.send("FETCH all 2") == "PATH bridge 500\nPATH road 1000\nOK 2"
  expect office.send("FETCH all 2") == "PATH tunnel 1000\nOK 1"
  expect office.send("FETCH all 2") == "OK 0"
  office.run(["CLOSE all"])
  expect office.send(each("FETCH all 2", "CLOSE all")) == "ERR missing cursor all"
}

test "a cursor shows the session's own changes, and nothing that happens later" {
  var office = sample_office()
  office.run(["BEGIN", "SHIFT far 5", "DECLARE all GROUPS"])
  office.run(["BEGIN", "DROP GROUP near", "COMMIT"], "bilal")
  office.run(["SHIFT far 5", "ROLLBACK"])
  expect office.send("FETCH all 9").lines() == [
    group_line("far", 250, "06:35", far_route),
    group_line("near", 300, "06:00", near_route),
    "OK 2",
  ]
  expect office.send("FETCH all 9", "bilal") == "ERR missing cursor all"
}

test "the rows of PATHS and GROUPS are the lines that make the same plan" {
  var office = sample_office(), other = Office()
  other.run(["BEGIN"])
  for line in office.rows("PATHS") + office.rows("GROUPS") { other.run([line]) }
  expect other.send("COMMIT") == "OK 5"
  expect other.rows("GROUPS") == office.rows("GROUPS")
}

test "a session's cursors are limited, but one can be declared again" {
  var office = sample_office()
  for i in 0..16 { office.run(["DECLARE c{i} PATHS"]) }
  expect office.send("DECLARE another PATHS") == "ERR full the limit is 16 cursors"
  office.run(["DECLARE c0 GROUPS"])
  expect office.send("FETCH c0 1").starts_with("GROUP far")
  expect office.send("FETCH c0 {each(0, 1001)}") == "ERR syntax expected a count from 1 to 1000"
}
