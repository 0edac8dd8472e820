// A session remembers a limited number of names. What it does with them is tested in conflicts/.
import ./office { sample_office }

test "a session that has seen too many names can read no more, but can still commit" {
  set_time_limit(120s)
  var office = sample_office()
  office.run(["BEGIN", "SHIFT far 5", "DECLARE c GROUPS"])
  for i in 0..250_000 {
    expect office.send("SHOW GROUP g{i}") == "ERR missing group g{i}"
  }

  for line in ["SHOW GROUP far", "SHOW PATH road", "FETCH c 9", "DECLARE d ALTERNATIVES far"] {
    expect office.send(line) == "ERR full the limit is 250000 names seen by a session"
  }

  office.run(["CLOSE c", "SHIFT far 5", "COMMIT"])
  expect office.departure("far", "bilal") == "06:40"
  expect office.send("BEGIN") == "ERR full the limit is 250000 names seen by a session"
}

test "the names in a commit's lines or in a conflict count toward a session's limit" {
  set_time_limit(120s)
  var office = sample_office()
  for i in 0..249_999 { _ = office.send("SHOW GROUP g{i}") }
  expect office.attempt(["SHIFT near -5"]) == "OK 1"
  office.run(["BEGIN", "PATH lane 1", "SHIFT far 5"])
  has_conflict = each(false, true)
  if has_conflict { office.run(["BEGIN", "SHIFT far +60", "COMMIT"], "bilal") }
  expect office.send("COMMIT") == if has_conflict { "ERR conflict group far" } else { "OK 2" }
  expect office.send("BEGIN") == "ERR full the limit is 250000 names seen by a session"
  expect office.send("COMMIT")
    .starts_with(if has_conflict { "ERR incomplete" } else { "ERR no-transaction" })
}
