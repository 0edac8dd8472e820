import ./office { Office }

// ## Transactions

test "changes are private until they're committed" {
  var office = Office()
  office.run(["BEGIN", "PATH bridge 500"])
  expect office.send("SHOW PATH bridge") == "OK PATH bridge 500"
  expect office.send("SHOW PATH bridge", "bilal") == "ERR missing path bridge"
  expect office.send("COMMIT") == "OK 1"
  expect office.send("SHOW PATH bridge", "bilal") == "OK PATH bridge 500"
}

test "a rollback discards the changes" {
  var office = Office()
  office.run(["BEGIN", "PATH bridge 500", "COMMIT", "BEGIN", "DROP PATH bridge"])
  expect office.send("SHOW PATH bridge") == "ERR missing path bridge"
  expect office.send("DROP PATH bridge") == "ERR missing path bridge"
  expect office.send("ROLLBACK") == "OK"
  expect office.send("SHOW PATH bridge") == "OK PATH bridge 500"
}

test "a change needs a transaction" {
  var office = Office()
  line = each("PATH bridge 500", "DROP PATH bridge", "COMMIT", "ROLLBACK", "RESUME")
  expect office.send(line) == "ERR no-transaction send BEGIN first"
}

test "after a refused line, the rest is only committed if the steward resumes" {
  var office = Office()
  office.run(["BEGIN", "PATH bridge 500"])
  expect office.send(each("PATH tunnel many", "DROP PATH tunnel", "PAHT a 5", "BEGIN"))
    .starts_with("ERR")
  office.run(["PATH road 5"])
  expect office.send("COMMIT") == "ERR incomplete a line was refused, so send RESUME or ROLLBACK"
  expect office.state.plan.paths.size() == 0

  office.run(["RESUME"])
  expect office.send("COMMIT") == "OK 2"
}

test "of two transactions that change one path, the second to commit is refused whole" {
  var office = Office()
  office.run(["BEGIN", "PATH road 5", "PATH bridge 500"])
  office.run(["BEGIN", "PATH bridge 300", "COMMIT"], "bilal")
  office.run(["PATH bridge 400"])
  expect office.send("COMMIT") == "ERR conflict path bridge"
  expect office.send("SHOW PATH bridge", "bilal") == "OK PATH bridge 300"
  expect office.send("SHOW PATH road", "bilal") == "ERR missing path road"
}

test "the number of paths is limited, in the plan and in a transaction" {
  var office = Office()
  office.run(["BEGIN"])
  for i in 0..10_000 { office.run(["PATH p{i} 1"]) }
  office.run(["COMMIT", "BEGIN", "PATH q0 1"])
  expect office.send("COMMIT") == "ERR full the limit is 10000 paths"

  for i in 1..20_000 { office.run(["PATH q{i} 1"]) }
  expect office.send("PATH r 1") == "ERR full the limit is 20000 paths in a transaction"
  expect office.send("PATH q0 2") == "OK"
}
