// A fetched row of PATHS or GROUPS is a look that's as old as its cursor. No other row is a look.
import ../office { at, far_route, group_line, sample_office }
import ./rivalry { delay_far, overwrite_far, resized_far }

test "a cursor's row is as old as the cursor, whenever it's fetched" {
  var office = sample_office()
  (before, after): (List<Text>, List<Text>) = each(
    (["DECLARE c GROUPS", "FETCH c 9"], ["BEGIN"]),
    (["DECLARE c GROUPS"], ["BEGIN", "FETCH c 9"]),
    (["DECLARE c GROUPS"], ["BEGIN", "SHIFT far 5", "FETCH c 9"]),
    (["BEGIN", "SHIFT far 5"], ["DECLARE c GROUPS", "ROLLBACK", "BEGIN", "FETCH c 9"]),
    (["SHOW GROUP far"], ["BEGIN", "DECLARE unfetched GROUPS"]),
  )
  office.run(before)
  delay_far(edit office)
  office.run(after)
  office.run([overwrite_far()])
  expect office.send("COMMIT") == "ERR conflict group far"
}

test "a listed capacity can't be overwritten once it has changed, until it's listed again" {
  var office = sample_office()
  _ = office.rows("PATHS")
  office.run(["SHOW PATH road", "BEGIN", "PATH road 600", "COMMIT"], "bilal")
  lists_again = each(false, true)
  if lists_again { _ = office.rows("PATHS") }
  office.run(["BEGIN", "PATH road 1100"])
  expect office.send("COMMIT") == if lists_again { "OK 1" } else { "ERR conflict path road" }
}

test "listing one's own capacity isn't being shown the change that it hides" {
  var office = sample_office()
  office.run(["SHOW PATH road", "BEGIN", "PATH road 1100"])
  office.run(["SHOW PATH road", "BEGIN", "PATH road 600", "COMMIT"], "bilal")
  expect office.rows("PATHS").has("PATH road 1100")
  office.run(["ROLLBACK", "BEGIN", "PATH road 1100"])
  expect office.send("COMMIT") == "ERR conflict path road"
}

test "a row of CHANGES isn't a look, so it neither allows a line nor hinders a later shift" {
  var office = sample_office()
  office.run(["BEGIN", each("SHIFT far 5", resized_far())])
  expect office.rows("CHANGES").size == 1
  office.run(["ROLLBACK"])
  if each(true, false) {
    expect office.attempt([resized_far()]) == "ERR conflict group far"
  } else {
    delay_far(edit office)
    expect office.attempt(["SHIFT far 5"]) == "OK 1"
  }
}

test "an alternative that was offered before another steward's move can't undo that move" {
  var office = sample_office()
  _ = office.rows("ALTERNATIVES far")
  delay_far(edit office)
  for reply in ["ERR conflict group far", "OK 1"] {
    _ = office.rows("ALTERNATIVES far")
    office.run(["BEGIN", "MOVE far {at("06:35")}"])
    expect office.send("COMMIT") == reply
    _ = office.send("ROLLBACK")
    office.run(["SHOW GROUP far"])
  }
}

test "asking for alternatives doesn't let an old line undo a new size, which they don't show" {
  var office = sample_office()
  office.run(["BEGIN"])
  office.run(
    ["SHOW GROUP far", "BEGIN", group_line("far", 400, "06:30", far_route), "COMMIT"],
    "bilal",
  )
  _ = office.rows("ALTERNATIVES far")
  office.run([each(group_line("far", 250, "06:35", far_route), "MOVE far {at("06:35")}")])
  expect office.send("COMMIT") == "ERR conflict group far"
}
