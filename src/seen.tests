import ./office { Office, at, far_route, group_line, near_route, sample_office }

fn Office.delay_far(edit self) { @run(["BEGIN", "SHIFT far +60", "COMMIT"], "bilal") }

// The line that far was made with, with only its size changed.
fn resized_far() -> Text { group_line("far", 240, "06:30", far_route) }

test "a line that was shown before another steward's move can't undo that move" {
  var office = sample_office()
  office.run(each("BEGIN;SHOW GROUP far", "SHOW GROUP far;BEGIN").split(';').list())
  office.delay_far()
  office.run([each(resized_far(), "MOVE far {at("06:35")}", "SHIFT far 5", "DROP GROUP far")])
  expect office.send("COMMIT") == "ERR conflict group far"
  expect office.send("COMMIT") == "ERR conflict group far"
  expect office.departure("far", "bilal") == "07:30"
}

test "what a steward was shown is remembered from one transaction to the next" {
  var office = sample_office()
  earlier = each(
    "SHOW GROUP far",
    "BEGIN;SHOW GROUP far;PATH lane 1;COMMIT",
    "BEGIN;SHIFT far 5;SHOW GROUP far;ROLLBACK",
    "BEGIN;SHOW GROUP far;SHIFT far 5;COMMIT",
  )
  office.run(earlier.split(';').list())
  office.delay_far()
  office.run(["BEGIN", resized_far()])
  expect office.send("COMMIT") == "ERR conflict group far"
}

test "a capacity that was shown before it changed can't be overwritten" {
  var office = sample_office()
  office.run(["SHOW PATH road"])
  office.run(["BEGIN", "PATH road 600", "COMMIT"], "bilal")
  office.run(["BEGIN", each("PATH road 1100", "DROP PATH road")])
  expect office.send("COMMIT") == "ERR conflict path road"
  office.run(["ROLLBACK", "BEGIN", "PATH road 700", "COMMIT"])
}

test "a name that was shown to be free can't be taken from a steward who has used it since" {
  var office = sample_office()
  (kind, line) = each(("path", "PATH new 1"), ("group", group_line("new", 1, "06:00", near_route)))
  expect office.send("SHOW {kind.upper_ascii()} new") == "ERR missing {kind} new"
  office.run(["BEGIN", line, "COMMIT"], "bilal")
  office.run(["BEGIN", line.replace("new 1", "new 2")])
  expect office.send("COMMIT") == "ERR conflict {kind} new"
}

test "without a look, a move made since BEGIN can be added to, but not overwritten" {
  var office = sample_office()
  office.run(["BEGIN"])
  office.delay_far()
  (line, reply, departure) = each(
    (resized_far(), "ERR conflict group far", "07:30"),
    ("MOVE far {at("06:35")}", "ERR conflict group far", "07:30"),
    ("SHIFT far 5", "OK 1", "07:35"),
  )
  if each(false, true) { office.run(["SHIFT far 0"]) }
  office.run([line])
  expect office.send("COMMIT") == reply
  expect office.departure("far", "bilal") == departure
}

test "a steward who has been shown the move, or told of it, may overwrite it" {
  var office = sample_office()
  office.run(["BEGIN", "SHOW GROUP far"])
  office.delay_far()
  if each(true, false) {
    expect office.departure("far") == "07:30"
  } else {
    office.run([resized_far()])
    expect office.send("COMMIT") == "ERR conflict group far"
    office.run(["ROLLBACK", "BEGIN"])
  }

  office.run([resized_far(), "COMMIT"])
  expect office.departure("far", "bilal") == "06:30"
}

test "being shown one's own change isn't being shown the move that it hides" {
  var office = sample_office()
  office.run(["BEGIN", resized_far()])
  office.delay_far()
  expect office.departure("far") == "06:30"
  office.run(["ROLLBACK", "BEGIN", resized_far()])
  expect office.send("COMMIT") == "ERR conflict group far"
}

test "neither one's own commits nor a change to what was only read is a conflict" {
  var office = sample_office()
  office.run(["SHOW GROUP far", "SHOW GROUP near", "SHOW PATH road"])
  for i in 0..2 {
    office.run(["BEGIN", "SHIFT near -5", "PATH road {900 + i}"])
    if i == 0 { office.delay_far() }
    expect office.send("COMMIT") == "OK 2"
  }
}
