const morning = "2027-05-16T06:00/2027-05-16T08:00"
const evening = "2027-05-16T18:00/2027-05-17T01:00"
const one_hour = "OUT tunnel:10-15 bridge:5-8 STAY 0-30 BACK bridge:5-7"

// Returns the group's text, or the refusal's.
fn reread(text: Str) -> Text {
  group_text(parse_group(text.words().list())) catch refusal { refusal.reply() }
}

test "a group is written as it was read" {
  text = "250 DEPART 2027-05-16T06:30 WINDOWS {evening} {morning} {one_hour}"
  expect reread(text) == text
}

test "the whole journey has to fit in one window, at its slowest" {
  (departure, fits) = each(
    ("2027-05-16T05:59", false),
    ("2027-05-16T06:00", true),
    ("2027-05-16T07:00", true),
    ("2027-05-16T07:01", false),
    ("2027-05-17T00:00", true),
    ("2027-05-17T00:01", false),
    ("9999-12-31T23:59", false),
  )
  text = "250 DEPART {departure} WINDOWS {morning} {evening} {one_hour}"
  expect reread(text)
    == if fits { text } else { "ERR window the journey may not fit in any window" }
}

test "a malformed group is refused" {
  (good, bad, expected) = each(
    ("250", "0", "a size from 1 to 10000000"),
    ("250", "99999999999999999999", "a number"),
    ("T06:30", "T6:30", "a time such as 2027-05-16T06:30"),
    ("/", "-", "a window such as time/time"),
    ("T08:00", "T06:00", "a window that closes after it opens"),
    ("tunnel:", "tunnel", "a leg such as bridge:5-8"),
    ("10-15", "10", "a range of minutes such as 5-8"),
    ("10-15", "15-10", "a range with its smaller number first"),
    ("10-15", "0-15", "a leg of at least 1 minute"),
    ("10-15", "10-10081", "at most 10080 minutes"),
    ("DEPART", "AT", group_form),
    (morning, "", group_form),
    ("STAY 0-30", "STAY 0-30 0-30", group_form),
    ("BACK bridge:5-7", "BACK", group_form),
  )
  text = "250 DEPART 2027-05-16T06:30 WINDOWS {morning} {one_hour}"
  expect reread(text.replace(good, bad)) == "ERR syntax expected {expected}"
}

test "the numbers of windows and legs are limited" {
  largest = "1 DEPART 2027-05-16T06:00 WINDOWS {"{morning} ".repeat(32)}"
    + "OUT {"a:1-1 ".repeat(39)}STAY 0-0 BACK a:1-1"
  expect reread(largest) == largest
  expect reread("{largest} a:1-1") == "ERR full the limit is 40 legs"
  expect reread(largest.replace("OUT", "{morning} OUT")) == "ERR full the limit is 32 windows"
}
