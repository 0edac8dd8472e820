// A conflict names just the rows that are in conflict, in the order of their listings, up to 100.
import server/scenarios
import ../office { one_path_office, short_trip }
import ../scene { attempt, send, sign_in, with_one_path }
import ./rivalry { RowKind, row_line }

test "one conflict names every group that has moved since the listing, up to 100" {
  var office = one_path_office()
  (count, ending) = each((1, ""), (50, ""), (100, ""), (101, " MORE 1"), (150, " MORE 50"))
  names = List.filled_by(count, i => "g{100 + i}")
  shifts = names.reversed().map(name => "SHIFT {name} 1")
  expect office.attempt(names.map(name => short_trip(name, 1))) == "OK {count}"
  _ = office.rows("GROUPS")
  expect office.attempt(shifts, "bilal") == "OK {count}"
  expect office.attempt(shifts)
    == "ERR conflict group {names.first_items(100).join(" group ")}{ending}"
}

// The order of these depends on how dashes, digits and lengths compare.
const odd_names: List<Text> = ["a", "a-", "a0", "aa", "-", "10", "9", "z"]

type OddName = Int where 0 <= it < 8
type Changer = me | rival | both

test "a conflict names just the rows that both stewards changed, as the listings order them" (
  changes: List<(RowKind, OddName, Changer)>,
  has_many: Bool,
) {
  var changers = Map<(RowKind, Text), Changer>()
  for (kind, i, who) in changes { changers[(kind, odd_names[i])] = who }
  for i in 0..(if has_many { 98 } else { 0 }) { changers[(:path, "m{i}")] = :both }

  var office = one_path_office()
  _ = office.attempt(changers.map(((kind, name), _) => row_line(kind, name, 1)))
  listing = office.rows("PATHS", "bilal") + office.rows("GROUPS", "bilal")
  for steward in ["amina", "bilal"] { office.run(["BEGIN"], steward) }
  for (kind, name), who in changers {
    if who is not :rival { office.run([row_line(kind, name, 2)]) }
    if who is not :me { office.run([row_line(kind, name, 3)], "bilal") }
  }

  office.run(["COMMIT"], "bilal")
  var lost = List<Text>()
  for line in listing {
    [word, name, ..] = line.words().list() else panic("a row")
    kind = RowKind.from_name(word.lower_ascii()) else panic("a kind")
    if changers.get((kind, name)) == :both { lost.push("{kind.name} {name}") }
  }

  expect office.send("COMMIT") == match lost.size {
    0 => "OK {changers.count((_, who) => who is :me)}"
    1..=100 => "ERR conflict {lost.join(" ")}"
    else => "ERR conflict {lost[..100].join(" ")} MORE {lost.size - 100}"
  }
}

test "the rows that one conflict had no room to name are named by the next" with scenarios {
  with_one_path(() => {
    sign_in("loader")
    names = List.filled_by(150, i => "g{100 + i}")
    expect attempt("bilal", names.map(name => short_trip(name, 1)).join("\n")) == "OK 150"
    doubled = names.map(name => short_trip(name, 2)).join("\n")
    expect attempt("loader", doubled) == "ERR conflict group {names[..100].join(" group ")} MORE 50"
    _ = send("loader", names[..100].map(name => "SHOW GROUP {name}").join("\n"))
    expect attempt("loader", doubled) == "ERR conflict group {names[100..].join(" group ")}"
    _ = send("loader", "DECLARE c GROUPS\nFETCH c 1000")
    expect attempt("loader", doubled) == "OK 150"
  })
}
