// Checks three things on one day of 50,000 groups:
// - A REPLAN may fill a transaction with its moves, and is refused whole if it has one more.
// - So may a SLOW, with the groups that it slows.
// - A REPLAN that moves 10,000 groups takes under a minute, and doesn't hold up another steward.
import exec
import tasks
import ./helpers/driver { Client, expect_equal, start_server }
import ./helpers/lines { at, group_line, period }

fn all_day_group(name: Str, size: Int, departure: Int, route: Str) -> Text {
  group_line(name, size, departure, period(0, 1_440), route)
}

fn bystander(i: Int) -> Text {
  all_day_group("b{i}", 1, i % 1_400, "OUT p0:5-8 STAY 0-9 BACK p0:5-8")
}

// The day is hard to search: two gates are each blocked every other minute, and no two of their
// gaps line up.
fn fill(edit client: Client) {
  client.run(["BEGIN", "PATH inner 20000", "PATH outer 20000"])
  client.run(List.filled_by(38, i => "PATH p{i} 10000000"))
  gates = "OUT inner:1-1 STAY 1-1 BACK outer:1-1"
  client.run(List.filled_by(400, i => all_day_group("a{i}", 10_000, 2 * i, gates)))
  legs = List.filled_by(38, i => "p{i}:1-1").join(" ")
  long = "OUT inner:1-1 outer:1-1 STAY 0-500 BACK {legs}"
  client.run(List.filled_by(10_000, i => all_day_group("m{i}", 1, 0, long)))
  quick = "OUT {legs} STAY 0-0 BACK p0:1-1"
  client.run(List.filled_by(39_600, i => all_day_group("q{i}", 1, i % 1_400, quick)))
  expect_equal(client.ask("COMMIT"), "OK 50040")
}

const narrow_gates: List<Text> = ["BEGIN", "PATH inner 10000", "PATH outer 10000"]

fn replan_line() -> Text {
  "REPLAN FROM {at(0)} KEEP {List.filled_by(400, i => "a{i}").join(" ")}"
}

// With 90,001 other groups in the transaction, the last move is one too many.
fn replan_past_the_limit(edit client: Client) {
  client.run(narrow_gates + List.filled_by(90_001, bystander))
  expect_equal(client.ask(replan_line()), "ERR full the limit is 100000 groups in a transaction")
  client.run(List.filled_by(90_001, i => "DROP GROUP b{i}") + ["DECLARE c CHANGES"])
  expect_equal(client.ask("FETCH c 9"), "PATH inner 10000\nPATH outer 10000\nOK 2")

  client.run(["ROLLBACK"] + narrow_gates + List.filled_by(90_000, bystander))
  expect_equal(client.ask(replan_line()), "OK 10000 WORST 800")
  client.run(["ROLLBACK"])
}

// 10,400 committed groups use the gates. With 89,601 others in the transaction, the last is one too
// many, and that's the reason given, though one of the others would also miss its window.
fn slow_past_the_limit(edit client: Client) {
  late = all_day_group("late", 1, 1_000, "OUT inner:1-1 STAY 0-0 BACK p0:1-1")
  slow = "SLOW inner 600 FROM {at(0)}"
  client.run(["BEGIN", late] + List.filled_by(89_600, bystander))
  expect_equal(client.ask(slow), "ERR full the limit is 100000 groups in a transaction")
  client.run(List.filled_by(89_600, i => "DROP GROUP b{i}") + ["DECLARE c CHANGES"])
  expect_equal(client.ask("FETCH c 9"), "{late}\nOK 1")

  client.run(["ROLLBACK", "BEGIN"] + List.filled_by(89_600, bystander))
  expect_equal(client.ask(slow), "OK 10400")
  client.run(["ROLLBACK"])
}

fn replan_beside_another_steward(edit client: Client) {
  client.run(narrow_gates)
  began = Clock.monotonic()
  (replanned_at, served_at) = tasks.all(
    () => {
      expect_equal(client.ask(replan_line()), "OK 10000 WORST 800")
      Clock.monotonic()
    },
    () => {
      _ = tasks.sleep(20ms)
      var other = Client()
      for _ in 0..10 {
        expect_equal(other.ask("SHOW PATH inner"), "OK PATH inner 20000")
      }

      Clock.monotonic()
    },
  )
  if replanned_at - began > 1m { panic("the replan took over a minute") }
  if served_at > replanned_at { panic("the other steward had to wait") }
  expect_equal(client.ask("COMMIT"), "OK 10002")
}

fn main() {
  server = start_server()
  var client = Client()
  fill(edit client)
  replan_past_the_limit(edit client)
  slow_past_the_limit(edit client)
  replan_beside_another_steward(edit client)
  _ = exec.stop(server, :term, 15s)
}
