// Replans a month of 50,000 groups that share 20 routes: after its paths are narrowed, after a
// SLOW, and with every group kept. Each replan has a minute, and mustn't hold up another steward.
import exec
import ./helpers/driver { Client, expect_equal, start_server }
import ./helpers/month { ask_beside_another_steward, expect_stuck, group_count, paths, replan_line }

fn crowded_group(i: Int) -> Text {
  month.nth_group(i, 20 + 37 * i % 231, List.filled_by(20, leg => "p{(i + leg) % 20}:5-6"))
}

fn timed_replan(edit client: Client, terms: Str) -> Text {
  ask_beside_another_steward(edit client, replan_line(terms), limit: 1m)
}

fn main() {
  server = start_server()
  var client = Client()
  client.run(["BEGIN"] + paths(11_000) + List.filled_by(group_count, crowded_group))
  expect_equal(client.ask("COMMIT"), "OK 50020")

  client.run(["BEGIN"] + paths(10_700))
  expect_stuck(timed_replan(edit client, "SPREAD"), first: 37_852, last: 38_092, more: 11_788)
  client.run(["ROLLBACK", "BEGIN"] + paths(10_700))
  expect_equal(timed_replan(edit client, ""), "OK 405 WORST 654")

  client.run(["ROLLBACK", "BEGIN"] + paths(9_000))
  expect_stuck(timed_replan(edit client, ""), first: 3_059, last: 4_206, more: 9_444)

  client.run(["ROLLBACK", "BEGIN"])
  expect_equal(client.ask("SLOW p0 10 FROM {month.start()}"), "OK 50000")
  expect_stuck(timed_replan(edit client, ""), first: 337, last: 1_672, more: 14_319)

  client.run(["ROLLBACK", "BEGIN"])
  everyone = List.filled_by(group_count, month.name).join(" ")
  expect_equal(timed_replan(edit client, "KEEP {everyone}"), "OK 0 WORST 0")
  _ = exec.stop(server, :term, 15s)
}
